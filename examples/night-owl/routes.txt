route_id,agency_id,route_short_name,route_long_name,route_type
10,HT,10,Harbor Line,3
N1,HT,N1,Night Owl,3
