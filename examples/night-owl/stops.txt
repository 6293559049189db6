stop_id,stop_name,stop_lat,stop_lon,location_type,parent_station
CENTRAL,Central Station,40.7500,-73.9900,1,
C1,Central Station Bay 1,40.7501,-73.9901,0,CENTRAL
C2,Central Station Bay 2,40.7502,-73.9902,0,CENTRAL
MARKET,Market Street,40.7400,-73.9950,0,
HARBOR,Harbor,40.7300,-74.0000,0,
