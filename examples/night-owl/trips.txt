route_id,service_id,trip_id,trip_headsign
N1,WEEKDAY,owl,Harbor
10,WEEKDAY,early,Harbor
10,WEEKDAY,inbound,Central Station
10,WEEKDAY,late,Harbor
10,HOLIDAY,holiday,Harbor
