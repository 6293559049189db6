trip_id,arrival_time,departure_time,stop_id,stop_sequence
owl,25:00:00,25:00:00,C2,1
owl,25:10:00,25:10:00,MARKET,2
owl,25:20:00,25:20:00,HARBOR,3
early,06:00:00,06:00:00,C1,1
early,06:10:00,06:12:00,MARKET,2
early,06:25:00,06:25:00,HARBOR,3
inbound,17:00:00,17:00:00,HARBOR,1
inbound,,,MARKET,2
inbound,17:25:00,17:25:00,C1,3
late,23:40:00,23:40:00,C1,1
late,23:50:00,23:50:00,MARKET,2
late,24:05:00,24:05:00,HARBOR,3
holiday,10:00:00,10:00:00,C1,1
holiday,10:10:00,10:10:00,MARKET,2
holiday,10:25:00,10:25:00,HARBOR,3
