service_id,date,exception_type
WEEKDAY,20270118,2
HOLIDAY,20270118,1
