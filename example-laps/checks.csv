mat,mat_time,true_time
line,2027-01-10 08:30:02,2027-01-10 08:30:00
line,2027-01-10 10:30:02,2027-01-10 10:30:00
far,2027-01-10 08:30:00,2027-01-10 08:30:00
far,2027-01-10 10:30:00,2027-01-10 10:30:00
