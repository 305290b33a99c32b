mat,mat_time,true_time
start,2027-01-03 08:30:02,2027-01-03 08:30:00
start,2027-01-03 10:30:02,2027-01-03 10:30:00
5k,2027-01-03 08:30:00,2027-01-03 08:30:00
5k,2027-01-03 10:29:59.28,2027-01-03 10:30:00
8k,2027-01-03 08:29:57,2027-01-03 08:30:00
8k,2027-01-03 10:29:57,2027-01-03 10:30:00
finish,2027-01-03 08:30:00,2027-01-03 08:30:00
finish,2027-01-03 10:30:03.6,2027-01-03 10:30:00
