mat,chip,time
start,B2,2027-01-03 08:45:10
start,A1,2027-01-03 08:59:55.3
start,A1,2027-01-03 08:59:59.1
start,A1,2027-01-03 09:00:02
start,B2,2027-01-03 09:00:14.6
start,C3,2027-01-03 09:00:32
start,D4,2027-01-03 09:00:47.25
