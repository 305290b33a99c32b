mat,chip,time
5k,A1,2027-01-03 09:19:59.7
5k,A1,2027-01-03 09:20:00.1
5k,B2,2027-01-03 09:24:31.4
5k,E5,2027-01-03 09:27:03
5k,C3,2027-01-03 09:30:11.8
5k,D4,2027-01-03 09:33:20
8k,A1,2027-01-03 09:31:57
8k,E5,2027-01-03 09:42:40.5
