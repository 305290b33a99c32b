mat,chip,time
finish,C3,2027-01-03 09:38:20.5
finish,A1,2027-01-03 09:40:02.1
finish,A1,2027-01-03 09:40:02.9
finish,A1,2027-01-03 09:40:06
finish,B2,2027-01-03 09:49:05.7
finish,E5,2027-01-03 09:53:12
