mat,chip,time
line,G1,2027-01-10 08:48:30
line,G1,2027-01-10 09:00:02
line,H2,2027-01-10 09:00:05
line,I3,2027-01-10 09:00:07
line,J4,2027-01-10 09:00:11
line,G1,2027-01-10 09:10:02
line,G1,2027-01-10 09:10:25
line,K5,2027-01-10 09:11:40
line,I3,2027-01-10 09:13:07
line,J4,2027-01-10 09:15:11
line,G1,2027-01-10 09:20:32
line,K5,2027-01-10 09:23:15
line,H2,2027-01-10 09:24:05
line,I3,2027-01-10 09:26:17
line,I3,2027-01-10 09:41:00
