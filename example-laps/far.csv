mat,chip,time
far,G1,2027-01-10 09:05:00
far,K5,2027-01-10 09:05:50
far,H2,2027-01-10 09:06:03
far,I3,2027-01-10 09:06:35
far,J4,2027-01-10 09:07:29
far,G1,2027-01-10 09:15:20
far,K5,2027-01-10 09:17:25
far,H2,2027-01-10 09:18:03
far,I3,2027-01-10 09:19:40
