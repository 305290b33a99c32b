bib,name,chip
101,Ann Okafor,A1
102,Bo Lindqvist,B2
103,Cy Marsh,C3
104,Di Tanaka,D4
105,Ed Novak,E5
106,Flo Reyes,F6
