mat,km
line,0
far,1.25
line,2.5
far,3.75
line,5
