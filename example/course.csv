mat,km
start,0
5k,5
8k,8
finish,10
