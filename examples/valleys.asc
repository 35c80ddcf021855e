ncols 5
nrows 4
xllcorner 100
yllcorner 200
cellsize 10
19 16 19 17 19
17 14 17 15 17
15 12 15 13 15
13 10 13 11 13
