1000000 1000
1010000 2200
1010000 9000
1024000 3600
1100000 1020
1099000 0
1100000 0
1106000 1500
2000000 990
2100000 600
