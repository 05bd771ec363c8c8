
2632851997 31478 58 2 5325
