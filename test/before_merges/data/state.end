
4183173424 7470 12 2 3995
