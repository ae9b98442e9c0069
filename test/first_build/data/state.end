
4023072293 6189 10 2 3995
