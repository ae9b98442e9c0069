
1542308702 7333 13 2 3995
