
2946901021 7704 12 2 4143
