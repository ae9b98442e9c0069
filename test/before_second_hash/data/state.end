
1275546471 6163 9 2 4206
