
1639433755 2242 12 2 1511
