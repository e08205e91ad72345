
1026904224 12460 23 2 5923
