assembly,component,quantity
1,10,2
1,11,1
1,21,6
2,10,3
2,21,8
10,20,36
10,21,2
