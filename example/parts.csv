part,stock,lot
1,2,1
2,0,5
10,4,10
11,50,1
20,100,500
21,30,100
