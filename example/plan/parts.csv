part,stock,lot,lead
1,2,1,3
2,0,5,2
10,4,10,5
11,50,1,7
20,100,500,21
21,30,100,10
