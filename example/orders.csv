part,quantity
2,3
1,12
