part,quantity,due
1,8,2027-04-12
2,3,2027-03-22
1,4,2027-03-15
