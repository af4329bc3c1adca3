name,min_value,tolerance,small_limit,interval_days,shortest_days,sales_limit,pick_limit
A,100,0,0,14,3,20,1
B,10,1,3,30,7,100,2
C,0,3,6,60,7,500,3
