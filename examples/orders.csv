order,product,quantity,from,to,price
PO-1041,flour,120,sacks,lb,0.42
PO-1042,olive oil,6,drums,kg,7.80
PO-1043,olive oil,15,c/s,ltr,8.10
PO-1044,copy paper,40,cs,ea,0.009
PO-1045,road salt,18,tn,kg,0.11
PO-1046,sugar,500,lbs,kg,0.95
PO-1047,glycerine,200,l,kg,2.35
PO-1048,rope,50,yd,m,
