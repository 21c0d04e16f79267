item,shop,price,size,unit
Rice,Harbour Market,2.44,1,kg
Bread,Harbour Market,2.12,600,g
Flour,Harbour Market,3.23,2,kg
Tuna,Harbour Market,10.09,1,kg
Chicken,Harbour Market,3.13,1,lb
Milk powder,Harbour Market,7.80,900,g
Eggs,Harbour Market,4.28,1,dozen
Tomatoes,Harbour Market,4.23,1,kg
Bananas,Harbour Market,1.72,1,kg
Coffee,Harbour Market,6.40,227,g
Beer,Harbour Market,2.21,330,ml
Detergent,Harbour Market,5.60,750,g
Soap,Harbour Market,1.11,125,g
Rice,Village Store,1.25,500,g
Bread,Village Store,2.21,600,g
Chicken,Village Store,3.24,1,lb
Milk powder,Village Store,8.11,900,g
Tomatoes,Village Store,6.45,1,kg
Coffee,Village Store,6.66,250,g
Detergent,Village Store,5.82,1,kg
Paracetamol,Village Store,2.73,16,each
Cooking gas,Port Depot,28.27,9,kg
Petrol,Port Depot,1.69,1,l
Diesel,Port Depot,1.54,1,l
Two-room flat,Town Lettings,620.00,1,month
Bus fare,Island Buses,2.00,1,trip
T-shirt,Main Street,11.71,1,each
Sandals,Main Street,18.00,1,pair
