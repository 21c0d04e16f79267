item,shop,price,size,unit
Rice,Harbour Market,2.45,1,kg
Bread,Harbour Market,2.12,600,g
Flour,Harbour Market,3.27,2,kg
Tuna,Harbour Market,10.06,1,kg
Chicken,Harbour Market,3.16,1,lb
Milk powder,Harbour Market,7.83,900,g
Eggs,Harbour Market,4.26,1,dozen
Tomatoes,Harbour Market,4.26,1,kg
Bananas,Harbour Market,1.71,1,kg
Coffee,Harbour Market,6.44,227,g
Beer,Harbour Market,2.20,330,ml
Detergent,Harbour Market,5.58,750,g
Soap,Harbour Market,1.12,125,g
Rice,Village Store,1.27,500,g
Bread,Village Store,2.21,600,g
Chicken,Village Store,3.24,1,lb
Milk powder,Village Store,8.20,900,g
Tomatoes,Village Store,4.45,1,kg
Coffee,Village Store,6.78,250,g
Detergent,Village Store,5.87,1,kg
Paracetamol,Village Store,2.74,16,each
Cooking gas,Port Depot,28.82,9,kg
Petrol,Port Depot,1.68,1,l
Diesel,Port Depot,1.57,1,l
Two-room flat,Town Lettings,620.00,1,month
Bus fare,Island Buses,2.00,1,trip
T-shirt,Main Street,11.74,1,each
Doctor's visit,Bay Clinic,25.00,1,visit
Ferry,Channel Ferries,18.00,1,trip
Tuna,Fish Dock,9.87,1,kg
Electricity,Island Power,0.43,1,kWh
Rice,North Co-op,2.66,1,kg
Flour,North Co-op,3.40,2,kg
Chicken,North Co-op,3.39,1,lb
Eggs,North Co-op,4.50,1,dozen
Bananas,North Co-op,1.82,1,kg
Cooking gas,North Co-op,29.71,9,kg
Soap,North Co-op,1.16,125,g
T-shirt,North Co-op,12.03,1,each
Mobile data,Reef Mobile,20.00,10,GB
Petrol,Ring Road,1.73,1,l
Diesel,Ring Road,1.61,1,l
Paracetamol,Town Pharmacy,2.65,16,each
