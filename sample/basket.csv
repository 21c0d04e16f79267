category,item,shop,weight,price,size,unit
Food > Grains,Rice,Harbour Market,31,2.40,1,kg
Food > Grains,Rice,Village Store,18.6,2.50,1,kg
Food > Grains,Rice,North Co-op,12.4,2.59,1,kg
Food > Grains,Bread,Harbour Market,28.8,2.10,600,g
Food > Grains,Bread,Village Store,19.2,2.18,600,g
Food > Grains,Flour,Harbour Market,10.8,3.20,2,kg
Food > Grains,Flour,North Co-op,7.2,3.33,2,kg
Food > Fish and meat,Tuna,Fish Dock,26.4,9.50,1,kg
Food > Fish and meat,Tuna,Harbour Market,17.6,9.88,1,kg
Food > Fish and meat,Chicken,Harbour Market,26,3.10,1,lb
Food > Fish and meat,Chicken,Village Store,15.6,3.22,1,lb
Food > Fish and meat,Chicken,North Co-op,10.4,3.35,1,lb
Food > Dairy and eggs,Milk powder,Harbour Market,14.4,7.80,900,g
Food > Dairy and eggs,Milk powder,Village Store,9.6,8.11,900,g
Food > Dairy and eggs,Eggs,Harbour Market,9.6,4.20,1,dozen
Food > Dairy and eggs,Eggs,North Co-op,6.4,4.37,1,dozen
Food > Produce,Tomatoes,Harbour Market,8.4,4.00,1,kg
Food > Produce,Tomatoes,Village Store,5.6,4.16,1,kg
Food > Produce,Bananas,Harbour Market,9.6,1.80,1,kg
Food > Produce,Bananas,North Co-op,6.4,1.87,1,kg
Drinks,Coffee,Harbour Market,13.2,6.40,250,g
Drinks,Coffee,Village Store,8.8,6.66,250,g
Drinks,Beer,Harbour Market,22.8,2.20,330,ml
Drinks,Beer,North Co-op,15.2,2.29,330,ml
Housing > Rent,Two-room flat,Town Lettings,140,620.00,1,month
Housing > Utilities,Electricity,Island Power,78,0.42,1,kWh
Housing > Utilities,Cooking gas,Port Depot,18,28.00,9,kg
Housing > Utilities,Cooking gas,North Co-op,12,29.12,9,kg
Transport > Fuel,Petrol,Port Depot,44.4,1.72,1,l
Transport > Fuel,Petrol,Ring Road,29.6,1.79,1,l
Transport > Fuel,Diesel,Port Depot,19.2,1.58,1,l
Transport > Fuel,Diesel,Ring Road,12.8,1.64,1,l
Transport > Fares,Bus fare,Island Buses,34,2.00,1,trip
Transport > Fares,Ferry,Channel Ferries,26,14.00,1,trip
Household,Detergent,Harbour Market,15.6,5.60,1,kg
Household,Detergent,Village Store,10.4,5.82,1,kg
Household,Soap,Harbour Market,8.4,1.10,125,g
Household,Soap,North Co-op,5.6,1.14,125,g
Clothing,T-shirt,Main Street,15.6,12.00,1,each
Clothing,T-shirt,North Co-op,10.4,12.48,1,each
Clothing,Sandals,Main Street,20,18.00,1,pair
Health,Paracetamol,Town Pharmacy,9.6,2.60,16,each
Health,Paracetamol,Village Store,6.4,2.70,16,each
Health,Doctor's visit,Bay Clinic,34,25.00,1,visit
Phone and internet,Mobile data,Reef Mobile,58,20.00,10,GB
Phone and internet,Broadband,Reef Mobile,38,55.00,1,month
