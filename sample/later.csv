Doctor's visit,Bay Clinic,25.00,1,visit
Ferry,Channel Ferries,14.28,1,trip
Tuna,Fish Dock,9.88,1,kg
Electricity,Island Power,0.43,1,kWh
Rice,North Co-op,2.65,1,kg
Flour,North Co-op,3.35,2,kg
Chicken,North Co-op,33.50,1,lb
Eggs,North Co-op,4.46,1,dozen
Bananas,North Co-op,1.80,1,kg
Beer,North Co-op,2.30,330,ml
Cooking gas,North Co-op,29.58,9,kg
Soap,North Co-op,1.15,125,g
T-shirt,North Co-op,12.07,1,each
Mobile data,Reef Mobile,20.00,10,GB
Broadband,Reef Mobile,55.00,1,month
Petrol,Ring Road,1.74,1,l
Diesel,Ring Road,1.61,1,l
Paracetamol,Town Pharmacy,2.62,16,each
Chicken,North Co-op,3.39,1,lb
