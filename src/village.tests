// A made-up village with four prices to collect, over two months. Its weights add up to 100.

pub const basket_file = """
  category,item,shop,weight,price,size,unit
  Food > Grains,Rice,Bay,30,2.00,1,kg
  Food > Grains,Rice,Hill,10,2.50,1,kg
  Food > Fish,Tuna,Dock,20,8.00,1,kg
  Transport,Bus,Depot,40,1.00,1,trip

  """

// These give +8.00%, with two of the four prices filled in and one line rejected. Closing on them
// saves `steep_figures` and `next_basket_file`.
pub const steep_prices = "Rice,Bay,1.10,500,g\nBus,Depot,1.05,1,trip\nTea,Bay,1,1,kg\n"

pub const steep_figures = """
  kind,category,item,shop,weight,real,change,points,filled_from
  headline,,,,100.00,70.00,8.00,8.00,
  collected,,,,70.00,,,5.00,
  filled,,,,30.00,,,3.00,
  category,Food,,,60.00,50.00,10.00,6.00,
  category,Food > Grains,,,40.00,75.00,10.00,4.00,
  item,Food > Grains,Rice,,40.00,75.00,10.00,4.00,
  shop,Food > Grains,Rice,Bay,30.00,100.00,10.00,3.00,
  shop,Food > Grains,Rice,Hill,10.00,0.00,10.00,1.00,Rice
  category,Food > Fish,,,20.00,0.00,10.00,2.00,Food
  item,Food > Fish,Tuna,,20.00,0.00,10.00,2.00,Food
  shop,Food > Fish,Tuna,Dock,20.00,0.00,10.00,2.00,Food
  category,Transport,,,40.00,100.00,5.00,2.00,
  item,Transport,Bus,,40.00,100.00,5.00,2.00,
  shop,Transport,Bus,Depot,40.00,100.00,5.00,2.00,

  """

pub const next_basket_file = """
  category,item,shop,weight,price,size,unit,months_filled
  Food > Grains,Rice,Bay,33,1.10,500,g,0
  Food > Grains,Rice,Hill,11,2.75,1,kg,1
  Food > Fish,Tuna,Dock,22,8.80,1,kg,1
  Transport,Bus,Depot,42,1.05,1,trip,0

  """

// Other prices for `basket_file`, which give +2.20%, and their figures to one decimal.
pub const mild_prices = "Rice,Bay,2.06,1,kg\nBus,Depot,1.01,1,trip\n"

pub const mild_figures = """
  kind,category,item,shop,weight,real,change,points,filled_from
  headline,,,,100.00,70.00,2.2,2.2,
  collected,,,,70.00,,,1.3,
  filled,,,,30.00,,,0.9,
  category,Food,,,60.00,50.00,3.0,1.8,
  category,Food > Grains,,,40.00,75.00,3.0,1.2,
  item,Food > Grains,Rice,,40.00,75.00,3.0,1.2,
  shop,Food > Grains,Rice,Bay,30.00,100.00,3.0,0.9,
  shop,Food > Grains,Rice,Hill,10.00,0.00,3.0,0.3,Rice
  category,Food > Fish,,,20.00,0.00,3.0,0.6,Food
  item,Food > Fish,Tuna,,20.00,0.00,3.0,0.6,Food
  shop,Food > Fish,Tuna,Dock,20.00,0.00,3.0,0.6,Food
  category,Transport,,,40.00,100.00,1.0,0.4,
  item,Transport,Bus,,40.00,100.00,1.0,0.4,
  shop,Transport,Bus,Depot,40.00,100.00,1.0,0.4,

  """

// These are for `next_basket_file`. Tuna is a jump.
pub const next_prices = "Rice,Bay,2.31,1,kg\nTuna,Dock,11.00,1,kg\n"
