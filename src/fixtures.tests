// A small basket that several modules' tests share. Its weights add up to 100.
import ./basket { Basket }
import ./figures { Decimals }
import ./index { Index }
import ./review { Case, Decisions, Verdict }
import ./survey { Survey }

pub const basket_file = """
  category,item,shop,weight,price,size,unit
  Food > Grain,Rice,Bay,30,2.00,1,kg
  Food > Grain,Rice,Hill,10,2.50,1,kg
  Food > Grain,Flour,Bay,10,1.00,1,kg
  Food > Fish,Tuna,Bay,10,8.00,1,kg
  Transport,Diesel,Depot,25,1.60,1,l
  Transport,Bus fare,Depot,15,2.00,1,trip
  """

pub const rice_bay = 0
pub const rice_hill = 1
pub const flour = 2
pub const tuna = 3
pub const diesel = 4
pub const bus_fare = 5

pub fn small_basket() -> Basket {
  Basket.read(basket_file) catch _ { panic("it's valid") }
}

pub const basket_header = "category,item,shop,weight,price,size,unit\n"
pub const prices_header = "item,shop,price,size,unit\n"

pub const dear_rice_accepted = """
  \{"decisions": [\{
    "case": \{
      "entry": \{"item": "rice", "shop": "bay"},
      "last_month": \{"cost": 2, "size": 1, "unit": "kg"},
      "this_month": \{"cost": 3, "size": 1, "unit": "kg"}
    },
    "verdict": "accepted"
  }]}
  """

pub const carried_header = "category,item,shop,weight,price,size,unit,months_filled\n"

// A month in which two of four prices are filled in, and the two files that it leaves.
pub const first_basket = """
  category,item,shop,weight,price,size,unit
  Food > Grains,Rice,Bay,30,2.00,1,kg
  Food > Grains,Rice,Hill,10,2.50,1,kg
  Food > Fish,Tuna,Dock,20,8.00,1,kg
  Transport,Bus,Depot,40,1.00,1,trip

  """

pub const first_prices = "Rice,Bay,1.10,500,g\nBus,Depot,1.05,1,trip\nTea,Bay,1,1,kg\n"

pub const first_figures = """
  kind,category,item,shop,weight,real,change,points,filled_from
  headline,,,,100.00,70.00,8.00,8.00,
  collected,,,,70.00,,,5.00,
  filled,,,,30.00,,,3.00,
  category,Food,,,60.00,50.00,10.00,6.00,
  category,Food > Grains,,,40.00,75.00,10.00,4.00,
  item,Food > Grains,Rice,,40.00,75.00,10.00,4.00,
  shop,Food > Grains,Rice,Bay,30.00,100.00,10.00,3.00,
  shop,Food > Grains,Rice,Hill,10.00,0.00,10.00,1.00,Rice
  category,Food > Fish,,,20.00,0.00,10.00,2.00,Food
  item,Food > Fish,Tuna,,20.00,0.00,10.00,2.00,Food
  shop,Food > Fish,Tuna,Dock,20.00,0.00,10.00,2.00,Food
  category,Transport,,,40.00,100.00,5.00,2.00,
  item,Transport,Bus,,40.00,100.00,5.00,2.00,
  shop,Transport,Bus,Depot,40.00,100.00,5.00,2.00,

  """

pub const second_basket = """
  category,item,shop,weight,price,size,unit,months_filled
  Food > Grains,Rice,Bay,33,1.10,500,g,0
  Food > Grains,Rice,Hill,11,2.75,1,kg,1
  Food > Fish,Tuna,Dock,22,8.80,1,kg,1
  Transport,Bus,Depot,42,1.05,1,trip,0

  """

// Other prices for the first basket, and their figures to one decimal.
pub const mild_prices = "Rice,Bay,2.06,1,kg\nBus,Depot,1.01,1,trip\n"

pub const mild_figures = """
  kind,category,item,shop,weight,real,change,points,filled_from
  headline,,,,100.00,70.00,2.2,2.2,
  collected,,,,70.00,,,1.3,
  filled,,,,30.00,,,0.9,
  category,Food,,,60.00,50.00,3.0,1.8,
  category,Food > Grains,,,40.00,75.00,3.0,1.2,
  item,Food > Grains,Rice,,40.00,75.00,3.0,1.2,
  shop,Food > Grains,Rice,Bay,30.00,100.00,3.0,0.9,
  shop,Food > Grains,Rice,Hill,10.00,0.00,3.0,0.3,Rice
  category,Food > Fish,,,20.00,0.00,3.0,0.6,Food
  item,Food > Fish,Tuna,,20.00,0.00,3.0,0.6,Food
  shop,Food > Fish,Tuna,Dock,20.00,0.00,3.0,0.6,Food
  category,Transport,,,40.00,100.00,1.0,0.4,
  item,Transport,Bus,,40.00,100.00,1.0,0.4,
  shop,Transport,Bus,Depot,40.00,100.00,1.0,0.4,

  """

// For the second basket. Tuna is a jump.
pub const dear_tuna = "Rice,Bay,2.31,1,kg\nTuna,Dock,11.00,1,kg\n"

pub data Month { basket: Basket, survey: Survey, index: Index }

// Every jump gets the verdict, if there is one.
pub fn month(
  basket_text: Str,
  prices: Str,
  verdict: Verdict? = none,
  decimals: Decimals = 2,
) -> Month {
  basket = Basket.read(basket_text)
  survey = Survey.read("{prices_header}{prices}", basket)
  var decisions = Decisions()
  for jump in Index(basket, survey, decisions, 20, decimals).jumps {
    decisions.set(Case(basket.entries[jump.entry], jump.quote.price), verdict else break)
  }

  Month { index: Index(basket, survey, decisions, 20, decimals), basket, survey }
}
