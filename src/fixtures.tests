// A small basket that several modules' tests share. Its weights add up to 100.
import ./basket { Basket }

pub const basket_file = """
  category,item,shop,weight,price,size,unit
  Food > Grain,Rice,Bay,30,2.00,1,kg
  Food > Grain,Rice,Hill,10,2.50,1,kg
  Food > Grain,Flour,Bay,10,1.00,1,kg
  Food > Fish,Tuna,Bay,10,8.00,1,kg
  Transport,Diesel,Depot,25,1.60,1,l
  Transport,Bus fare,Depot,15,2.00,1,trip
  """

pub const rice_bay = 0
pub const rice_hill = 1
pub const flour = 2
pub const tuna = 3
pub const diesel = 4
pub const bus_fare = 5

pub fn small_basket() -> Basket {
  Basket.read(basket_file) catch _ { panic("it's valid") }
}

pub const basket_header = "category,item,shop,weight,price,size,unit\n"
pub const prices_header = "item,shop,price,size,unit\n"

pub const dear_rice_accepted = """
  \{"decisions": [\{
    "case": \{
      "entry": \{"item": "rice", "shop": "bay"},
      "last_month": \{"cost": 2, "size": 1, "unit": "kg"},
      "this_month": \{"cost": 3, "size": 1, "unit": "kg"}
    },
    "verdict": "accepted"
  }]}
  """
