// A made-up town with six prices to collect, and some prices for it. Its weights add up to 100.
import ./basket { Basket }

pub const basket_file = """
  category,item,shop,weight,price,size,unit
  Food > Grain,Rice,Bay,30,2.00,1,kg
  Food > Grain,Rice,Hill,10,2.50,1,kg
  Food > Grain,Flour,Bay,10,1.00,1,kg
  Food > Fish,Tuna,Bay,10,8.00,1,kg
  Transport,Diesel,Depot,25,1.60,1,l
  Transport,Bus fare,Depot,15,2.00,1,trip
  """

// The entries' positions.
pub const rice_bay = 0
pub const rice_hill = 1
pub const flour = 2
pub const tuna = 3
pub const diesel = 4
pub const bus_fare = 5

pub fn read_basket() -> Basket {
  Basket.read(basket_file) catch _ { panic("it's valid") }
}

// While both of these wait, there's no estimate.
pub const two_jumps = "Rice,Bay,3,1,kg\nFlour,Bay,0.5,1,kg\n"

// Diesel hasn't moved, so the headline is 0 until a jump is accepted.
pub const jumps_and_diesel = "{two_jumps}Diesel,Depot,1.6,1,l\n"

pub const dear_rice_accepted = """
  \{"decisions": [\{
    "case": \{
      "entry": \{"item": "rice", "shop": "bay"},
      "last_month": \{"cost": 2, "size": 1, "unit": "kg"},
      "this_month": \{"cost": 3, "size": 1, "unit": "kg"}
    },
    "verdict": "accepted"
  }]}
  """
