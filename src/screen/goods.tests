// Screens whose names and prices are hard to fit.
import system { FakeDisk }
import /src/figures { Decimals }
import /src/fixtures { basket_header, carried_header }
import ./screen { Screen }

with Fs, Disk, FileInfo, FileControl = FakeDisk.new()

pub const long_item = "Long grain white rice imported"

pub fn five_shops() -> Screen {
  shops = ["Harbour Market", "North Co-op", "Village Store", "Ring Road", "Bay"]
  entries = shops.map(shop => "Food,{long_item},{shop},1,1.00,1,kg\n")
  reports = ["Bay,1.00", "Harbour Market,1.50", "North Co-op,1.40"]
  prices = reports.map(report => "{long_item},{report},1,kg\n")
  Screen(prices.join(""), (80, 24), "{basket_header}{entries.join("")}")
}

pub fn long_prices(size: (Int, Int)) -> Screen {
  Screen("Rice,Bay,187500.50,1000,ml\n", size, "{basket_header}Food,Rice,Bay,1,125000.50,1000,ml")
}

pub table Package | size: Str {
  usual           | "1"
  smaller         | "0.75"
  double          | "2"
  slip            | "0.001"
  tiny            | "0.000002"
}

pub table Alphabet | letters: Str {
  latin            | "abcdefg"
  accented         | "éüñ-øçå"
  wide             | "米油糖塩茶"
}

pub type NameLength = Int where 1 <= it <= 120
pub type WordLength = Int where 1 <= it <= 45
pub type Digits = Int where 1 <= it <= 12

pub data Name { length: NameLength, word_length: WordLength, alphabet: Alphabet }

// One item in one shop. `package` is this month's, which makes it a rise or a fall of any size.
pub data Good { item: Name, shop: Name, digits: Digits, package: Package }

fn Name.text(self, initial: Str) -> Text {
  letters = @alphabet.letters.char_list()
  var text = Text(initial)
  for at in 1..@length {
    is_space = at % (@word_length + 1) == @word_length and at + 1 < @length
    text.push_char(if is_space { ' ' } else { letters[at % letters.size] })
  }

  text
}

// Each of the goods is a jump at one shop, and is missing at another.
pub fn screen_with(
  goods: [Good],
  size: (Int, Int),
  months_filled: Size = 0,
  decimals: Decimals = 2,
) -> Screen {
  var basket = Text(carried_header), prices = ""
  for number, good in goods {
    (item, cost) = (good.item.text("{number}"), "1".repeat(good.digits - 1))
    for initial in ["A", "B"] {
      basket.add("Food,{item},{good.shop.text(initial)},1,5{cost}.50,1000,ml,{months_filled}\n")
    }

    prices.add("{item},{good.shop.text("A")},7{cost}.50,{good.package.size},l\n")
  }

  Screen(prices, size, basket, decimals: decimals)
}
