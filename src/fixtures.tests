// What the tests share, whichever basket they use. The baskets are in town.tests and village.tests.
import ./basket { Basket }
import ./figures { Decimals }
import ./index { Index }
import ./review { Case, Decisions, Verdict }
import ./survey { Survey }

pub const basket_header = "category,item,shop,weight,price,size,unit\n"
pub const carried_header = "category,item,shop,weight,price,size,unit,months_filled\n"
pub const prices_header = "item,shop,price,size,unit\n"

pub const list_has_changed = "The list has just changed. Check it, and press again."

pub data Month { basket: Basket, survey: Survey, index: Index }

// Every jump gets the verdict, if there is one.
pub fn month(
  basket_text: Str,
  prices: Str,
  verdict: Verdict? = none,
  decimals: Decimals = 2,
) -> Month {
  basket = Basket.read(basket_text)
  survey = Survey.read("{prices_header}{prices}", basket)
  var decisions = Decisions()
  for jump in Index(basket, survey, decisions, 20, decimals).jumps {
    decisions.set(Case(basket.entries[jump.entry], jump.quote.price), verdict else break)
  }

  Month { index: Index(basket, survey, decisions, 20, decimals), basket, survey }
}
