import ./fixtures { basket_header, month }
import ./village

test "the headline and what it rests on come first, and then the whole tree" {
  expect write(month(village.basket_file, village.steep_prices).index.figures)
    == village.steep_figures
}

test "with one decimal, the weights and the collected shares keep two" {
  expect write(month(village.basket_file, village.mild_prices, decimals: 1).index.figures)
    == village.mild_figures
}

test "a fall keeps its sign, names are quoted, and an item may share a category's name" {
  entries = """
    Food>Rice,"Rice, ""long\"\"\",Bay,1,2.00,1,kg
    food,Rice,Bay,1,1.00,1,kg
    Fuel,Diesel,Depot,1,1.00,1,l
    """
  figures = month("{basket_header}{entries}", "Rice,Bay,0.90,1,kg\n").index.figures
  expect write(figures).lines()[1..] == [
    "headline,,,,100.00,33.33,-10.00,-10.00,",
    "collected,,,,33.33,,,-3.33,",
    "filled,,,,66.67,,,-6.67,",
    "category,Food,,,66.67,50.00,-10.00,-6.67,",
    "category,Food > Rice,,,33.33,0.00,-10.00,-3.33,Food",
    `item,Food > Rice,"Rice, ""long""",,33.33,0.00,-10.00,-3.33,Food`,
    `shop,Food > Rice,"Rice, ""long""",Bay,33.33,0.00,-10.00,-3.33,Food`,
    "item,Food,Rice,,33.33,100.00,-10.00,-3.34,",
    "shop,Food,Rice,Bay,33.33,100.00,-10.00,-3.34,",
    "category,Fuel,,,33.33,0.00,-10.00,-3.33,All items",
    "item,Fuel,Diesel,,33.33,0.00,-10.00,-3.33,All items",
    "shop,Fuel,Diesel,Depot,33.33,0.00,-10.00,-3.33,All items",
  ]
}
