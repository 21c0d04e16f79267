import ./fixtures { prices_header }
import ./price { Price }
import ./town { bus_fare, diesel, flour, rice_bay, rice_hill, tuna }

fn index(lines: Str, decisions: Decisions = Decisions(), threshold: Threshold = 20) -> Index {
  Index(
    town.read_basket(),
    Survey.read("{prices_header}{lines}", town.read_basket()),
    decisions,
    threshold,
    2,
  )
}

// A verdict on rice at the Bay shop costing 3.00 a kilo, up from 2.00.
fn on_dear_rice(verdict: Verdict) -> Decisions {
  var decisions = Decisions()
  decisions.set(Case(town.read_basket().entries[rice_bay], Price.read("3", "1", "kg")), verdict)
  decisions
}

const dear_rice = "Rice,Bay,3,1,kg\nDiesel,Depot,1.60,1,l\n"

fn Index.standings(self) -> List<(Size, Standing)> {
  @jumps.map(jump => (jump.entry, jump.standing))
}

test "a change of more than the threshold, up or down, waits" {
  expect index("Rice,Bay,{each("2.40", "1.60")},1,kg\n").jumps.is_empty()
  expect index("Rice,Bay,{each("2.400001", "1.599999")},1,kg\n").standings()
    == [(rice_bay, :waiting)]
}

test "a change that misses the threshold by less than a billionth is on the right side of it" {
  expect index("Rice,Bay,{each("2399999.999999", "1600000.000001")},1000000,kg\n").jumps.is_empty()
  expect index("Rice,Bay,{each("2400000.000001", "1599999.999999")},1000000,kg\n").standings()
    == [(rice_bay, :waiting)]
}

test "a jump that waits moves neither the headline nor any estimate" {
  expect index(dear_rice).figures == index("Diesel,Depot,1.60,1,l\n").figures
}

test "an accepted jump counts" {
  accepted = index(dear_rice, on_dear_rice(:accepted))
  expect accepted.figures.headline() == 30 and accepted.standings() == [(rice_bay, :accepted)]
}

test "an excluded price stays out, whatever the threshold" {
  excluded = index(dear_rice, on_dear_rice(:excluded), each(20, 60))
  expect excluded.figures == index(dear_rice).figures
  expect excluded.gaps[0].entry == rice_bay and excluded.gaps[0].was_excluded
}

test "a verdict doesn't carry over to a corrected price" {
  decisions = on_dear_rice(each(Verdict.all))
  expect index("{dear_rice}Rice,Bay,30,1,kg\n", decisions).standings() == [(rice_bay, :waiting)]
  expect index("{dear_rice}Rice,Bay,2.1,1,kg\n", decisions).figures.headline() == 3
  expect index("{dear_rice}RICE,bay,3.00,1.0,KG\n", decisions).jumps[0].standing is not :waiting
}

test "the waiting jumps come first, by their effect on the headline" {
  lines = "{dear_rice}Flour,Bay,1.5,1,kg\nBus fare,Depot,1.2,1,trip\n"
  expect index(lines, on_dear_rice(:accepted)).standings()
    == [(bus_fare, :waiting), (flour, :waiting), (rice_bay, :accepted)]
}

test "the missing prices are listed by weight, without those that wait" {
  expect index("").gaps.map(gap => gap.entry)
    == [rice_bay, diesel, bus_fare, rice_hill, flour, tuna]
  expect index(dear_rice).gaps.map(gap => gap.entry) == [bus_fare, rice_hill, flour, tuna]
}
