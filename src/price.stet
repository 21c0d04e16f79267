// The price of a package, and how it has changed per unit.
import big
import unicode

// A number from one of the files: a price, a package's size or a spending weight.
pub type Number = Decimal(6)
pub type Amount = Number where it > 0

// Changes are counted in billionths, so this is a rise of 100%.
pub const whole = 1_000_000_000

// A millionfold rise is the most that the index's exact sums have room for.
pub const largest_rise = 1_000_000 * whole

pub type Change = Int where -whole <= it <= largest_rise

// Any other unit, such as kWh or a bus fare's "trip", can only be compared with itself.
type Dimension = mass | volume | count | other(Text)

// `scale` is the unit's size in nanograms, in nanoliters or in pieces.
data Unit { dimension: Dimension, scale: Int } where scale > 0

// `unit` is in lower case.
pub data Price { cost: Amount, size: Amount, unit: Text }

pub type Problem = bad_price | bad_size | no_unit | other_kind_of_unit | too_large_a_rise

pub table describe(problem: Problem) -> Str {
  :bad_price          => "the price must be a number above 0, with at most 6 decimals"
  :bad_size           => "the size must be a number above 0, with at most 6 decimals"
  :no_unit            => "the unit is missing"
  :other_kind_of_unit => "the unit can't be converted to last month's"
  :too_large_a_rise   => "the price is over a million times last month's"
}

pub fn read_amount(text: Str) -> Amount? { Amount.of(try Number.read(text)) }

fn Unit.named(name: Str) -> Unit {
  (dimension, scale): (Dimension, Int) = match name {
    "mg" => (:mass, 1_000_000)
    "g" => (:mass, 1_000_000_000)
    "kg" => (:mass, 1_000_000_000_000)
    "oz" => (:mass, 28_349_523_125)
    "lb" => (:mass, 453_592_370_000)
    "ml" => (:volume, 1_000_000)
    "cl" => (:volume, 10_000_000)
    "l" => (:volume, 1_000_000_000)
    "each" => (:count, 1)
    "dozen" => (:count, 12)
    else => (:other(name), 1)
  }

  Unit { dimension, scale }
}

pub fn Price.read(cost: Str, size: Str, unit: Str) -> Price {
  if unit.is_blank() { fail Problem.no_unit }
  Price {
    cost: read_amount(cost) else fail Problem.bad_price,
    size: read_amount(size) else fail Problem.bad_size,
    unit: unicode.name_key(unit),
  }
}

// Returns text such as "2.40 for 900 g".
pub fn Price.label(self) -> Text { "{@cost_text()} for {@size_text()} {@unit}" }

// It has at least two decimals, and no other trailing zeros.
pub fn Price.cost_text(self) -> Text {
  cost = @cost.text().without_trailing_zeros()
  (digits, decimals) = cost.cut('.')
  "{digits}.{(decimals else "").pad_end(2, '0')}"
}

pub fn Price.size_text(self) -> Text { @size.text().without_trailing_zeros() }

fn is_comparable(a: Price, b: Price) -> Bool {
  Unit.named(a.unit).dimension == Unit.named(b.unit).dimension
}

spec fn quantity(price: Price) -> Int { price.size.units * Unit.named(price.unit).scale }

// Swapping the arguments gives the other price of the same quantity, so the two compare exactly.
pub spec fn scaled_cost(price: Price, other: Price) -> Int { price.cost.units * quantity(other) }

// Whether `rounded` is `exact / step`, rounded away from 0.
spec fn is_rounded_away(rounded: Int, exact: Int, step: Int) -> Bool {
  if exact >= 0 {
    (rounded - 1) * step < exact <= rounded * step
  } else {
    rounded * step <= exact < (rounded + 1) * step
  }
}

// Whether `change` is the change in the price of one unit, rounded away from 0.
pub spec fn is_change(change: Int, before: Price, now: Price) -> Bool {
  (was, became) = (scaled_cost(before, now), scaled_cost(now, before))
  is_comparable(before, now) and is_rounded_away(change, (became - was) * whole, was)
}

// Returns the change in the price of one unit. It's rounded away from 0, so that a change never
// vanishes, and comparing it with a threshold gives the same answer as the exact change would.
pub fn change_per_unit(before: Price, now: Price) -> Change {
  spec was = scaled_cost(before, now)
  spec became = scaled_cost(now, before)

  claim fails == (not is_comparable(before, now) or (became - was) * whole > largest_rise * was)
  claim if succeeds { is_change(result, before, now) }
  claim if succeeds {
    (result > 0) == (became > was) and (result < 0) == (became < was)
  }

  if not is_comparable(before, now) { fail Problem.other_kind_of_unit }
  change_between(times_quantity(before.cost, now), times_quantity(now.cost, before))
    else fail Problem.too_large_a_rise
}

fn times_quantity(cost: Amount, package: Price) -> big.Integer {
  claim result.value() == cost.units * quantity(package) and result.value() > 0

  scale = Unit.named(package.unit).scale
  big.Integer.from_int(package.size.units).mul_int(scale).mul_int(cost.units)
}

fn change_between(old_cost: big.Integer, new_cost: big.Integer) -> Change? {
  proved require old_cost.value() > 0 and new_cost.value() > 0

  spec was = old_cost.value()
  spec rise = new_cost.value() - was

  claim (result is none) == (rise * whole > largest_rise * was)
  claim if result is some(change) { is_rounded_away(change, rise * whole, was) }
  claim if result is some(change) { (change > 0) == (rise > 0) and (change < 0) == (rise < 0) }

  change = new_cost.sub(old_cost).mul_int(whole).div_rounded(old_cost, :up) else never
  Change.of(try change.to_int())
}

pub proof fn a_smaller_package_is_an_increase(before: Price, now: Price) {
  require now.cost == before.cost and is_comparable(before, now)
  require quantity(now) < quantity(before) <= quantity(now) * 1_000_000

  claim change_per_unit(before, now) > 0
}
