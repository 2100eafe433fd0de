// Works out the size of each local unit in one region, from its definitions and those it inherits.
import ./fraction { Fraction }
import ./units { Amount, Standard, Unit }

// Says that one of a local unit is `amount`. If that's in a standard unit, this gives a size, as in
// "katha = 720 sq ft". Otherwise it's a subdivision, as in "bigha = 20 katha", which ties the two
// units together, so that a size for either one gives the size of both.
pub data Definition { line: Int, unit: Unit, amount: Amount } where not amount.count.is_zero()

fn Definition.is_size(self) -> Bool { @amount.unit is :standard(_) }

// A definition that disagrees with others that are as local. By those, its count is `implied`.
pub data Conflict { definition: Definition, implied: Fraction }

// In square meters, for each unit that has a size, including the standard ones.
pub type Sizes = Map<Unit, Fraction>

const square_meter: Unit = :standard(:square_meter)

// `levels` has the definitions of a region, then of its parent, and so on. Subdivisions are settled
// before sizes, so a district that resizes the katha also resizes the bigha that's made of it.
pub fn sizes(levels: [List<Definition>]) -> Sizes {
  var ties = Ties.new()
  for level in levels {
    ties.add_level(level.filter(definition => not definition.is_size()))
  }

  for level in levels {
    ties.add_level(level.filter(definition => definition.is_size()))
  }

  var found = Map<Unit, Fraction>()
  for unit, amount in ties.in_base {
    if amount.unit == square_meter { found[unit] = amount.count }
  }

  found
}

// Units that are tied together, directly or not, are all measured in one of them: their base.
type Ties { in_base: Map<Unit, Amount> }

fn Ties.new() -> Ties {
  var in_base = Map<Unit, Amount>()
  for standard in Standard.all {
    in_base[:standard(standard)] = Amount { count: standard.square_meters(), unit: square_meter }
  }

  Ties { in_base }
}

fn Ties.measure(self, unit: Unit) -> Amount {
  @in_base.get(unit) else Amount { count: fraction.whole(1), unit }
}

// The definitions that are in force have to agree with each other, so the order of a level's lines
// never matters.
fn Ties.add_level(edit self, level: [Definition]) {
  in_force = level.filter(definition => not @overrides(definition))
  for definition in in_force { @add(definition) }
}

// A definition is overridden if its two units are already tied together.
fn Ties.overrides(self, definition: Definition) -> Bool {
  (left, right) = (definition.unit, definition.amount.unit)
  left != right and @measure(left).unit == @measure(right).unit
}

fn Ties.add(edit self, definition: Definition) {
  (left, right) = (@measure(definition.unit), @measure(definition.amount.unit))
  implied = left.count.over(right.count)
  if left.unit == right.unit {
    if not implied.equals(definition.amount.count) { fail Conflict { definition, implied } }
    return
  }

  // The left's units move to the right's base, which for a size is the square meter.
  factor = definition.amount.count.over(implied)
  @in_base[definition.unit] = left
  for _, edit amount in @in_base {
    if amount.unit == left.unit {
      amount = Amount { count: amount.count.times(factor).reduced(), unit: right.unit }
    }
  }

  @in_base[definition.amount.unit] = right
}
