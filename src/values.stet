// Merges a listing's meanings into its possible values.
import ./facts { Facts }
import ./fraction { Fraction, same }
import ./regions { RegionId, Tree }
import ./verdict { Meaning }

// One possible size, and the regions whose definitions give it.
pub data Value { square_meters: Fraction, regions: List<Text> }

pub spec fn has_size(values: [Value], area: Fraction) -> Bool {
  any value in values { same(value.square_meters, area) }
}

// Meanings that come to the same size make one value.
pub fn values_of(tree: Tree, facts: Facts, meanings: [Meaning]) -> List<Value> {
  claim every meaning in meanings { has_size(result, meaning.square_meters) }
  claim every value in result {
    any meaning in meanings { same(value.square_meters, meaning.square_meters) }
  }

  var by_size = Map<Fraction, Set<RegionId>>()
  for at, meaning in meanings {
    invariant every done in meanings[..at] {
      any size in by_size.keys() { same(size, done.square_meters) }
    }

    invariant every size in by_size.keys() {
      any done in meanings { same(size, done.square_meters) }
    }

    var used = facts.units()
    if facts.price_unit() is some(unit) and tree.has_sizes(meaning.region, [unit]) {
      used.push(unit)
    }

    by_size.get_or_insert(meaning.square_meters.reduced(), Set())
      .add(tree.origin(meaning.region, used))
  }

  by_size.map((square_meters, origins) => Value {
    square_meters,
    regions: origins.map(id => tree.path(id)),
  })
}

// The one value that fits a flagged listing's figures, if there's just one.
pub fn suggestion(tree: Tree, facts: Facts, possible: [Meaning]) -> Value? {
  if facts.figures.is_empty() { return none }
  [only] = values_of(tree, facts, possible.filter(meaning => meaning.fits())) else return none
  only
}
