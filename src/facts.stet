// Gathers what can be read from a listing, before any region's sizes are tried.
import ./figures { Figure, Source }
import ./listings { Listing }
import ./span { Tolerance }
import ./units { Amount, ListedArea, Unit, Vocabulary }

// `problems` say why a figure is missing.
pub data Facts {
  amounts: List<Amount>,
  figures: List<Figure> = [],
  tolerance: Tolerance,
  problems: List<Text> = [],
}

// Reads only the figures from `sources`. Fails if the area can't be read. A figure that can't be
// read is a problem, but contradicts nothing.
pub fn read_facts(
  vocabulary: Vocabulary,
  listing: Listing,
  area: ListedArea,
  sources: [Source],
  tolerance: Tolerance,
) -> Facts {
  claim if area.reading is :amounts(amounts) {
    succeeds and result.amounts == amounts and result.tolerance == tolerance
  } else {
    fails
  }

  // A figure that's given is either used or reported.
  claim if succeeds {
    every source in sources {
      if figures.stated(vocabulary, listing, area.remark, source) is not none {
        any figure in result.figures { figure.source == source }
      } else if figures.is_offered(vocabulary, listing, area.remark, source) {
        not result.problems.is_empty()
      }
    }
  }

  // No figure is changed or made up.
  claim if succeeds {
    every figure in result.figures {
      extent = figures.stated(vocabulary, listing, area.remark, figure.source)
      sources.has(figure.source) and identical(extent, some(figure.extent))
    }
  }

  var facts = Facts { amounts: area.amounts(), tolerance }
  for source in sources {
    match figures.read(vocabulary, listing, area.remark, source) {
      :usable(extent) => facts.figures.push(Figure { source, extent })
      :unusable(problem) => facts.problems.push(problem)
      :absent => {}
    }
  }

  facts
}

// Only a price gives its area as an amount.
pub fn Facts.price_unit(self) -> Unit? {
  claim if result is some(unit) {
    any figure in @figures { figure.extent is :amount(bought) and bought.unit == unit }
  } else {
    every figure in @figures { figure.extent is not :amount(_) }
  }

  for figure in @figures {
    if figure.extent is :amount(bought) { return bought.unit }
  }

  none
}

pub fn Facts.units(self) -> List<Unit> {
  claim result.size == @amounts.size and every at, amount in @amounts { result[at] == amount.unit }

  @amounts.map(amount => amount.unit)
}
