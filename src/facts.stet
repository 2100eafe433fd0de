// Gathers what can be read from a listing, before any region's sizes are tried.
import ./figures { Figure, Source }
import ./listings { Listing }
import ./span { Tolerance }
import ./units { Amount, ListedArea, Unit, Vocabulary }

// `problems` say why a figure is missing.
pub data Facts {
  amounts: List<Amount>,
  figures: List<Figure> = [],
  tolerance: Tolerance,
  problems: List<Text> = [],
}

// What the staff put in place of a listing's area, and which of its figures they set aside.
pub data Correction { amounts: List<Amount>? = none, ignored: List<Source> = [] }

// Fails if the area can't be read. A figure that can't be read is a problem, but contradicts
// nothing.
pub fn read_facts(
  vocabulary: Vocabulary,
  listing: Listing,
  tolerance: Tolerance,
  correction: Correction = Correction {},
) -> Facts {
  spec area = vocabulary.cut_listed_area(listing.area)

  claim if correction.amounts is some(amounts) {
    succeeds and result.amounts == amounts
  } else if vocabulary.read_listed_area(area) returns amounts {
    succeeds and result.amounts == amounts
  } else {
    fails
  }

  claim if succeeds { result.tolerance == tolerance }

  // A figure that's given is either used or reported, unless it's set aside.
  claim every source: Source {
    if succeeds and not correction.ignored.has(source) {
      if figures.stated(vocabulary, listing, area.remark, source) is not none {
        any figure in result.figures { figure.source == source }
      } else if figures.is_offered(vocabulary, listing, area.remark, source) {
        not result.problems.is_empty()
      }
    }
  }

  // No figure is changed or made up.
  claim if succeeds {
    every figure in result.figures {
      extent = figures.stated(vocabulary, listing, area.remark, figure.source)
      identical(extent, some(figure.extent)) and not correction.ignored.has(figure.source)
    }
  }

  // Cutting an area may mean reading it, which is wasted if neither of its pieces is wanted.
  is_wanted = correction.amounts is none or not correction.ignored.has(:remark)
  listed = if is_wanted {
    vocabulary.cut_listed_area(listing.area)
  } else {
    ListedArea { amounts: "" }
  }

  var facts = Facts {
    amounts: correction.amounts else vocabulary.read_listed_area(listed),
    tolerance,
  }

  for source in Source.all {
    if correction.ignored.has(source) { continue }
    match figures.read(vocabulary, listing, listed.remark, source) {
      :usable(extent) => facts.figures.push(Figure { source, extent })
      :unusable(problem) => facts.problems.push(problem)
      :absent => {}
    }
  }

  facts
}

// Only a price gives its area as an amount.
pub fn Facts.price_unit(self) -> Unit? {
  claim if result is some(unit) {
    any figure in @figures { figure.extent is :amount(bought) and bought.unit == unit }
  } else {
    every figure in @figures { figure.extent is not :amount(_) }
  }

  for figure in @figures {
    if figure.extent is :amount(bought) { return bought.unit }
  }

  none
}

pub fn Facts.units(self) -> List<Unit> {
  claim result.size == @amounts.size and every at, amount in @amounts { result[at] == amount.unit }

  @amounts.map(amount => amount.unit)
}
