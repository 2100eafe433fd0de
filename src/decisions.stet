// Reads the staff's files of decisions, and finds the decision that's for a listing.
import csv
import ./listings { Listing, is_given }

// The two cells that the staff filled in, just as they wrote them.
pub data Decision { size: Text = "", ignore: Text = "" }

// `latest` has the last decision for each version of a listing, and `ids` the ids of those.
pub type Decisions { ids: Set<Text>, latest: Map<Listing, Decision> }
  claim every decided, _ in @latest { @ids.has(decided.id) }

pub type Found = undecided | changed | matching(Decision)

// A decision on one of these is for the other too.
spec fn are_alike(one: Listing, other: Listing) -> Bool {
  one.id == other.id
    and one.location == other.location
    and one.area == other.area
    and one.sides == other.sides
    and if listings.has_both_prices(one) or listings.has_both_prices(other) {
      one.price == other.price and one.unit_price == other.unit_price
    }
}

pub fn Decisions.new() -> Decisions {
  claim every listing: Listing { result.find(listing) is :undecided }

  Decisions { ids: Set(), latest: Map() }
}

// Adds a file's decisions after the earlier ones, and returns the figures that have no column.
pub fn Decisions.add_file(edit self, bytes: [u8]) -> List<Text> {
  listings.read_each(bytes, ["size", "ignore"], (listing, row) => {
    decision = Decision { size: listings.cell(row, "size"), ignore: listings.cell(row, "ignore") }
    @add(without_marks(listing), decision)
  })
}

pub fn Decisions.add(edit self, listing: Listing, decision: Decision) {
  // It becomes the decision for each listing that matches. One that only shares its id keeps any
  // decision of its own, and otherwise has changed. A blank row, or another id, changes nothing.
  claim every other: Listing {
    before = (old self).find(other)
    if other.id != listing.id or not (is_given(decision.size) or is_given(decision.ignore)) {
      @find(other) == before
    } else if are_alike(other, listing) {
      @find(other) == :matching(decision)
    } else {
      @find(other) == if before is :undecided { :changed } else { before }
    }
  }

  if not is_given(decision.size) and not is_given(decision.ignore) { return }
  @ids.add(listing.id)
  @latest[version(listing)] = decision
}

pub fn Decisions.find(self, listing: Listing) -> Found {
  if not @ids.has(listing.id) { return :undecided }
  decision = @latest.get(version(listing)) else return :changed
  :matching(decision)
}

// The part of a listing that a decision has to match.
fn version(listing: Listing) -> Listing {
  if is_given(listing.price) and is_given(listing.unit_price) {
    Listing { ..listing, line: 0 }
  } else {
    Listing { ..listing, line: 0, price: "", unit_price: "" }
  }
}

// Takes off each ' that the queue added.
fn without_marks(listing: Listing) -> Listing {
  Listing {
    id: csv.unescape_formula(listing.id),
    location: csv.unescape_formula(listing.location),
    area: csv.unescape_formula(listing.area),
    sides: csv.unescape_formula(listing.sides),
    price: csv.unescape_formula(listing.price),
    unit_price: csv.unescape_formula(listing.unit_price),
  }
}
