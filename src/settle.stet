// Gives a listing the size that the staff decided on, or says why their decision doesn't work.
import unicode
import ./decisions { Decision, Decisions }
import ./listings { Listing, is_given }
import ./regions { Tree }
import ./resolve { Resolution, Value }
import ./span { Tolerance }

// The figures that the staff found wrong.
table Ignored | spelling: Str | has_sides: Bool | has_price: Bool {
  nothing     | ""            | false           | false
  sides       | "sides"       | true            | false
  price       | "price"       | false           | true
  both        | "both"        | true            | true
}

table Refusal | problem: Str {
  changed     | "the listing has changed since it was decided"
  unreadable  | "can't read the decision"
  no_fit      | "the decision doesn't give one size that fits the listing"
}

pub fn settle(
  tree: Tree,
  decisions: Decisions,
  listing: Listing,
  tolerance: Tolerance,
) -> Resolution {
  match decisions.find(listing) {
    :undecided => resolve.resolve(tree, listing, tolerance)
    :changed => refused(resolve.resolve(tree, listing, tolerance), :changed)
    :matching(decision) => apply(tree, decision, listing, tolerance)
  }
}

fn apply(tree: Tree, decision: Decision, listing: Listing, tolerance: Tolerance) -> Resolution {
  value = by_area(tree, decision, listing, tolerance) catch refusal {
    return refused(resolve.resolve(tree, listing, tolerance), refusal)
  }

  decided(value)
}

fn read_ignored(cell: Str) -> Ignored? {
  word = unicode.trim(cell).lower_ascii()
  Ignored.all.first_where(ignored => ignored.spelling == word)
}

// The decision's size is an area, or is blank for the seller's own.
fn by_area(tree: Tree, decision: Decision, listing: Listing, tolerance: Tolerance) -> Value {
  ignored = read_ignored(decision.ignore) else fail Refusal.unreadable
  var corrected = listing
  if is_given(decision.size) {
    _ = tree.vocabulary.read_area(decision.size) catch _ { fail Refusal.unreadable }
    corrected.area = decision.size
  }

  if ignored.has_sides { corrected.sides = "" }
  if ignored.has_price { corrected.price = "" }
  resolve.resolved_value(tree, corrected, tolerance) else fail Refusal.no_fit
}

fn decided(value: Value) -> Resolution {
  Resolution { outcome: :decided(value.square_meters), values: [value], problems: [] }
}

fn refused(take usual: Resolution, refusal: Refusal) -> Resolution {
  usual.problems.push(refusal.problem)
  usual
}
