// Gives a listing the size that the staff decided on, or says why their decision doesn't work.
import unicode
import ./decisions { Decision, Decisions }
import ./facts { Correction }
import ./figures { Source, figure_allows }
import ./fraction { Fraction, same }
import ./listings { Listing, is_given }
import ./regions { Tree }
import ./resolve { Resolution }
import ./span { Tolerance }
import ./values { Value }
import ./wording

// The figures that the staff found wrong.
table Ignored | spelling: Str | has_sides: Bool | has_price: Bool | has_remark: Bool {
  nothing     | ""            | false           | false           | false
  sides       | "sides"       | true            | false           | false
  price       | "price"       | false           | true            | false
  both        | "both"        | true            | true            | false
  remark      | "remark"      | false           | false           | true
  everything  | "all"         | true            | true            | true
}

fn Ignored.has(self, source: Source) -> Bool {
  match source {
    :sides => @has_sides
    :price => @has_price
    :remark => @has_remark
  }
}

table Refusal  | problem: Str {
  changed      | "the listing has changed since it was decided"
  unreadable   | "can't read the decision"
  not_possible | "the decided size isn't one of the possible ones"
  no_fit       | "the decision doesn't give one size that fits the listing"
}

pub fn settle(
  tree: Tree,
  decisions: Decisions,
  listing: Listing,
  tolerance: Tolerance,
) -> Resolution {
  spec usual = resolve.resolve(tree, listing, tolerance)
  spec found = decisions.find(listing)
  spec remark = tree.vocabulary.cut_listed_area(listing.area).remark

  // A listing whose id has no decision gets just its usual result.
  claim if found is :undecided { result == usual }

  // Any other is decided, or gets its usual result with one more problem.
  claim if found is not :undecided and result.outcome is not :decided(_) {
    any refusal: Refusal {
      result == refused(usual, refusal) and (refusal is :changed) == (found is :changed)
    }
  }

  // It's decided only by a decision that matches it, and never against a figure that isn't ignored.
  claim if result.outcome is :decided(area) {
    found is :matching(decision)
      and read_ignored(decision.ignore) is some(ignored)
      and (ignored.has_sides or figure_allows(tree, listing, remark, :sides, area, tolerance))
      and (ignored.has_price or figure_allows(tree, listing, remark, :price, area, tolerance))
      and (ignored.has_remark or figure_allows(tree, listing, remark, :remark, area, tolerance))
  }

  // That's then its only value, and it has no problem to put it in the queue.
  claim if result.outcome is :decided(area) {
    result.values is [value] and value.square_meters == area and result.problems.is_empty()
  }

  match decisions.find(listing) {
    :undecided => resolve.resolve(tree, listing, tolerance)
    :changed => refused(resolve.resolve(tree, listing, tolerance), :changed)
    :matching(decision) => apply(tree, decision, listing, tolerance)
  }
}

fn apply(tree: Tree, decision: Decision, listing: Listing, tolerance: Tolerance) -> Resolution {
  ignored = read_ignored(decision.ignore)
    else return refused(resolve.resolve(tree, listing, tolerance), :unreadable)
  if wording.read_number(decision.size) is some(number) {
    usual = resolve.resolve(tree, listing, tolerance)
    return decided(by_number(usual, number, ignored)) catch refusal { refused(usual, refusal) }
  }

  decided(by_area(tree, listing, decision.size, ignored, tolerance)) catch refusal {
    refused(resolve.resolve(tree, listing, tolerance), refusal)
  }
}

fn read_ignored(cell: Str) -> Ignored? {
  word = unicode.trim(cell).lower_ascii()
  Ignored.all.first_where(ignored => ignored.spelling == word)
}

// Picks the possible value that the queue shows as this number.
fn by_number(usual: Resolution, number: Fraction, ignored: Ignored) -> Value {
  claim if succeeds {
    usual.values.has(result) and result.square_meters.rounded(2) == number.exact()
  }

  claim if succeeds {
    any meaning in usual.meanings {
      same(meaning.square_meters, result.square_meters)
        and (ignored.has_sides or meaning.source_allows(:sides, result.square_meters))
        and (ignored.has_price or meaning.source_allows(:price, result.square_meters))
        and (ignored.has_remark or meaning.source_allows(:remark, result.square_meters))
    }
  }

  shown = number.exact()
  [picked] = usual.values.filter(value => value.square_meters.rounded(2) == shown)
    else fail Refusal.not_possible
  area = picked.square_meters
  is_agreed = usual.meanings.any(meaning => {
    meaning.square_meters.equals(area)
      and meaning.allowances.all(
        allowance => ignored.has(allowance.source) or allowance.allows(area)
      )
  })

  if not is_agreed { fail Refusal.no_fit }
  picked
}

// A blank `area` stands for the seller's own, which is the only one that may have a remark. The
// staff's area is checked against that remark too.
fn by_area(
  tree: Tree,
  listing: Listing,
  area: Str,
  ignored: Ignored,
  tolerance: Tolerance,
) -> Value {
  var correction = Correction { ignored: Source.all.filter(source => ignored.has(source)) }
  if is_given(area) {
    correction.amounts = tree.vocabulary.read_area(area) catch _ { fail Refusal.unreadable }
  }

  resolve.resolved_value(tree, listing, tolerance, correction) else fail Refusal.no_fit
}

fn decided(value: Value) -> Resolution {
  Resolution { outcome: :decided(value.square_meters), values: [value], problems: [] }
}

fn refused(take usual: Resolution, refusal: Refusal) -> Resolution {
  claim result == Resolution { ..old usual, problems: result.problems }
  claim result.problems == old usual.problems + [refusal.problem]

  usual.problems.push(refusal.problem)
  usual
}
