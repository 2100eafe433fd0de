// Decides among the possible meanings of a listing's area.
import ./figures { Source }
import ./fraction { Fraction, at_most, same }
import ./regions { RegionId }
import ./span { Span }

// The areas that one of a listing's figures allows in a region. There are several spans if it's a
// price for a unit whose own size is in doubt, and none if that unit has no size.
pub data Allowance { source: Source, spans: List<Span> }

// The listing as it reads by the definitions of one region.
pub data Meaning {
  region: RegionId,
  square_meters: Fraction,
  is_nested: Bool,
  allowances: List<Allowance>,
}

pub type Outcome =
  | resolved(square_meters: Fraction)
  | ambiguous
  | flagged
  | decided(square_meters: Fraction)  // by the staff

pub fn Outcome.status(self) -> Text {
  match self {
    :resolved(_) => "resolved"
    :ambiguous => "ambiguous"
    :flagged => "flagged"
    :decided(_) => "decided"
  }
}

pub data Verdict { outcome: Outcome, possible: List<Meaning> }

pub spec fn agrees(allowance: Allowance, area: Fraction) -> Bool {
  any allowed in allowance.spans { at_most(allowed.low, area) and at_most(area, allowed.high) }
}

pub spec fn is_consistent(meaning: Meaning) -> Bool {
  meaning.is_nested
    and every allowance in meaning.allowances { agrees(allowance, meaning.square_meters) }
}

// The listing's sides, its price or its remark allows this area in the meaning's region.
pub spec fn Meaning.source_allows(self, source: Source, area: Fraction) -> Bool {
  every allowance in @allowances {
    if allowance.source == source { agrees(allowance, area) }
  }
}

pub spec fn has_support(meaning: Meaning) -> Bool {
  is_consistent(meaning)
    or any allowance in meaning.allowances { agrees(allowance, meaning.square_meters) }
}

pub fn Allowance.allows(self, area: Fraction) -> Bool {
  claim result == agrees(self, area)

  @spans.any(allowed => allowed.includes(area))
}

// Returns true if nothing in the listing contradicts this meaning.
pub fn Meaning.fits(self) -> Bool {
  claim result == is_consistent(self)

  @is_nested and @allowances.all(allowance => allowance.allows(@square_meters))
}

fn Meaning.is_supported(self) -> Bool {
  claim result == has_support(self)

  @fits() or @allowances.any(allowance => allowance.allows(@square_meters))
}

pub fn must_flag(local: [Meaning], once: [Meaning]) -> Bool {
  not local.any(meaning => meaning.fits()) or once.any(meaning => meaning.fits())
}

// `local` has the meanings by the most local definitions, and `others` those by any other region's.
// If the area may be given twice, `once` and `others_once` have those meanings without the repeat.
pub fn decide(
  local: [Meaning],
  others: [Meaning],
  once: [Meaning],
  others_once: [Meaning],
) -> Verdict {
  claim result.outcome is not :decided(_)

  // A listing is flagged exactly when it contradicts every one of its most local meanings, or when
  // nothing rules out that its area is given twice.
  claim (result.outcome is :flagged)
    == ((every meaning in local { not is_consistent(meaning) })
      or any meaning in once { is_consistent(meaning) })

  // It's given a size only by a local meaning that it fits, and only if no other size fits as well.
  claim if result.outcome is :resolved(area) {
    (any meaning in local { is_consistent(meaning) and meaning.square_meters == area })
      and every meaning in local {
        if is_consistent(meaning) { same(meaning.square_meters, area) }
      }
  }

  // Otherwise the most local definition wins, unless there's a real choice of sizes.
  claim if result.outcome is :ambiguous {
    any one in local {
      any other in local {
        is_consistent(one)
          and is_consistent(other)
          and not same(one.square_meters, other.square_meters)
      }
    }
  }

  // No possible value is dropped.
  claim every meaning in local {
    if is_consistent(meaning) or result.outcome is :flagged { result.possible.has(meaning) }
  }

  claim if result.outcome is :flagged {
    every meaning in others + others_once {
      if local.is_empty() or has_support(meaning) { result.possible.has(meaning) }
    }
  }

  claim if result.outcome is :flagged {
    every meaning in once { result.possible.has(meaning) }
  }

  // Unless it's flagged, it keeps no value that's from elsewhere or that it contradicts.
  claim if result.outcome is not :flagged {
    every meaning in result.possible { local.has(meaning) and is_consistent(meaning) }
  }

  // If it's flagged, a value from elsewhere needs support, unless there's no local one at all.
  claim if result.outcome is :flagged {
    every meaning in result.possible {
      local.has(meaning)
        or once.has(meaning)
        or ((others + others_once).has(meaning) and (local.is_empty() or has_support(meaning)))
    }
  }

  if must_flag(local, once) {
    possible = local + rivals(others, local) + once + rivals(others_once, local)
    return Verdict { outcome: :flagged, possible }
  }

  fitting = local.filter(meaning => meaning.fits())
  area = fitting[0].square_meters
  is_settled = fitting.all(meaning => meaning.square_meters.equals(area))
  Verdict { outcome: if is_settled { :resolved(area) } else { :ambiguous }, possible: fitting }
}

// Those of other regions' meanings that a flagged listing keeps.
fn rivals(others: [Meaning], local: [Meaning]) -> List<Meaning> {
  others.filter(meaning => local.is_empty() or meaning.is_supported())
}
