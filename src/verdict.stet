// Decides among the possible meanings of a listing's area.
import ./figures { Source }
import ./fraction { Fraction, at_most, same }
import ./regions { RegionId }
import ./span { Span }

// The areas that one of a listing's figures allows in a region. There are several spans if it's a
// price for a unit whose own size is in doubt, and none if that unit has no size.
pub data Allowance { source: Source, spans: List<Span> }

// The listing as it reads by the definitions of one region.
pub data Meaning {
  region: RegionId,
  is_local: Bool,      // the region is one of the listing's most local
  omits_repeat: Bool,  // the area's last parts are taken as the same area again, and left out
  square_meters: Fraction,
  is_nested: Bool,
  allowances: List<Allowance>,
}

pub type Outcome =
  | resolved(square_meters: Fraction)
  | ambiguous
  | flagged
  | decided(square_meters: Fraction)  // by the staff

pub fn Outcome.status(self) -> Text {
  match self {
    :resolved(_) => "resolved"
    :ambiguous => "ambiguous"
    :flagged => "flagged"
    :decided(_) => "decided"
  }
}

pub data Verdict { outcome: Outcome, possible: List<Meaning> }

pub spec fn agrees(allowance: Allowance, area: Fraction) -> Bool {
  any allowed in allowance.spans { at_most(allowed.low, area) and at_most(area, allowed.high) }
}

pub spec fn is_consistent(meaning: Meaning) -> Bool {
  meaning.is_nested
    and every allowance in meaning.allowances { agrees(allowance, meaning.square_meters) }
}

// The listing's sides, its price or its remark allows this area in the meaning's region.
pub spec fn Meaning.source_allows(self, source: Source, area: Fraction) -> Bool {
  every allowance in @allowances {
    if allowance.source == source { agrees(allowance, area) }
  }
}

pub spec fn has_support(meaning: Meaning) -> Bool {
  is_consistent(meaning)
    or any allowance in meaning.allowances { agrees(allowance, meaning.square_meters) }
}

// The listing fits one of its most local definitions, with all of its area's parts added up.
pub spec fn is_local_fit(meaning: Meaning) -> Bool {
  meaning.is_local and not meaning.omits_repeat and is_consistent(meaning)
}

// The listing contradicts every one of its most local definitions, or fits one with its area taken
// as given twice.
pub spec fn calls_for_flag(meanings: [Meaning]) -> Bool {
  (every meaning in meanings { not is_local_fit(meaning) }) or any meaning in meanings {
    meaning.is_local and meaning.omits_repeat and is_consistent(meaning)
  }
}

// A listing is flagged exactly when that's called for. It gets a size only from a local fit, and
// only if no other size fits as well. It's ambiguous only if there's a real choice of sizes.
pub spec fn Outcome.follows_from(self, meanings: [Meaning]) -> Bool {
  (self is :flagged) == calls_for_flag(meanings) and match self {
    :resolved(area) => (any meaning in meanings {
      is_local_fit(meaning) and identical(meaning.square_meters, area)
    })
      and every meaning in meanings {
        if is_local_fit(meaning) { same(meaning.square_meters, area) }
      }
    :ambiguous => any one in meanings {
      any other in meanings {
        is_local_fit(one)
          and is_local_fit(other)
          and not same(one.square_meters, other.square_meters)
      }
    }
    :flagged => true
    :decided(_) => false
  }
}

// A flagged listing keeps all its local meanings. One from elsewhere needs support, unless there's
// no local one at all. Any other listing keeps just its local fits.
pub spec fn is_possible(meaning: Meaning, meanings: [Meaning]) -> Bool {
  if not calls_for_flag(meanings) { return is_local_fit(meaning) }
  meaning.is_local or has_support(meaning) or every other in meanings { not other.is_local }
}

// Unlike `has`, this doesn't take 1/2 for 2/4.
spec fn is_among(meaning: Meaning, meanings: [Meaning]) -> Bool {
  any other in meanings { identical(other, meaning) }
}

pub fn Allowance.allows(self, area: Fraction) -> Bool {
  claim result == agrees(self, area)

  @spans.any(allowed => allowed.includes(area))
}

// Returns true if nothing in the listing contradicts this meaning.
pub fn Meaning.fits(self) -> Bool {
  claim result == is_consistent(self)

  @is_nested and @allowances.all(allowance => allowance.allows(@square_meters))
}

fn Meaning.is_supported(self) -> Bool {
  claim result == has_support(self)

  @fits() or @allowances.any(allowance => allowance.allows(@square_meters))
}

pub fn must_flag(meanings: [Meaning]) -> Bool {
  claim result == calls_for_flag(meanings)

  not meanings.any(meaning => meaning.is_local and meaning.fits())
    or meanings.any(meaning => meaning.shows_repeat())
}

// Only a local definition can flag an area for being given twice.
pub fn Meaning.shows_repeat(self) -> Bool { @is_local and @omits_repeat and @fits() }

// The possible meanings keep their order, except that those that omit a repeat come last.
pub fn decide(take meanings: List<Meaning>) -> Verdict {
  claim result.outcome.follows_from(old meanings)

  // No possible meaning is dropped, and no other is kept.
  claim every meaning in old meanings {
    if is_possible(meaning, old meanings) { is_among(meaning, result.possible) }
  }

  claim every meaning in result.possible {
    is_among(meaning, old meanings) and is_possible(meaning, old meanings)
  }

  if must_flag(meanings) {
    if meanings.any(meaning => meaning.is_local) {
      meanings.retain(meaning => meaning.is_local or meaning.is_supported())
    }

    meanings.sort_by(meaning => meaning.omits_repeat)
    return Verdict { outcome: :flagged, possible: meanings }
  }

  meanings.retain(meaning => meaning.is_local and meaning.fits())
  area = meanings[0].square_meters
  is_settled = meanings.all(meaning => meaning.square_meters.equals(area))
  Verdict { outcome: if is_settled { :resolved(area) } else { :ambiguous }, possible: meanings }
}
