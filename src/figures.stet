// Reads the figures that a listing's area is checked against.
import ./fraction { Fraction }
import ./listings { Listing, has_both_prices, is_given }
import ./prices
import ./regions { RegionId, Tree }
import ./remarks
import ./sides
import ./span { Span, Tolerance, is_near_product }
import ./units { Amount, Vocabulary }

pub type Source = sides | price | remark

// The area that a figure gives. An amount's size may depend on the region.
pub type Extent = square_meters(Span) | amount(Amount)

pub data Figure { source: Source, extent: Extent }

pub type Reading = usable(Extent) | unusable(problem: Text) | absent

// What the listing's figure gives, if it has one that can be read.
pub spec fn stated(
  vocabulary: Vocabulary,
  listing: Listing,
  remark: Str?,
  source: Source,
) -> Extent? {
  match source {
    :sides if is_given(listing.sides) and sides.read_area(listing.sides) returns enclosed =>
      :square_meters(enclosed)
    :price
      if has_both_prices(listing)
        and prices.read_area(vocabulary, listing.price, listing.unit_price) returns bought =>
          :amount(bought)
    :remark if remark is some(words) and remarks.read(vocabulary, words) is :figure(remarked) =>
      :square_meters(remarked)
    else => none
  }
}

// The listing has this figure, or something that looks like it, whether or not it can be read.
pub spec fn is_offered(
  vocabulary: Vocabulary,
  listing: Listing,
  remark: Str?,
  source: Source,
) -> Bool {
  match source {
    :sides => is_given(listing.sides)
    :price => has_both_prices(listing)
    :remark => remark is some(words) and remarks.read(vocabulary, words) is not :passed_over
  }
}

// The area is within the tolerance of the extent, at one of the tree's sizes for an amount's unit.
pub spec fn Extent.may_be(self, tree: Tree, area: Fraction, tolerance: Tolerance) -> Bool {
  match self {
    :square_meters(given) => given.is_near(area, tolerance)
    :amount(given) => any region: RegionId {
      tree.known_size(region, given.unit) is some(size)
        and is_near_product(area, given.count, size, tolerance)
    }
  }
}

// The listing's figure, if it has one that can be read, is within the tolerance of this area.
pub spec fn figure_allows(
  tree: Tree,
  listing: Listing,
  remark: Str?,
  source: Source,
  area: Fraction,
  tolerance: Tolerance,
) -> Bool {
  opaque
  if stated(tree.vocabulary, listing, remark, source) is some(extent) {
    extent.may_be(tree, area, tolerance)
  }
}

// `remark` is the one that ends the listing's area.
pub fn read(vocabulary: Vocabulary, listing: Listing, remark: Str?, source: Source) -> Reading {
  spec extent = stated(vocabulary, listing, remark, source)

  claim if result is :usable(found) { identical(extent, some(found)) } else { extent is none }
  claim (result is not :absent) == is_offered(vocabulary, listing, remark, source)

  match source {
    :sides => read_sides(listing)
    :price => read_price(vocabulary, listing)
    :remark => read_remark(vocabulary, remark)
  }
}

fn read_sides(listing: Listing) -> Reading {
  if not is_given(listing.sides) { return :absent }
  enclosed = sides.read_area(listing.sides) catch problem {
    return :unusable("can't use the sides: {problem.reason}")
  }

  :usable(:square_meters(enclosed))
}

fn read_price(vocabulary: Vocabulary, listing: Listing) -> Reading {
  if not is_given(listing.price) or not is_given(listing.unit_price) { return :absent }
  bought = prices.read_area(vocabulary, listing.price, listing.unit_price) catch problem {
    return :unusable("can't use the prices: {problem.reason}")
  }

  :usable(:amount(bought))
}

fn read_remark(vocabulary: Vocabulary, remark: Str?) -> Reading {
  words = remark else return :absent
  match remarks.read(vocabulary, words) {
    :figure(remarked) => :usable(:square_meters(remarked))
    :unusable => :unusable("can't use the remark")
    :passed_over => :absent
  }
}
