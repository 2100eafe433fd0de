// Compares the resolver with a plain model in whole numbers, over small generated trees. The model
// calls none of the program's code.
import csv
import json
import unicode
import ./convert
import ./decisions { Decisions }
import ./listings { Listing }
import ./region_file
import ./regions { Tree }
import ./resolve { Resolution }
import ./results
import ./review_queue { Queue }
import ./settle
import ./span { Tolerance }

// The model's areas are in ticks, which are small enough for every one of them to be whole.
const ticks_per_square_meter = 576_000

// The regions in the order of their file, each with those above it. Two share the name Twin.
table Spot   | path: Str {
  anywhere   | ""
  north      | "North"
  hill       | "Hill, North"
  village    | "Village, Hill, North"
  north_twin | "Twin, North"
  south      | "South"
  south_twin | "Twin, South"
}

// The first three may be tied together by subdivisions.
table Measure | usual_square_meters: Int {
  katha       | 100
  bigha       | 2000
  dhur        | 5
  kanal       | 500
  m2          | 1
  ha          | 10_000
}

// A region's size for a unit, as a percentage of the usual one.
table Scale | percent: Int {
  usual     | 100
  close     | 104
  large     | 125
}

table Bigha | kathas: Int {
  short     | 16
  long      | 20
}

table Katha | dhurs: Int {
  coarse    | 3
  fine      | 20
}

type Tied = Measure where it is :katha | :bigha | :dhur

// A region sizes at most one of the tied units, so no two definitions conflict.
data Rules { size: (Tied, Scale)?, bigha: Bigha?, katha: Katha?, kanal: Scale? }

// Has the rules of each Spot after `anywhere`. It's none for one that inherits everything, which
// would otherwise be rare.
pub type World = [Rules?; 6]

fn Spot.own_name(self) -> Str { @path.cut(',').0 }

fn Spot.is_in(self, other: Spot) -> Bool { @path.ends_with(other.path) }

// This region and those above it, with the most local first.
fn Spot.upward(self) -> List<Spot> { Spot.all.filter(above => @is_in(above)).reversed() }

fn Measure.ticks(self, scale: Scale = :usual) -> Int {
  @usual_square_meters * scale.percent * ticks_per_square_meter / 100
}

pub fn regions_text(world: World) -> Text {
  var text = "unit bigha\nunit katha\nunit dhur\nunit kanal\n"
  for at, own in world {
    spot = Spot.all[at + 1]
    indent = "  ".repeat(spot.path.count(","))
    text.add("{indent}region {spot.own_name()}\n")
    rules = own else continue
    for (unit, scale) in [rules.size, rules.kanal.map(scale => (Measure.kanal, scale))].filter_map(
      size => size
    ) {
      text.add("{indent}  {unit.name} = {unit.usual_square_meters * scale.percent}/100 m2\n")
    }

    if rules.bigha is some(bigha) { text.add("{indent}  bigha = {bigha.kathas} katha\n") }
    if rules.katha is some(katha) { text.add("{indent}  katha = {katha.dhurs} dhur\n") }
  }

  text
}

// In ticks. Each subdivision is the most local one, and so is the size that it spreads.
fn size_at(world: World, spot: Spot, unit: Measure) -> Int? {
  if unit is :m2 | :ha { return unit.ticks() }
  levels =
    spot.upward().filter(above => above != :anywhere).filter_map(above => world[Int(above) - 1])
  if unit is :kanal {
    return unit.ticks(try levels.filter_map(rules => rules.kanal).first())
  }

  // Each tied unit, in sixtieths of a katha.
  var shares = Map.of_pairs([(Measure.katha, 60)])
  if levels.filter_map(rules => rules.bigha).first() is some(bigha) {
    shares[:bigha] = 60 * bigha.kathas
  }

  if levels.filter_map(rules => rules.katha).first() is some(katha) {
    shares[:dhur] = 60 / katha.dhurs
  }

  for (sized, scale) in levels.filter_map(rules => rules.size) {
    if sized == unit { return unit.ticks(scale) }
    if shares.has(sized) and shares.has(unit) {
      return sized.ticks(scale) * shares[unit] / shares[sized]
    }
  }

  none
}

type Location =
  | name(Spot)
  | path(Spot)
  | district_without_commas(Spot)
  | misspelled_in(Spot)
  | postal_code_in(Spot)
  | contradictory

table Wording      | units: Str {
  bigha_katha      | "bigha katha"
  katha            | "katha"
  bigha_katha_dhur | "bigha katha dhur"
  katha_dhur       | "katha dhur"
  kanal            | "kanal"
  kanal_katha      | "kanal katha"
  kanal_katha_dhur | "kanal katha dhur"
  ha_bigha_katha   | "ha bigha katha"
  katha_m2         | "katha m2"
  dhur_m2          | "dhur m2"
  standard         | "ha m2"
  backward         | "katha bigha"
}

// These lie on both sides of each subdivision, and one is roughly a dhur's square meters.
table Count     | sixths: Int | text: Str {
  two           | 12          | "2"
  one           | 6           | "1"
  third         | 2           | "1/3"
  three         | 18          | "3"
  under_five    | 28          | "4 2/3"
  under_sixteen | 95          | "15 5/6"
  sixteen       | 96          | "16"
  under_twenty  | 117         | "19.5"
  twenty        | 120         | "20"
}

// Where an area lies from its figure: on it, at either end of the tolerance, or just past that.
table Miss | side: Int | past: Int {
  exact    | 0         | 0
  highest  | 1         | 0
  lowest   | -1        | 0
  too_high | 1         | 1
  too_low  | -1        | 1
}

// A figure is made from the area as it would be in some region, so that it often fits one.
data Figure { like: Spot, miss: Miss }

type Shape = rectangle | in_feet | triangle | four_sides
type Sides = given(Shape, Figure) | unreadable
type Price = given(per: Measure, Figure) | unreadable | total_only

// What a seller writes after the area.
type Remark = absent | words | empty | unusable | amount(Figure) | sides(Shape, Figure)

pub data Plot {
  location: Location,
  wording: Wording,
  counts: [Count; 3],
  remark: Remark,
  sides: Sides?,
  price: Price?,
}

// A number of ticks that needn't be whole.
data Ratio { top: i128, bottom: i128 }

// One plot, with all that decides its result.
data Case { world: World, plot: Plot, tolerance: Tolerance }

type Clue = sides | price | remark

// The plot as it reads in one region. `agreements` has an entry for each figure.
data Reading { spot: Spot, area: Int, is_nested: Bool, agreements: Map<Clue, Bool> }

fn Reading.fits(self) -> Bool { @is_nested and not @agreements.values().has(false) }

fn Case.units(self) -> List<Measure> {
  @plot.wording.units.words().filter_map(name => Measure.from_name(name))
}

fn Case.has_sizes(self, spot: Spot, units: [Measure]) -> Bool {
  units.all(unit => size_at(@world, spot, unit) is not none)
}

// A figure may be made from a region that has no size for a unit, and then takes the usual one.
fn Case.size(self, spot: Spot, unit: Measure) -> Int {
  size_at(@world, spot, unit) else unit.ticks()
}

// The area of the parts from `first` on, and before `end`.
fn Case.area(self, spot: Spot, first: Int = 0, end: Int = 3) -> Int {
  var sixths = 0
  for at, unit in @units() {
    if first <= at < end { sixths += @plot.counts[at].sixths * @size(spot, unit) }
  }

  sixths / 6
}

fn Case.figure(self, figure: Figure) -> Ratio {
  parts_of_figure = 10_000 + figure.miss.side * (@tolerance.units + figure.miss.past)
  Ratio { top: @area(figure.like) * 10_000, bottom: max(parts_of_figure, 1) }
}

// Returns the sides as a seller writes them, and the most that they enclose.
fn Case.sides(self, shape: Shape, figure: Figure) -> (Text, Ratio) {
  wanted = @figure(figure)
  length = "{wanted.top}/{wanted.bottom * ticks_per_square_meter * 4}"
  if shape is :rectangle { return ("{length} x 4 m", wanted) }
  if shape is :in_feet { return ("{length} m x 40000/3048 ft", wanted) }

  // A known triangle or trapezoid, scaled by whole centimeters to about the wanted area.
  lengths: List<Int> = if shape is :triangle { [13, 14, 15] } else { [4, 5, 10, 5] }
  enclosed = if shape is :triangle { 84 } else { 28 }
  scale =
    max(Int(wanted.top * 10_000 / (wanted.bottom * ticks_per_square_meter * enclosed)).isqrt(), 1)
  (
    lengths.map(side => "{side * scale}/100").join(" x ") + " m",
    Ratio { top: i128(scale * scale) * enclosed * ticks_per_square_meter, bottom: 10_000 },
  )
}

fn Case.is_not_above(self, area: Int, figure: Ratio) -> Bool {
  (figure.bottom * area - figure.top) * 10_000 <= figure.top * @tolerance.units
}

fn Case.is_near(self, area: Int, figure: Ratio) -> Bool {
  @is_not_above(area, figure)
    and (figure.top - figure.bottom * area) * 10_000 <= figure.top * @tolerance.units
}

fn Case.sides_agree(self, shape: Shape, figure: Figure, area: Int) -> Bool {
  enclosed = @sides(shape, figure).1
  if shape is :four_sides { @is_not_above(area, enclosed) } else { @is_near(area, enclosed) }
}

// The region itself if it has these units, and otherwise those inside it that have.
fn Case.nearest(self, spot: Spot, units: [Measure]) -> List<Spot> {
  if @has_sizes(spot, units) { return [spot] }
  Spot.all.filter(inner => inner.is_in(spot) and @has_sizes(inner, units))
}

fn Case.sizes_agree(self, one: Spot, other: Spot, units: [Measure]) -> Bool {
  units.all(unit => size_at(@world, one, unit) == size_at(@world, other, unit))
}

// The parts from which the area may be given again.
fn Case.repeat_starts(self, spot: Spot) -> List<Int> {
  units = @units()
  var starts = List<Int>()
  for start in 1..units.size {
    (once, again) = (@area(spot, end: start), @area(spot, first: start))
    is_after_one = @plot.counts[start - 1] is :one
    if is_after_one and units[start - 1] is not (:m2 | :ha) and units.size - start > 1 {
      if again < @size(spot, units[start - 1]) { continue }
    }

    limit = if is_after_one and units[start] is not (:m2 | :ha) { 99 } else { 1000 }
    if (again - once).abs() * 10_000 <= once * limit { starts.push(start) }
  }

  starts
}

// Reads the parts before `end`.
fn Case.reading(self, spot: Spot, is_local: Bool, end: Int = 3) -> Reading {
  (area, units) = (@area(spot, end: end), @units().first_items(end).list())
  var is_nested = true, agreements = Map<Clue, Bool>()
  for at, unit in units {
    if @area(spot, at + 1, end) >= @size(spot, unit) { is_nested = false }
  }

  if @plot.sides is some(:given(shape, figure)) {
    agreements[:sides] = @sides_agree(shape, figure, area)
  }

  match @plot.remark {
    :amount(figure) => agreements[:remark] = @is_near(area, @figure(figure))
    :sides(shape, figure) => agreements[:remark] = @sides_agree(shape, figure, area)
    :absent | :words | :empty | :unusable => {}
  }

  if @plot.price is some(:given(per, figure)) {
    paid = @figure(figure)
    agreements[:price] = @nearest(spot, [per]).any(sized_in => {
      bought = Ratio {
        top: paid.top * @size(sized_in, per),
        bottom: paid.bottom * @size(figure.like, per),
      }

      (is_local or sized_in == spot)
        and @sizes_agree(spot, sized_in, units)
        and @is_near(area, bought)
    })
  }

  Reading { spot, area, is_nested, agreements }
}

fn Case.single_readings(self, spot: Spot, is_local: Bool) -> List<Reading> {
  @repeat_starts(spot).map(end => @reading(spot, is_local, end))
}

fn Case.local_spots(self) -> List<Spot> {
  named: List<Spot> = match @plot.location {
    :name(spot) => Spot.all.filter(other => other.own_name() == spot.own_name())
    :district_without_commas(:anywhere)
      | :misspelled_in(:anywhere)
      | :postal_code_in(:anywhere)
      | :contradictory => return [Spot.anywhere].filter(spot => @has_sizes(spot, @units()))
    :misspelled_in(spot) | :postal_code_in(spot) =>
      return Spot.all.filter(inner => inner.is_in(spot) and @has_sizes(inner, @units()))
    :path(spot) | :district_without_commas(spot) => [spot]
  }

  named.flat_map(spot => @nearest(spot, @units()))
}

// The status, and the readings that are possible.
fn Case.expected(self) -> (Text, List<Reading>) {
  local = @local_spots().map(spot => @reading(spot, is_local: true))
  fitting = local.filter(reading => reading.fits())
  once = @local_spots().flat_map(spot => @single_readings(spot, is_local: true))
  if not once.any(reading => reading.fits()) {
    if areas_of(fitting).size == 1 { return ("resolved", fitting) }
    if areas_of(fitting).size > 1 { return ("ambiguous", fitting) }
  }

  rivals = Spot.all
    .filter(spot => @has_sizes(spot, @units()))
    .flat_map(spot => [@reading(spot, is_local: false)] + @single_readings(spot, is_local: false))
    .filter(reading => local.is_empty() or reading.fits() or reading.agreements.values().has(true))
  ("flagged", local + rivals + once)
}

fn areas_of(readings: [Reading]) -> List<Int> {
  Set.of(readings.map(reading => reading.area)).keys().sorted()
}

// The regions that are named for one area. Each is the highest that passes the same sizes down, for
// the area's units and the price's.
fn Case.origins(self, readings: [Reading], area: Int) -> List<Text> {
  var paths = Set<Text>()
  for reading in readings.filter(reading => reading.area == area) {
    var used = @units(), origin = reading.spot
    if @plot.price is some(:given(per, _)) and @has_sizes(reading.spot, [per]) { used.push(per) }
    for above in reading.spot.upward() {
      if used.any(unit => size_at(@world, above, unit) != size_at(@world, reading.spot, unit)) {
        break
      }

      origin = above
    }

    paths.add(if origin == :anywhere { "anywhere" } else { origin.path })
  }

  paths.keys().sorted()
}

fn Case.problem_count(self, status: Str) -> Int {
  [
    status == "flagged" or @plot.location is :contradictory,
    status == "ambiguous" and @plot.location is :misspelled_in(_) | :postal_code_in(_),
    @plot.sides is some(:unreadable),
    @plot.price is some(:unreadable),
    @plot.remark is :unusable,
  ].count(is_problem => is_problem)
}

fn Case.terms(self) -> List<Text> {
  List.filled_by(@units().size, at => "{@plot.counts[at].text} {@units()[at].name}")
}

// The seller's words that give a value in a region: all of them, but for any repeat.
fn Case.wording_for(self, exact: Str, region: Str) -> Text {
  spot = Spot.all.first_where(spot => spot.path == region) else Spot.anywhere
  starts = @repeat_starts(spot).filter(start => exact == exact_text(@area(spot, end: start)))
  @terms().first_items(starts.first() else 3).join(" ")
}

fn Case.remark_text(self) -> Text {
  match @plot.remark {
    :absent => ""
    :words => " (corner plot)"
    :empty => "() "
    :unusable => " (2 dhur)"
    :amount(figure) => {
      ticks = @figure(figure)
      " (approx {ticks.top}/{ticks.bottom * ticks_per_square_meter} m2 in all)"
    }
    :sides(shape, figure) => " (approx {@sides(shape, figure).0}, next to the road)"
  }
}

fn Case.listing(self) -> Listing {
  var listing = Listing { area: @terms().join(" ") + @remark_text() }
  listing.location = match @plot.location {
    :name(spot) => "{spot.own_name()}"
    :path(spot) => "{spot.path}"
    :district_without_commas(spot) => "Dist. {spot.path.replace(",", "")}"
    :misspelled_in(spot) => "Hil, {spot.path}"
    :postal_code_in(spot) => "{spot.path} - 800001"
    :contradictory => "Hill, South"
  }

  match @plot.sides {
    some(:given(shape, figure)) => listing.sides = @sides(shape, figure).0
    some(:unreadable) => listing.sides = "30 x 40"
    none => {}
  }

  match @plot.price {
    some(:given(per, figure)) => {
      listing.price = "{@figure(figure).top}"
      listing.unit_price = "{@figure(figure).bottom * @size(figure.like, per)} per {per.name}"
    }
    some(:unreadable) => {
      listing.price = "on request"
      listing.unit_price = "30 per sq m"
    }
    some(:total_only) => listing.price = "30 lakh"
    none => listing.unit_price = "30 per sq m"
  }

  listing
}

// In square meters, to the nearest of this many places.
fn decimal_text(ticks: Int, places: Int) -> Text {
  scale = 10.pow(places)
  scaled = Int((i128(ticks) * scale * 2 + ticks_per_square_meter) / (2 * ticks_per_square_meter))
  "{scaled / scale}.{(scaled % scale).zero_pad(places)}".trim_end_chars("0").trim_suffix(".")
}

fn searchable_text(ticks: Int) -> Text { decimal_text(ticks, 2) }

// A tick is a ninth of a number that has nine decimal places.
fn exact_text(ticks: Int) -> Text {
  common = ticks.gcd(ticks_per_square_meter)
  if ticks % 9 == 0 {
    decimal_text(ticks, 9)
  } else {
    "{ticks / common}/{ticks_per_square_meter / common}"
  }
}

// A number or a text as it's written, without its quotes, or "" if it's left out.
fn written(found: json.Node, name: Str) -> Text {
  if found.at(name).has_value() { found.at(name).json().trim_chars("\"") } else { "" }
}

fn Case.check_result(self, line: Str) {
  document = json.parse(line)
  found = document.root()
  (status, readings) = @expected()
  areas = areas_of(readings)
  expect written(found, "status") == status
  expect found.at("possible")
      .items()
      .map(value => (written(value, "exact"), written(value, "square_meters")))
      .sorted()
    == areas.map(area => (exact_text(area), searchable_text(area))).sorted()
  expect written(found, "square_meters")
    == if status == "resolved" { searchable_text(areas[0]) } else { "" }
  expect written(found, "exact") == if status == "resolved" { exact_text(areas[0]) } else { "" }
  expect written(found, "min_square_meters")
    == (areas.first().map(area => searchable_text(area)) else "")
  expect written(found, "max_square_meters")
    == (areas.last().map(area => searchable_text(area)) else "")
  expect found.at("problems").items().count() == @problem_count(status)
  for value in found.at("possible").items() {
    area = areas.first_where(area => exact_text(area) == written(value, "exact"))
      else panic("it was expected")
    expect value.at("regions").items().map(region => region.text() + "").sorted()
      == @origins(readings, area)
  }
}

// Checks the cells of a queue's row that follow the listing's own.
fn Case.check_review(self, cells: [Text], line: Str) {
  [status, problems, possible, suggestion, "", ""] =
    cells else panic("the queue has four columns of its own, and two blank ones")
  (expected_status, readings) = @expected()
  expect status == expected_status
  expect problems
    == json.parse(line).at("problems").items().map(problem => problem.text() + "").join("; ")
  expect possible.split_text(" or ").map(area => "{area}").filter(area => area != "").sorted()
    == areas_of(readings).map(area => searchable_text(area)).sorted()

  fitting = readings.filter(reading => reading.fits() and not reading.agreements.is_empty())
  if status == "flagged" and areas_of(fitting) is [area] {
    (size, regions) = suggestion.cut_text(" sq m, as in ")
    expect size == "the figures fit {searchable_text(area)}"
    expect (regions else "").split_text(" or ").map(region => "{region}").sorted()
      == @origins(fitting, area)
  } else {
    expect suggestion == ""
  }
}

fn cells_of(listing: Listing) -> List<Text> {
  [listing.id, listing.location, listing.area, listing.sides, listing.price, listing.unit_price]
}

// The plots as a file has them, below its header.
fn listings_of(world: World, plots: [Plot], tolerance: Tolerance) -> List<Listing> {
  List.filled_by(plots.size, at => Listing {
    ..Case { world, plot: plots[at], tolerance }.listing(),
    line: at + 2,
    id: "plot{at}",
  })
}

pub fn listings_text(world: World, plots: [Plot], tolerance: Tolerance) -> Text {
  var rows = csv.Writer.for_programs(',')
  rows.write_row(["id", "location", "area", "sides", "price", "unit_price"])
  for listing in listings_of(world, plots, tolerance) { rows.write_row(cells_of(listing)) }
  rows.take_text()
}

// Checks all that a run printed, and its whole queue.
pub fn check_run(world: World, plots: [Plot], tolerance: Tolerance, printed: Str, queue: Str) {
  lines = printed.lines()
  expect lines.size == plots.size
  var rows = csv.rows(queue, ',')[1..].reversed()
  for at, listing in listings_of(world, plots, tolerance) {
    case = Case { world, plot: plots[at], tolerance }
    expect json.parse(lines[at]).at("id").text() == listing.id
    case.check_result(lines[at])
    if case.problem_count(case.expected().0) == 0 { continue }
    row = rows.pop() else panic("{listing.id} is in the queue")
    expect row[0] == "{listing.line}"
    expect row[1..7].map(cell => csv.unescape_formula(cell)) == cells_of(listing)
    case.check_review(row[7..], lines[at])
  }

  expect rows == []
}

test "the results and the queue agree with a plain model" (
  world: World,
  plots: List<Plot>,
  tolerance: Tolerance,
) {
  tree = region_file.read_tree(regions_text(world))
  for percent in [tolerance, 5] {
    var printed = "", queue = Queue.new()
    for listing in listings_of(world, plots, percent) {
      resolution = resolve.resolve(tree, listing, percent)
      printed.add(results.line(listing, resolution))
      queue.add_if_doubtful(listing, resolution)
    }

    check_run(world, plots, percent, printed, queue.take_text())
  }
}

test "a remark with no number changes nothing, and one with sides gives the sizes that they would" (
  world: World,
  plot: Plot,
  drawn: Text,
) {
  tree = region_file.read_tree(regions_text(world))
  bare = Case { world, plot: Plot { ..plot, remark: :absent }, tolerance: 5 }.listing()
  usual = resolve.resolve(tree, bare, 5)
  words = unicode
    .split_where(drawn, character => {
      character is '(' | ')' or unicode.category(character).label[0] == 'N'
    })
    .join("")
  expect resolve.resolve(tree, Listing { ..bare, area: "{bare.area} ({words})" }, 5) == usual

  moved =
    resolve.resolve(tree, Listing { ..bare, area: "{bare.area} ({bare.sides})", sides: "" }, 5)
  expect (moved.outcome, moved.values) == (usual.outcome, usual.values)
  expect (moved.suggestion, moved.problems.size) == (usual.suggestion, usual.problems.size)
}

test "each possible value converts back in each of its regions" (world: World, plots: List<Plot>) {
  tree = region_file.read_tree(regions_text(world))
  for at, listing in listings_of(world, plots, 5) {
    unit_names = plots[at].wording.units.replace(" ", ",")
    found = json.parse(results.line(listing, resolve.resolve(tree, listing, 5)))
    for value in found.at("possible").items() {
      exact = value.at("exact").text()
      for region in value.at("regions").items() {
        back = convert.from_metric(tree, region.text(), exact, unit_names)
        written_as = Case { world, plot: plots[at], tolerance: 5 }.wording_for(exact, region.text())
        for area in [written_as[..], back.cut('\t').0] {
          expect convert.to_metric(tree, region.text(), area).cut('\t').0 == exact
        }
      }
    }
  }
}

test "a plot in an unlisted place is never published while its region has another size that fits" (
  world: World,
  plots: List<Plot>,
  tolerance: Tolerance,
) {
  tree = region_file.read_tree(regions_text(world))
  for listing in listings_of(world, plots, tolerance) {
    for region in Spot.all[1..] {
      unlisted = Listing { ..listing, location: "Hil, {region.path}" }
      :resolved(published) = resolve.resolve(tree, unlisted, tolerance).outcome else continue
      for truth in Spot.all.filter(spot => spot.is_in(region)) {
        found = resolve.resolve(tree, Listing { ..listing, location: truth.path }, tolerance)
        if found.outcome is :flagged { continue }
        expect found.values.all(value => value.square_meters.equals(published))
      }
    }
  }
}

test "a plot in an unknown place keeps every size that it would have in a known one" (
  world: World,
  plots: List<Plot>,
) {
  tree = region_file.read_tree(regions_text(world))
  for listing in listings_of(world, plots, 5) {
    kept = resolve.resolve(tree, Listing { ..listing, location: "Atlantis" }, 5).values
    for truth in Spot.all {
      for value in resolve.resolve(tree, Listing { ..listing, location: truth.path }, 5).values {
        expect kept.any(other => other.square_meters.equals(value.square_meters))
      }
    }
  }
}

test "the sizes that an unlisted place may have are in the order of the file" (
  world: World,
  plot: Plot,
) {
  region = each(Spot.north, Spot.hill, Spot.south)
  case = Case {
    world,
    plot: Plot { ..plot, location: :misspelled_in(region), sides: none, price: none },
    tolerance: 5,
  }

  readings = case.local_spots().map(spot => case.reading(spot, is_local: true))
  if readings.is_empty() { return }
  lines = readings.map(reading => {
    "{exact_text(reading.area)}\t{case.origins([reading], reading.area)[0]}\n"
  })

  (tree, listing) = (region_file.read_tree(regions_text(world)), case.listing())
  expect convert.to_metric(tree, listing.location, case.terms().join(" "))
    == Set.of(lines).keys().join("")
}

table SetAside | text: Str | has_sides: Bool | has_price: Bool | has_remark: Bool {
  nothing      | ""        | false           | false           | false
  sides        | "Sides"   | true            | false           | false
  price        | "price"   | false           | true            | false
  both         | "BOTH"    | true            | true            | false
  remark       | "Remark"  | false           | false           | true
  everything   | "all"     | true            | true            | true
}

// What the staff write as a size. For `area`, the listing's own is garbled and they give the
// plot's.
type Choice = blank | area | number(ticks: Int)

// Every size that the plot has anywhere, whether or not it's a possible one.
fn Case.choices(self) -> List<Choice> {
  readings = Spot.all.map(spot => @reading(spot, is_local: true)) + @expected().1
  areas_of(readings).map(area => Choice.number(area)) + [Choice.blank, Choice.area]
}

fn Case.agrees_apart_from(self, set_aside: SetAside, reading: Reading) -> Bool {
  (set_aside.has_sides or reading.agreements.get(:sides) != false)
    and (set_aside.has_price or reading.agreements.get(:price) != false)
    and (set_aside.has_remark or reading.agreements.get(:remark) != false)
}

// The decided size and its regions, or the problem that the decision adds.
type Settled = size(area: Int, regions: List<Text>) | problem(Text)

fn Case.settled(self, choice: Choice, set_aside: SetAside) -> Settled {
  no_fit = Settled.problem("the decision doesn't give one size that fits the listing")
  if choice is :number(ticks) {
    readings = @expected().1
    [picked] = areas_of(readings).filter(area => searchable_text(area) == searchable_text(ticks))
      else return :problem("the decided size isn't one of the possible ones")
    giving = readings.filter(reading => reading.area == picked)
    if not giving.any(reading => @agrees_apart_from(set_aside, reading)) { return no_fit }
    return :size(picked, @origins(readings, picked))
  }

  var corrected = self
  if set_aside.has_sides { corrected.plot.sides = none }
  if set_aside.has_price { corrected.plot.price = none }
  if set_aside.has_remark { corrected.plot.remark = :absent }
  ("resolved", readings) = corrected.expected() else return no_fit
  :size(readings[0].area, corrected.origins(readings, readings[0].area))
}

fn Case.check_decision(self, tree: Tree, choice: Choice, set_aside: SetAside) {
  var listing = @listing(), size = ""
  if choice is :number(ticks) { size = searchable_text(ticks) }
  if choice is :area {
    listing.area = "about that{@remark_text()}"
    size = @terms().join(" ")
  }

  var rows = csv.Writer.for_programs(','), staff = Decisions.new()
  rows.write_row(["id", "location", "area", "sides", "price", "unit_price", "size", "ignore"])
  rows.write_row(cells_of(listing) + [size, "{set_aside.text}"])
  _ = staff.add_file(rows.take_text())

  // Neither another id nor a listing that has changed gets anything from the decision.
  other = Listing { ..listing, id: "other" }
  expect settle.settle(tree, staff, other, @tolerance) == resolve.resolve(tree, other, @tolerance)
  found = settle.settle(tree, staff, listing, @tolerance)
  usual = resolve.resolve(tree, listing, @tolerance)
  if size == "" and set_aside is :nothing {
    expect found == usual
    return
  }

  moved = Listing { ..listing, location: "{listing.location}," }
  remarked = Listing { ..listing, area: listing.area.trim_suffix(@remark_text()) + " (new)" }
  for edited in [moved, remarked] {
    expect settle.settle(tree, staff, edited, @tolerance) == with_problem(
      resolve.resolve(tree, edited, @tolerance),
      "the listing has changed since it was decided",
    )
  }

  match @settled(choice, set_aside) {
    :problem(problem) => expect found == with_problem(usual, problem)
    :size(area, regions) => {
      printed = json.parse(results.line(listing, found))
      [value] = printed.at("possible").items().list() else panic("it has one value")
      expect written(printed.root(), "status") == "decided" and found.problems == []
      expect [printed.root(), value].all(node => written(node, "exact") == exact_text(area))
      expect value.at("regions").items().map(region => region.text() + "").sorted() == regions
    }
  }
}

fn with_problem(usual: Resolution, problem: Str) -> Resolution {
  Resolution { ..usual, problems: usual.problems + ["{problem}"] }
}

test "every decision on a plot agrees with the model" (
  world: World,
  plot: Plot,
  tolerance: Tolerance,
) {
  tree = region_file.read_tree(regions_text(world))
  for percent in [tolerance, 5] {
    case = Case { world, plot, tolerance: percent }
    for choice in case.choices() {
      for set_aside in SetAside.all { case.check_decision(tree, choice, set_aside) }
    }
  }
}
