// Compares the resolver with a plain model in whole numbers, over small generated trees. The model
// calls none of the program's code.
import json
import ./listings { Listing }
import ./region_file
import ./resolve
import ./results

// The regions in the order of their file, each with those above it. Two share the name Twin.
table Spot   | path: Str {
  north      | "North"
  hill       | "Hill,North"
  village    | "Village,Hill,North"
  north_twin | "Twin,North"
  south      | "South"
  south_twin | "Twin,South"
}

table Katha | square_meters: Int {
  small     | 100
  close     | 104
  large     | 125
}

table Bigha | kathas: Int {
  short     | 16
  long      | 20
}

data Rules { katha: Katha?, bigha: Bigha? }

type World = [Rules; 6]

// A figure is the area as it would be with these sizes, so that it often fits some region.
data Figure { katha: Katha, bigha: Bigha }

type Bighas = Int where 1 <= it <= 2
type Kathas = Int where 14 <= it <= 20

data Plot {
  spot: Spot?,
  gives_path: Bool,
  bighas: Bighas,
  kathas: Kathas,
  sides: Figure?,
  price: Figure?,
}

fn Spot.own_name(self) -> Str { @path.cut(',').0 }

fn Spot.is_in(self, other: Spot) -> Bool { @path.ends_with(other.path) }

fn regions_text(world: World) -> Text {
  var text = "unit bigha\nunit katha\n"
  for spot in Spot.all {
    (indent, rules) = ("  ".repeat(spot.path.count(",")), world[Int(spot)])
    text.add("{indent}region {spot.own_name()}\n")
    if rules.katha is some(katha) { text.add("{indent}  katha = {katha.square_meters} m2\n") }
    if rules.bigha is some(bigha) { text.add("{indent}  bigha = {bigha.kathas} katha\n") }
  }

  text
}

// Deeper regions come later, so each definition that's met replaces a less local one.
fn sizes_at(world: World, spot: Spot) -> Figure? {
  var found = Rules { katha: none, bigha: none }
  for above in Spot.all {
    if not spot.is_in(above) { continue }
    found.katha = world[Int(above)].katha else found.katha
    found.bigha = world[Int(above)].bigha else found.bigha
  }

  Figure { katha: try found.katha, bigha: try found.bigha }
}

fn Plot.area(self, sizes: Figure) -> Int {
  (@bighas * sizes.bigha.kathas + @kathas) * sizes.katha.square_meters
}

fn Plot.agreements(self, sizes: Figure) -> List<Bool> {
  [@sides, @price].filter_map(figure => figure).map(figure => {
    (@area(sizes) - @area(figure)).abs() * 100 <= 5 * @area(figure)
  })
}

fn Plot.fits(self, sizes: Figure) -> Bool {
  @kathas < sizes.bigha.kathas and not @agreements(sizes).has(false)
}

fn Plot.local_sizes(self, world: World) -> List<Figure> {
  spot = @spot else return Spot.all.filter_map(anywhere => sizes_at(world, anywhere))
  named = Spot.all.filter(
    other => other == spot or (not @gives_path and other.own_name() == spot.own_name())
  )
  var found = List<Figure>()
  for place in named {
    if sizes_at(world, place) is some(sizes) {
      found.push(sizes)
    } else {
      found.append(
        Spot.all.filter(inner => inner.is_in(place)).filter_map(inner => sizes_at(world, inner))
      )
    }
  }

  found
}

// The status, and the possible areas in order.
fn Plot.expected(self, world: World) -> (Text, List<Int>) {
  local = @local_sizes(world)
  fitting = Set.of(local.filter(sizes => @fits(sizes)).map(sizes => @area(sizes))).keys()
  if fitting.size == 1 { return ("resolved", fitting) }
  if fitting.size > 1 { return ("ambiguous", fitting.sorted()) }

  rivals = Spot.all
    .filter_map(spot => sizes_at(world, spot))
    .filter(sizes => local.is_empty() or @fits(sizes) or @agreements(sizes).has(true))
  ("flagged", Set.of((local + rivals).map(sizes => @area(sizes))).keys().sorted())
}

fn Plot.listing(self) -> Listing {
  Listing {
    location: @spot.map(spot => "{if @gives_path { spot.path } else { spot.own_name() }}") else "",
    area: "{@bighas} bigha {@kathas} katha",
    sides: @sides.map(figure => "{@area(figure)}/4 x 4 m") else "",
    price: @price.map(figure => "{@area(figure) * 30}") else "",
    unit_price: "30 per sq m",
  }
}

test "results agree with a plain model" (world: World, plots: List<Plot>) {
  tree = region_file.read_tree(regions_text(world))
  for plot in plots {
    listing = plot.listing()
    found = json.parse(results.line(listing, resolve.resolve(tree, listing, 5)))
    (status, areas) = plot.expected(world)
    expect found.at("status").text() == status
    expect found.at("possible").items().map(value => value.at("square_meters").int()).sorted()
      == areas
    expect found.at("square_meters").opt_int()
      == if status == "resolved" { areas.first() } else { none }
    expect found.at("min_square_meters").opt_int() == areas.first()
    expect found.at("max_square_meters").opt_int() == areas.last()
    expect (found.at("problems").items().count() > 0) == (status == "flagged")
  }
}
