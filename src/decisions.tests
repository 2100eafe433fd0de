import ./listings { BadFile }
import ./resolve { Resolution }
import ./review_queue { Queue }

fn read_files(files: [Str]) -> Decisions {
  var decisions = Decisions.new()
  for file in files { _ = decisions.add_file(file) }
  decisions
}

const header = "id,location,area,sides,price,unit_price,size,ignore\n"

fn sized(size: Str) -> Found { :matching(Decision { size }) }

test "a decision is for a listing that has exactly its cells" {
  decisions = read_files([header + "1,Patna,2 katha,50 x 76 ft,19 lakh,500/sq ft,353.26,\n"])
  listing = Listing {
    line: 9,
    id: "1",
    location: "Patna",
    area: "2 katha",
    sides: "50 x 76 ft",
    price: "19 lakh",
    unit_price: "500/sq ft",
  }

  expect decisions.find(listing) == sized("353.26")
  expect decisions.find(Listing { ..listing, id: each("2", "01", "1 ", "") }) == :undecided
  edited = each(
    Listing { ..listing, location: "patna" },
    Listing { ..listing, area: "2 katha " },
    Listing { ..listing, sides: "" },
    Listing { ..listing, price: each("18 lakh", "") },
    Listing { ..listing, unit_price: each("400/sq ft", "") },
  )
  expect decisions.find(edited) == :changed
}

test "a price or a unit price alone counts as blank" {
  decisions =
    read_files([header + "1,,big,,{each(",", "25 lakh,", ",500/sq ft", "25 lakh, ")},5,\n"])
  listing = Listing { id: "1", area: "big" }
  (price, unit_price) = each(("", ""), ("23 lakh", ""), (" ", "400/sq ft"))
  expect decisions.find(Listing { ..listing, price, unit_price }) == sized("5")
  expect decisions.find(Listing { ..listing, price: "25 lakh", unit_price: "500/sq ft" })
    == :changed
}

test "the last decision that matches is found, and a blank row isn't one" {
  decisions = read_files([
    header + "1,,big,,,,1,\n1,,big,,,,2,\n2,,big,,,,3,\n3,,big,,,,4,\n",
    "Ignore,Size,ID,Area,Location\n, ,1,big,\n,5,2,big,\n,6,3,small,\n,,4,big,\n",
  ])
  expect ["1", "2", "3", "4"].map(id => decisions.find(Listing { id, area: "big" }))
    == [sized("2"), sized("5"), sized("4"), :undecided]
}

test "a file of decisions needs a listing's columns and both of the staff's" {
  missing = each("id", "location", "area", "size", "ignore")
  expect read_files([header.replace(missing, "other")]) fails BadFile {
    reason: "there's no column named {missing}",
  }
}

// Queues the listings, and fills in each one's position as its size.
fn through_the_queue(queued: [Listing]) -> Decisions {
  var queue = Queue.new(), filled = csv.Writer.for_programs(',')
  for listing in queued {
    queue.add_if_doubtful(listing, Resolution { outcome: :flagged, values: [], problems: ["why"] })
  }

  for at, row in csv.rows(queue.take_text(), ',') {
    filled.write_row(if at == 0 { row } else { row[..row.size - 2] + ["{at - 1}", ""] })
  }

  read_files([filled.take_text()])
}

// What a spreadsheet would run or change, and the ' that stops it.
table Piece | text: Str {
  mark      | "'"
  zero      | "0"
  seven     | "7"
  equals    | "="
  minus     | "-"
  comma     | ","
  quote     | "\""
  line      | "\n"
  space     | " "
  letter    | "e"
}

test "a row of the queue decides its own listing, and none with another id" (
  drawn: Listing,
  pieces: List<Piece>,
) {
  odd = pieces.map(piece => piece.text).join("")
  listing = each(drawn, Listing {
    id: odd,
    location: odd,
    area: odd,
    sides: odd,
    price: odd,
    unit_price: odd,
  })

  marked = Listing { ..listing, id: "'{listing.id}" }
  expect through_the_queue([listing]).find(listing) == sized("0")
  expect through_the_queue([listing]).find(marked) == :undecided
  expect through_the_queue([marked]).find(listing) == :undecided
}
