// These tests run the real main on a simulated machine.
import csv
import json
import sim
import server/scenarios {
  CommandResult, check_all_or_nothing, read_file, run_command, start_command, write_file,
}
import ./model { Plot, World }
import ./samples

fn with_tool(scene: fn()) {
  scenarios.run(main, autostart: false, () => {
    write_file("regions", samples.regions_file)
    write_file("listings", samples.listings_file)
    scene()
  })
}

fn refusal(exit_code: u8, message: Str) -> CommandResult {
  CommandResult { exit_code, stderr: "landmeasure: {message}\n" }
}

test "an area converts to square meters and back" with scenarios {
  with_tool(() => {
    expect run_command("to-metric --regions regions --location Patna '2 bigha 3 katha'")
      == CommandResult { stdout: "5437.9633176\tPatna, Bihar, India\n" }
    expect run_command(
      "from-metric --regions regions --location Patna --units bigha,katha 5437.9633176"
    ) == CommandResult { stdout: "2 bigha 3 katha\tPatna, Bihar, India\n" }
    expect run_command("to-metric --regions regions --location Atlantis '1 katha'")
      == refusal(1, "can't convert the area: the location names no known region")
  })
}

test "a file of regions that's missing or wrong stops the run" with scenarios {
  with_tool(() => {
    write_file("wrong", "region A\n  katha = 1 ha\n")
    expect run_command("to-metric --regions wrong '1 ha'")
      == refusal(1, "wrong: line 2: \"katha\" isn't a known unit")
    expect run_command("to-metric --regions missing '1 ha'")
      == refusal(2, "\"missing\": no such file or folder")
    expect run_command("--help").stdout.contains("usage")
  })
}

test "a reader that goes away ends the tool with 141" with scenarios {
  with_tool(() => {
    process = start_command("to-metric --regions regions '1 ha'")
    process.close_output()
    expect process.wait_for_exit(1m) == 141
  })
}

const header = "id,location,area,sides,price,unit_price\n"

fn field_of_each(lines: Str, name: Str) -> List<Text> {
  lines.lines().map(line => json.parse(line).at(name).text() + "")
}

test "each listing gets a line of JSON" with scenarios {
  with_tool(() => {
    ran = run_command("resolve --regions regions listings")
    expect ran.exit_code == 0
    expect field_of_each(ran.stdout, "status").join(" ")
      == "resolved resolved resolved ambiguous flagged resolved flagged"
    expect ran.stdout.lines()[0]
      == `{"id":"a1","wording":"2 bigha 3 katha","status":"resolved",`
        + `"square_meters":5437.96,"exact":"5437.9633176",`
        + `"min_square_meters":5437.96,"max_square_meters":5437.96,"possible":[`
        + `{"square_meters":5437.96,"exact":"5437.9633176","regions":["Patna, Bihar, India"]}],`
        + `"problems":[]}`
    expect ran.stdout.lines()[4]
      == `{"id":"a5","wording":"2 katha","status":"flagged",`
        + `"min_square_meters":252.93,"max_square_meters":353.26,"possible":[`
        + `{"square_meters":252.93,"exact":"252.9285264","regions":["Patna, Bihar, India"]},`
        + `{"square_meters":353.26,"exact":"353.2638096","regions":["Muzaffarpur, Bihar, India"]}],`
        + `"problems":["the area is 252.93 sq m at this location, but the sides give 353.03 sq m"]}`
  })
}

const thirds = """
  unit bigha
  unit katha
  region State
    bigha = 3 katha
    region Thirds
      bigha = 100 m2
    region Halves
      katha = 1/4096 m2
  """

test "an exact size that resolve prints converts back to the seller's area" with scenarios {
  with_tool(() => {
    write_file("regions", thirds)
    area = each("2 katha", "5 bigha 1/7 katha", "1 bigha 0.00000000001 katha")
    input = header + "1,Thirds,{area},,,\n2,Halves,{area},,,\n3,State,{area},,,\n"
    printed = run_command("resolve --regions regions", input: input).stdout
      .lines()
      .map(line => json.parse(line))
    [in_thirds, in_halves, in_either] = printed else panic("there's a line for each listing")
    exact = [in_thirds, in_halves].map(found => found.at("exact").text() + "")
    expect in_either.at("possible").items().map(value => value.at("exact").text() + "") == exact
    if area == "2 katha" { expect exact == ["200/3", "0.00048828125"] }
    for at, district in ["Thirds", "Halves"] {
      expect run_command(
        "from-metric --regions regions --location {district} --units bigha,katha {exact[at]}"
      ) == CommandResult { stdout: "{area}\t{district}, State\n" }
    }
  })
}

test "every listing comes out once, in order, in the seller's words" (rows: List<(Text, Text)>)
    with scenarios {
  var input = csv.Writer.for_programs(',')
  input.write_row(["Area ", "notes", "Location", "ID"])
  for (id, area) in rows { input.write_row([area[..], "", "Patna", id[..]]) }
  text = input.take_text()
  with_tool(() => {
    printed = run_command("resolve --regions regions", input: text).stdout
    expect field_of_each(printed, "id") == rows.map(row => row.0)
    expect field_of_each(printed, "wording") == rows.map(row => row.1)
  })
}

test "the tolerance can be changed" with scenarios {
  with_tool(() => {
    input = header + "1,,105 m2,10 x 10 m,,\n"
    expect run_command("resolve --regions regions", input: input).stdout.contains("resolved")
    expect run_command("resolve --regions regions --tolerance 4.99", input: input).stdout
      .contains("flagged")
    expect run_command("resolve --regions regions --tolerance 101", input: input).exit_code == 2
  })
}

test "a damaged file of listings stops the run before any output" with scenarios {
  with_tool(() => {
    expect run_command(
      "resolve --regions regions",
      input: header + "1,,1 ha,,,\n2,Patna, Bihar,1 ha,,,\n",
    ) == refusal(1, "standard input: line 3: a row has a different number of cells than the header")
    expect run_command("resolve --regions regions", input: "id,area\n")
      == refusal(1, "standard input: there's no column named location")
    write_file("twice", "id,location,area,sides,Sides\n1,,1 ha,,1 x 1 m\n")
    expect run_command("resolve --regions regions twice")
      == refusal(1, "twice: line 1: two columns have the same name")
    expect run_command("resolve --regions regions", input: [0xff])
      == refusal(1, "standard input: it isn't UTF-8")
  })
}

test "a figure with no column is reported" with scenarios {
  with_tool(() => {
    expect run_command(
      "resolve --regions regions",
      input: "id,location,area,side,price,Unit Price\n",
    ).stderr.starts_with("landmeasure: there's no column named sides, so it isn't checked\n")
  })
}

fn queued() -> List<List<Text>> {
  csv.rows(read_file("queue") else panic("the queue was saved"), ',')[1..]
}

test "the listings that have problems are saved in the queue" with scenarios {
  with_tool(() => {
    expect run_command("resolve --regions regions listings --queue queue").stderr
      == "landmeasure: 7 listings, 2 to review\n"
    expect queued().map(row => row.join("|")) == [
      "6|'a5|Patna|2 katha|50 x 76 ft|||flagged"
        + "|the area is 252.93 sq m at this location, but the sides give 353.03 sq m|252.93 or 353.26"
        + "|the figures fit 353.26 sq m, as in Muzaffarpur, Bihar, India||",
      "8|'a7|Patna|10 marla||||flagged|no region at this location defines marla|252.93 or 192.31|||",
    ]

    // A later run leaves none of the old rows behind.
    expect run_command("resolve --regions regions --queue queue", input: header).exit_code == 0
    expect queued() == []
  })
}

test "the queue gives a listing's line in its file, and keeps one that's repeated" with scenarios {
  with_tool(() => {
    input = header + "1,\"Station Road,\nPatna\",big,,,\n\n2,,big,,,\n2,,big,,,\n"
    expect run_command("resolve --regions regions --queue queue", input: input).stdout.lines().size
      == 3
    expect queued().map(row => row[..3].join("|")) == ["2|1|Station Road,\nPatna", "5|2|", "6|2|"]
  })
}

test "a whole run agrees with the model" (world: World, plots: List<Plot>, tolerance: Tolerance)
    with scenarios {
  with_tool(() => {
    write_file("regions", model.regions_text(world))
    write_file("listings", model.listings_text(world, plots, tolerance))
    ran = run_command("resolve --regions regions listings --queue queue --tolerance {tolerance}")
    expect ran.exit_code == 0
    model.check_run(
      world,
      plots,
      tolerance,
      ran.stdout,
      read_file("queue") else panic("the queue was saved"),
    )
  })
}

test "a seller's cell can't run as a formula in the queue" with scenarios {
  with_tool(() => {
    _ = run_command("resolve --regions regions --queue queue", input: header + "1,,1 ha,=A1,,\n")
    expect queued()[0][4] == "'=A1" and queued()[0][7] == "resolved"
  })
}

test "the queue ends with two blank columns for the staff, even if it has no rows" with scenarios {
  with_tool(() => {
    _ = run_command("resolve --regions regions --queue queue", input: header)
    expect read_file("queue")
      == "\u{feff}line,id,location,area,sides,price,unit_price,"
        + "status,problems,possible_square_meters,suggestion,size,ignore\n"
  })
}

test "a spreadsheet can't take a listing's cell in the queue for a number or a date"
    with scenarios {
  with_tool(() => {
    id = each("007", "400638133393", "1E5", "MAR12")
    input = header
      + "{id},080001,2-3,1/2,\"₹25,00,000\",₹500\n12,Patna,2 kata,5 x 7 m,1900000,\n"
      + "13,Patna,2 kata,,23 lakh,500/sq ft\n"
    _ = run_command("resolve --regions regions --queue queue", input: input)
    expect queued().map(row => row[1..7].join("|")) == [
      "'{id}|'080001|'2-3|'1/2|'₹25,00,000|'₹500",
      "12|Patna|2 kata|5 x 7 m|1900000|",
      "13|Patna|2 kata||23 lakh|500/sq ft",
    ]
  })
}

test "the queue can't replace an input" with scenarios {
  with_tool(() => {
    expect run_command("resolve --regions regions listings --queue ./{each("regions", "listings")}")
      == refusal(2, "--queue is one of the inputs")
  })
}

test "a queue that can't be saved is reported" with scenarios {
  with_tool(() => {
    ran = run_command("resolve --regions regions listings --queue missing/queue")
    expect ran.exit_code == 3 and ran.stderr.contains("the queue wasn't saved")
  })
}

test "whatever fails, the queue is the old one or the new one" with scenarios {
  with_tool(() => {
    write_file("queue", "old")
    check_all_or_nothing("resolve --regions regions listings --queue queue")
  })
}

const filled = "\u{feff}line,id,location,area,sides,price,unit_price,status,problems,"
  + "possible_square_meters,suggestion,size,ignore\n2,1,Patna,2 katha,50 x 76 ft,,,flagged,,,,,sides\n"

const would_lose_decisions = "--queue would replace decisions in queue, so rename it first"

test "a queue that the staff filled in and didn't rename stops the run" with scenarios {
  with_tool(() => {
    write_file("queue", filled)
    expect run_command("resolve --regions regions listings --queue queue")
      == refusal(2, would_lose_decisions)
    expect read_file("queue") == filled
  })
}

type Ending = refused_at_once | refused_after_results | overwritten | saved_after_the_queue

test "a decision that's saved during a run stops it, until the instant of the rename"
    with scenarios {
  var endings = List<Ending>()
  with_tool(
    () => loop {
      write_file("queue", "old")
      (ran, staff) = sim.pause_at_file_operation(
        endings.size + 1,
        1m,
        () => run_command("resolve --regions regions listings --queue queue"),
        _ => write_file("queue", filled),
      )
      if staff is none { break }
      endings.push(match (ran.exit_code, read_file("queue") == filled) {
        (2, true) => if ran.stdout == "" { :refused_at_once } else { :refused_after_results }
        (0, false) => :overwritten
        (0, true) => :saved_after_the_queue
        else => panic("the run ended with {ran.exit_code}")
      })
    }
  )

  // A spreadsheet takes no lock, so nothing can guard the few operations between io.update's last
  // look at the old file and its rename. The new file is already written and synced by then.
  expect endings.count(ending => ending is :overwritten) <= 5
  endings.dedup()
  expect endings == Ending.all
}

const decision_header = "id,location,area,sides,price,unit_price,size,ignore\n"

test "a decided listing is printed like a resolved one, and isn't queued" with scenarios {
  with_tool(() => {
    write_file("monday", decision_header + "1,Patna,approx 2 katha,,,,2 katha,\n")
    input = header + "1,Patna,approx 2 katha,,,\n1,Patna,3 katha,,,\n2,Patna,3 katha,,,\n"
    ran = run_command("resolve --regions regions --decisions monday --queue queue", input: input)
    expect ran.stderr == "landmeasure: 3 listings, 1 decided, 1 to review\n"
    expect ran.stdout.lines()[0]
      == `{"id":"1","wording":"approx 2 katha","status":"decided",`
        + `"square_meters":252.93,"exact":"252.9285264",`
        + `"min_square_meters":252.93,"max_square_meters":252.93,"possible":[`
        + `{"square_meters":252.93,"exact":"252.9285264","regions":["Patna, Bihar, India"]}],`
        + `"problems":[]}`
    expect queued().map(row => row.join("|"))
      == ["3|1|Patna|3 katha||||resolved|the listing has changed since it was decided|379.39|||"]
  })
}

test "a file of decisions that's missing or damaged stops the run before any output"
    with scenarios {
  with_tool(() => {
    write_file("good", filled)
    command = "resolve --regions regions listings --queue queue --decisions good --decisions bad"
    expect run_command(command) == refusal(2, "\"bad\": no such file or folder")
    write_file("bad", "id,location,area,sides,price,unit_price,ignore\n1,Patna,2 katha,,,,sides\n")
    expect run_command(command) == refusal(1, "bad: there's no column named size")
    write_file("bad", decision_header + "1,,1 ha,,,,2,722 sq ft,\n")
    expect run_command(command)
      == refusal(1, "bad: line 2: a row has a different number of cells than the header")
    write_file("bad", [0xff])
    expect run_command(command) == refusal(1, "bad: it isn't UTF-8")
    expect read_file("queue") is none
  })
}

test "a figure with no column in a file of decisions is reported" with scenarios {
  with_tool(() => {
    write_file("monday", decision_header.replace("sides", "side"))
    expect run_command("resolve --regions regions listings --decisions monday").stderr
      == "landmeasure: monday: there's no column named sides, so it's taken as blank\n"
        + "landmeasure: 7 listings, 0 decided, 2 to review\n"
  })
}

test "the queue can't replace a file of decisions, even one that has none" with scenarios {
  with_tool(() => {
    contents = each(filled, decision_header)
    write_file("monday", filled)
    write_file("tuesday", contents)
    expect run_command(
      "resolve --regions regions listings --decisions monday --decisions tuesday --queue ./tuesday"
    ) == refusal(2, "--queue is one of the --decisions files")
    expect read_file("tuesday") == contents
  })
}

const two_states = """
  unit bigha
  unit katha, कट्ठा
  unit marla
  region Bihar
    bigha = 20 katha
    region Patna
      katha = 1361.25 sq ft
    region Muzaffarpur
      katha = 1901.25 sq ft
  region Punjab
    marla = 272.25 sq ft
    region Jalandhar
      marla = 207 sq ft
  """

const changed = "the listing has changed since it was decided"
const unreadable = "can't read the decision"
const not_possible = "the decided size isn't one of the possible ones"
const no_fit = "the decision doesn't give one size that fits the listing"
const wrong_sides = "the area is 252.93 sq m at this location, but the sides give 353.03 sq m"

// A possible value's rounded size, its exact size and its region.
type Printed = (Text, Text, Text)

const patna: Printed = ("252.93", "252.9285264", "Patna, Bihar")
const muzaffarpur: Printed = ("353.26", "353.2638096", "Muzaffarpur, Bihar")

// The values are in order of size.
fn result_line(
  id: Str,
  wording: Str,
  status: Str,
  values: [Printed],
  problems: [Text] = [],
) -> Text {
  var line = `{"id":` + "\"{id}\",\"wording\":\"{wording}\",\"status\":\"{status}\","
  if status is "resolved" | "decided" {
    line.add("\"square_meters\":{values[0].0},\"exact\":\"{values[0].1}\",")
  }

  if values.last() is some(last) {
    line.add("\"min_square_meters\":{values[0].0},\"max_square_meters\":{last.0},")
  }

  possible = values.map(((rounded, exact, region)) => {
    "\{\"square_meters\":{rounded},\"exact\":\"{exact}\",\"regions\":[\"{region}\"]}"
  })

  "{line}\"possible\":[{possible.join(",")}],\"problems\":{json.encode(copy problems)}}"
}

fn expect_run(options: Str, input: Str, summary: Str, lines: [Text], regions: Str = two_states) {
  write_file("regions", regions)
  ran = run_command("resolve --regions regions {options}", input: input)
  expect ran.exit_code == 0 and ran.stdout.lines().map(line => "{line}") == lines
  expect ran.stderr.ends_with("landmeasure: {summary}\n")
}

// A file of listings may have other columns, so the decisions' rows serve as the listings too.
fn expect_decisions(rows: Str, summary: Str, lines: [Text], regions: Str = two_states) {
  write_file("d.csv", rows)
  expect_run("--decisions d.csv", rows, summary, lines, regions)
}

test "a queue that's filled in settles its listings, and the next queue can be given too"
    with scenarios {
  with_tool(() => {
    monday = """
      \u{feff}line,id,location,area,sides,price,unit_price,status,problems,possible_square_meters,suggestion,size,ignore
      2,1,Patna,2 katha,50 x 76 ft,,,flagged,"the area is 252.93 sq m at this location, but the sides give 353.03 sq m",252.93 or 353.26,"the figures fit 353.26 sq m, as in Muzaffarpur, Bihar",353.26,
      3,2,"Jullundur, Punjab",10 marla,,,,ambiguous,part of the location names no known region,252.93 or 192.31,,192.31,
      4,3,Patna,2 katha,50 x 76 ft,,,flagged,"the area is 252.93 sq m at this location, but the sides give 353.03 sq m",252.93 or 353.26,"the figures fit 353.26 sq m, as in Muzaffarpur, Bihar",,
      5,4,Patna,2 katha 2722 sq ft,,,,flagged,the last part of the area may be the same area again,505.81 or 252.93,,252.93,
      7,sold,Nowhere,2 katha,,,,flagged,the location names no known region,252.93 or 353.26,,252.93,
      """
    write_file("monday.csv", monday)
    input = """
      id,location,area,sides,price,unit_price
      1,Patna,2 katha,50 x 76 ft,,
      2,"Jullundur, Punjab",10 marla,,,
      3,Patna,2 katha,50 x 76 ft,,
      4,Patna,2 katha 2722 sq ft,,,
      5,Patna,2 katha,,,
      """
    expect_run(
      "--decisions monday.csv --queue queue.csv",
      input,
      "5 listings, 3 decided, 1 to review",
      [
        result_line("1", "2 katha", "decided", [muzaffarpur]),
        result_line("2", "10 marla", "decided", [("192.31", "192.3092928", "Jalandhar, Punjab")]),
        result_line("3", "2 katha", "flagged", [patna, muzaffarpur], [wrong_sides]),
        result_line("4", "2 katha 2722 sq ft", "decided", [patna]),
        result_line("5", "2 katha", "resolved", [patna]),
      ],
    )
    again = """
      id,location,area,sides,price,unit_price
      1,Patna,2 katha,50 x 76 ft,,
      3,Patna,2 katha,50 x 76 ft,,
      """
    expect_run(
      "--decisions monday.csv --decisions queue.csv",
      again,
      "2 listings, 1 decided, 1 to review",
      [
        result_line("1", "2 katha", "decided", [muzaffarpur]),
        result_line("3", "2 katha", "flagged", [patna, muzaffarpur], [wrong_sides]),
      ],
    )
  })
}

test "only the figures that a decision ignores are set aside" with scenarios {
  with_tool(() => {
    decisions = """
      id,location,area,sides,price,unit_price,size,ignore
      1,Patna,2 katha,50 x 76 ft,,,,Sides
      2,Patna,2 katha,50 x 76 ft,,,252.93,
      3,Patna,2 katha,50 x 76 ft,,,252.93,sides
      4,Patna,2 katha,50 x 76 ft,1900000,500/sq ft,,sides
      5,Patna,2 katha,50 x 76 ft,1900000,500/sq ft,,both
      6,Patna,2 katha,50 x 76 ft,1361250,500/sq ft,353.26,price
      7,Patna,2 katha,30x90,,,,sides
      8,Bihar,2 katha,30x90,,,,sides
      """
    expect_decisions(decisions, "8 listings, 5 decided, 3 to review", [
      result_line("1", "2 katha", "decided", [patna]),
      result_line("2", "2 katha", "flagged", [patna, muzaffarpur], [wrong_sides, no_fit]),
      result_line("3", "2 katha", "decided", [patna]),
      result_line(
        "4",
        "2 katha",
        "flagged",
        [patna, muzaffarpur],
        [
          "the area is 252.93 sq m at this location, but the sides give 353.03 sq m, and the price buys 3800 sq ft",
          no_fit,
        ],
      ),
      result_line("5", "2 katha", "decided", [patna]),
      result_line("6", "2 katha", "decided", [muzaffarpur]),
      result_line("7", "2 katha", "decided", [patna]),
      result_line(
        "8",
        "2 katha",
        "ambiguous",
        [patna, muzaffarpur],
        ["can't use the sides: a unit is missing", no_fit],
      ),
    ])
  })
}

test "a decided area stands in for the seller's" with scenarios {
  with_tool(() => {
    decisions = """
      id,location,area,sides,price,unit_price,size,ignore
      1,Patna,approx 2 katha,,,,2 katha,
      2,Bihar,2-3 katha,,,,2 katha,
      3,Bihar,2-3 katha,50 x 76 ft,,,2 katha,
      4,Patna,2 katha (2722 sq ft),30 x 90 ft,,,2722 sq m,
      5,Nowhere,2 katha,,,,"2,722 sq ft",
      6,Bihar,2 katha,,,,353.26,
      7,Patna,approx 2 katha,,,,252.93,
      """
    expect_decisions(decisions, "7 listings, 4 decided, 3 to review", [
      result_line("1", "approx 2 katha", "decided", [patna]),
      result_line(
        "2",
        "2-3 katha",
        "flagged",
        [],
        ["can't read the area: \"-\" isn't a known unit", no_fit],
      ),
      result_line("3", "2-3 katha", "decided", [muzaffarpur]),
      result_line("4", "2 katha (2722 sq ft)", "resolved", [patna], [no_fit]),
      result_line("5", "2 katha", "decided", [("252.88", "252.88207488", "anywhere")]),
      result_line("6", "2 katha", "decided", [muzaffarpur]),
      result_line(
        "7",
        "approx 2 katha",
        "flagged",
        [],
        ["can't read the area: expected numbers and units, as in 2 acre 300 sq ft", not_possible],
      ),
    ])
  })
}

test "a listing that has changed isn't given its decision, unless that's a mere price cut"
    with scenarios {
  with_tool(() => {
    decisions = """
      id,location,area,sides,price,unit_price,size,ignore
      1,Patna,2 katha,50 x 76 ft,,,353.26,
      2,Patna,2 katha,50 x 76 ft,25 lakh,,353.26,
      3,Patna,2 katha,50 x 76 ft,1900000,500/sq ft,353.26,
      4,Patna,approx 2 katha,,,,2 katha,
      '@5,Patna,'=2 katha,,,,2 katha,
      """
    write_file("d.csv", decisions)
    input = """
      id,location,area,sides,price,unit_price
      1,Patna,2 katha,50 x 75 ft,,
      2,Patna,2 katha,50 x 76 ft,23 lakh,
      3,Patna,2 katha,50 x 76 ft,1850000,500/sq ft
      4,Patna,3 katha,,,
      @5,Patna,=2 katha,,,
      """
    expect_run("--decisions d.csv", input, "5 listings, 2 decided, 3 to review", [
      result_line(
        "1",
        "2 katha",
        "flagged",
        [patna, muzaffarpur],
        ["the area is 252.93 sq m at this location, but the sides give 348.39 sq m", changed],
      ),
      result_line("2", "2 katha", "decided", [muzaffarpur]),
      result_line(
        "3",
        "2 katha",
        "flagged",
        [patna, muzaffarpur],
        [
          "the area is 252.93 sq m at this location, but the sides give 353.03 sq m, and the price buys 3700 sq ft",
          changed,
        ],
      ),
      result_line(
        "4",
        "3 katha",
        "resolved",
        [("379.39", "379.3927896", "Patna, Bihar")],
        [changed],
      ),
      result_line("@5", "=2 katha", "decided", [patna]),
    ])
  })
}

test "only the last decision that matches is tried" with scenarios {
  with_tool(() => {
    one = """
      id,location,area,size,ignore
      1,Bihar,2 katha,252.93,
      2,Bihar,2 katha,252.93,
      3,Bihar,2 katha,252.93,
      4,Bihar,2 katha,252.93,
      """
    write_file("one.csv", one)
    two = """
      id,location,area,size,ignore
      1,Bihar,2 katha,353.26,
      2,Bihar,2 katha,,
      3,Bihar,2 katha,300,
      4,Bihar,3 katha,529.9,
      5,Bihar,2 katha,ring again,
      6,Bihar,2 katha,252.93,area
      """
    write_file("two.csv", two)
    input = """
      id,location,area,sides,price,unit_price
      1,Bihar,2 katha,,,
      2,Bihar,2 katha,,,
      3,Bihar,2 katha,,,
      4,Bihar,2 katha,,,
      5,Bihar,2 katha,,,
      6,Bihar,2 katha,,,
      """
    expect_run(
      "--decisions one.csv --decisions two.csv",
      input,
      "6 listings, 3 decided, 3 to review",
      [
        result_line("1", "2 katha", "decided", [muzaffarpur]),
        result_line("2", "2 katha", "decided", [patna]),
        result_line("3", "2 katha", "ambiguous", [patna, muzaffarpur], [not_possible]),
        result_line("4", "2 katha", "decided", [patna]),
        result_line("5", "2 katha", "ambiguous", [patna, muzaffarpur], [unreadable]),
        result_line("6", "2 katha", "ambiguous", [patna, muzaffarpur], [unreadable]),
      ],
    )
  })
}

// Two of its units have another's name in theirs.
const meerut = """
  unit bigha, beegha
  unit bigha (kachcha)
  unit biswa
  unit kachcha biswa
  region Meerut
    bigha = 3025 sq yd
    bigha = 3 bigha (kachcha)
    bigha = 20 biswa
    biswa = 3 kachcha biswa
  """

const with_meerut = "{two_states}\n{meerut}"

// Each plot is a location, an area and the size that it should get.
fn expect_resolved(plots: [(Text, Text, Printed)]) {
  var input: Text = header, lines = List<Text>()
  for at, (location, area, size) in plots {
    input.add("{at + 1},{location},\"{area}\",,,\n")
    lines.push(result_line("{at + 1}", area, "resolved", [size]))
  }

  expect_run("--queue queue", input, "{plots.size} listings, 0 to review", lines, with_meerut)
  expect queued() == []
}

test "a remark that agrees with the area, or says nothing of it, just stays in the wording"
    with scenarios {
  with_tool(() => expect_resolved([
    ("Patna", "2 katha (corner plot)", patna),
    ("Jalandhar", "10 marla (approx.)", ("192.31", "192.3092928", "Jalandhar, Punjab")),
    ("Patna", "2 katha (2722 sq ft)", patna),
    (
      "Patna",
      "1 bigha 3 katha (plot no. 14, on a 20 ft road)",
      ("2908.68", "2908.6780536", "Patna, Bihar"),
    ),
    ("Patna", "2 katha(east facing)", patna),
    ("Patna", "2 katha  ( corner )  ", patna),
    ("Patna", "2 katha ()", patna),
    ("Patna", "२ कट्ठा (सड़क किनारे)", patna),
    ("Patna", "1,200 sq. ft. (freehold)", ("111.48", "111.483648", "anywhere")),
  ]))
}

test "brackets in a unit's name aren't a remark, but one may follow them" with scenarios {
  kachcha: Printed = ("1686.19", "1686.190176", "Meerut")
  with_tool(() => {
    expect_resolved([
      ("Meerut", "2 bigha (kachcha)", kachcha),
      ("Meerut", "2 bigha (kachcha) (canal side)", kachcha),
    ])
    input = header + "3,Meerut,2 bigha (canal side),,,\n"
    lines = [unreadable_line("3", "2 bigha (canal side)", may_be_name)]
    expect_run("--queue queue", input, "1 listing, 1 to review", lines, with_meerut)
  })
}

fn unreadable_line(id: Str, wording: Str, reason: Str) -> Text {
  result_line(id, wording, "flagged", [], ["can't read the area: {reason}"])
}

test "a remark such as (corner plot) doesn't change which listings are queued" with scenarios {
  with_tool(() => {
    input = """
      id,location,area,sides,price,unit_price
      1,Bihar,2 katha (corner plot),,,
      2,Bihar,2 katha (corner plot),50 x 76 ft,,
      3,Patna,2 katha (corner plot),50 x 76 ft,,
      4,Patna,2 kata (corner plot),,,
      """
    lines = [
      result_line("1", "2 katha (corner plot)", "ambiguous", [patna, muzaffarpur]),
      result_line("2", "2 katha (corner plot)", "resolved", [muzaffarpur]),
      result_line("3", "2 katha (corner plot)", "flagged", [patna, muzaffarpur], [wrong_sides]),
      unreadable_line("4", "2 kata (corner plot)", `"kata" isn't a known unit`),
    ]
    expect_run("--queue queue", input, "4 listings, 2 to review", lines, with_meerut)
    expect queued().map(row => row[3]) == ["2 katha (corner plot)", "2 kata (corner plot)"]
  })
}

test "only one pair of round brackets at the end is a remark" with scenarios {
  with_tool(() => {
    input = """
      id,location,area,sides,price,unit_price
      1,Patna,(2 katha),,,
      2,Patna,2 katha (corner,,,
      3,Patna,2 katha [corner],,,
      4,Patna,2 bigha (old) 3 katha,,,
      5,Patna,2 katha (corner) (east facing),,,
      """
    lines = [
      unreadable_line("1", "(2 katha)", "expected numbers and units, as in 2 acre 300 sq ft"),
      unreadable_line("2", "2 katha (corner", `"katha (corner" isn't a known unit`),
      unreadable_line("3", "2 katha [corner]", `"katha [corner]" isn't a known unit`),
      unreadable_line("4", "2 bigha (old) 3 katha", `"bigha (old)" isn't a known unit`),
      unreadable_line("5", "2 katha (corner) (east facing)", `"katha (corner)" isn't a known unit`),
    ]
    expect_run("--queue queue", input, "5 listings, 5 to review", lines, with_meerut)
  })
}

test "a decision has to match the remark too, and its size can't have one" with scenarios {
  with_tool(() => {
    decisions = """
      id,location,area,sides,price,unit_price,size,ignore
      1,Patna,2 katha (corner plot),50 x 76 ft,,,353.26,
      2,Patna,2 katha (corner plot),50 x 76 ft,,,,sides
      3,Patna,2 katha (corner plot),50 x 76 ft,,,353.26,
      4,Patna,2 katha (corner plot),,,,2 katha (by phone),
      """
    write_file("d.csv", decisions)
    input = """
      id,location,area,sides,price,unit_price
      1,Patna,2 katha (corner plot),50 x 76 ft,,
      2,Patna,2 katha (corner plot),50 x 76 ft,,
      3,Patna,2 katha (east facing),50 x 76 ft,,
      4,Patna,2 katha (corner plot),,,
      """
    lines = [
      result_line("1", "2 katha (corner plot)", "decided", [muzaffarpur]),
      result_line("2", "2 katha (corner plot)", "decided", [patna]),
      result_line(
        "3",
        "2 katha (east facing)",
        "flagged",
        [patna, muzaffarpur],
        [wrong_sides, changed],
      ),
      result_line("4", "2 katha (corner plot)", "resolved", [patna], [unreadable]),
    ]
    summary = "4 listings, 2 decided, 2 to review"
    expect_run("--queue queue --decisions d.csv", input, summary, lines, with_meerut)
  })
}

test "neither to-metric nor the regions file takes a remark" with scenarios {
  with_tool(() => {
    write_file("regions", with_meerut)
    expect run_command("to-metric --regions regions --location Patna '2 katha (corner plot)'")
      == refusal(1, `can't convert the area: "katha (corner plot)" isn't a known unit`)
    write_file("regions", "unit katha\nregion A\n  katha = 1 ha (old)\n")
    expect run_command("to-metric --regions regions '1 ha'")
      == refusal(1, `regions: line 3: "ha (old)" isn't a known unit`)
  })
}

test "a filled-in queue that was saved as UTF-16 with no byte-order mark stops the run"
    with scenarios {
  with_tool(() => {
    var saved = List<u8>()
    for byte in "{decision_header}1,Patna,2 katha,50 x 76 ft,,,353.26,\n".bytes {
      saved.put_le16(byte)
    }

    write_file("queue", saved)
    expect run_command("resolve --regions regions listings --queue queue")
      == refusal(2, would_lose_decisions)
    expect scenarios.read_file_bytes("queue") == some(saved)
  })
}

const may_be_name = "the remark may be part of a unit's name"

test "an area is refused if its remark may be part of a unit's name" with scenarios {
  with_tool(() => {
    write_file("d.csv", decision_header + "8,Meerut,2 bigha (kacha),,,,2 bigha (kachcha),\n")
    input = """
      id,location,area,sides,price,unit_price
      1,Meerut,2 bighas (kachcha),,,
      2,Meerut,2 bigha (kacha),,,
      3,Meerut,"2 beegha (kachcha, approx)",,,
      4,Meerut,5 biswa (kachcha),,,
      5,Meerut,2 bigha (kachcha),,,
      6,Meerut,5 kachcha biswa (corner plot),,,
      7,Meerut,1 acre (corner plot),,,
      8,Meerut,2 bigha (kacha),,,
      """
    kachcha: Printed = ("1686.19", "1686.190176", "Meerut")
    lines = [
      unreadable_line("1", "2 bighas (kachcha)", may_be_name),
      unreadable_line("2", "2 bigha (kacha)", may_be_name),
      unreadable_line("3", "2 beegha (kachcha, approx)", may_be_name),
      unreadable_line("4", "5 biswa (kachcha)", may_be_name),
      result_line("5", "2 bigha (kachcha)", "resolved", [kachcha]),
      result_line("6", "5 kachcha biswa (corner plot)", "resolved", [
        ("210.77", "210.773772", "Meerut"),
      ]),
      result_line("7", "1 acre (corner plot)", "resolved", [
        ("4046.86", "4046.8564224", "anywhere"),
      ]),
      result_line("8", "2 bigha (kacha)", "decided", [kachcha]),
    ]
    expect_run("--decisions d.csv", input, "8 listings, 1 decided, 4 to review", lines, meerut)
  })
}

const wrong_remark = "the area is 252.93 sq m at this location, but the remark gives 353.03 sq m"

test "a figure in a remark picks, supports and contradicts sizes" with scenarios {
  with_tool(() => {
    input = """
      id,location,area,sides,price,unit_price
      1,Patna,2 katha (3800 sq ft),,,
      2,Patna,2 katha (approx 3800 sq ft),,,
      3,Patna,"2 katha (50 x 76 ft, corner plot)",,,
      4,Jalandhar,10 marla (302 sq yd),,,
      5,Patna,"2 katha (2,700 sq. ft. approx)",,,
      6,Bihar,2 katha (3800 sq ft),,,
      7,Bihar,2 katha (3800 sq ft),30 x 90 ft,,
      8,Patna,2 katha (3800 sq ft),50 x 75 ft,,
      """
    both = [patna, muzaffarpur]
    marlas: List<Printed> = [
      ("192.31", "192.3092928", "Jalandhar, Punjab"),
      ("252.93", "252.9285264", "Punjab"),
    ]
    expect_run("--queue queue", input, "8 listings, 6 to review", [
      result_line("1", "2 katha (3800 sq ft)", "flagged", both, [wrong_remark]),
      result_line("2", "2 katha (approx 3800 sq ft)", "flagged", both, [wrong_remark]),
      result_line("3", "2 katha (50 x 76 ft, corner plot)", "flagged", both, [wrong_remark]),
      result_line("4", "10 marla (302 sq yd)", "flagged", marlas, [
        "the area is 192.31 sq m at this location, but the remark gives 252.51 sq m",
      ]),
      result_line("5", "2 katha (2,700 sq. ft. approx)", "resolved", [patna]),
      result_line("6", "2 katha (3800 sq ft)", "resolved", [muzaffarpur]),
      result_line("7", "2 katha (3800 sq ft)", "flagged", both, [
        "the area is 252.93 to 353.26 sq m at this location, but no one size fits all of the figures",
      ]),
      result_line("8", "2 katha (3800 sq ft)", "flagged", both, [
        "the area is 252.93 sq m at this location, but the sides give 348.39 sq m, and the remark gives 353.03 sq m",
      ]),
    ])
  })
}

test "a remark that only looks like a figure is queued, and contradicts nothing" with scenarios {
  with_tool(() => {
    input = """
      id,location,area,sides,price,unit_price
      1,Patna,2 bigha (3 katha),,,
      2,Patna,"2 katha (plot 14, 3800 sq ft)",,,
      3,Patna,"2 katha (2722 sq ft, 253 sq m)",,,
      4,Bihar,2 katha (30 x 90),,,
      5,Patna,"2 katha (plot no. 14, on a 20 ft road)",,,
      6,Patna,2 katha (2 halls),,,
      7,Patna,2 katha (Rs 500/sq ft),,,
      """
    unusable: List<Text> = ["can't use the remark"]
    two_bigha: Printed = ("5058.57", "5058.570528", "Patna, Bihar")
    lines = [
      result_line("1", "2 bigha (3 katha)", "resolved", [two_bigha], unusable),
      result_line("2", "2 katha (plot 14, 3800 sq ft)", "resolved", [patna], unusable),
      result_line("3", "2 katha (2722 sq ft, 253 sq m)", "resolved", [patna], unusable),
      result_line("4", "2 katha (30 x 90)", "ambiguous", [patna, muzaffarpur], unusable),
      result_line("5", "2 katha (plot no. 14, on a 20 ft road)", "resolved", [patna]),
      result_line("6", "2 katha (2 halls)", "resolved", [patna]),
      result_line("7", "2 katha (Rs 500/sq ft)", "resolved", [patna]),
    ]
    expect_run("--queue queue", input, "7 listings, 4 to review", lines)
  })
}

test "a decision has to agree with a remark's figure, unless it's ignored" with scenarios {
  with_tool(() => {
    decisions = """
      id,location,area,sides,price,unit_price,size,ignore
      1,Patna,2 katha (3800 sq ft),,,,353.26,
      2,Patna,2 katha (3800 sq ft),,,,252.93,
      3,Patna,2 katha (3800 sq ft),,,,2722 sq ft,
      4,Patna,2 katha (3800 sq ft),,,,,both
      5,Patna,2 katha (3800 sq ft),,,,,Remark
      6,Patna,2 katha (3800 sq ft),,,,3800 sq ft,
      7,Patna,2 katha (3800 sq ft),50 x 76 ft,,,252.93,remark
      8,Patna,2 katha (3800 sq ft),50 x 76 ft,1900000,500/sq ft,252.93,all
      9,Patna,2 katha (30 x 90),,,,252.93,
      """
    (area, both) = ("2 katha (3800 sq ft)", [patna, muzaffarpur])
    both_wrong = "{wrong_sides}, and the remark gives 353.03 sq m"
    expect_decisions(decisions, "9 listings, 5 decided, 4 to review", [
      result_line("1", area, "decided", [muzaffarpur]),
      result_line("2", area, "flagged", both, [wrong_remark, no_fit]),
      result_line("3", area, "flagged", both, [wrong_remark, no_fit]),
      result_line("4", area, "flagged", both, [wrong_remark, no_fit]),
      result_line("5", area, "decided", [patna]),
      result_line("6", area, "decided", [("353.03", "353.031552", "anywhere")]),
      result_line("7", area, "flagged", both, [both_wrong, no_fit]),
      result_line("8", area, "decided", [patna]),
      result_line("9", "2 katha (30 x 90)", "decided", [patna]),
    ])
  })
}
