// Runs that are given the staff's decisions.
import server/scenarios { read_file, run_command, write_file }
import /src/main { with_tool }
import ./harness {
  changed, decision_header, expect_decisions, expect_run, filled, header, muzaffarpur, no_fit,
  not_possible, patna, queued, refusal, result_line, unreadable, wrong_sides,
}

test "a decided listing is printed like a resolved one, and isn't queued" with scenarios {
  with_tool(() => {
    write_file("monday", decision_header + "1,Patna,approx 2 katha,,,,2 katha,\n")
    input = header + "1,Patna,approx 2 katha,,,\n1,Patna,3 katha,,,\n2,Patna,3 katha,,,\n"
    ran = run_command("resolve --regions regions --decisions monday --queue queue", input: input)
    expect ran.stderr == "landmeasure: 3 listings, 1 decided, 1 to review\n"
    expect ran.stdout.lines()[0]
      == `{"id":"1","wording":"approx 2 katha","status":"decided",`
        + `"square_meters":252.93,"exact":"252.9285264",`
        + `"min_square_meters":252.93,"max_square_meters":252.93,"possible":[`
        + `{"square_meters":252.93,"exact":"252.9285264","regions":["Patna, Bihar, India"]}],`
        + `"problems":[]}`
    expect queued().map(row => row.join("|"))
      == ["3|1|Patna|3 katha||||resolved|the listing has changed since it was decided|379.39|||"]
  })
}

test "a queue that's filled in settles its listings, and the next queue can be given too"
    with scenarios {
  with_tool(() => {
    monday = """
      \u{feff}line,id,location,area,sides,price,unit_price,status,problems,possible_square_meters,suggestion,size,ignore
      2,1,Patna,2 katha,50 x 76 ft,,,flagged,"the area is 252.93 sq m at this location, but the sides give 353.03 sq m",252.93 or 353.26,"the figures fit 353.26 sq m, as in Muzaffarpur, Bihar",353.26,
      3,2,"Jullundur, Punjab",10 marla,,,,ambiguous,part of the location names no known region,252.93 or 192.31,,192.31,
      4,3,Patna,2 katha,50 x 76 ft,,,flagged,"the area is 252.93 sq m at this location, but the sides give 353.03 sq m",252.93 or 353.26,"the figures fit 353.26 sq m, as in Muzaffarpur, Bihar",,
      5,4,Patna,2 katha 2722 sq ft,,,,flagged,the last part of the area may be the same area again,505.81 or 252.93,,252.93,
      7,sold,Nowhere,2 katha,,,,flagged,the location names no known region,252.93 or 353.26,,252.93,
      """
    write_file("monday.csv", monday)
    input = """
      id,location,area,sides,price,unit_price
      1,Patna,2 katha,50 x 76 ft,,
      2,"Jullundur, Punjab",10 marla,,,
      3,Patna,2 katha,50 x 76 ft,,
      4,Patna,2 katha 2722 sq ft,,,
      5,Patna,2 katha,,,
      """
    expect_run(
      "--decisions monday.csv --queue queue.csv",
      input,
      "5 listings, 3 decided, 1 to review",
      [
        result_line("1", "2 katha", "decided", [muzaffarpur]),
        result_line("2", "10 marla", "decided", [("192.31", "192.3092928", "Jalandhar, Punjab")]),
        result_line("3", "2 katha", "flagged", [patna, muzaffarpur], [wrong_sides]),
        result_line("4", "2 katha 2722 sq ft", "decided", [patna]),
        result_line("5", "2 katha", "resolved", [patna]),
      ],
    )
    again = """
      id,location,area,sides,price,unit_price
      1,Patna,2 katha,50 x 76 ft,,
      3,Patna,2 katha,50 x 76 ft,,
      """
    expect_run(
      "--decisions monday.csv --decisions queue.csv",
      again,
      "2 listings, 1 decided, 1 to review",
      [
        result_line("1", "2 katha", "decided", [muzaffarpur]),
        result_line("3", "2 katha", "flagged", [patna, muzaffarpur], [wrong_sides]),
      ],
    )
  })
}

test "only the figures that a decision ignores are set aside" with scenarios {
  with_tool(() => {
    decisions = """
      id,location,area,sides,price,unit_price,size,ignore
      1,Patna,2 katha,50 x 76 ft,,,,Sides
      2,Patna,2 katha,50 x 76 ft,,,252.93,
      3,Patna,2 katha,50 x 76 ft,,,252.93,sides
      4,Patna,2 katha,50 x 76 ft,1900000,500/sq ft,,sides
      5,Patna,2 katha,50 x 76 ft,1900000,500/sq ft,,both
      6,Patna,2 katha,50 x 76 ft,1361250,500/sq ft,353.26,price
      7,Patna,2 katha,30x90,,,,sides
      8,Bihar,2 katha,30x90,,,,sides
      """
    expect_decisions(decisions, "8 listings, 5 decided, 3 to review", [
      result_line("1", "2 katha", "decided", [patna]),
      result_line("2", "2 katha", "flagged", [patna, muzaffarpur], [wrong_sides, no_fit]),
      result_line("3", "2 katha", "decided", [patna]),
      result_line(
        "4",
        "2 katha",
        "flagged",
        [patna, muzaffarpur],
        [
          "the area is 252.93 sq m at this location, but the sides give 353.03 sq m, and the price buys 3800 sq ft",
          no_fit,
        ],
      ),
      result_line("5", "2 katha", "decided", [patna]),
      result_line("6", "2 katha", "decided", [muzaffarpur]),
      result_line("7", "2 katha", "decided", [patna]),
      result_line(
        "8",
        "2 katha",
        "ambiguous",
        [patna, muzaffarpur],
        ["can't use the sides: a unit is missing", no_fit],
      ),
    ])
  })
}

test "a decided area stands in for the seller's" with scenarios {
  with_tool(() => {
    decisions = """
      id,location,area,sides,price,unit_price,size,ignore
      1,Patna,approx 2 katha,,,,2 katha,
      2,Bihar,2-3 katha,,,,2 katha,
      3,Bihar,2-3 katha,50 x 76 ft,,,2 katha,
      4,Patna,2 katha (2722 sq ft),30 x 90 ft,,,2722 sq m,
      5,Nowhere,2 katha,,,,"2,722 sq ft",
      6,Bihar,2 katha,,,,353.26,
      7,Patna,approx 2 katha,,,,252.93,
      """
    expect_decisions(decisions, "7 listings, 4 decided, 3 to review", [
      result_line("1", "approx 2 katha", "decided", [patna]),
      result_line(
        "2",
        "2-3 katha",
        "flagged",
        [],
        ["can't read the area: \"-\" isn't a known unit", no_fit],
      ),
      result_line("3", "2-3 katha", "decided", [muzaffarpur]),
      result_line("4", "2 katha (2722 sq ft)", "resolved", [patna], [no_fit]),
      result_line("5", "2 katha", "decided", [("252.88", "252.88207488", "anywhere")]),
      result_line("6", "2 katha", "decided", [muzaffarpur]),
      result_line(
        "7",
        "approx 2 katha",
        "flagged",
        [],
        ["can't read the area: expected numbers and units, as in 2 acre 300 sq ft", not_possible],
      ),
    ])
  })
}

test "a listing that has changed isn't given its decision, unless that's a mere price cut"
    with scenarios {
  with_tool(() => {
    decisions = """
      id,location,area,sides,price,unit_price,size,ignore
      1,Patna,2 katha,50 x 76 ft,,,353.26,
      2,Patna,2 katha,50 x 76 ft,25 lakh,,353.26,
      3,Patna,2 katha,50 x 76 ft,1900000,500/sq ft,353.26,
      4,Patna,approx 2 katha,,,,2 katha,
      '@5,Patna,'=2 katha,,,,2 katha,
      """
    write_file("d.csv", decisions)
    input = """
      id,location,area,sides,price,unit_price
      1,Patna,2 katha,50 x 75 ft,,
      2,Patna,2 katha,50 x 76 ft,23 lakh,
      3,Patna,2 katha,50 x 76 ft,1850000,500/sq ft
      4,Patna,3 katha,,,
      @5,Patna,=2 katha,,,
      """
    expect_run("--decisions d.csv", input, "5 listings, 2 decided, 3 to review", [
      result_line(
        "1",
        "2 katha",
        "flagged",
        [patna, muzaffarpur],
        ["the area is 252.93 sq m at this location, but the sides give 348.39 sq m", changed],
      ),
      result_line("2", "2 katha", "decided", [muzaffarpur]),
      result_line(
        "3",
        "2 katha",
        "flagged",
        [patna, muzaffarpur],
        [
          "the area is 252.93 sq m at this location, but the sides give 353.03 sq m, and the price buys 3700 sq ft",
          changed,
        ],
      ),
      result_line(
        "4",
        "3 katha",
        "resolved",
        [("379.39", "379.3927896", "Patna, Bihar")],
        [changed],
      ),
      result_line("@5", "=2 katha", "decided", [patna]),
    ])
  })
}

test "only the last decision that matches is tried" with scenarios {
  with_tool(() => {
    one = """
      id,location,area,size,ignore
      1,Bihar,2 katha,252.93,
      2,Bihar,2 katha,252.93,
      3,Bihar,2 katha,252.93,
      4,Bihar,2 katha,252.93,
      """
    write_file("one.csv", one)
    two = """
      id,location,area,size,ignore
      1,Bihar,2 katha,353.26,
      2,Bihar,2 katha,,
      3,Bihar,2 katha,300,
      4,Bihar,3 katha,529.9,
      5,Bihar,2 katha,ring again,
      6,Bihar,2 katha,252.93,area
      """
    write_file("two.csv", two)
    input = """
      id,location,area,sides,price,unit_price
      1,Bihar,2 katha,,,
      2,Bihar,2 katha,,,
      3,Bihar,2 katha,,,
      4,Bihar,2 katha,,,
      5,Bihar,2 katha,,,
      6,Bihar,2 katha,,,
      """
    expect_run(
      "--decisions one.csv --decisions two.csv",
      input,
      "6 listings, 3 decided, 3 to review",
      [
        result_line("1", "2 katha", "decided", [muzaffarpur]),
        result_line("2", "2 katha", "decided", [patna]),
        result_line("3", "2 katha", "ambiguous", [patna, muzaffarpur], [not_possible]),
        result_line("4", "2 katha", "decided", [patna]),
        result_line("5", "2 katha", "ambiguous", [patna, muzaffarpur], [unreadable]),
        result_line("6", "2 katha", "ambiguous", [patna, muzaffarpur], [unreadable]),
      ],
    )
  })
}

test "a file of decisions that's missing or damaged stops the run before any output"
    with scenarios {
  with_tool(() => {
    write_file("good", filled)
    command = "resolve --regions regions listings --queue queue --decisions good --decisions bad"
    expect run_command(command) == refusal(2, "\"bad\": no such file or folder")
    write_file("bad", "id,location,area,sides,price,unit_price,ignore\n1,Patna,2 katha,,,,sides\n")
    expect run_command(command) == refusal(1, "bad: there's no column named size")
    write_file("bad", decision_header + "1,,1 ha,,,,2,722 sq ft,\n")
    expect run_command(command)
      == refusal(1, "bad: line 2: a row has a different number of cells than the header")
    write_file("bad", [0xff])
    expect run_command(command) == refusal(1, "bad: it isn't UTF-8")
    expect read_file("queue") is none
  })
}

test "a figure with no column in a file of decisions is reported" with scenarios {
  with_tool(() => {
    write_file("monday", decision_header.replace("sides", "side"))
    expect run_command("resolve --regions regions listings --decisions monday").stderr
      == "landmeasure: monday: there's no column named sides, so it's taken as blank\n"
        + "landmeasure: 7 listings, 0 decided, 2 to review\n"
  })
}
