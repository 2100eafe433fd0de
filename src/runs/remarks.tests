// Listings whose area ends with a remark.
import server/scenarios { run_command, write_file }
import /src/main { with_tool }
import ./harness {
  Printed, changed, decision_header, expect_decisions, expect_run, header, muzaffarpur, no_fit,
  patna, queued, refusal, result_line, two_states, unreadable, unreadable_line, wrong_sides,
}

// Two of its units have another's name in theirs.
const meerut = """
  unit bigha, beegha
  unit bigha (kachcha)
  unit biswa
  unit kachcha biswa
  region Meerut
    bigha = 3025 sq yd
    bigha = 3 bigha (kachcha)
    bigha = 20 biswa
    biswa = 3 kachcha biswa
  """

const with_meerut = "{two_states}\n{meerut}"

const may_be_name = "the remark may be part of a unit's name"
const wrong_remark = "the area is 252.93 sq m at this location, but the remark gives 353.03 sq m"

// Each plot is a location, an area and the size that it should get.
fn expect_resolved(plots: [(Text, Text, Printed)]) {
  var input: Text = header, lines = List<Text>()
  for at, (location, area, size) in plots {
    input.add("{at + 1},{location},\"{area}\",,,\n")
    lines.push(result_line("{at + 1}", area, "resolved", [size]))
  }

  expect_run("--queue queue", input, "{plots.size} listings, 0 to review", lines, with_meerut)
  expect queued() == []
}

test "a remark that agrees with the area, or says nothing of it, just stays in the wording"
    with scenarios {
  with_tool(() => expect_resolved([
    ("Patna", "2 katha (corner plot)", patna),
    ("Jalandhar", "10 marla (approx.)", ("192.31", "192.3092928", "Jalandhar, Punjab")),
    ("Patna", "2 katha (2722 sq ft)", patna),
    (
      "Patna",
      "1 bigha 3 katha (plot no. 14, on a 20 ft road)",
      ("2908.68", "2908.6780536", "Patna, Bihar"),
    ),
    ("Patna", "2 katha(east facing)", patna),
    ("Patna", "2 katha  ( corner )  ", patna),
    ("Patna", "2 katha ()", patna),
    ("Patna", "२ कट्ठा (सड़क किनारे)", patna),
    ("Patna", "1,200 sq. ft. (freehold)", ("111.48", "111.483648", "anywhere")),
  ]))
}

test "a remark such as (corner plot) doesn't change which listings are queued" with scenarios {
  with_tool(() => {
    input = """
      id,location,area,sides,price,unit_price
      1,Bihar,2 katha (corner plot),,,
      2,Bihar,2 katha (corner plot),50 x 76 ft,,
      3,Patna,2 katha (corner plot),50 x 76 ft,,
      4,Patna,2 kata (corner plot),,,
      """
    lines = [
      result_line("1", "2 katha (corner plot)", "ambiguous", [patna, muzaffarpur]),
      result_line("2", "2 katha (corner plot)", "resolved", [muzaffarpur]),
      result_line("3", "2 katha (corner plot)", "flagged", [patna, muzaffarpur], [wrong_sides]),
      unreadable_line("4", "2 kata (corner plot)", `"kata" isn't a known unit`),
    ]
    expect_run("--queue queue", input, "4 listings, 2 to review", lines, with_meerut)
    expect queued().map(row => row[3]) == ["2 katha (corner plot)", "2 kata (corner plot)"]
  })
}

test "only one pair of round brackets at the end is a remark" with scenarios {
  with_tool(() => {
    input = """
      id,location,area,sides,price,unit_price
      1,Patna,(2 katha),,,
      2,Patna,2 katha (corner,,,
      3,Patna,2 katha [corner],,,
      4,Patna,2 bigha (old) 3 katha,,,
      5,Patna,2 katha (corner) (east facing),,,
      """
    lines = [
      unreadable_line("1", "(2 katha)", "expected numbers and units, as in 2 acre 300 sq ft"),
      unreadable_line("2", "2 katha (corner", `"katha (corner" isn't a known unit`),
      unreadable_line("3", "2 katha [corner]", `"katha [corner]" isn't a known unit`),
      unreadable_line("4", "2 bigha (old) 3 katha", `"bigha (old)" isn't a known unit`),
      unreadable_line("5", "2 katha (corner) (east facing)", `"katha (corner)" isn't a known unit`),
    ]
    expect_run("--queue queue", input, "5 listings, 5 to review", lines, with_meerut)
  })
}

test "neither to-metric nor the regions file takes a remark" with scenarios {
  with_tool(() => {
    write_file("regions", with_meerut)
    expect run_command("to-metric --regions regions --location Patna '2 katha (corner plot)'")
      == refusal(1, `can't convert the area: "katha (corner plot)" isn't a known unit`)
    write_file("regions", "unit katha\nregion A\n  katha = 1 ha (old)\n")
    expect run_command("to-metric --regions regions '1 ha'")
      == refusal(1, `regions: line 3: "ha (old)" isn't a known unit`)
  })
}

test "brackets in a unit's name aren't a remark, but one may follow them" with scenarios {
  kachcha: Printed = ("1686.19", "1686.190176", "Meerut")
  with_tool(() => {
    expect_resolved([
      ("Meerut", "2 bigha (kachcha)", kachcha),
      ("Meerut", "2 bigha (kachcha) (canal side)", kachcha),
    ])
    input = header + "3,Meerut,2 bigha (canal side),,,\n"
    lines = [unreadable_line("3", "2 bigha (canal side)", may_be_name)]
    expect_run("--queue queue", input, "1 listing, 1 to review", lines, with_meerut)
  })
}

test "an area is refused if its remark may be part of a unit's name" with scenarios {
  with_tool(() => {
    write_file("d.csv", decision_header + "8,Meerut,2 bigha (kacha),,,,2 bigha (kachcha),\n")
    input = """
      id,location,area,sides,price,unit_price
      1,Meerut,2 bighas (kachcha),,,
      2,Meerut,2 bigha (kacha),,,
      3,Meerut,"2 beegha (kachcha, approx)",,,
      4,Meerut,5 biswa (kachcha),,,
      5,Meerut,2 bigha (kachcha),,,
      6,Meerut,5 kachcha biswa (corner plot),,,
      7,Meerut,1 acre (corner plot),,,
      8,Meerut,2 bigha (kacha),,,
      """
    kachcha: Printed = ("1686.19", "1686.190176", "Meerut")
    lines = [
      unreadable_line("1", "2 bighas (kachcha)", may_be_name),
      unreadable_line("2", "2 bigha (kacha)", may_be_name),
      unreadable_line("3", "2 beegha (kachcha, approx)", may_be_name),
      unreadable_line("4", "5 biswa (kachcha)", may_be_name),
      result_line("5", "2 bigha (kachcha)", "resolved", [kachcha]),
      result_line("6", "5 kachcha biswa (corner plot)", "resolved", [
        ("210.77", "210.773772", "Meerut"),
      ]),
      result_line("7", "1 acre (corner plot)", "resolved", [
        ("4046.86", "4046.8564224", "anywhere"),
      ]),
      result_line("8", "2 bigha (kacha)", "decided", [kachcha]),
    ]
    expect_run("--decisions d.csv", input, "8 listings, 1 decided, 4 to review", lines, meerut)
  })
}

test "a figure in a remark picks, supports and contradicts sizes" with scenarios {
  with_tool(() => {
    input = """
      id,location,area,sides,price,unit_price
      1,Patna,2 katha (3800 sq ft),,,
      2,Patna,2 katha (approx 3800 sq ft),,,
      3,Patna,"2 katha (50 x 76 ft, corner plot)",,,
      4,Jalandhar,10 marla (302 sq yd),,,
      5,Patna,"2 katha (2,700 sq. ft. approx)",,,
      6,Bihar,2 katha (3800 sq ft),,,
      7,Bihar,2 katha (3800 sq ft),30 x 90 ft,,
      8,Patna,2 katha (3800 sq ft),50 x 75 ft,,
      """
    both = [patna, muzaffarpur]
    marlas: List<Printed> = [
      ("192.31", "192.3092928", "Jalandhar, Punjab"),
      ("252.93", "252.9285264", "Punjab"),
    ]
    expect_run("--queue queue", input, "8 listings, 6 to review", [
      result_line("1", "2 katha (3800 sq ft)", "flagged", both, [wrong_remark]),
      result_line("2", "2 katha (approx 3800 sq ft)", "flagged", both, [wrong_remark]),
      result_line("3", "2 katha (50 x 76 ft, corner plot)", "flagged", both, [wrong_remark]),
      result_line("4", "10 marla (302 sq yd)", "flagged", marlas, [
        "the area is 192.31 sq m at this location, but the remark gives 252.51 sq m",
      ]),
      result_line("5", "2 katha (2,700 sq. ft. approx)", "resolved", [patna]),
      result_line("6", "2 katha (3800 sq ft)", "resolved", [muzaffarpur]),
      result_line("7", "2 katha (3800 sq ft)", "flagged", both, [
        "the area is 252.93 to 353.26 sq m at this location, but no one size fits all of the figures",
      ]),
      result_line("8", "2 katha (3800 sq ft)", "flagged", both, [
        "the area is 252.93 sq m at this location, but the sides give 348.39 sq m, and the remark gives 353.03 sq m",
      ]),
    ])
  })
}

test "a remark that only looks like a figure is queued, and contradicts nothing" with scenarios {
  with_tool(() => {
    input = """
      id,location,area,sides,price,unit_price
      1,Patna,2 bigha (3 katha),,,
      2,Patna,"2 katha (plot 14, 3800 sq ft)",,,
      3,Patna,"2 katha (2722 sq ft, 253 sq m)",,,
      4,Bihar,2 katha (30 x 90),,,
      5,Patna,"2 katha (plot no. 14, on a 20 ft road)",,,
      6,Patna,2 katha (2 halls),,,
      7,Patna,2 katha (Rs 500/sq ft),,,
      """
    unusable: List<Text> = ["can't use the remark"]
    two_bigha: Printed = ("5058.57", "5058.570528", "Patna, Bihar")
    lines = [
      result_line("1", "2 bigha (3 katha)", "resolved", [two_bigha], unusable),
      result_line("2", "2 katha (plot 14, 3800 sq ft)", "resolved", [patna], unusable),
      result_line("3", "2 katha (2722 sq ft, 253 sq m)", "resolved", [patna], unusable),
      result_line("4", "2 katha (30 x 90)", "ambiguous", [patna, muzaffarpur], unusable),
      result_line("5", "2 katha (plot no. 14, on a 20 ft road)", "resolved", [patna]),
      result_line("6", "2 katha (2 halls)", "resolved", [patna]),
      result_line("7", "2 katha (Rs 500/sq ft)", "resolved", [patna]),
    ]
    expect_run("--queue queue", input, "7 listings, 4 to review", lines)
  })
}

test "a decision has to match the remark too, and its size can't have one" with scenarios {
  with_tool(() => {
    decisions = """
      id,location,area,sides,price,unit_price,size,ignore
      1,Patna,2 katha (corner plot),50 x 76 ft,,,353.26,
      2,Patna,2 katha (corner plot),50 x 76 ft,,,,sides
      3,Patna,2 katha (corner plot),50 x 76 ft,,,353.26,
      4,Patna,2 katha (corner plot),,,,2 katha (by phone),
      """
    write_file("d.csv", decisions)
    input = """
      id,location,area,sides,price,unit_price
      1,Patna,2 katha (corner plot),50 x 76 ft,,
      2,Patna,2 katha (corner plot),50 x 76 ft,,
      3,Patna,2 katha (east facing),50 x 76 ft,,
      4,Patna,2 katha (corner plot),,,
      """
    lines = [
      result_line("1", "2 katha (corner plot)", "decided", [muzaffarpur]),
      result_line("2", "2 katha (corner plot)", "decided", [patna]),
      result_line(
        "3",
        "2 katha (east facing)",
        "flagged",
        [patna, muzaffarpur],
        [wrong_sides, changed],
      ),
      result_line("4", "2 katha (corner plot)", "resolved", [patna], [unreadable]),
    ]
    summary = "4 listings, 2 decided, 2 to review"
    expect_run("--queue queue --decisions d.csv", input, summary, lines, with_meerut)
  })
}

test "a decision has to agree with a remark's figure, unless it's ignored" with scenarios {
  with_tool(() => {
    decisions = """
      id,location,area,sides,price,unit_price,size,ignore
      1,Patna,2 katha (3800 sq ft),,,,353.26,
      2,Patna,2 katha (3800 sq ft),,,,252.93,
      3,Patna,2 katha (3800 sq ft),,,,2722 sq ft,
      4,Patna,2 katha (3800 sq ft),,,,,both
      5,Patna,2 katha (3800 sq ft),,,,,Remark
      6,Patna,2 katha (3800 sq ft),,,,3800 sq ft,
      7,Patna,2 katha (3800 sq ft),50 x 76 ft,,,252.93,remark
      8,Patna,2 katha (3800 sq ft),50 x 76 ft,1900000,500/sq ft,252.93,all
      9,Patna,2 katha (30 x 90),,,,252.93,
      """
    (area, both) = ("2 katha (3800 sq ft)", [patna, muzaffarpur])
    both_wrong = "{wrong_sides}, and the remark gives 353.03 sq m"
    expect_decisions(decisions, "9 listings, 5 decided, 4 to review", [
      result_line("1", area, "decided", [muzaffarpur]),
      result_line("2", area, "flagged", both, [wrong_remark, no_fit]),
      result_line("3", area, "flagged", both, [wrong_remark, no_fit]),
      result_line("4", area, "flagged", both, [wrong_remark, no_fit]),
      result_line("5", area, "decided", [patna]),
      result_line("6", area, "decided", [("353.03", "353.031552", "anywhere")]),
      result_line("7", area, "flagged", both, [both_wrong, no_fit]),
      result_line("8", area, "decided", [patna]),
      result_line("9", "2 katha (30 x 90)", "decided", [patna]),
    ])
  })
}

test "a remark binds a decision on an unreadable area, and ignoring it makes nothing readable"
    with scenarios {
  with_tool(() => {
    decisions = """
      id,location,area,sides,price,unit_price,size,ignore
      1,Patna,about 2 katha (3800 sq ft),,,,2 katha,
      2,Patna,about 2 katha (3800 sq ft),,,,2 katha,remark
      3,Bihar,about 2 katha (3800 sq ft),,,,2 katha,
      4,Patna,2 bigha (kacha),,,,,all
      """
    area = "about 2 katha (3800 sq ft)"
    lines = [
      result_line(
        "1",
        area,
        "flagged",
        [],
        ["can't read the area: expected numbers and units, as in 2 acre 300 sq ft", no_fit],
      ),
      result_line("2", area, "decided", [patna]),
      result_line("3", area, "decided", [muzaffarpur]),
      result_line(
        "4",
        "2 bigha (kacha)",
        "flagged",
        [],
        ["can't read the area: {may_be_name}", no_fit],
      ),
    ]
    regions = "{two_states}\nunit kachcha bigha"
    expect_decisions(decisions, "4 listings, 2 decided, 2 to review", lines, regions)
  })
}
