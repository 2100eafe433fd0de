// Listings that are checked against their sides, their price and their remark.
import server/scenarios { run_command }
import /src/main { with_tool }
import ./harness { anywhere, expect_run, header, muzaffarpur, patna, result_line }

test "sides of each shape are checked, and each wrong figure is named in turn" with scenarios {
  with_tool(() => {
    input = """
      id,location,area,sides,price,unit_price
      1,Patna,600 sq m,30 x 40 x 50 m,,
      2,Bihar,2 katha,30 x 95 x 30 x 95 ft,,
      3,Patna,2 katha,10 x 20 x 10 x 20 m,,
      4,Bihar,2 katha,"60' x 63'4\"\"",,
      5,Patna,2 katha (3800 sq ft),50 x 75 ft,18.5 lakh,500/sq ft
      6,Patna,2 katha (30 x 90),1 x 2 x 3 m,on request,500/sq ft
      """
    expect_run("", input, "6 listings, 3 to review", [
      result_line("1", "600 sq m", "resolved", [anywhere("600")]),
      result_line("2", "2 katha", "resolved", [patna]),
      result_line(
        "3",
        "2 katha",
        "flagged",
        [patna],
        ["the area is 252.93 sq m at this location, but the sides give at most 200 sq m"],
      ),
      result_line("4", "2 katha", "resolved", [muzaffarpur]),
      result_line(
        "5",
        "2 katha (3800 sq ft)",
        "flagged",
        [patna, muzaffarpur],
        [
          "the area is 252.93 sq m at this location, but the sides give 348.39 sq m, "
            + "and the price buys 3700 sq ft, and the remark gives 353.03 sq m",
        ],
      ),
      result_line(
        "6",
        "2 katha (30 x 90)",
        "resolved",
        [patna],
        [
          "can't use the sides: one side is too long for the others to meet",
          "can't use the prices: the price isn't an amount above zero",
          "can't use the remark",
        ],
      ),
    ])
  })
}

test "the tolerance can be changed" with scenarios {
  with_tool(() => {
    input = header + "1,,105 m2,10 x 10 m,,\n"
    expect run_command("resolve --regions regions", input: input).stdout.contains("resolved")
    expect run_command("resolve --regions regions --tolerance 4.99", input: input).stdout
      .contains("flagged")
    expect run_command("resolve --regions regions --tolerance 101", input: input).exit_code == 2
  })
}

test "every kind of figure allows just the tolerance" with scenarios {
  with_tool(() => {
    input = """
      id,location,area,sides,price,unit_price
      1,Patna,102.5 sq m,10 x 10 m,,
      2,Patna,102.51 sq m,10 x 10 m,,
      3,Patna,97.5 sq m,,1 lakh,1000/sq m
      4,Patna,97.49 sq m,,1 lakh,1000/sq m
      5,Patna,97.5 sq m (100 sq m),,,
      6,Patna,102.51 sq m (100 sq m),,,
      """
    expect_run("--tolerance 2.5", input, "6 listings, 3 to review", [
      result_line("1", "102.5 sq m", "resolved", [anywhere("102.5")]),
      result_line(
        "2",
        "102.51 sq m",
        "flagged",
        [anywhere("102.51")],
        ["the area is 102.51 sq m at this location, but the sides give 100 sq m"],
      ),
      result_line("3", "97.5 sq m", "resolved", [anywhere("97.5")]),
      result_line(
        "4",
        "97.49 sq m",
        "flagged",
        [anywhere("97.49")],
        ["the area is 97.49 sq m at this location, but the price buys 100 sq m"],
      ),
      result_line("5", "97.5 sq m (100 sq m)", "resolved", [anywhere("97.5")]),
      result_line(
        "6",
        "102.51 sq m (100 sq m)",
        "flagged",
        [anywhere("102.51")],
        ["the area is 102.51 sq m at this location, but the remark gives 100 sq m"],
      ),
    ])
  })
}
