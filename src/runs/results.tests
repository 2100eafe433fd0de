// The lines of JSON that `resolve` prints.
import csv
import json
import server/scenarios { read_file, run_command, write_file }
import /src/main { with_tool }
import /src/model { Plot, World }
import /src/span { Tolerance }
import ./harness { Printed, expect_run, header, result_line }

fn field_of_each(lines: Str, name: Str) -> List<Text> {
  lines.lines().map(line => json.parse(line).at(name).text() + "")
}

test "each listing gets a line of JSON" with scenarios {
  with_tool(() => {
    ran = run_command("resolve --regions regions listings")
    expect ran.exit_code == 0
    expect field_of_each(ran.stdout, "status").join(" ")
      == "resolved resolved resolved ambiguous flagged resolved flagged"
    expect ran.stdout.lines()[0]
      == `{"id":"a1","wording":"2 bigha 3 katha","status":"resolved",`
        + `"square_meters":5437.96,"exact":"5437.9633176",`
        + `"min_square_meters":5437.96,"max_square_meters":5437.96,"possible":[`
        + `{"square_meters":5437.96,"exact":"5437.9633176","regions":["Patna, Bihar, India"]}],`
        + `"problems":[]}`
    expect ran.stdout.lines()[4]
      == `{"id":"a5","wording":"2 katha","status":"flagged",`
        + `"min_square_meters":252.93,"max_square_meters":353.26,"possible":[`
        + `{"square_meters":252.93,"exact":"252.9285264","regions":["Patna, Bihar, India"]},`
        + `{"square_meters":353.26,"exact":"353.2638096","regions":["Muzaffarpur, Bihar, India"]}],`
        + `"problems":["the area is 252.93 sq m at this location, but the sides give 353.03 sq m"]}`
  })
}

test "an area's later parts may be a repeat, a remainder, or too much for one" with scenarios {
  with_tool(() => {
    input = """
      id,location,area,sides,price,unit_price
      1,Patna,"2 bigha 1 katha, 55811 sq ft",,,
      2,Patna,3 bigha 19 katha,,,
      3,Patna,3 bigha 20 katha,,,
      """
    whole_and_single: List<Printed> = [
      ("10370.05", "10370.04635664", "Patna"),
      ("5185.03", "5185.0347912", "Patna"),
      ("5058.57", "5058.570528", "Patna"),
    ]
    lines = [
      result_line("1", "2 bigha 1 katha, 55811 sq ft", "flagged", whole_and_single, [
        "the last part of the area may be the same area again",
      ]),
      result_line("2", "3 bigha 19 katha", "resolved", [("9990.68", "9990.6767928", "Patna")]),
      result_line(
        "3",
        "3 bigha 20 katha",
        "flagged",
        [("10117.14", "10117.141056", "Patna")],
        [
          "the area is 10117.14 sq m at this location, "
            + "but the later parts of the area make up a whole unit of an earlier part",
        ],
      ),
    ]
    regions = "unit bigha\nunit katha\nregion Patna\n  bigha = 20 katha\n  katha = 1361.25 sq ft"
    expect_run("", input, "3 listings, 2 to review", lines, regions)
  })
}

test "every listing comes out once, in order, in the seller's words" (rows: List<(Text, Text)>)
    with scenarios {
  var input = csv.Writer.for_programs(',')
  input.write_row(["Area ", "notes", "Location", "ID"])
  for (id, area) in rows { input.write_row([area[..], "", "Patna", id[..]]) }
  text = input.take_text()
  with_tool(() => {
    printed = run_command("resolve --regions regions", input: text).stdout
    expect field_of_each(printed, "id") == rows.map(row => row.0)
    expect field_of_each(printed, "wording") == rows.map(row => row.1)
  })
}

test "a whole run agrees with the model" (world: World, plots: List<Plot>, tolerance: Tolerance)
    with scenarios {
  with_tool(() => {
    write_file("regions", model.regions_text(world))
    write_file("listings", model.listings_text(world, plots, tolerance))
    ran = run_command("resolve --regions regions listings --queue queue --tolerance {tolerance}")
    expect ran.exit_code == 0
    model.check_run(
      world,
      plots,
      tolerance,
      ran.stdout,
      read_file("queue") else panic("the queue was saved"),
    )
  })
}
