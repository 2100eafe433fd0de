// The tests in this folder run the real main on a simulated machine, with these helpers.
import csv
import json
import server/scenarios { CommandResult, read_file, run_command, write_file }

pub const header = "id,location,area,sides,price,unit_price\n"
pub const decision_header = "id,location,area,sides,price,unit_price,size,ignore\n"

// A queue with a decision in it.
pub const filled = "\u{feff}line,id,location,area,sides,price,unit_price,status,problems,"
  + "possible_square_meters,suggestion,size,ignore\n2,1,Patna,2 katha,50 x 76 ft,,,flagged,,,,,sides\n"

pub const two_states = """
  unit bigha
  unit katha, कट्ठा
  unit marla
  region Bihar
    bigha = 20 katha
    region Patna
      katha = 1361.25 sq ft
    region Muzaffarpur
      katha = 1901.25 sq ft
  region Punjab
    marla = 272.25 sq ft
    region Jalandhar
      marla = 207 sq ft
  """

pub const changed = "the listing has changed since it was decided"
pub const unreadable = "can't read the decision"
pub const not_possible = "the decided size isn't one of the possible ones"
pub const no_fit = "the decision doesn't give one size that fits the listing"
pub const wrong_sides = "the area is 252.93 sq m at this location, but the sides give 353.03 sq m"

// A possible value's rounded size, its exact size and its region.
pub type Printed = (Text, Text, Text)

pub const patna: Printed = ("252.93", "252.9285264", "Patna, Bihar")
pub const muzaffarpur: Printed = ("353.26", "353.2638096", "Muzaffarpur, Bihar")

// A size in a standard unit that needs no rounding.
pub fn anywhere(size: Str) -> Printed { (size, size, "anywhere") }

pub fn result_line(
  id: Str,
  wording: Str,
  status: Str,
  values: [Printed],
  problems: [Text] = [],
) -> Text {
  var line = `{"id":` + "\"{id}\",\"wording\":\"{wording}\",\"status\":\"{status}\","
  if status is "resolved" | "decided" {
    line.add("\"square_meters\":{values[0].0},\"exact\":\"{values[0].1}\",")
  }

  by_size =
    values.map(value => value.0).sorted_by(size => size.to_float() else panic("it's a number"))
  if by_size.last() is some(greatest) {
    line.add("\"min_square_meters\":{by_size[0]},\"max_square_meters\":{greatest},")
  }

  possible = values.map(((rounded, exact, region)) => {
    "\{\"square_meters\":{rounded},\"exact\":\"{exact}\",\"regions\":[\"{region}\"]}"
  })

  "{line}\"possible\":[{possible.join(",")}],\"problems\":{json.encode(copy problems)}}"
}

pub fn unreadable_line(id: Str, wording: Str, reason: Str) -> Text {
  result_line(id, wording, "flagged", [], ["can't read the area: {reason}"])
}

pub fn refusal(exit_code: u8, message: Str) -> CommandResult {
  CommandResult { exit_code, stderr: "landmeasure: {message}\n" }
}

pub fn queued() -> List<List<Text>> {
  csv.rows(read_file("queue") else panic("the queue was saved"), ',')[1..]
}

pub fn expect_run(
  options: Str,
  input: Str,
  summary: Str,
  lines: [Text],
  regions: Str = two_states,
) {
  write_file("regions", regions)
  ran = run_command("resolve --regions regions {options}", input: input)
  expect ran.exit_code == 0 and ran.stdout.lines().map(line => "{line}") == lines
  expect ran.stderr.ends_with("landmeasure: {summary}\n")
}

// A file of listings may have other columns, so the decisions' rows serve as the listings too.
pub fn expect_decisions(rows: Str, summary: Str, lines: [Text], regions: Str = two_states) {
  write_file("d.csv", rows)
  expect_run("--decisions d.csv", rows, summary, lines, regions)
}
