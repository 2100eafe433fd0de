// The commands `to-metric` and `from-metric`.
import json
import server/scenarios { CommandResult, run_command, write_file }
import /src/main { with_tool }
import ./harness { header, refusal, two_states }

test "an area converts to square meters and back" with scenarios {
  with_tool(() => {
    expect run_command("to-metric --regions regions --location Patna '2 bigha 3 katha'")
      == CommandResult { stdout: "5437.9633176\tPatna, Bihar, India\n" }
    expect run_command(
      "from-metric --regions regions --location Patna --units bigha,katha 5437.9633176"
    ) == CommandResult { stdout: "2 bigha 3 katha\tPatna, Bihar, India\n" }
    expect run_command("to-metric --regions regions --location Atlantis '1 katha'")
      == refusal(1, "can't convert the area: the location names no known region")
  })
}

test "to-metric adds up an area that looks given twice" with scenarios {
  with_tool(() => {
    write_file("regions", two_states)
    expect run_command("to-metric --regions regions --location Bihar '2 katha, 2722 sq ft'")
      == CommandResult { stdout: "505.81060128\tPatna, Bihar\n606.14588448\tMuzaffarpur, Bihar\n" }
  })
}

const thirds = """
  unit bigha
  unit katha
  region State
    bigha = 3 katha
    region Thirds
      bigha = 100 m2
    region Halves
      katha = 1/4096 m2
  """

test "an exact size that resolve prints converts back to the seller's area" with scenarios {
  with_tool(() => {
    write_file("regions", thirds)
    area = each("2 katha", "5 bigha 1/7 katha", "1 bigha 0.00000000001 katha")
    input = header + "1,Thirds,{area},,,\n2,Halves,{area},,,\n3,State,{area},,,\n"
    printed = run_command("resolve --regions regions", input: input).stdout
      .lines()
      .map(line => json.parse(line))
    [in_thirds, in_halves, in_either] = printed else panic("there's a line for each listing")
    exact = [in_thirds, in_halves].map(found => found.at("exact").text() + "")
    expect in_either.at("possible").items().map(value => value.at("exact").text() + "") == exact
    if area == "2 katha" { expect exact == ["200/3", "0.00048828125"] }
    for at, district in ["Thirds", "Halves"] {
      expect run_command(
        "from-metric --regions regions --location {district} --units bigha,katha {exact[at]}"
      ) == CommandResult { stdout: "{area}\t{district}, State\n" }
    }
  })
}
