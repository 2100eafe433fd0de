// These tests run the real main on a simulated machine.
import server/scenarios { CommandResult, run_command, start_command, write_file }
import ./samples

fn with_tool(scene: fn()) {
  scenarios.run(main, autostart: false, () => {
    write_file("regions", samples.regions_file)
    scene()
  })
}

fn refusal(exit_code: u8, message: Str) -> CommandResult {
  CommandResult { exit_code, stderr: "landmeasure: {message}\n" }
}

test "an area converts to square meters and back" with scenarios {
  with_tool(() => {
    expect run_command("to-metric --regions regions --location Patna '2 bigha 3 katha'")
      == CommandResult { stdout: "5437.9633176\tPatna, Bihar, India\n" }
    expect run_command(
      "from-metric --regions regions --location Patna --units bigha,katha 5437.9633176"
    ) == CommandResult { stdout: "2 bigha 3 katha\tPatna, Bihar, India\n" }
    expect run_command("to-metric --regions regions --location Atlantis '1 katha'")
      == refusal(1, "can't convert the area: the location names no known region")
  })
}

test "a file of regions that's missing or wrong stops the run" with scenarios {
  with_tool(() => {
    write_file("wrong", "region A\n  katha = 1 ha\n")
    expect run_command("to-metric --regions wrong '1 ha'")
      == refusal(1, "wrong: line 2: \"katha\" isn't a known unit")
    expect run_command("to-metric --regions missing '1 ha'")
      == refusal(2, "\"missing\": no such file or folder")
    expect run_command("--help").stdout.contains("usage")
  })
}

test "a reader that goes away ends the tool with 141" with scenarios {
  with_tool(() => {
    process = start_command("to-metric --regions regions '1 ha'")
    process.close_output()
    expect process.wait_for_exit(1m) == 141
  })
}
