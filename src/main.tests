// The input files and the exit codes. The other tests of whole runs are in runs/.
import server/scenarios { run_command, start_command, write_file }
import ./runs/harness { header, refusal }
import ./samples

// Runs the real main on a simulated machine that has the sample files.
pub fn with_tool(scene: fn()) {
  scenarios.run(main, autostart: false, () => {
    write_file("regions", samples.regions_file)
    write_file("listings", samples.listings_file)
    scene()
  })
}

test "a file of regions that's missing or wrong stops the run" with scenarios {
  with_tool(() => {
    write_file("wrong", "region A\n  katha = 1 ha\n")
    expect run_command("to-metric --regions wrong '1 ha'")
      == refusal(1, "wrong: line 2: \"katha\" isn't a known unit")
    expect run_command("to-metric --regions missing '1 ha'")
      == refusal(2, "\"missing\": no such file or folder")
    expect run_command("--help").stdout.contains("usage")
  })
}

test "definitions that disagree stop the run before any output" with scenarios {
  with_tool(() => {
    regions = """
      unit bigha
      unit katha
      region Bihar
        bigha = 20 katha
        region Patna
          bigha = 2000 sq m
          katha = 90 sq m
      """
    write_file("regions", regions)
    expect run_command("resolve --regions regions", input: header + "1,Patna,2 katha,,,\n")
      == refusal(1, "regions: line 7: in Patna, Bihar, the other definitions give katha = 100 sq m")
  })
}

test "a damaged file of listings stops the run before any output" with scenarios {
  with_tool(() => {
    expect run_command(
      "resolve --regions regions",
      input: header + "1,,1 ha,,,\n2,Patna, Bihar,1 ha,,,\n",
    ) == refusal(1, "standard input: line 3: a row has a different number of cells than the header")
    expect run_command("resolve --regions regions", input: "id,area\n")
      == refusal(1, "standard input: there's no column named location")
    write_file("twice", "id,location,area,sides,Sides\n1,,1 ha,,1 x 1 m\n")
    expect run_command("resolve --regions regions twice")
      == refusal(1, "twice: line 1: two columns have the same name")
    expect run_command("resolve --regions regions", input: [0xff])
      == refusal(1, "standard input: it isn't UTF-8")
  })
}

test "a figure with no column is reported" with scenarios {
  with_tool(() => {
    expect run_command(
      "resolve --regions regions",
      input: "id,location,area,side,price,Unit Price\n",
    ).stderr.starts_with("landmeasure: there's no column named sides, so it isn't checked\n")
  })
}

test "a reader that goes away ends the tool with 141" with scenarios {
  with_tool(() => {
    process = start_command("to-metric --regions regions '1 ha'")
    process.close_output()
    expect process.wait_for_exit(1m) == 141
  })
}
