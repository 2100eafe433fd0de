// The queue's rows, and the files that a queue may replace.
import sim
import server/scenarios { check_all_or_nothing, read_file, run_command, write_file }
import /src/main { with_tool }
import ./harness { decision_header, filled, header, queued, refusal }

test "the listings that have problems are saved in the queue" with scenarios {
  with_tool(() => {
    expect run_command("resolve --regions regions listings --queue queue").stderr
      == "landmeasure: 7 listings, 2 to review\n"
    expect queued().map(row => row.join("|")) == [
      "6|'a5|Patna|2 katha|50 x 76 ft|||flagged"
        + "|the area is 252.93 sq m at this location, but the sides give 353.03 sq m|252.93 or 353.26"
        + "|the figures fit 353.26 sq m, as in Muzaffarpur, Bihar, India||",
      "8|'a7|Patna|10 marla||||flagged|no region at this location defines marla|252.93 or 192.31|||",
    ]

    // A later run leaves none of the old rows behind.
    expect run_command("resolve --regions regions --queue queue", input: header).exit_code == 0
    expect queued() == []
  })
}

test "the queue gives a listing's line in its file, and keeps one that's repeated" with scenarios {
  with_tool(() => {
    input = header + "1,\"Station Road,\nPatna\",big,,,\n\n2,,big,,,\n2,,big,,,\n"
    expect run_command("resolve --regions regions --queue queue", input: input).stdout.lines().size
      == 3
    expect queued().map(row => row[..3].join("|")) == ["2|1|Station Road,\nPatna", "5|2|", "6|2|"]
  })
}

test "the queue ends with two blank columns for the staff, even if it has no rows" with scenarios {
  with_tool(() => {
    _ = run_command("resolve --regions regions --queue queue", input: header)
    expect read_file("queue")
      == "\u{feff}line,id,location,area,sides,price,unit_price,"
        + "status,problems,possible_square_meters,suggestion,size,ignore\n"
  })
}

test "a seller's cell can't run as a formula in the queue" with scenarios {
  with_tool(() => {
    _ = run_command("resolve --regions regions --queue queue", input: header + "1,,1 ha,=A1,,\n")
    expect queued()[0][4] == "'=A1" and queued()[0][7] == "resolved"
  })
}

test "a spreadsheet can't take a listing's cell in the queue for a number or a date"
    with scenarios {
  with_tool(() => {
    id = each("007", "400638133393", "1E5", "MAR12")
    input = header
      + "{id},080001,2-3,1/2,\"₹25,00,000\",₹500\n12,Patna,2 kata,5 x 7 m,1900000,\n"
      + "13,Patna,2 kata,,23 lakh,500/sq ft\n"
    _ = run_command("resolve --regions regions --queue queue", input: input)
    expect queued().map(row => row[1..7].join("|")) == [
      "'{id}|'080001|'2-3|'1/2|'₹25,00,000|'₹500",
      "12|Patna|2 kata|5 x 7 m|1900000|",
      "13|Patna|2 kata||23 lakh|500/sq ft",
    ]
  })
}

test "a queue that can't be saved is reported" with scenarios {
  with_tool(() => {
    ran = run_command("resolve --regions regions listings --queue missing/queue")
    expect ran.exit_code == 3 and ran.stderr.contains("the queue wasn't saved")
  })
}

test "whatever fails, the queue is the old one or the new one" with scenarios {
  with_tool(() => {
    write_file("queue", "old")
    check_all_or_nothing("resolve --regions regions listings --queue queue")
  })
}

test "the queue can't replace an input" with scenarios {
  with_tool(() => {
    expect run_command("resolve --regions regions listings --queue ./{each("regions", "listings")}")
      == refusal(2, "--queue is one of the inputs")
  })
}

const would_lose_decisions = "--queue would replace decisions in queue, so rename it first"

test "the queue can't replace a file of decisions, even one that has none" with scenarios {
  with_tool(() => {
    contents = each(filled, decision_header)
    write_file("monday", filled)
    write_file("tuesday", contents)
    expect run_command(
      "resolve --regions regions listings --decisions monday --decisions tuesday --queue ./tuesday"
    ) == refusal(2, "--queue is one of the --decisions files")
    expect read_file("tuesday") == contents
  })
}

test "a queue that the staff filled in and didn't rename stops the run" with scenarios {
  with_tool(() => {
    write_file("queue", filled)
    expect run_command("resolve --regions regions listings --queue queue")
      == refusal(2, would_lose_decisions)
    expect read_file("queue") == filled
  })
}

test "a filled-in queue that was saved as UTF-16 with no byte-order mark stops the run"
    with scenarios {
  with_tool(() => {
    var saved = List<u8>()
    for byte in "{decision_header}1,Patna,2 katha,50 x 76 ft,,,353.26,\n".bytes {
      saved.put_le16(byte)
    }

    write_file("queue", saved)
    expect run_command("resolve --regions regions listings --queue queue")
      == refusal(2, would_lose_decisions)
    expect scenarios.read_file_bytes("queue") == some(saved)
  })
}

type Ending = refused_at_once | refused_after_results | overwritten | saved_after_the_queue

test "a decision that's saved during a run stops it, until the instant of the rename"
    with scenarios {
  var endings = List<Ending>()
  with_tool(
    () => loop {
      write_file("queue", "old")
      (ran, staff) = sim.pause_at_file_operation(
        endings.size + 1,
        1m,
        () => run_command("resolve --regions regions listings --queue queue"),
        _ => write_file("queue", filled),
      )
      if staff is none { break }
      endings.push(match (ran.exit_code, read_file("queue") == filled) {
        (2, true) => if ran.stdout == "" { :refused_at_once } else { :refused_after_results }
        (0, false) => :overwritten
        (0, true) => :saved_after_the_queue
        else => panic("the run ended with {ran.exit_code}")
      })
    }
  )

  // A spreadsheet takes no lock, so nothing can guard the few operations between io.update's last
  // look at the old file and its rename. The new file is already written and synced by then.
  expect endings.count(ending => ending is :overwritten) <= 5
  endings.dedup()
  expect endings == Ending.all
}
