// The command line, the files and the exit codes.
import cli
import io
import system
import ./convert
import ./decisions { Decisions }
import ./filled_queue
import ./listings { Batch }
import ./region_file
import ./regions { Tree }
import ./results
import ./review_queue { Queue }
import ./settle
import ./span { Tolerance }
import ./units { Unreadable }

// Reads plot sizes in traditional units, whose sizes vary by district.
data Options { command: Command }

type Command =
  | resolve(Resolve)                              // print a line of JSON for each listing
  | to_metric(area: Text, ToMetric)               // print an area in square meters, exactly
  | from_metric(square_meters: Text, FromMetric)  // print square meters in other units, exactly

data Resolve {
  listings: cli.File?,        // a CSV file, or standard input if there's none
  regions: cli.File,          // the tree of regions and their units
  queue: cli.File?,           // save the listings that have problems to this CSV file
  decisions: List<cli.File>,  // a queue that the staff filled in
  tolerance: Tolerance = 5,   // how far an area may be from a figure
}

data ToMetric {
  regions: cli.File,    // the tree of regions and their units
  location: Text = "",  // where the plot is, such as "Patna, Bihar"
}

data FromMetric {
  regions: cli.File,    // the tree of regions and their units
  location: Text = "",  // where the plot is, such as "Patna, Bihar"
  units: Text,          // the units to use, such as bigha,katha
}

Options is cli.Cli { command as "COMMAND" }
Resolve is cli.Cli { listings as "LISTINGS", tolerance as "--tolerance PERCENT" }
ToMetric is cli.Cli { location as "--location PLACE" }
FromMetric is cli.Cli { location as "--location PLACE", units as "--units UNITS" }

// The ways that a run can fail. Each one holds the message for the user.
type Failure = bad_input(Text) | bad_option(Text) | read_failed(Text) | write_failed(Text)

fn read_regions(file: cli.File) -> Tree {
  text = io.read_text(file.path()) catch e { fail Failure.read_failed("{e}") }
  region_file.read_tree(text) catch mistake {
    fail Failure.bad_input("{file.text()}: line {mistake.line}: {mistake.reason}")
  }
}

fn would_replace(queue: cli.File?, other: io.Stat?) -> Bool {
  other is some(used)
    and queue is some(file)
    and io.stat(file.path()) is some(saved_to)
    and saved_to.kind is :file
    and saved_to.is_same_file(used)
}

fn refuse_queue_over(input: io.Stat?, queue: cli.File?) {
  if would_replace(queue, input) { fail Failure.bad_option("--queue is one of the inputs") }
}

fn refuse_to_replace(queue: cli.File, contents: [u8]) {
  if filled_queue.may_have_decision(contents) {
    fail Failure.bad_option("--queue would replace decisions in {queue.text()}, so rename it first")
  }
}

// A pipe or a terminal isn't replaced, and mustn't be read.
fn refuse_filled_queue(queue: cli.File) {
  if io.stat(queue.path())?.kind is some(:file) { refuse_to_replace(queue, io.read(queue.path())) }
}

// The staff may have saved a decision in the old queue while the listings were resolved.
fn save_queue(queue: cli.File, text: Str) {
  io.update(queue.path(), replaced => {
    if replaced is some(contents) { refuse_to_replace(queue, contents) }
    copy text.bytes
  }) catch io.Error { reason: :invalid | :not_file, .. } {
    // It's a stream, such as a pipe or /dev/stderr.
    io.save_or_print(queue.path(), add => add(text))
  }
}

// Refuses to go on if saving the queue would replace the results or an input.
fn read_listing_bytes(options: Resolve) -> List<u8> {
  if options.queue is not none and would_replace(options.queue, io.stat("/dev/stdout")) {
    fail Failure.bad_option("--queue is where the results go")
  }

  refuse_queue_over(io.stat(options.regions.path()), options.queue)
  if options.listings is some(named) {
    refuse_queue_over(io.stat(named.path()), options.queue)
    return io.reader(named.path()).read_all()
  }

  // Once this has opened a file that's redirected to standard input, only that File can read it.
  redirected = io.open_stdin() else return io.read_stdin()
  refuse_queue_over(redirected.stat(), options.queue)
  redirected.read_all()
}

fn read_listings(options: Resolve) -> Batch {
  bytes = read_listing_bytes(options) catch io.Error(e) { fail Failure.read_failed("{e}") }
  listings.read_batch(bytes) catch e {
    fail Failure.bad_input("{options.listings?.text() else "standard input"}: {e.reason}")
  }
}

fn read_decision_bytes(file: cli.File, queue: cli.File?) -> List<u8> {
  if would_replace(queue, io.stat(file.path())) {
    fail Failure.bad_option("--queue is one of the --decisions files")
  }

  io.reader(file.path()).read_all()
}

fn read_decisions(options: Resolve) -> Decisions {
  var decisions = Decisions.new()
  for file in options.decisions {
    bytes = read_decision_bytes(file, options.queue) catch io.Error(e) {
      fail Failure.read_failed("{e}")
    }

    missing = decisions.add_file(bytes) catch e {
      fail Failure.bad_input("{file.text()}: {e.reason}")
    }

    for name in missing {
      note("{file.text()}: there's no column named {name}, so it's taken as blank")
    }
  }

  decisions
}

// All the inputs are read in full first, so a mistake in any of them leaves no partial output.
fn resolve_listings(options: Resolve) {
  tree = read_regions(options.regions)
  batch = read_listings(options)
  decisions = read_decisions(options)
  if options.queue is some(file) {
    refuse_filled_queue(file) catch io.Error(e) {
      fail Failure.read_failed("can't check the queue for decisions: {e}")
    }
  }

  for name in batch.missing_columns { note("there's no column named {name}, so it isn't checked") }

  var queue = Queue.new(), decided_count = 0
  io.with_stdout(add => {
    for listing in batch.listings {
      resolution = settle.settle(tree, decisions, listing, options.tolerance)
      if resolution.outcome is :decided(_) { decided_count += 1 }
      add(results.line(listing, resolution))
      queue.add_if_doubtful(listing, resolution)
    }
  }) catch e {
    fail Failure.write_failed("the output is incomplete: {e}")
  }

  if options.queue is some(file) {
    save_queue(file, queue.take_text()) catch io.Error(e) {
      fail Failure.write_failed("the queue wasn't saved: {e}")
    }
  }

  decided = if options.decisions.is_empty() { "" } else { ", {decided_count} decided" }
  note("{batch.listings.size.with_noun("listing", "listings")}{decided}, {queue.size} to review")
}

fn print_conversion(conversion: fn() -> Text fails Unreadable) {
  lines = conversion() catch e { fail Failure.bad_input("can't convert the area: {e.reason}") }
  io.with_stdout(add => add(lines)) catch e {
    fail Failure.write_failed("the output is incomplete: {e}")
  }
}

fn run(command: Command) {
  match command {
    :resolve(options) => resolve_listings(options)
    :to_metric(area, options) => {
      tree = read_regions(options.regions)
      print_conversion(() => convert.to_metric(tree, options.location, area))
    }
    :from_metric(square_meters, options) => {
      tree = read_regions(options.regions)
      print_conversion(
        () => convert.from_metric(tree, options.location, square_meters, options.units)
      )
    }
  }
}

// Prints the message on standard error, with any control characters escaped.
fn note(message: Str) { Log.line("landmeasure: {system.unquoted_line(message)}") }

fn report(exit_code: u8, message: Str) -> u8 {
  note(message)
  exit_code
}

fn main() -> u8 {
  options = cli.read<Options>("landmeasure") catch e { return cli.report(e) }
  run(options.command) catch failure {
    return match failure {
      :bad_input(message) => report(1, message)
      :bad_option(message) | :read_failed(message) => report(2, message)
      :write_failed(message) => report(3, message)
    }
  }

  0
}
