// Reads the staff's file of units and regions. README.md describes it.
import ./definitions { Definition }
import ./regions { Outline, RegionConflict, RegionId, Tree, anywhere }
import ./spellings
import ./units { Unreadable, Vocabulary }
import ./wording

pub data Mistake { line: Int, reason: Text }

// A region that later lines may still belong to. All the lines directly in it have the same indent.
data Open { id: RegionId, indent: Int, inner_indent: Int? = none, child_names: Set<Text> = Set() }

type Reader { vocabulary: Vocabulary, outlines: List<Outline>, open: List<Open> }

pub fn read_tree(text: Str) -> Tree {
  var reader = Reader {
    vocabulary: Vocabulary.new(),
    outlines: [Outline { names: [], parent: none }],
    open: [Open { id: anywhere, indent: -1 }],
  }

  for index, line in text.trim_prefix("\u{feff}").lines() {
    reader.add_line(index + 1, line.cut('#').0) catch problem {
      fail Mistake { line: index + 1, reason: problem.reason }
    }
  }

  Tree.new(reader.vocabulary, reader.outlines) catch problem { fail conflict_mistake(problem) }
}

fn conflict_mistake(problem: RegionConflict) -> Mistake {
  (definition, implied) = (problem.conflict.definition, problem.conflict.implied)
  instead = "{definition.unit.label()} = {implied.exact()} {definition.amount.unit.label()}"
  reason = "in {problem.region}, the other definitions give {instead}"
  Mistake { line: definition.line, reason }
}

fn Reader.add_line(edit self, number: Int, line: Str) {
  if line.is_blank() { return }
  indent = line.skip(0, " ")
  if line[indent..].first_chars(1).chars.any(first => first.is_space()) {
    fail Unreadable { reason: "indent with plain spaces, and not with tabs or no-break spaces" }
  }

  region = @enclosing_region(indent)
  if line.cut('=') is (name, some(amount)) { return @define(region, number, name, amount) }
  match line.trim().cut(' ') {
    ("region", some(names)) => @open_region(region, indent, split_names(names))
    ("unit", some(names)) => {
      if region != anywhere {
        fail Unreadable { reason: "a unit's names go outside any region" }
      }

      @vocabulary.declare(split_names(names))
    }
    else => fail Unreadable { reason: "expected unit NAME, region NAME or UNIT = NUMBER UNIT" }
  }
}

// Closes the regions that a line with this indent is outside of, and returns the one that it's in.
fn Reader.enclosing_region(edit self, indent: Int) -> RegionId {
  while @open[@open.size - 1].indent >= indent { _ = @open.pop() }

  edit open = @open[@open.size - 1]
  if open.inner_indent is some(expected) and expected != indent {
    fail Unreadable { reason: "this line's indent doesn't match the lines above it" }
  }

  open.inner_indent = indent
  open.id
}

fn Reader.open_region(edit self, parent: RegionId, indent: Int, names: [Str]) {
  edit taken = @open[@open.size - 1].child_names
  for name in names {
    words = spellings.words_of(name)
    if words.is_empty() { fail Unreadable { reason: "a region's name is missing" } }
    if taken.has(words) {
      fail Unreadable { reason: "there's already a region named \"{name}\" here" }
    }
  }

  // A region's own names may have the same words, as "St. Thomas" and "St Thomas" do.
  taken.extend(names.map(name => spellings.words_of(name)))

  @open.push(Open { id: @outlines.size, indent })
  @outlines.push(Outline { names: names.map(name => "{name}"), parent })
}

fn Reader.define(edit self, region: RegionId, line: Int, name: Str, amount_text: Str) {
  if region == anywhere {
    fail Unreadable { reason: "a definition goes inside a region" }
  }

  unit = @vocabulary.unit(name)
  if unit is :standard(_) {
    fail Unreadable { reason: "{unit.label()} is the same everywhere, so put it after the =" }
  }

  [amount] = @vocabulary.read_area(amount_text, wording.max_staff_digits)
    else fail Unreadable { reason: "expected one number and one unit after the =" }
  @outlines[region].definitions.push(Definition { line, unit, amount })
}

fn split_names(names: Str) -> List<Str> { names.split(',').map(name => name.trim()) }
