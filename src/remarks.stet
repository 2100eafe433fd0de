// Works out what a remark such as "approx 3800 sq ft" says about a plot's area.
import ./sides
import ./span { Span }
import ./units { Unit, Vocabulary }
import ./wording

// An unusable remark looks like an area or sides, but isn't a figure.
pub type Reading = figure(Span) | unusable | passed_over

// Where a number is in a remark. `end` is after the unit of area that follows it, if one does.
data Number { start: Size, digits_end: Size, end: Size, unit: Unit? = none }

pub fn read(vocabulary: Vocabulary, remark: Str) -> Reading {
  if remark.is_empty() { return :passed_over }

  // With the space, a last 2 is a number even after a letter, as in "30x2".
  text = wording.in_plain_digits(remark) + " "
  numbers = find_numbers(vocabulary, text)
  if (read_amount(text, numbers) else read_sides(text, numbers)) is some(area) {
    return :figure(area)
  }

  for at, number in numbers {
    follows_x = at > 0 and sides.may_separate(text[numbers[at - 1].end..number.start])
    if number.unit is not none or follows_x { return :unusable }
  }

  :passed_over
}

// This also finds numbers that can't be read, such as "2,5".
fn find_numbers(vocabulary: Vocabulary, text: Str) -> List<Number> {
  var numbers = List<Number>(), start = wording.next_number(text, 0)
  while start < text.size {
    // The last dot of "corner...3800 sq ft" isn't a decimal point.
    if text[..=start].ends_with("..") { start += 1 }
    digits_end = start + wording.end_of_number(text[start..])
    var number = Number { start, digits_end, end: digits_end }
    rest = text[digits_end..].trim_prefix("-")  // as in "a 2-acre plot"
    if vocabulary.leading_unit(rest) is some((unit, size)) {
      number.unit = unit
      number.end = text.size - rest.size + size
    }

    numbers.push(number)
    start = wording.next_number(text, number.end)
  }

  numbers
}

fn read_amount(text: Str, numbers: [Number]) -> Span? {
  [only] = numbers else return none
  some(:standard(unit)) = only.unit else return none
  some([term]) = wording.read_terms(text[only.start..only.digits_end]) else return none
  if term.count.is_zero() { none } else { span.exactly(term.count.times(unit.square_meters())) }
}

// The sides run from the first number to the unit of the last.
fn read_sides(text: Str, numbers: [Number]) -> Span? {
  if numbers.size < 2 { return none }
  (previous, last) = (numbers[numbers.size - 2], numbers[numbers.size - 1])

  // A unit of area may be a length too, as gaj is.
  end = if last.unit is none {
    last.end + try sides.end_of_unit(text[last.end..])
  } else {
    last.end
  }

  // In "15 x 20 yd, 30 ft road", the road isn't more of the second side.
  between = text[previous.end..last.start].trim()
  if wording.without_connector(between) != between and not text[end..].is_blank() { return none }
  sides.read_area(text[numbers[0].start..end]) catch _ { return none }
}
