// Finds the marker at the start of a line. A marker is text that's shaped like a label, whether or
// not it turns out to be one.

import ./numeral { Numbering }

// What's written around a numeral, as in "(a)", "a)", "a." and "2.1".
pub type Form = brackets | closing_bracket | period | dotted

// What all the labels of one list have in common.
pub data Style { form: Form, numbering: Numbering }

// One way to understand a marker.
pub data Reading {
  style: Style,
  // The numbers before the last dot, such as 2 and 1 in "2.1.3".
  prefix: List<Int> = [],
  number: Int,
}

pub fn Reading.numbers(self) -> List<Int> { @prefix + [@number] }

// The style of "2.", which is also the parent of "2.1".
pub const whole_number = Style { form: :period, numbering: :digits }

pub data Marker {
  // The marker exactly as it's written.
  text: Text,
  readings: List<Reading>,
}

const alphanumeric = ascii_set_where(c => c is '0'..='9' | 'a'..='z' | 'A'..='Z')
const digit_or_dot = ascii_set("0123456789.")

// Returns the marker that the text begins with.
pub fn parse(text: Str) -> Marker? {
  claim if result is some(marker) { text.starts_with(marker.text) }

  parse_dotted(text) else parse_punctuated(text)
}

fn parse_dotted(text: Str) -> Marker? {
  size = text.bytes.skip(0, digit_or_dot)
  var prefix = List<Int>()
  for part in text[..size].trim_suffix(".").split('.') {
    prefix.push(try numeral.from_digits(part))
  }

  number = try prefix.pop()
  if prefix.is_empty() { return none }

  // Some contracts write "2.0" for "2.".
  if prefix.size == 1 and number == 0 {
    return marker_of(text, size, [Reading { style: whole_number, number: prefix[0] }])
  }

  style = Style { form: :dotted, numbering: :digits }
  marker_of(text, size, [Reading { style, prefix, number }])
}

fn parse_punctuated(text: Str) -> Marker? {
  start = if text.starts_with("(") { 1 } else { 0 }
  end = text.bytes.skip(start, alphanumeric)
  form: Form = match try text.get(end) {
    ')' if start == 1 => :brackets
    ')' => :closing_bracket
    '.' if start == 0 => :period
    else => return none
  }

  marker_of(text, end + 1, readings_of(text[start..end], form))
}

fn readings_of(written: Str, form: Form) -> List<Reading> {
  numeral.values(written).map(value => {
    Reading { style: Style { form, numbering: value.numbering }, number: value.number }
  })
}

// A marker is a word of its own, which rules out "(b), (c)" and "i.e.".
fn marker_of(text: Str, size: Int, take readings: List<Reading>) -> Marker? {
  if readings.is_empty() or not ends_word(text[size..]) { return none }
  Marker { text: text[..size], readings }
}

fn ends_word(rest: Str) -> Bool {
  (next, _) = rest.bytes.decode_char(0) else return true
  next.is_space()
}
