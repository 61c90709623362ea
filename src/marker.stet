// Finds the marker at the start of a line. A marker is text that's shaped like a label, whether or
// not it turns out to be one.

import ./numeral { Numbering }

// What's written around a numeral, as in "(a)", "a)" and "a.".
pub type Form = brackets | closing_bracket | period

// What all the labels of one list have in common.
pub data Style { form: Form, numbering: Numbering }

// One way to understand a marker.
pub data Reading { style: Style, number: Int }

pub data Marker {
  // The marker exactly as it's written.
  text: Text,
  readings: List<Reading>,
}

const alphanumeric = ascii_set_where(c => c is '0'..='9' | 'a'..='z' | 'A'..='Z')

// Returns the marker that the text begins with.
pub fn parse(text: Str) -> Marker? {
  claim if result is some(marker) { text.starts_with(marker.text) }

  start = if text.starts_with("(") { 1 } else { 0 }
  end = text.bytes.skip(start, alphanumeric)
  form: Form = match try text.get(end) {
    ')' if start == 1 => :brackets
    ')' => :closing_bracket
    '.' if start == 0 => :period
    else => return none
  }

  marker_of(text, end + 1, readings_of(text[start..end], form))
}

fn readings_of(written: Str, form: Form) -> List<Reading> {
  numeral.values(written).map(value => {
    Reading { style: Style { form, numbering: value.numbering }, number: value.number }
  })
}

// A marker is a word of its own, which rules out "(b), (c)" and "i.e.".
fn marker_of(text: Str, size: Int, take readings: List<Reading>) -> Marker? {
  if readings.is_empty() or not ends_word(text[size..]) { return none }
  Marker { text: text[..size], readings }
}

fn ends_word(rest: Str) -> Bool {
  (next, _) = rest.bytes.decode_char(0) else return true
  next.is_space()
}
