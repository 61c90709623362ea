// Parses the token at the start of a line. A token is text that's shaped like a label, whether or
// not it turns out to be one. marker.stet adds what's known about its surroundings.

import unicode
import ./numeral { Numbering }
import ./reading { Division, Figure, Form, Reading, Style, whole_number }

pub data Token {
  // The token exactly as it's written.
  text: Text,
  readings: List<Reading>,
}

pub fn Token.names_exhibit(self) -> Bool { @readings[0].is_exhibit() }

// Whether it names a clause, a section, an article, a chapter or a part.
pub fn Token.names_clause(self) -> Bool {
  (@readings.first()?.division() is some(division) and not division.is_exhibit())
    or @is_named_decimal()
}

// "Section 2.1" is read just as 2.1 is.
pub fn Token.is_named_decimal(self) -> Bool {
  @text.get(0) is not some('0'..='9')
    and @readings.any(reading => reading.style.form is :dotted or reading.style == whole_number)
}

// Returns the readings that it would be at most `reach` numbers after. For 2B, that's just 2A.
pub fn Token.predecessors(self, reach: Size = 1) -> List<Reading> {
  if @readings is [only] and only.is_inserted() {
    return [Reading { ..only, letter: only.letter - 1 }]
  }

  @readings.flat_map(reading => List.filled_by(reach, skipped => reading.moved(-1 - skipped)))
}

// Whether it's a heading or a clause's number, and not an item such as (i).
pub fn Token.can_head(self) -> Bool {
  style = @readings[0].style
  style.form is :dotted | :heading(_) or style == whole_number
}

// Whether it would be the first subsection of the parent, as 2.1 and (a) are of Section 2.
pub fn Token.is_first_under(self, parent: Token) -> Bool {
  first = @readings.first_where(reading => reading.is_one()) else return false
  if first.is_exhibit() { return false }

  match first.style.form {
    :dotted => parent.readings.any(outer => outer.figures() == first.prefix)
    :heading(inner) => parent.readings[0].division() is some(outer) and outer.rank < inner.rank
    :brackets | :closing_bracket | :period => parent.has_word()
    :term => false
  }
}

// Whether the token is nothing but a whole number, as 2 and 2A are.
pub fn Token.is_bare(self) -> Bool { figure_of(@text) is not none }

// Whether it's a number with nothing around it, as 3, 1.2 and 1.2A are, and 3. isn't.
pub fn Token.is_amount(self) -> Bool {
  @text.split('.').all(written => figure_of(written) is not none)
}

// Whether the token begins with a word, as "Section 2.1" does.
pub fn Token.has_word(self) -> Bool { split_division(@text) is not none }

pub const alphanumeric = ascii_set_where(c => c is '0'..='9' | 'a'..='z' | 'A'..='Z')
pub const digits = ascii_set("0123456789")

// Returns the token that the text begins with.
pub fn parse(text: Str) -> Token? {
  claim if result is some(token) { text.starts_with(token.text) }
  claim if result is some(token) { not token.text.is_empty() }

  parse_dotted(text) else parse_punctuated(text) else parse_heading(text) else parse_bare(text)
}

fn parse_dotted(text: Str) -> Token? {
  size = dotted_end(text, 0)
  var prefix = List<Figure>()
  for written in text[..size].trim_suffix(".").split('.') { prefix.push(try figure_of(written)) }

  last = try prefix.pop()
  if prefix.is_empty() { return none }

  // Some contracts write "2.0" for "2.", and so "2A.0" or "2.0A" for "2A.".
  if prefix is [whole] and last.number == 0 and not (whole.is_inserted() and last.is_inserted()) {
    figure = if last.is_inserted() { Figure { ..whole, letter: last.letter } } else { whole }
    return token_of(text, size, [Reading.of(whole_number, figure)])
  }

  token_of(text, size, [Reading.of(Style { form: :dotted, numbering: :digits }, last, prefix)])
}

// Reads "2" or "2A".
fn figure_of(written: Str) -> Figure? {
  last = try written.bytes.last()
  if last is not 'A'..='Z' { return Figure { number: try numeral.from_digits(written) } }
  Figure { number: try numeral.from_digits(written[..written.size - 1]), letter: last - 'A' + 1 }
}

// A capital after the digits is the figure's own, unless it begins a word, as in "2RENT".
fn figure_end(text: Str, start: Size) -> Size {
  end = text.bytes.skip(start, digits)
  has_letter = end > start
    and text.get(end) is some('A'..='Z')
    and letters_end(text, end) == end + 1
    and not starts_title(text[..end], text[end..])
  end + Int(has_letter)
}

// Returns where a run of figures and dots ends.
fn dotted_end(text: Str, start: Size) -> Size {
  var end = figure_end(text, start)
  while text.get(end) is some('.') { end = figure_end(text, end + 1) }
  end
}

fn parse_punctuated(text: Str) -> Token? {
  if starts_with_phone_number(text) { return none }

  start = if text.starts_with("(") { 1 } else { 0 }
  end = text.bytes.skip(start, alphanumeric)
  form: Form = match try text.get(end) {
    ')' if start == 1 => :brackets
    ')' => :closing_bracket
    '.' if start == 0 => :period
    else => return none
  }

  // Without a heading's word, "one." is just the end of a sentence.
  var readings = readings_of(text[start..end], form)
  readings.retain(reading => reading.style.numbering is not :words)
  token_of(text, end + 1, readings)
}

fn starts_with_phone_number(text: Str) -> Bool {
  strip_shape(text, "(###)") is some(number)
    and strip_shape(skip_spaces(number), "###-####") is some(rest)
    and rest.get(0) is not some('0'..='9')
}

// A # in the shape stands for any digit.
fn strip_shape(text: Str, shape: Str) -> Str? {
  from text

  for at, wanted in shape.bytes {
    byte = try text.get(at)
    if not (if wanted == '#' { byte.is_digit() } else { byte == wanted }) { return none }
  }

  text[shape.size..]
}

// "2 Payment" has no punctuation at all.
fn parse_bare(text: Str) -> Token? {
  size = figure_end(text, 0)
  token_of(text, size, [Reading.of(whole_number, try figure_of(text[..size]))])
}

fn parse_heading(text: Str) -> Token? {
  (division, after_word) = try split_division(text)
  start = text.size - skip_spaces(after_word).size
  if division.is_exhibit() and split_quoted(text[start..]) is some((written, rest)) {
    readings = dotted_readings(written, division) else readings_of(written, :heading(division))
    return token_of(text, past_stop(text, text.size - rest.size), readings)
  }

  digits_end = dotted_end(text, start)
  if dotted_readings(text[start..digits_end], division) is some(readings) {
    return token_of(text, past_stop(text, digits_end), readings)
  }

  if text.get(start) is some('0'..='9') {
    return heading_of(text, start, figure_end(text, start), division)
  }

  // "Twenty-One" and "Twenty One" have two words.
  end = numeral_end(text, start)
  after_joint = skip_spaces(text[end..].trim_prefix("-"))
  second_end = numeral_end(text, text.size - after_joint.size)
  heading_of(text, start, second_end, division) else heading_of(text, start, end, division)
}

// Returns what's in the double quotes that the text begins with, and what follows them.
pub fn split_quoted(text: Str) -> (Str, Str)? {
  (quoted, rest) =
    unicode.split_prefix_where(try strip_open_quote(text), char => char is not '"' | '”')
  (quoted, try (rest.strip_prefix("\"") else rest.strip_prefix("”")))
}

pub fn strip_open_quote(text: Str) -> Str? { text.strip_prefix("\"") else text.strip_prefix("“") }

fn dotted_readings(written: Str, division: Division) -> List<Reading>? {
  dotted = try parse_dotted(written)
  if dotted.text != written { return none }

  var readings = dotted.readings
  if not division.numbers_its_clauses() { readings[0].style.form = :heading(division) }
  readings
}

// A numeral may run into its title, as in "2RENT" and "IIRent". "IIRENT" could be a word.
pub fn numeral_end(text: Str, start: Size) -> Size {
  if text.get(start) is some('0'..='9') { return text.bytes.skip(start, digits) }
  letters_end(text, start)
}

fn letters_end(text: Str, start: Size) -> Size {
  end = text.bytes.skip(start, alphanumeric)
  for at in start + 1..end - 1 {
    starts_word = text[at] is 'A'..='Z' and text[at + 1] is 'a'..='z'
    if starts_word and not numeral.is_number_word(text[at..end].lower_ascii()) { return at }
  }

  end
}

// The numeral is from `start` to `end`.
fn heading_of(text: Str, start: Int, end: Int, division: Division) -> Token? {
  token_of(text, past_stop(text, end), readings_of(text[start..end], :heading(division)))
}

fn past_stop(text: Str, end: Int) -> Int {
  if text.get(end) is some('.' | ':') { end + 1 } else { end }
}

// Returns the division that the first word names, and the text after that word. A word in lower
// case is part of a sentence.
pub fn split_division(text: Str) -> (Division, Str)? {
  if text.strip_prefix("§") is some(rest) { return (:section, rest) }
  if text.get(0) is not some('A'..='Z') { return none }

  end = text.bytes.skip(0, alphanumeric)
  division = try Division.all.first_where(each => text[..end].equals_no_case_ascii(each.name))
  (division, text[end..])
}

fn readings_of(written: Str, form: Form) -> List<Reading> {
  if form is :period | :heading(_) and figure_of(written) is some(figure) {
    return [Reading.of(Style { form, numbering: :digits }, figure)]
  }

  numeral.values(written).map(value => {
    Reading { style: Style { form, numbering: value.numbering }, number: value.number }
  })
}

fn token_of(text: Str, size: Int, take readings: List<Reading>) -> Token? {
  label = text[..size]
  rest = text[size..]
  first = try readings.first()
  if not (can_follow(label, rest) or has_dash_before_title(label, first, rest)) { return none }
  Token { text: label, readings }
}

// "ARTICLE I-RENT", but not "Exhibit A-1", "Exhibit A-III" or "ARTICLE TWENTY-FIRST".
fn has_dash_before_title(label: Str, reading: Reading, rest: Str) -> Bool {
  title = (rest.strip_prefix("-") else rest.strip_prefix("–")) else return false
  (word, _) = unicode.split_prefix_where(skip_spaces(title), unicode.is_letter)
  [first, _, _, ..] = first_chars(word) else return false
  may_be_joined = reading.style.numbering is :words and not label.has('-')
  split_division(label) is not none
    and unicode.is_upper(first)
    and not numeral.is_roman(word)
    and not (may_be_joined and numeral.is_joined_to(reading.number, word))
}

// A token is usually a word of its own, which rules out "(b), (c)" and "i.e.". But a conversion
// may have dropped the tab after it, as in "(a)the" and "2.1Rent".
fn can_follow(label: Str, rest: Str) -> Bool {
  (next, _) = rest.bytes.decode_char(0) else return true
  if next.is_space() or next == '—' or opens_quote(rest) { return true }
  if starts_title(label, rest) { return true }

  match label[0] {
    '(' => next is 'a'..='z' | 'A'..='Z' | '(' and not is_he(rest)
    '0'..='9' => next == '"' or (next is 'A'..='Z' and rest.get(1) is some('a'..='z'))
    else => false
  }
}

// A straight quote may also close one, or be the apostrophe in "Section 5's".
fn opens_quote(rest: Str) -> Bool {
  match first_chars(rest) {
    ['“' | '‘', ..] => true
    ['"', first, ..] => unicode.is_letter(first) or first.is_digit()
    ['\'', first, second, ..] => unicode.is_letter(first) and unicode.is_letter(second)
    else => false
  }
}

// Whether the rest begins with a capital and two more letters, and those aren't part of "2.1AThe"
// or "www.Acme.com".
fn starts_title(label: Str, rest: Str) -> Bool {
  [first, second, third, ..] = first_chars(rest) else return false
  is_inserted =
    label[label.size - 1].is_digit() and unicode.is_upper(second) and unicode.is_lower(third)
  unicode.is_upper(first)
    and unicode.is_letter(second)
    and unicode.is_letter(third)
    and not is_inserted
    and not label.bytes.equals_no_case_ascii("www.")
}

// This is room for three characters.
const head_size = 12

fn first_chars(text: Str) -> List<Char> { text.first_bytes(head_size).char_list() }

// "(s)he"
fn is_he(rest: Str) -> Bool {
  rest.starts_with("he") and rest.bytes.decode_char(2) is some((next, _)) and next.is_space()
}

// Converted documents are full of no-break spaces, and may begin with a byte order mark.
pub fn skip_spaces(text: Str) -> Str {
  claim result.size <= text.size and result.bytes == text.bytes[text.size - result.size..]
  claim is_indent(text.bytes[..text.size - result.size])

  var size = 0
  for char in text.chars {
    invariant size == text.size - _rest.size and _rest.bytes == text.bytes[size..]

    if not char.is_space() and char != '\u{feff}' { break }
    size += char.utf8_size()
  }

  text[size..]
}

// Whether the bytes have no visible ASCII character, and so no part of any other label.
pub spec fn is_indent(bytes: [u8]) -> Bool {
  every byte in bytes { byte <= ' ' or byte >= 128 }
}

// Whether `parse` finds this token in the text, with these readings among those that it gives.
pub spec fn Token.is_parsed_from(self, text: Str) -> Bool {
  parse(text) is some(parsed)
    and parsed.text == @text
    and every reading in @readings { parsed.readings.has(reading) }
}

pub spec fn Token.is_parsed(self) -> Bool {
  any text: Str { @is_parsed_from(text) }
}
