// Finds labels that have no place in the numbering, such as (2A), (ab) and Exhibit A-1. Each is an
// ordinary label with something added.

import unicode
import ./numeral
import ./token { digits, numeral_end }

pub data Unread {
  label: Str,
  // The line without the addition, by which it can be told from a reference.
  plain_line: Text,
}

// Returns the unread label that a line begins with.
pub fn parse(line: Str) -> Unread? {
  plain_line = try without_addition(line)
  plain = try token.parse(plain_line)
  if token.parse(line) is not none { return none }

  Unread { label: try line.strip_suffix(plain_line[plain.text.size..]), plain_line }
}

fn without_addition(line: Str) -> Text? {
  (division, after_word) = token.split_division(line) else {
    if has_two_letters(line) { return line[..2] + line[3..] }
    return without_letters(line, Int(line.starts_with("(")))
  }

  written = token.skip_spaces(after_word)
  start = line.size - (token.strip_open_quote(written) else written).size
  without_letters(line, start)
    else if division.is_exhibit() { without_suffix(line, start) } else { none }
}

// "(ab)" and "(AB)", but not "(or)" or "(UK)".
fn has_two_letters(line: Str) -> Bool {
  match line.bytes {
    ['(', 'A', 'A'..='Z', ')', ..] => true
    ['(', 'a'..='z', 'a'..='z', ')', ..] =>
      line[1..3] is not "eg" | "ie" | "if" | "in" | "no" | "of" | "or" | "to"
    else => false
  }
}

// Drops the letters from the number at `start`, as in (2A) and 2AA.1B.
fn without_letters(line: Str, start: Size) -> Text? {
  var plain = "", copied = 0, at = start
  while line.get(at) is some('0'..='9') {
    letters = line.bytes.skip(at, digits)
    at = numeral_end(line, letters)
    if is_letters(line[letters..at]) {
      plain.add(line[copied..letters])
      copied = at
    }

    if line.get(at) is not some('.') { break }
    at += 1
  }

  if copied == 0 { none } else { plain + line[copied..] }
}

// Drops the second numeral from the number at `start`, as in A-1, 2-A, A.1 and A1.
fn without_suffix(line: Str, start: Size) -> Text? {
  end = line.bytes.skip(start, if line.get(start) is some('0'..='9') { digits } else { capitals })
  (_, rest) = unicode.split_prefix_where(line[end..], char => char is '-' | '‑' | '–' | '.')
  suffix = rest[..numeral_end(rest, 0)]
  if end == start or not (is_letters(suffix) or numeral.from_digits(suffix) is not none) {
    return none
  }

  line[..end] + rest[suffix.size..]
}

const capitals = ascii_set_where(c => c is 'A'..='Z')

fn is_letters(written: Str) -> Bool {
  written.get(0) is some(first) and capitals.has(first) and written.bytes.all(byte => byte == first)
}
