// Knows the numbers that count something, and so aren't labels.

import unicode
import ../numeral
import ../reading { Reading }
import ../token
import ./endings { Ending }
import ./phrases { is_phrase }

// No number below a million takes more bytes than this to spell.
const longest_number = 100

pub fn last_number(text: Str) -> Int {
  end = text.last_bytes(longest_number).lower_ascii().replace("-", " ").replace("(", " ")
  numeral.from_last_words(unicode.words(end).list())
}

// "thirty (30) days", but not "phase one (2) The Customer"
pub fn repeats_number(before: Ending, reading: Reading) -> Bool {
  reading.style.form is :brackets
    and reading.style.numbering is :digits
    and before == :number_word(reading.number)
}

// Whether the words after a number make it a quantity, as "days" and "per cent" do.
pub fn starts_with_unit(rest: Str) -> Bool {
  (first, next) = unicode.split_prefix_where(rest, unicode.is_letter)
  (second, _) = unicode.split_prefix_where(token.skip_spaces(next), unicode.is_letter)
  match first.lower_ascii() {
    "days" | "weeks" | "months" | "years" | "percent" => true
    "business" | "working" => is_phrase(second, "days")
    "per" => is_phrase(second, "cent")
    else => false
  }
}
