// What the last words of a line say about the start of the next.

import ../numeral
import ../token
import ./phrases { citing_words, dangling_words, is_word_char, joining_words, split_last_word }
import ./punctuation { last_mark }
import ./quantities { last_number }
import ./titles { Shape }

// How a line ends.
pub type Ending =
  // With a full stop or a colon, or it's a blank line or a title.
  | closed
  // With a semicolon, or as in "; and".
  | semicolon(Joiner)
  // In what may be the middle of a sentence.
  | wrapped(Wrap)
  // With a number that may be repeated in digits, as "thirty" is.
  | number_word(Int)
  // With a word that can't end a sentence, such as "under".
  | dangling
  // With a word that a reference may follow, as in "notwithstanding clause" and "spare parts".
  | citable
  // With words that a reference has to follow, such as "under clause".
  | citing
  // With such words in the plural, as in "under clauses" and "the supply of parts".
  | citing_several

// The word after a semicolon. A joining word that has a line to itself counts as `other`.
pub type Joiner = no_word | and_or | other

// Where a wrapped line stops.
pub type Wrap =
  | anywhere
  // After ", or" or ", and".
  | before_item
  // As in "clauses 4.1, 4.2, or". That may take the line before to see, so `ending` leaves it out.
  | among_references

pub fn Ending.runs_on(self) -> Bool { self is not :closed | :semicolon(_) }

// Whether it's ";", "; and" or "; or".
pub fn Ending.ends_item(self) -> Bool { self is :semicolon(:no_word | :and_or) }

pub fn Ending.may_cite(self) -> Bool { self is :citable | :citing | :citing_several }

// `text` is a trimmed line, without its label if it has one.
pub fn ending(text: Str, has_label: Bool, shape: Shape) -> Ending {
  if text.is_empty() { return :closed }

  (start, last) = split_last_word(text)
  word = last.trim_prefix("(").lower_ascii()

  // "sub-clause" and "forty-five" count as their last parts. The hyphen of "ARTICLE I-RULES" is a
  // dash.
  (_, after_hyphen) = word.cut_last('-')
  part = if after_hyphen is some(end) and not follows_label(text, end.size + 1, has_label) {
    end
  } else {
    word[..]
  }

  if citing_words.has(part) {
    before = split_last_word(start).1.trim_prefix("(").lower_ascii()
    if dangling_words.has(before) and before != "the" {
      return if part.ends_with("s") { :citing_several } else { :citing }
    }

    // "4. Payment Schedule"
    return if shape is :title { :closed } else { :citable }
  }

  if joining_words.has(word) { return after_joiner(start, last) }

  if dangling_words.has(word) {
    // "2.3 What This Applies To"
    is_capitalized = last != last.lower_ascii()
    return if is_capitalized and shape is :title { :closed } else { :dangling }
  }

  if numeral.is_number_word(part) { return :number_word(last_number(text)) }

  match last_mark(text) {
    some(';') => :semicolon(:no_word)
    some(',') => :wrapped(:anywhere)
    some(mark) if is_word_char(mark) and shape is :full => :wrapped(:anywhere)
    else => :closed
  }
}

// `last` is a word such as "and", and `start` is the rest of its line.
fn after_joiner(start: Str, last: Str) -> Ending {
  is_and_or = last.bytes.equals_no_case_ascii("and") or last.bytes.equals_no_case_ascii("or")
  match start.bytes.last() {
    none => :semicolon(:other)
    some(';') => :semicolon(if is_and_or { :and_or } else { :other })
    some(',') if is_and_or => :wrapped(:before_item)
    else => :wrapped(:anywhere)
  }
}

// Returns how the text ends, taken as a line with no label.
pub fn ending_of_words(text: Str) -> Ending {
  ending(text, has_label: false, shape: titles.shape_of(text, text, has_label: false))
}

// Whether the text's last `size` bytes come straight after a marker that starts its line.
fn follows_label(text: Str, size: Int, has_label: Bool) -> Bool {
  if has_label { text.size == size } else { token.parse(text)?.text.size == text.size - size }
}

// Whether a line ends as no title could, with a comma or a word such as "the" or "and".
pub fn needs_more(text: Str) -> Bool {
  last = split_last_word(text).1
  text.ends_with(",") or dangling_words.has(last) or joining_words.has(last)
}
