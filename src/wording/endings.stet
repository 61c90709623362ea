// What the last words of a line say about the start of the next.

import ../numeral
import ../token
import ./phrases {
  citing_words, dangling_words, is_word_char, joining_words, narrowest_wrap, split_last_word,
}
import ./punctuation { last_mark }
import ./quantities { last_number }
import ./titles { is_title_like }

// How a line ends.
pub type Ending =
  // With a full stop or a colon, or it's a blank line or a title.
  | closed
  // With a semicolon, or as in "; and".
  | semicolon
  // In what may be the middle of a sentence.
  | wrapped
  // With a number that may be repeated in digits, as "thirty" is.
  | number_word(Int)
  // With a word that can't end a sentence, such as "under".
  | dangling
  // With a word that a reference may follow, as in "notwithstanding clause" and "spare parts".
  | citable
  // With words that a reference has to follow, such as "under clause".
  | citing
  // With such words in the plural, as in "under clauses" and "the supply of parts".
  | citing_several

pub fn Ending.runs_on(self) -> Bool { self is not :closed and self is not :semicolon }

pub fn Ending.may_cite(self) -> Bool { self is :citable | :citing | :citing_several }

// `text` is a trimmed line, without its label if it has one. However short that leaves a full line
// of prose, it's no title.
pub fn ending(text: Str, has_label: Bool, is_full_prose: Bool = false) -> Ending {
  (start, last) = split_last_word(text)
  (_, second_last) = split_last_word(start)
  word = last.trim_prefix("(").lower_ascii()

  // "sub-clause" and "forty-five" count as their last parts. The hyphen of "ARTICLE I-RULES" is a
  // dash.
  (_, after_hyphen) = word.cut_last('-')
  part = if after_hyphen is some(end) and not follows_label(text, end.size + 1, has_label) {
    end
  } else {
    word[..]
  }

  if citing_words.has(part) {
    before = second_last.trim_prefix("(").lower_ascii()
    if dangling_words.has(before) and before != "the" {
      return if part.ends_with("s") { :citing_several } else { :citing }
    }

    // "4. Payment Schedule"
    return if not is_full_prose and is_title_like(text, has_label) { :closed } else { :citable }
  }

  if joining_words.has(word) {
    return if start.is_empty() or start.ends_with(";") { :semicolon } else { :wrapped }
  }

  if dangling_words.has(word) {
    // "2.3 What This Applies To"
    is_capitalized = last != last.lower_ascii()
    is_title = is_capitalized and not is_full_prose and is_title_like(text, has_label)
    return if is_title { :closed } else { :dangling }
  }

  if numeral.is_number_word(part) { return :number_word(last_number(text)) }

  match last_mark(text) {
    some(';') => :semicolon
    some(',') => :wrapped
    some(mark) if is_word_char(mark) and (is_full_prose or text.size >= narrowest_wrap) => :wrapped
    else => :closed
  }
}

// Whether the text's last `size` bytes come straight after a marker that starts its line.
fn follows_label(text: Str, size: Int, has_label: Bool) -> Bool {
  if has_label { text.size == size } else { token.parse(text)?.text.size == text.size - size }
}

// Whether a line ends as no title could, with a comma or a word such as "the" or "and".
pub fn needs_more(text: Str) -> Bool {
  last = split_last_word(text).1
  text.ends_with(",") or dangling_words.has(last) or joining_words.has(last)
}

// Whether a line ends with ", or" or ", and".
pub fn offers_item(text: Str) -> Bool {
  (start, last) = split_last_word(text)
  start.ends_with(",") and last.lower_ascii()[..] is "or" | "and"
}

// Whether a line ends with ";", "; and" or "; or".
pub fn ends_item(text: Str) -> Bool {
  (start, last) = split_last_word(text)
  last_mark(if last.lower_ascii()[..] is "or" | "and" { start } else { text }) == ';'
}
