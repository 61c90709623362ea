// Knows a reference by the words before it and after it.

import unicode
import ../reading { Reading }
import ../token { Token }
import ./endings { ending_of_words }
import ./phrases {
  citing_words, joining_words, split_first_word, split_last_word, starts_with_quote, word_set,
}
import ./punctuation { without_end_marks }
import ./quantities { repeats_number }

// Whether a marker that follows this text inside a line is a reference, as it is after "clause" and
// "Section 4.2", or repeats a number.
pub fn leads_to_reference(text: Str, reading: Reading) -> Bool {
  (start, last) = split_last_word(text)
  if last.bytes.last() is some('0'..='9') { return ending_of_words(start).may_cite() }

  before = ending_of_words(text)
  before.may_cite() or repeats_number(before, reading)
}

const pointing_words = word_set("above below hereof herein hereto thereof")

// Whether the words after a marker go on as they would after a reference, as in "(b) above", "2.1
// of this Agreement" and "(b) and (c)".
pub fn continues_reference(rest: Str) -> Bool {
  (first, next) = split_first_word(rest)
  word = without_end_marks(first).lower_ascii()
  if pointing_words.has(word) { return true }

  (following, _) = split_first_word(next)
  second = without_end_marks(following)
  match word {
    "of" => second.lower_ascii() is "this" | "the" or citing_words.has(second.lower_ascii())
    "and" | "or" | "to" | "through" => is_token(following)
    else => false
  }
}

// Whether another reference may follow the one before these words, as in "1.2 and 1.3", "1.2
// (Fees), 1.3" and "1.2 - 1.4".
pub fn leads_to_another(rest: Str) -> Bool {
  (first, _) = split_first_word(rest)
  is_joiner = first.lower_ascii()[..] is "and" | "and/or" | "nor" | "or" | "through" | "to"

  // "To the extent" begins a sentence.
  (is_joiner and first != "To")
    or not (first.is_empty() or first[0].is_letter() or starts_with_quote(first))
}

// Whether words that go on as a reference would could begin an item too. "of the covenants" and "to
// 30 June" can, but "above", "and (c)" and the rest of "(b) to (d)" can't.
pub fn could_begin_item(found: Token, rest: Str) -> Bool {
  (first, next) = split_first_word(rest)
  match first.lower_ascii() {
    "of" => true
    "to" | "through" => not starts_range(found, split_first_word(next).0)
    else => false
  }
}

// A range has no full stop inside it, so "2. to 30 June" isn't one.
fn starts_range(found: Token, last: Str) -> Bool {
  not found.text.ends_with(".")
    and token_in(last) is some(end)
    and end.readings.any(other => found.readings.any(own => own.style == other.style))
}

// A quick test of the last two words, which rules out most lines.
pub fn may_end_among_references(text: Str) -> Bool {
  (start, last) = split_last_word(text)
  is_joined = joining_words.has(last.lower_ascii())
  if not (is_joined or text.ends_with(",")) { return false }

  word = if is_joined { split_last_word(start).1 } else { last }
  word.has(')') or is_token(word)
}

// This is room for a few references with their titles.
const longest_list = 200

// Whether a line stops in a list of references, as in "clauses 4.1, 4.2 (Rent) and".
pub fn ends_among_references(text: Str) -> Bool {
  if not may_end_among_references(text) { return false }

  var is_in_brackets = false, has_reference = false
  for word in reverse unicode.words(text.last_bytes(longest_list)) {
    name = word.trim_prefix("(").lower_ascii()
    (whole, after_hyphen) = name.cut_last('-')
    if name.ends_with("s") and citing_words.has(after_hyphen else whole) { return has_reference }

    if is_token(word) { has_reference = true }
    if word.has(')') { is_in_brackets = true }
    if not (is_in_brackets or joining_words.has(name) or is_token(word)) { return false }
    if word.has('(') { is_in_brackets = false }
  }

  false
}

fn is_token(word: Str) -> Bool { token_in(word) is not none }

// "(c)", "(c))." and "2.4,"
fn token_in(word: Str) -> Token? {
  if word.find(')') is some(at) and token.parse(word[..at + 1]) is some(found) { return found }
  token.parse(without_end_marks(word))
}
