// Splits and compares words, whatever kind of space is between them.

import unicode
import ../token

// Text is seldom wrapped narrower than this many bytes, so a shorter line ended on purpose.
pub const narrowest_wrap = 50

pub const citing_words = word_set(
  "§ §§ annex annexes appendix appendices art. article articles attachment attachments c.f.r. chapter "
    + "chapters cl. clause clauses exhibit exhibits item items para. paragraph paragraphs part parts "
    + "regulation regulations rule rules schedule schedules sec. section sections subclause subclauses "
    + "subparagraph subparagraphs subsection subsections u.s.c."
)

pub const dangling_words =
  word_set("at by from in of on per see that the this through to under with")

pub const joining_words = word_set("and and/or but less minus nor or plus then")

pub fn word_set(words: Str) -> Set<Text> { Set.of(words.words().map(word => word.lower_ascii())) }

pub fn is_word_char(char: Char) -> Bool {
  char.is_digit() or char == '%' or unicode.is_letter(char)
}

pub fn starts_afresh(text: Str) -> Bool {
  text.get(0) is some('A'..='Z') or starts_with_quote(text)
}

pub fn starts_with_quote(text: Str) -> Bool { text.starts_with("\"") or text.starts_with("“") }

// Any kind of space may be between words, so split and compare them with these, and not at ' '.
pub fn split_first_word(text: Str) -> (Str, Str) {
  (word, rest) = unicode.split_prefix_where(text, char => not char.is_space())
  (word, token.skip_spaces(rest))
}

pub fn split_last_word(text: Str) -> (Str, Str) {
  var start = text
  while start.next_back() is some(char) {
    if char.is_space() {
      return (unicode.trim(start), text[start.size + char.utf8_size()..])
    }
  }

  ("", text)
}

// Returns what follows the phrase, if the text begins with it in any case.
pub fn strip_phrase(text: Str, phrase: Str) -> Str? {
  from text

  // Every line is tried against several phrases, and most differ at once.
  if text.get(0)?.lower_ascii() != phrase.get(0)?.lower_ascii() { return none }

  var rest = text
  for word in phrase.words() {
    if not rest.first_bytes(word.size).bytes.equals_no_case_ascii(word) { return none }
    rest = token.skip_spaces(rest[word.size..])
  }

  rest
}

// Whether the text begins with these whole words, in this case.
pub fn starts_with_words(text: Str, phrase: Str) -> Bool {
  var rest = text
  for wanted in phrase.words() {
    (word, after) = unicode.split_prefix_where(token.skip_spaces(rest), unicode.is_letter)
    if word != wanted { return false }
    rest = after
  }

  true
}

pub fn is_phrase(text: Str, phrase: Str) -> Bool { strip_phrase(text, phrase) == "" }
