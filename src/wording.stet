// What the English at either end of a line says about its neighbors.

import unicode
import ./numeral
import ./reading { Reading }
import ./token { Token }

// How a line ends.
pub type Ending =
  // With a full stop or a colon, or it's a blank line or a title.
  | closed
  // With a semicolon, or as in "; and".
  | semicolon
  // In what may be the middle of a sentence.
  | wrapped
  // With a number that may be repeated in digits, as "thirty" is.
  | number_word(Int)
  // With a word that can't end a sentence, such as "under".
  | dangling
  // With a word that a reference may follow, as in "notwithstanding clause" and "spare parts".
  | citable
  // With words that a reference has to follow, such as "under clause".
  | citing
  // With such words in the plural, as in "under clauses" and "the supply of parts".
  | citing_several

fn Ending.runs_on(self) -> Bool { self is not :closed and self is not :semicolon }

pub fn Ending.may_cite(self) -> Bool { self is :citable | :citing | :citing_several }

// Text is seldom wrapped narrower than this many bytes, so a shorter line ended on purpose.
pub const narrowest_wrap = 50

const citing_words = word_set(
  "§ §§ annex annexes appendix appendices art. article articles attachment attachments c.f.r. chapter "
    + "chapters cl. clause clauses exhibit exhibits item items para. paragraph paragraphs part parts "
    + "regulation regulations rule rules schedule schedules sec. section sections subclause subclauses "
    + "subparagraph subparagraphs subsection subsections u.s.c."
)

const dangling_words = word_set("at by from in of on per see that the this through to under with")
const joining_words = word_set("and and/or but less minus nor or plus then")
const pointing_words = word_set("above below hereof herein hereto thereof")

fn word_set(words: Str) -> Set<Text> { Set.of(words.words().map(word => word.lower_ascii())) }

// `text` is a trimmed line, without its label if it has one. However short that leaves a full line
// of prose, it's no title.
pub fn ending(text: Str, has_label: Bool, is_full_prose: Bool = false) -> Ending {
  (start, last) = split_last_word(text)
  (_, second_last) = split_last_word(start)
  word = last.trim_prefix("(").lower_ascii()

  // "sub-clause" and "forty-five" count as their last parts. The hyphen of "ARTICLE I-RULES" is a
  // dash.
  (_, after_hyphen) = word.cut_last('-')
  part = if after_hyphen is some(end) and not follows_label(text, end.size + 1, has_label) {
    end
  } else {
    word[..]
  }

  if citing_words.has(part) {
    before = second_last.trim_prefix("(").lower_ascii()
    if dangling_words.has(before) and before != "the" {
      return if part.ends_with("s") { :citing_several } else { :citing }
    }

    // "4. Payment Schedule"
    return if not is_full_prose and is_title_like(text, has_label) { :closed } else { :citable }
  }

  if joining_words.has(word) {
    return if start.is_empty() or start.ends_with(";") { :semicolon } else { :wrapped }
  }

  if dangling_words.has(word) {
    // "2.3 What This Applies To"
    is_capitalized = last != last.lower_ascii()
    is_title = is_capitalized and not is_full_prose and is_title_like(text, has_label)
    return if is_title { :closed } else { :dangling }
  }

  if numeral.is_number_word(part) { return :number_word(last_number(text)) }

  match last_mark(text) {
    some(';') => :semicolon
    some(',') => :wrapped
    some(mark) if is_word_char(mark) and (is_full_prose or text.size >= narrowest_wrap) => :wrapped
    else => :closed
  }
}

// Whether the text's last `size` bytes come straight after a marker that starts its line.
fn follows_label(text: Str, size: Int, has_label: Bool) -> Bool {
  if has_label { text.size == size } else { token.parse(text)?.text.size == text.size - size }
}

// No number below a million takes more bytes than this to spell.
const longest_number = 100

fn last_number(text: Str) -> Int {
  end = text.last_bytes(longest_number).lower_ascii().replace("-", " ").replace("(", " ")
  numeral.from_last_words(unicode.words(end).list())
}

// "thirty (30) days", but not "phase one (2) The Customer"
pub fn repeats_number(before: Ending, reading: Reading) -> Bool {
  reading.style.form is :brackets
    and reading.style.numbering is :digits
    and before == :number_word(reading.number)
}

// Whether a marker that follows this text inside a line is a reference, as it is after "clause" and
// "Section 4.2", or repeats a number.
pub fn leads_to_reference(text: Str, reading: Reading) -> Bool {
  (start, last) = split_last_word(text)
  if last.bytes.last() is some('0'..='9') { return ending(start, false).may_cite() }

  before = ending(text, false)
  before.may_cite() or repeats_number(before, reading)
}

// Returns what follows the last full stop, if there is one. A full stop ends the text or comes
// before a capital, and isn't part of a word such as "U.S.".
pub fn last_sentence(text: Str) -> Str? {
  var end = text.size
  loop {
    end = try text[..end].bytes.find_last('.')
    (_, after) = unicode.split_prefix_where(text[end + 1..], is_closing)
    next = token.skip_spaces(after)
    starts_sentence = next.size < after.size and next.get(0) is some('A'..='Z')
    if not ends_abbreviation(text, end) and (next.is_empty() or starts_sentence) { return next }
  }
}

// Returns how many bytes there are up to the first full stop and with it. The dots in "U.S." and
// "2.1" aren't full stops.
pub fn caption_size(text: Str) -> Size? {
  claim if result is some(size) { size <= text.size }

  for at, byte in text.bytes {
    if byte != '.' or ends_abbreviation(text, at) { continue }
    if not (text.get(at + 1) is some(next) and token.alphanumeric.has(next)) { return at + 1 }
  }

  none
}

fn ends_abbreviation(text: Str, dot: Int) -> Bool {
  text.get(dot - 2) is some('.') and text[dot - 1].is_letter()
}

// A title's only words in lower case are short ones, such as "of" and "with".
const shortest_prose_word = 5

// Whether a line has a longer word in lower case. "(xviii)" and "Non-compete" aren't such words.
pub fn is_prose(line: Str) -> Bool {
  var rest = line[token.parse(line)?.text.size else 0..]
  while not rest.is_empty() {
    (word, after) = unicode.split_prefix_where(rest, char => unicode.is_letter(char) or char == '-')
    is_lower = word.chars.all(char => unicode.is_lower(char) or char == '-')
    if is_lower and word.char_count() - word.count("-") >= shortest_prose_word { return true }
    rest = unicode.split_prefix_where(after, char => not unicode.is_letter(char)).1
  }

  false
}

fn is_title_like(text: Str, has_label: Bool) -> Bool {
  text.size < narrowest_wrap
    and text.get(0) is some('A'..='Z')
    and (has_label or text == text.upper_ascii())
}

// Whether a heading's marker is in capitals, and has no closing punctuation.
pub fn is_display_heading(label: Str) -> Bool {
  label[0] is 'A'..='Z' and label == label.upper_ascii() and label[label.size - 1] is not '.' | ':'
}

const sentence_openers =
  word_set("as except for if in notwithstanding pursuant save see subject under")

// Whether a line that ends with a word such as "Part" reads as a title, as "Scope of this Part" and
// "Spare stock of parts" do, and "Subject to Part" and "It is due under Part" don't.
pub fn reads_as_title(text: Str, end: Ending) -> Bool {
  if not end.may_cite() or not is_title_like(text, has_label: true) { return false }

  words = unicode.words(text)
  not sentence_openers.has(words[0].lower_ascii())
    and (end is :citing_several or words[..words.size - 1].all(suits_title))
}

const question_words = word_set("how if what when where which who why")
const verbs = word_set("are is must shall will")

// Whether the words after a heading's number could be its title, as "Logging in" and "Who you are
// dealing with" could, and "Subject to" and "Rent is set out in" couldn't.
pub fn is_short_title(text: Str) -> Bool {
  if not (is_title_like(text, has_label: true) and ends_with_word(text)) { return false }
  if joining_words.has(split_last_word(text).1) { return false }

  first = split_first_word(text).0.lower_ascii()
  question_words.has(first)
    or not (sentence_openers.has(first) or unicode.words(text).any(word => verbs.has(word)))
}

pub fn has_only_capitalized_words(text: Str) -> Bool {
  unicode.words(text).all(word => word[0] is not 'a'..='z')
}

fn suits_title(word: Str) -> Bool {
  word[0] is not 'a'..='z' or dangling_words.has(word) or joining_words.has(word)
}

pub fn starts_afresh(text: Str) -> Bool {
  text.get(0) is some('A'..='Z') or starts_with_quote(text)
}

fn starts_with_quote(text: Str) -> Bool { text.starts_with("\"") or text.starts_with("“") }

pub fn ends_with_word(text: Str) -> Bool { last_mark(text) is some(mark) and is_word_char(mark) }

pub fn ends_with_stop(text: Str) -> Bool { last_mark(text) == '.' }

pub fn is_word_char(char: Char) -> Bool {
  char.is_digit() or char == '%' or unicode.is_letter(char)
}

// Returns the last character that isn't a closing quote or bracket.
fn last_mark(text: Str) -> Char? {
  var rest = text
  loop {
    char = try rest.next_back()
    if not is_closing(char) { return char }
  }
}

fn is_closing(char: Char) -> Bool { char is '"' | '\'' | '”' | '’' | ')' | ']' }

// Any kind of space may be between words, so split and compare them with these, and not at ' '.
pub fn split_first_word(text: Str) -> (Str, Str) {
  (word, rest) = unicode.split_prefix_where(text, char => not char.is_space())
  (word, token.skip_spaces(rest))
}

// Returns what follows the phrase, if the text begins with it in any case.
fn strip_phrase(text: Str, phrase: Str) -> Str? {
  from text

  var rest = text
  for word in phrase.words() {
    if not rest.first_bytes(word.size).bytes.equals_no_case_ascii(word) { return none }
    rest = token.skip_spaces(rest[word.size..])
  }

  rest
}

// Whether the text begins with these whole words, in this case.
pub fn starts_with_words(text: Str, phrase: Str) -> Bool {
  var rest = text
  for wanted in phrase.words() {
    (word, after) = unicode.split_prefix_where(token.skip_spaces(rest), unicode.is_letter)
    if word != wanted { return false }
    rest = after
  }

  true
}

pub fn is_phrase(text: Str, phrase: Str) -> Bool { strip_phrase(text, phrase) == "" }

fn split_last_word(text: Str) -> (Str, Str) {
  var start = text
  while start.next_back() is some(char) {
    if char.is_space() {
      return (unicode.trim(start), text[start.size + char.utf8_size()..])
    }
  }

  ("", text)
}

// Whether a trimmed line is blank or holds only a page number: "12", "- 12 -", "Page 12" or "Page
// 12 of 40". Trimming leaves nothing of a form feed.
pub fn is_break(text: Str) -> Bool {
  if text.is_empty() { return true }

  inner = unicode.trim_where(text, char => char is '-' | '–' | '—' or char.is_space())
  if inner.bytes.last() is not some('0'..='9') { return false }

  lower = inner.lower_ascii()
  match unicode.words(lower).list() {
    [page] | ["page", page] => is_number(page)
    ["page", page, "of", pages] => is_number(page) and is_number(pages)
    else => false
  }
}

fn is_number(word: Str) -> Bool { numeral.from_digits(word) is not none }

// Whether the words after a marker go on as they would after a reference, as in "(b) above", "2.1
// of this Agreement" and "(b) and (c)".
pub fn continues_reference(rest: Str) -> Bool {
  (first, next) = split_first_word(rest)
  word = without_end_marks(first).lower_ascii()
  if pointing_words.has(word) { return true }

  (following, _) = split_first_word(next)
  second = without_end_marks(following)
  match word {
    "of" => second.lower_ascii() is "this" | "the" or citing_words.has(second.lower_ascii())
    "and" | "or" | "to" | "through" => is_token(following)
    else => false
  }
}

// Whether another reference may follow the one before these words, as in "1.2 and 1.3", "1.2
// (Fees), 1.3" and "1.2 - 1.4".
pub fn leads_to_another(rest: Str) -> Bool {
  (first, _) = split_first_word(rest)
  is_joiner = first.lower_ascii()[..] is "and" | "and/or" | "nor" | "or" | "through" | "to"

  // "To the extent" begins a sentence.
  (is_joiner and first != "To")
    or not (first.is_empty() or first[0].is_letter() or starts_with_quote(first))
}

// Whether words that go on as a reference would could begin an item too. "of the covenants" and "to
// 30 June" can, but "above", "and (c)" and the rest of "(b) to (d)" can't.
pub fn could_begin_item(found: Token, rest: Str) -> Bool {
  (first, next) = split_first_word(rest)
  match first.lower_ascii() {
    "of" => true
    "to" | "through" => not starts_range(found, split_first_word(next).0)
    else => false
  }
}

// A range has no full stop inside it, so "2. to 30 June" isn't one.
fn starts_range(found: Token, last: Str) -> Bool {
  not found.text.ends_with(".")
    and token_in(last) is some(end)
    and end.readings.any(other => found.readings.any(own => own.style == other.style))
}

// Whether a line ends as no title could, with a comma or a word such as "the" or "and".
pub fn needs_more(text: Str) -> Bool {
  last = split_last_word(text).1
  text.ends_with(",") or dangling_words.has(last) or joining_words.has(last)
}

// Whether a line ends with ", or" or ", and".
pub fn offers_item(text: Str) -> Bool {
  (start, last) = split_last_word(text)
  start.ends_with(",") and last.lower_ascii()[..] is "or" | "and"
}

// Whether a line ends with ";", "; and" or "; or".
pub fn ends_item(text: Str) -> Bool {
  (start, last) = split_last_word(text)
  last_mark(if last.lower_ascii()[..] is "or" | "and" { start } else { text }) == ';'
}

// A quick test of the last two words, which rules out most lines.
pub fn may_end_among_references(text: Str) -> Bool {
  (start, last) = split_last_word(text)
  is_joined = joining_words.has(last.lower_ascii())
  if not (is_joined or text.ends_with(",")) { return false }

  word = if is_joined { split_last_word(start).1 } else { last }
  word.has(')') or is_token(word)
}

// This is room for a few references with their titles.
const longest_list = 200

// Whether a line stops in a list of references, as in "clauses 4.1, 4.2 (Rent) and".
pub fn ends_among_references(text: Str) -> Bool {
  if not may_end_among_references(text) { return false }

  var is_in_brackets = false, has_reference = false
  for word in reverse unicode.words(text.last_bytes(longest_list)) {
    name = word.trim_prefix("(").lower_ascii()
    (whole, after_hyphen) = name.cut_last('-')
    if name.ends_with("s") and citing_words.has(after_hyphen else whole) { return has_reference }

    if is_token(word) { has_reference = true }
    if word.has(')') { is_in_brackets = true }
    if not (is_in_brackets or joining_words.has(name) or is_token(word)) { return false }
    if word.has('(') { is_in_brackets = false }
  }

  false
}

fn is_token(word: Str) -> Bool { token_in(word) is not none }

// "(c)", "(c))." and "2.4,"
fn token_in(word: Str) -> Token? {
  if word.find(')') is some(at) and token.parse(word[..at + 1]) is some(found) { return found }
  token.parse(without_end_marks(word))
}

fn without_end_marks(word: Str) -> Str {
  unicode.split_suffix_where(word, char => char is '.' | ',' | ';' | ':' or is_closing(char)).0
}

pub fn announces_list(text: Str) -> Bool {
  last_mark(text) is some(':' | '—' | '–') or text.ends_with(":-")
}

// Whether the line begins a definition, given how the line before it ends.
pub fn defines_term(text: Str, before: Ending) -> Bool {
  is_quoted = starts_with_quote(text)
  if is_quoted and not before.runs_on() { return true }
  if before.runs_on() and not starts_afresh(text) { return false }
  if not is_quoted and not text.contains("means") { return false }

  words = unicode.words(text)
  verb = words.find_where(word => {
    word.starts_with("means") or (is_quoted and word is "has" | "includes" | "mean")
  }) else return false

  // "by any means" and "This means" define nothing.
  term = words[..verb]
  term.last() is some(last)
    and last is not "It" | "it" | "That" | "that" | "This" | "this" | "which"
    and not term.any(word => word is "by" | "any")
}

// Whether the text has the whole words "definitions" or "defined terms", in any case.
pub fn names_definitions(text: Str) -> Bool {
  lower = text.lower_ascii()
  if not lower.contains("defin") { return false }

  words = unicode.split_where(lower, char => not unicode.is_letter(char)).filter(word => word != "")
  for at, word in words {
    if word == "definitions" or (word == "defined" and words.get(at + 1) == "terms") { return true }
  }

  false
}

// The lines that can begin one part of a contract. They're a title, or start with an opening.
data Dividers { titles: List<Text>, openings: List<Text> }

const before_recitals = Dividers {
  titles: ["background", "recitals", "witnesseth"],
  openings: ["whereas"],
}

const before_terms = Dividers {
  titles: ["agreed terms", "agreement", "operative provisions", "terms and conditions"],
  openings: ["it is agreed", "it is hereby agreed", "now therefore", "now, therefore"],
}

// Whether the line divides the parties from the recitals, or the recitals from the terms. It
// doesn't if it just ends a sentence, as in "under this / Agreement:" and "under the Loan /
// Agreement:".
pub fn divides(text: Str, before: Ending) -> Bool {
  if not is_divider(text) { return false }
  if not before.runs_on() or text == text.upper_ascii() { return true }

  title = text.trim_suffix(":")
  names_contract = is_phrase(title, "agreement") or is_phrase(title, "terms and conditions")
  before is not :dangling and not names_contract
}

fn is_divider(text: Str) -> Bool { before_recitals.has(text) or before_terms.has(text) }

fn Dividers.has(self, text: Str) -> Bool {
  if text.get(0) is not some('A'..='Z') { return false }

  title = text.trim_suffix(":")
  @titles.any(divider => is_phrase(title, divider))
    or @openings.any(opening => strip_phrase(text, opening) is not none)
}

// Whether the parties or the recitals may be listed after this line.
pub fn may_precede_opening(text: Str) -> Bool {
  introduction(text, :closed) is not none or is_divider(text)
}

// How a line introduces the parties or the recitals.
pub type Introduction =
  // As "RECITALS" and "BETWEEN:" do. Other lines may come before the list.
  | title
  // As "It is made between" does. If the next line isn't a party, the sentence has just gone on.
  | lead_in

pub fn introduction(text: Str, before: Ending) -> Introduction? {
  if before_recitals.has(text) and divides(text, before) { return :title }

  title = text.trim_suffix(":")
  (start, last) = split_last_word(title)
  if is_phrase(last, "between") {
    return if start.is_empty() or text.ends_with(":") { :title } else { :lead_in }
  }

  names_parties = is_phrase(title, "parties") or is_phrase(title, "the parties")
  if names_parties and before is not :dangling { :title } else { none }
}

const months =
  word_set("january february march april may june july august september october november december")

// Whether the words after a bare number could be a clause's title. "2 days" and "2 May" aren't
// clauses.
pub fn could_be_title(rest: Str) -> Bool {
  first = without_end_marks(split_first_word(rest).0)
  first.get(0) is some('A'..='Z') and not months.has(first.lower_ascii())
}

// Whether the words after a number make it a quantity, as "days" and "per cent" do.
pub fn starts_with_unit(rest: Str) -> Bool {
  (first, next) = unicode.split_prefix_where(rest, unicode.is_letter)
  (second, _) = unicode.split_prefix_where(token.skip_spaces(next), unicode.is_letter)
  match first.lower_ascii() {
    "days" | "weeks" | "months" | "years" | "percent" => true
    "business" | "working" => is_phrase(second, "days")
    "per" => is_phrase(second, "cent")
    else => false
  }
}
