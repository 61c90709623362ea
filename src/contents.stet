// Recognizes the table of contents, whose entries look just like the labels that they list.
//
// A table ends where its first entry comes again, at the first party or recital, or at a full
// sentence. That may be wrapped, and start with the first clause's label, so long lines are held
// back until they prove to be a sentence or entries.

import unicode
import ./gap
import ./lines { Line }
import ./marker { Marker }
import ./reading { Figure, Reading }
import ./token { Token, digits }
import ./unread
import ./wording/endings
import ./wording/openings
import ./wording/phrases { narrowest_wrap }
import ./wording/references
import ./wording/titles

pub type Contents {
  stage: Stage = :ahead,
  // Each of these runs on into the next.
  pub readonly held: List<Line> = [],
  // Whether they'd end the table as a sentence. Ones that start with a label have to be prose.
  could_be_sentence: Bool = false,
}

// A line, and whether it's in a table of contents.
pub data Sorted { line: Line, is_entry: Bool }

pub spec fn lines_of(sorted: [Sorted]) -> [Line] { sorted.map(each => each.line) }

pub fn Contents.new() -> Contents { Contents {} }

// Takes the next line, and returns those that are now known to be in a table or outside one.
pub fn Contents.push(edit self, take line: Line) -> List<Sorted> {
  claim lines_of(result) + @held == old @held + [old line]

  if @held.is_empty() and not @stage.may_start_sentence(line) { return [@stage.sort(line)] }

  @follow_long_line(line)
}

// Returns the lines that are left, when the text ends before they've made a sentence.
pub fn Contents.finish(edit self) -> List<Sorted> {
  claim lines_of(result) == old @held and @held.is_empty()

  var ready = List<Sorted>()
  @release(@held.size, edit ready)
  ready
}

// Takes a marker that isn't in a table. A cover page may name the parties, and an exhibit may be a
// document with a table of its own.
pub fn Contents.follow(edit self, found: Marker) {
  if @stage is not :ahead | :among_clauses { return }
  if found.is_term() or found.standing is not :clear or found.reads_as_text() { return }

  if found.token.names_exhibit() {
    @stage = :ahead
  } else if not found.token.readings[0].style.is_opening() {
    @stage = :among_clauses
  }
}

// Takes a line that may start a sentence, or go on with one.
fn Contents.follow_long_line(edit self, take line: Line) -> List<Sorted> {
  claim lines_of(result) + @held == old @held + [old line]

  text = words_of(line)
  has_label = starts_with_label(text)
  var ready = List<Sorted>()
  if has_label or @is_cut_off(text) { @release(@held.size, edit ready) }

  is_start = @held.is_empty()
  @could_be_sentence = titles.is_prose(text)
    or if is_start { not has_label } else { @could_be_sentence }
  is_sentence = @could_be_sentence and ends_sentence(text) and (runs_on(text) or not is_start)
  goes_on = runs_on(text) or (gap.is_break(text) and not is_start)
  @held.push(line)

  if is_sentence {
    has_entry = not ready.is_empty() or (@stage is :inside(open) and open.has_entry)
    if has_entry and @starts_with_last_entry() { @release(1, edit ready) }
    @stage = :behind
  }

  if is_sentence or not goes_on { @release(@held.size, edit ready) }
  ready
}

// Sorts the first of the held lines, and adds them to those that are ready.
fn Contents.release(edit self, count: Size, edit ready: List<Sorted>) {
  require count <= @held.size

  claim lines_of(ready) + @held == lines_of(old ready) + old @held
  claim @held.size == old @held.size - count

  ready.reserve(count)
  later = @held.split_off(count)
  for line in take replace(edit @held, later) { ready.push(@stage.sort(line)) }
}

// A sentence only goes on after a break if it does so in lower case.
fn Contents.is_cut_off(self, next: Str) -> Bool {
  @held.last() is some(last)
    and gap.is_break(words_of(last))
    and not gap.is_break(next)
    and next[0] is not 'a'..='z'
}

// A long last entry with no page number runs on into the contract's first sentence. Unlike the
// first clause, it has a later number or names an exhibit, and the next line starts afresh.
fn Contents.starts_with_last_entry(self) -> Bool {
  [first, second, ..] = @held else return false
  found = token.parse(words_of(first)) else return unread.parse(words_of(first)) is not none
  (found.names_exhibit() or not is_first(found))
    and not endings.needs_more(words_of(first))
    and phrases.starts_afresh(words_of(second))
}

fn words_of(line: Line) -> Str { unicode.trim(token.skip_spaces(line.text)) }

// "4 March" and "4.2 of this Lease" aren't labels.
fn starts_with_label(text: Str) -> Bool {
  found = token.parse(text) else return unread.parse(text) is not none
  rest = token.skip_spaces(text[found.text.size..])
  if found.is_bare() {
    titles.could_be_title(rest)
  } else {
    not references.continues_reference(rest)
  }
}

fn ends_sentence(text: Str) -> Bool {
  text.bytes.last() is some('.' | ':' | ';') and not text.ends_with("..")
}

// Where the text has got to.
type Stage =
  | ahead
  // There's been no title yet, but the clauses have begun.
  | among_clauses
  | inside(Table)
  | behind
  // "Table of Contents" is also a common page header, so a later table's entries need dots.
  | inside_another(Table)

type Table {
  // The readings of the first entry that has a label, once there's been one.
  first: List<Reading> = [],
  // The titles of the entries up to that one, if they have page numbers.
  first_titles: Set<Text> = Set(),
  has_entry: Bool = false,
  // Among the clauses, the title is more often a caption or a page header.
  is_among_clauses: Bool,
  previous: PreviousLine = :other,
}

// What the latest line of a table was.
type PreviousLine =
  // A line such as "Parties" or "RECITALS".
  | introduction
  // An entry with no page number, so its subentries needn't have one either.
  | unpaged_entry
  | other

fn Stage.sort(edit self, take line: Line) -> Sorted {
  is_entry = @includes(words_of(line))
  Sorted { line, is_entry }
}

// Takes the next line, trimmed, and returns whether it's in a table of contents.
fn Stage.includes(edit self, text: Str) -> Bool {
  match edit self {
    :ahead => if is_title(text) { self = :inside(Table { is_among_clauses: false }) }
    :among_clauses => if is_title(text) { self = :inside(Table { is_among_clauses: true }) }
    :inside(open) => if not open.takes(text) { self = :behind }
    :behind => if is_title(text) { self = :inside_another(Table { is_among_clauses: true }) }
    :inside_another(open) => if not open.takes(text) { self = :behind }
  }

  self is :inside(_) or (self is :inside_another(_) and leads_to_page_number(text))
}

// Whether the next line is in the table unless it starts a sentence, which it's long enough to do.
fn Stage.may_start_sentence(self, line: Line) -> Bool {
  if self is :inside(open) | :inside_another(open) {
    text = words_of(line)
    return runs_on(text) and not open.ends_at(text)
  }

  false
}

// Takes the next line, and returns false if the table ended before it.
fn Table.takes(edit self, text: Str) -> Bool {
  // A page's own number isn't the first entry coming again.
  if @has_entry and gap.is_break(text) {
    if text.is_empty() and @previous is :unpaged_entry { @previous = :other }
    return true
  }

  if @ends_at(text) { return false }

  found = token.parse(text)
  rest = text[found?.text.size else 0..]
  is_paged = ends_with_page_number(rest)
  if is_paged and (@first.is_empty() or not @has_entry) {
    title = title_in(rest.trim_end_chars(digits))
    if not title.is_empty() { @first_titles.add(title) }
  }

  if @first.is_empty() and found is some(entry) {
    if is_first(entry) or not gap.is_break(text) { @first = copy entry.readings }
  }

  if (found is not none or is_paged) and not gap.is_break(text) { @has_entry = true }
  @previous = if openings.may_precede_opening(text) {
    :introduction
  } else if found is not none and not is_paged {
    :unpaged_entry
  } else {
    :other
  }

  true
}

// Whether the line's marker shows that it's no entry.
fn Table.ends_at(self, text: Str) -> Bool {
  found = token.parse(text) else return false
  rest = text[found.text.size..]
  if @starts_again(found, rest) or (@has_entry and @opens_contract(found, text)) { return true }

  @is_among_clauses and @first.is_empty() and not (ends_with_page_number(rest) and is_first(found))
}

// Whether the line is the first entry coming again, by its number or by its title.
fn Table.starts_again(self, found: Token, rest: Str) -> Bool {
  @first.any(entry => found.readings.any(reading => is_same_label(entry, reading)))
    or (is_first(found) and not found.names_exhibit() and @first_titles.has(title_in(rest)))
}

// Article I is Article 1, but a schedule's Part 1 isn't the contract's Part I.
fn is_same_label(entry: Reading, reading: Reading) -> Bool {
  if entry.division() is some(division) and division.numbers_its_clauses() {
    return reading.division() == division and reading.figure() == entry.figure()
  }

  reading == entry
}

// Returns the words in lower case, without the punctuation or the dots around them.
fn title_in(text: Str) -> Text {
  unicode
    .split_where(text, char => not phrases.is_word_char(char))
    .filter(word => not word.is_empty())
    .join(" ")
    .lower_ascii()
}

// Whether the line is the first party or recital, and not an entry.
fn Table.opens_contract(self, found: Token, text: Str) -> Bool {
  first = found.readings.first_where(reading => reading.figures() == [one]) else return false
  if found.has_word() { return false }

  is_paged = ends_with_page_number(text)
  match @previous {
    :introduction => first.style.is_opening() or not is_paged
    :unpaged_entry => first.style.is_opening() and not is_paged and text.size >= narrowest_wrap
    :other => first.style.is_opening() and not is_paged
  }
}

const one = Figure { number: 1 }

fn is_first(found: Token) -> Bool {
  found.readings.any(reading => reading.figures().all(figure => figure <= one))
}

// A longer number is a year or the like.
const max_page_digits = 3

fn ends_with_page_number(text: Str) -> Bool {
  before = text.trim_end_chars(digits)
  1 <= text.size - before.size <= max_page_digits and not before.trim().is_empty()
}

fn is_title(text: Str) -> Bool {
  phrases.is_phrase(text, "contents") or phrases.is_phrase(text, "table of contents")
}

// Whether a trimmed line of a table may have ended only because it was full.
fn runs_on(text: Str) -> Bool {
  text.size >= narrowest_wrap and not ends_with_page_number(text)
}

// "2. Rent ........ 4"
pub fn leads_to_page_number(text: Str) -> Bool {
  ends_with_page_number(text) and leads_to_number(text)
}

pub fn leads_to_number(text: Str) -> Bool {
  before = text.trim_end_chars(digits)
  before.size < text.size and unicode.trim(before).ends_with("....")
}
