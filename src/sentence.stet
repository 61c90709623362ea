// Follows the lists that run on inside a sentence, as in "if (i) it rains or (ii) it snows". Their
// items aren't clauses, even where one happens to start a line.

import unicode
import ./reading { Reading }
import ./token { Token, alphanumeric }
import ./wording/phrases
import ./wording/punctuation
import ./wording/references

pub type Sentence {
  // The items that it has had as text, under each of their readings.
  items: Map<Reading, Item> = Map(),
  // The end of the latest line, since a reference may be split over two.
  tail: Text = "",
}

data Item {
  readings: List<Reading>,
  // The number before the first of the items that lead up to this one.
  resumes_from: Int,
  starts_line: Bool,
}

// An item inside a line, and how many bytes of the line are left at it.
pub data Inline { readings: List<Reading>, left: Size }

// This is room for "subparagraphs (xviii), (xix) and".
const tail_size = 40

pub fn Sentence.new() -> Sentence { Sentence {} }

pub fn Sentence.end(edit self) { @items.clear() }

pub fn Sentence.has_item(self, found: Token) -> Bool {
  found.readings.any(reading => @items.has(reading))
}

// Takes a marker that starts a line in mid-sentence, and the items later on its line. If it's an
// item too, returns the labels after which it would still be a clause.
pub fn Sentence.take_token(edit self, found: Token, later: [Inline]) -> List<Reading>? {
  var own_line = Sentence {}
  for each in later { own_line.add(each.readings, starts_line: false) }

  var is_item = false, unless_open = found.predecessors()
  for reading in found.readings {
    if own_line.item(reading.moved(1)) is not none { is_item = true }
    if @item(reading.moved(-1)) is some(before) {
      is_item = true

      // Two clauses that share a line mustn't take the rest of their list with them.
      if before.starts_line {
        unless_open.push(Reading { ..reading, number: before.resumes_from })
      }
    }
  }

  if is_item {
    @add(found.readings, starts_line: true)
    return unless_open
  }

  // This marker is now the latest with its number, so the next one follows it and not an item.
  for reading in found.readings { @items.swap_remove(reading) }
  none
}

// Takes a trimmed line, with the items inside it.
pub fn Sentence.take_line(edit self, line: Str, rest: Str, inside: [Inline]) {
  var left = rest.size
  if not (@items.is_empty() and inside.is_empty())
      and punctuation.last_sentence(rest) is some(last) {
    @end()
    left = last.size
  }

  for each in inside {
    if each.left <= left { @add(each.readings, starts_line: false) }
  }

  @tail.clear()
  @tail.add(line.last_bytes(tail_size))
}

// Whether the next line stops in a list of references, which may have begun on the latest one.
pub fn Sentence.ends_among_references(self, line: Str) -> Bool {
  references.may_end_among_references(line) and references.ends_among_references("{@tail} {line}")
}

pub fn Sentence.add(edit self, readings: [Reading], starts_line: Bool) {
  for reading in readings {
    resumes_from = @items.get(reading.moved(-1))?.resumes_from else (reading.number - 1)
    @items[reading] = Item { readings: copy readings, resumes_from, starts_line }
  }
}

// An (i) that has been followed by (ii) isn't the ninth letter.
fn Sentence.item(self, reading: Reading) -> read Item? {
  found = try @items.get(reading)
  if found.readings.any(other => other != reading and @items.has(other.moved(1))) { return none }
  found
}

// Finds the items in `rest`, which is what follows the markers of a trimmed line.
pub fn Sentence.items_in(self, line: Str, rest: Str) -> List<Inline> {
  var found = List<Inline>()
  if not rest.has(')') { return found }

  text = "{@tail} {line}"
  var start = 0, cited = List<Reading>()
  while text[start..].find(')') is some(size) {
    gap = text[start..start + size].trim_end_chars(alphanumeric)
    at = start + gap.trim_suffix("(").size
    end = start + size + 1

    // The bracket in "(at level 2)" only closes another.
    is_closer = gap.has('(') and not gap.ends_with("(")
    readings: List<Reading> = if is_closer {
      []
    } else {
      token.parse(text[at..end])?.readings else []
    }

    is_item = not readings.is_empty()
      and stands_as_item(text[..at], readings[0], text[at..])
      and not joins_reference(cited, text[start..at], readings)

    left = text.size - at
    if is_item and left <= rest.size and left < line.size { found.push(Inline { readings, left }) }
    cited = if is_item { [] } else { readings }
    start = end
  }

  found
}

// This is room for the words that `continues_reference` reads.
const head_size = 60

// Rules out "4.2(b)", "(b),", "clause (b)", "two (2)" and "(b) above". `text` begins with the
// marker.
fn stands_as_item(before: Str, reading: Reading, text: Str) -> Bool {
  var start = before
  if not (start.next_back() is some(char) and char.is_space()) { return false }
  if token.parse(text) is none or references.leads_to_reference(unicode.trim(start), reading) {
    return false
  }

  not references.continues_reference(phrases.split_first_word(text.first_bytes(head_size)).1)
}

// A later number than this is more likely to be an item, as in "under clause (c), (v) the".
const reference_reach = 10

// Whether the marker goes on from a reference, as (c) does in "clauses (a) and (c)".
fn joins_reference(cited: [Reading], gap: Str, readings: [Reading]) -> Bool {
  unicode.trim(gap.trim_prefix(",")) is "" | "and" | "or" | "and/or" | "to" | "through"
    and readings.all(reading => reading.number != 1)
    and cited.any(earlier => readings.any(reading => reading.is_within(earlier, reference_reach)))
}
