// Turns a contract's lines into what the search has to hear about, in order. That may lag behind
// the lines, while it's unknown whether some are in a table of contents or are running headers.

import ./contents { Contents, Sorted, lines_of }
import ./cues { Cues, Found, Headers, Signs }
import ./lines { Line, are_lines_of }

// Something that a line has shown. A marker's offset is that of the piece that it would start.
pub data Event { kind: Kind, line: Size, offset: Size }

pub type Kind =
  | marker(Found)
  // A label such as (2A), which can't be read.
  | unread(Text)
  // No more lines will join the run of mentions.
  | end_of_run

// Only a marker takes up any of the text.
pub spec fn Event.end(self) -> Int {
  if @kind is :marker(found) { @offset + found.opening().size } else { @offset }
}

pub spec fn Event.is_in(self, text: [u8]) -> Bool {
  if @kind is :marker(found) {
    found.is_genuine() and appears_at(text, found.opening(), @offset)
  } else {
    true
  }
}

// Whether the events are in the text, one after another, from `start` on.
pub spec fn are_events_in(text: [u8], start: Int, events: [Event]) -> Bool {
  every at, each in events {
    each.is_in(text) and (if at == 0 { start } else { events[at - 1].end() }) <= each.offset
  }
}

// Returns where the events end, or `start` if there are none.
pub spec fn end_of(start: Int, events: [Event]) -> Int {
  if events.last() is some(last) { last.end() } else { start }
}

pub spec data Position { offset: Int }

pub type Reader {
  contents: Contents = Contents.new(),
  cues: Cues,
  // The events that haven't been handed out.
  events: List<Event> = [],
  // How many of those are final. The rest are on lines that may prove to be running headers.
  ready: Size = 0,
  // Where the events that have been handed out end.
  given_end: ProofOnly<Position> = proof_only(Position { offset: 0 }),
} where ready <= events.size

// Returns where the next event may start.
pub spec fn Reader.start(self) -> Int { @given_end.offset }

// Returns where the next line may start.
pub spec fn Reader.end(self) -> Int { @end_after(@contents.held) }

spec fn Reader.end_after(self, lines: [Line]) -> Int {
  if lines.last() is some(last) { last.end() } else { end_of(@start(), @events) }
}

// Whether all that it holds is in the text, in order.
pub spec fn Reader.is_in(self, text: [u8]) -> Bool { @comes_before(@contents.held, text) }

// Whether its events are in the text, and then these lines are.
spec fn Reader.comes_before(self, lines: [Line], text: [u8]) -> Bool {
  are_events_in(text, @start(), @events)
    and are_lines_of(text, 0, lines)
    and (lines.is_empty() or end_of(@start(), @events) <= lines[0].offset)
}

pub fn Reader.new(finds_terms: Bool) -> Reader {
  claim result.start() == 0 and result.end() == 0 and result.is_in([])

  Reader { cues: Cues.new(finds_terms) }
}

// Takes the next line, and returns the events that are now final. `text` is all that's been
// pushed.
pub fn Reader.push(edit self, take line: Line, text: ProofOnly<[u8]>) -> List<Event> {
  proved require @is_in(text) and line.is_in(text) and @end() <= line.offset

  claim are_events_in(text, (old self).start(), result)
  claim @start() == end_of((old self).start(), result)
  claim @is_in(text) and @end() <= (old line).end()

  sorted = @contents.push(line)
  @read_all(sorted, text)
  @take_ready(text)
}

// Ends the text, and returns the events that are left.
pub fn Reader.finish(edit self, text: ProofOnly<[u8]>) -> List<Event> {
  proved require @is_in(text)

  claim are_events_in(text, (old self).start(), result)

  sorted = @contents.finish()
  @read_all(sorted, text)
  @settle_headers(@cues.last_headers(), text)
  @ready = @events.size
  @take_ready(text)
}

fn Reader.take_ready(edit self, text: ProofOnly<[u8]>) -> List<Event> {
  proved require are_events_in(text, @start(), @events)

  claim are_events_in(text, (old self).start(), result) and are_events_in(text, @start(), @events)
  claim @start() == end_of((old self).start(), result)
  claim end_of(@start(), @events) == end_of((old self).start(), old @events)

  if @ready == 0 { return [] }

  later = @events.split_off(replace(edit @ready, 0))
  @given_end = proof_only(Position { offset: end_of(@start(), @events) })
  replace(edit @events, later)
}

fn Reader.read_all(edit self, sorted: [Sorted], text: ProofOnly<[u8]>) {
  proved require @comes_before(lines_of(sorted), text)

  claim are_events_in(text, @start(), @events) and @contents.held == old @contents.held
  claim end_of(@start(), @events) <= (old self).end_after(lines_of(sorted))

  for each in sorted { @read(each.line, each.is_entry, text) }
}

fn Reader.read(edit self, line: Line, is_entry: Bool, text: ProofOnly<[u8]>) {
  proved require are_events_in(text, @start(), @events)
  proved require line.is_in(text) and end_of(@start(), @events) <= line.offset

  claim are_events_in(text, @start(), @events) and @contents.held == old @contents.held
  claim end_of(@start(), @events) <= line.end()

  Signs { markers, unread, ends_run, headers } = take @cues.read(line.text, is_entry)
  @settle_headers(headers, text)
  if markers.first() is some(first) { @contents.follow(first.marker) }
  if take unread is some(label) { @events.push(on_line(line, 0, :unread(label))) }

  spec all = markers
  for at, found in take markers {
    invariant are_events_in(text, @start(), @events)
    invariant end_of(@start(), @events) <= line.offset + if at == 0 { 0 } else { all[at - 1].end() }

    column = found.column
    @events.push(on_line(line, column, :marker(found)))
  }

  if ends_run { @events.push(on_line(line, line.text.size, :end_of_run)) }
  if headers is not :possible { @ready = @events.size }
}

fn on_line(line: Line, column: Size, take kind: Kind) -> Event {
  Event { kind, line: line.number, offset: line.offset + column }
}

// Keeps the terms that were held back in the text, if their lines were running headers.
fn Reader.settle_headers(edit self, headers: Headers, text: ProofOnly<[u8]>) {
  proved require are_events_in(text, @start(), @events)

  claim are_events_in(text, @start(), @events)
  claim end_of(@start(), @events) == end_of(@start(), old @events)

  if headers is not :confirmed { return }

  for edit each in @events[@ready..] {
    if edit each.kind is :marker(found) { found.marker.take_for_header() }
  }
}
