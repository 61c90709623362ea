// Turns a contract's lines into pieces, which are complete apart from their text.

import ./cues { Found }
import ./drafts { Drafts, Sighting }
import ./lines { Line }
import ./marker { Marker }
import ./origin
import ./piece { Piece }
import ./reader { Event, Position, Reader }
import ./search { Decision, Search }
import ./unbroken { Lists }

pub type Clauses {
  reader: Reader,
  search: Search,
  // The markers that the search hasn't settled yet.
  waiting: Deque<Waiting> = Deque(),
  pub readonly drafts: Drafts = Drafts.new(),
}
  claim @search.lists() == @drafts.latest().after()
  claim @search.queue() == markers_of(@waiting.items())
  claim are_after(@drafts.latest().end(), @waiting.items())

// A marker that's in the search, and the terms straight after it that don't have to be.
data Waiting { first: Sighting, terms: List<Sighting> = [] }

spec fn Waiting.end(self) -> Int {
  if @terms.last() is some(last) { last.end() } else { @first.end() }
}

spec fn Waiting.is_in_order(self) -> Bool {
  @first.is_genuine() and every at, term in @terms {
    term.is_genuine() and (if at == 0 { @first.end() } else { @terms[at - 1].end() }) <= term.offset
  }
}

spec fn Waiting.is_in(self, text: [u8]) -> Bool {
  @first.is_in(text) and every term in @terms { term.is_in(text) }
}

spec fn markers_of(waiting: [Waiting]) -> [Marker] { waiting.map(each => each.first.found.marker) }

// Returns where the markers end, or `start` if there are none.
spec fn end_of(start: Int, waiting: [Waiting]) -> Int {
  if waiting.last() is some(last) { last.end() } else { start }
}

spec fn are_after(start: Int, waiting: [Waiting]) -> Bool {
  every at, each in waiting {
    each.is_in_order()
      and (if at == 0 { start } else { waiting[at - 1].end() }) <= each.first.offset
  }
}

// Whether each marker that the search has had is in the text, at the offset that it was given.
spec fn Clauses.has_sightings_in(self, text: [u8]) -> Bool {
  @drafts.is_in(text) and every each in @waiting.items() { each.is_in(text) }
}

spec fn Clauses.sightings_end(self) -> Int { end_of(@drafts.latest().end(), @waiting.items()) }

// Whether those markers are in the text, and after them all that the reader holds.
pub spec fn Clauses.is_in(self, text: [u8]) -> Bool {
  @has_sightings_in(text) and @sightings_end() <= @reader.start() and @reader.is_in(text)
}

// Returns where the next line may start.
pub spec fn Clauses.end(self) -> Int { @reader.end() }

pub fn Clauses.new(lookahead: Size, max_outlines: Size, finds_terms: Bool) -> Clauses {
  claim result.end() == 0 and result.is_in([])
  claim result.drafts.all_origins() == [origin.preamble()]

  Clauses { reader: Reader.new(finds_terms), search: Search.new(lookahead, max_outlines) }
}

// `text` is all that's been pushed.
pub fn Clauses.add(edit self, take line: Line, text: ProofOnly<[u8]>) {
  proved require @is_in(text) and line.is_in(text) and @end() <= line.offset

  claim @end() <= (old line).end() and @is_in(text) and @drafts.extends(old @drafts)

  spec start = @reader.start()
  events = @reader.push(line, text)
  @add_events(events, proof_only(Position { offset: start }), text)
}

fn Clauses.add_events(
  edit self,
  take events: List<Event>,
  start: ProofOnly<Position>,
  text: ProofOnly<[u8]>,
) {
  spec all = old events

  proved require @has_sightings_in(text) and @sightings_end() <= start.offset
  proved require reader.are_events_in(text, start.offset, events)

  claim @sightings_end() <= reader.end_of(start.offset, all)
  claim @has_sightings_in(text) and @drafts.extends(old @drafts)

  for at, event in take events {
    invariant @sightings_end() <= if at == 0 { start.offset } else { all[at - 1].end() }
    invariant @has_sightings_in(text) and @drafts.extends(old @drafts)

    Event { kind, line, offset } = take event
    match take kind {
      :marker(found) => @add_marker(found, line, offset, text)
      :unread(label) => @drafts.add_unread(label, line)
      :end_of_run => @end_run(text)
    }
  }
}

fn Clauses.end_run(edit self, text: ProofOnly<[u8]>) {
  proved require @has_sightings_in(text)

  claim @sightings_end() == (old self).sightings_end()
  claim @has_sightings_in(text) and @drafts.extends(old @drafts)

  decisions = @search.end_run()
  settle(edit @drafts, edit @waiting, decisions, proof_only(@search.lists()), text)
}

fn Clauses.add_marker(
  edit self,
  take found: Found,
  line: Size,
  offset: Size,
  text: ProofOnly<[u8]>,
) {
  proved require found.is_genuine() and appears_at(text, found.opening(), offset)
  proved require @has_sightings_in(text) and @sightings_end() <= offset

  claim @sightings_end() == offset + (old found).opening().size
  claim @has_sightings_in(text) and @drafts.extends(old @drafts)

  sighting = Sighting {
    text: found.marker.token.text,
    term: found.marker.term,
    line,
    offset,
    found: proof_only(found),
  }

  if @search.has_term_like(found.marker) { return @waiting[@waiting.size - 1].terms.push(sighting) }

  @waiting.push_back(Waiting { first: sighting })
  decisions = @search.add(found.marker)
  settle(edit @drafts, edit @waiting, decisions, proof_only(@search.lists()), text)
}

// Returns the pieces whose ends are settled, and the offset at which the last of them ends.
pub fn Clauses.take_complete(edit self) -> (List<Piece>, Size) { @drafts.take_complete() }

// Takes the last line, and settles the markers that are left.
pub fn Clauses.finish(take self, take last: Line, text: ProofOnly<[u8]>) -> Drafts {
  proved require @is_in(text) and last.is_in(text) and @end() <= last.offset

  claim result.is_in(text) and result.extends(old @drafts)

  last_line = last.number
  @add(last, text)
  spec start = @reader.start()
  events = @reader.finish(text)
  @add_events(events, proof_only(Position { offset: start }), text)
  decisions = @search.finish()
  settle(edit @drafts, edit @waiting, decisions, proof_only(@search.lists()), text)

  // No marker is left undecided.
  prove @waiting.is_empty()
  @drafts.warn_of_unread(last_line)
  @drafts
}

fn settle(
  edit drafts: Drafts,
  edit waiting: Deque<Waiting>,
  decisions: [Decision],
  after: ProofOnly<Lists>,
  text: ProofOnly<[u8]>,
) {
  spec all = old waiting.items()

  proved require decisions.size <= waiting.size
    and are_after(drafts.latest().end(), waiting.items())
  proved require search.decide(
    drafts.latest().after(),
    markers_of(waiting.items()),
    decisions,
    after,
  )
  proved require every at, decision in decisions {
    decision.is_flagged_truly(waiting.items()[at].first.found.marker)
  }

  proved require drafts.is_in(text) and every each in waiting.items() { each.is_in(text) }

  claim drafts.is_in(text) and drafts.extends(old drafts)
  claim waiting.items() == all[decisions.size..] and drafts.latest().after() == after
  claim drafts.latest().end() == end_of((old drafts).latest().end(), all[..decisions.size])

  for at, decision in decisions {
    invariant waiting.items() == all[at..] and drafts.is_in(text) and drafts.extends(old drafts)
    invariant drafts.latest().end() == end_of((old drafts).latest().end(), all[..at])
    invariant search.decide(drafts.latest().after(), markers_of(all)[at..], decisions[at..], after)

    next = waiting.pop_front() else panic("the search makes one decision for each marker")
    drafts.add(next.first, decision)
    add_terms(edit drafts, next, decision.is_among_definitions, text)
  }
}

fn add_terms(edit drafts: Drafts, run: Waiting, is_among_definitions: Bool, text: ProofOnly<[u8]>) {
  proved require run.is_in_order() and drafts.latest().end() == run.first.end()
  proved require run.is_in(text) and drafts.is_in(text)

  claim drafts.is_in(text) and drafts.extends(old drafts) and drafts.latest().end() == run.end()
  claim drafts.latest().after() == (old drafts).latest().after()

  for at, term in run.terms {
    invariant drafts.latest().end()
      == if at == 0 { run.first.end() } else { run.terms[at - 1].end() }

    drafts.add_term(term, is_among_definitions, text)
  }
}
