// Turns a contract's lines into pieces, which are complete apart from their text.

import ./contents { Contents, Sorted, lines_of }
import ./cues { Cues, Found, Signs }
import ./drafts { Drafts, Sighting }
import ./lines { Line, are_lines_of }
import ./marker { Marker }
import ./origin
import ./piece { Piece }
import ./search { Decision, Search }
import ./unbroken { Lists }

pub type Clauses {
  contents: Contents = Contents.new(),
  cues: Cues,
  search: Search,
  // The markers that the search hasn't settled yet.
  waiting: Deque<Waiting> = Deque(),
  // The terms after those, on lines that may yet prove to be running headers.
  held: List<Located> = [],
  pub readonly drafts: Drafts = Drafts.new(),
}
  claim @search.lists() == @drafts.latest().after()
  claim @search.queue() == markers_of(@waiting.items())
  claim are_after(@drafts.latest().end(), @waiting.items())
  claim are_located_after(@waiting_end(), @held)

// A marker that's in the search, and the terms straight after it that don't have to be.
data Waiting { first: Sighting, terms: List<Sighting> = [] }

spec fn Waiting.end(self) -> Int {
  if @terms.last() is some(last) { last.end() } else { @first.end() }
}

spec fn Waiting.is_in_order(self) -> Bool {
  @first.is_genuine() and every at, term in @terms {
    term.is_genuine() and (if at == 0 { @first.end() } else { @terms[at - 1].end() }) <= term.offset
  }
}

spec fn Waiting.is_in(self, text: [u8]) -> Bool {
  @first.is_in(text) and every term in @terms { term.is_in(text) }
}

// A marker, with its line's number and the offset of the piece that it would start.
data Located { found: Found, line: Size, offset: Size }

fn Located.sighting(self) -> Sighting {
  Sighting {
    text: @found.marker.token.text,
    term: @found.marker.term,
    line: @line,
    offset: @offset,
    found: proof_only(@found),
  }
}

spec fn Located.end(self) -> Int { @offset + @found.indent.size + @found.marker.token.text.size }

spec fn Located.is_in(self, text: [u8]) -> Bool {
  appears_at(text, @found.indent + @found.marker.token.text.bytes, @offset)
}

spec fn are_located_after(start: Int, held: [Located]) -> Bool {
  every at, each in held {
    each.found.is_genuine() and (if at == 0 { start } else { held[at - 1].end() }) <= each.offset
  }
}

spec fn markers_of(waiting: [Waiting]) -> [Marker] { waiting.map(each => each.first.found.marker) }

// Returns where the markers end, or `start` if there are none.
spec fn end_of(start: Int, waiting: [Waiting]) -> Int {
  if waiting.last() is some(last) { last.end() } else { start }
}

spec fn are_after(start: Int, waiting: [Waiting]) -> Bool {
  every at, each in waiting {
    each.is_in_order()
      and (if at == 0 { start } else { waiting[at - 1].end() }) <= each.first.offset
  }
}

// Whether each marker so far is in the text, at the offset that it was given.
spec fn Clauses.has_markers_in(self, text: [u8]) -> Bool {
  @drafts.is_in(text)
    and (every each in @waiting.items() { each.is_in(text) })
    and every each in @held { each.is_in(text) }
}

// Returns where the latest marker ends.
spec fn Clauses.markers_end(self) -> Int {
  if @held.last() is some(last) { last.end() } else { @waiting_end() }
}

spec fn Clauses.waiting_end(self) -> Int { end_of(@drafts.latest().end(), @waiting.items()) }

// Whether the markers are in the text, and so are the lines that are held back, after them.
pub spec fn Clauses.is_in(self, text: [u8]) -> Bool { @can_read_all(@contents.held, text) }

spec fn Clauses.can_read_all(self, next: [Line], text: [u8]) -> Bool {
  @has_markers_in(text)
    and are_lines_of(text, 0, next)
    and (next.is_empty() or @markers_end() <= next[0].offset)
}

pub spec fn Clauses.end(self) -> Int {
  if @contents.held.last() is some(last) { last.end() } else { @markers_end() }
}

pub spec fn Clauses.can_add(self, line: Line, text: [u8]) -> Bool {
  @is_in(text) and appears_at(text, line.text.bytes, line.offset) and @end() <= line.offset
}

spec fn Clauses.can_read(self, line: Line, text: [u8]) -> Bool {
  @has_markers_in(text)
    and appears_at(text, line.text.bytes, line.offset)
    and @markers_end() <= line.offset
}

pub fn Clauses.new(lookahead: Size, max_outlines: Size, finds_terms: Bool) -> Clauses {
  claim result.end() == 0 and result.is_in([])
  claim result.drafts.all_origins() == [origin.preamble()]

  Clauses { cues: Cues.new(finds_terms), search: Search.new(lookahead, max_outlines) }
}

// `text` is all that's been pushed.
pub fn Clauses.add(edit self, take line: Line, text: ProofOnly<[u8]>) {
  proved require @can_add(line, text)

  claim @end() <= (old line).end() and @is_in(text) and @drafts.extends(old @drafts)

  ready = @contents.push(line)
  @read_all(ready, text)
}

fn Clauses.read_all(edit self, ready: [Sorted], text: ProofOnly<[u8]>) {
  proved require @can_read_all(lines_of(ready), text)

  claim @markers_end()
    <= if ready.last() is some(last) { last.line.end() } else { (old self).markers_end() }
  claim @has_markers_in(text) and @drafts.extends(old @drafts)

  for each in ready { @read(each.line, each.is_entry, text) }
}

fn Clauses.read(edit self, line: Line, is_entry: Bool, text: ProofOnly<[u8]>) {
  proved require @can_read(line, text)

  claim @markers_end() <= line.end() and @has_markers_in(text) and @drafts.extends(old @drafts)

  Signs { markers, unread, ends_run } = @cues.read(line.text, is_entry)
  if markers.first() is some(first) and not first.marker.is_term() {
    @contents.follow(first.marker)
  }

  may_be_header = @cues.gap.may_have_headers()
  if not may_be_header { @release(@cues.follows_headers, text) }
  if unread is some(label) { @drafts.add_unread(label, line.number) }
  for at, found in markers {
    invariant @markers_end() <= line.offset + if at == 0 { 0 } else { markers[at - 1].end() }
    invariant @has_markers_in(text)
      and @drafts.extends(old @drafts)
      and (may_be_header or @held.is_empty())

    located = Located { found, line: line.number, offset: line.offset + found.column }
    if may_be_header { @held.push(located) } else { @add_marker(located, text) }
  }

  if ends_run { @end_run(text) }
}

fn Clauses.end_run(edit self, text: ProofOnly<[u8]>) {
  proved require @has_markers_in(text)

  claim @markers_end() == (old self).markers_end()
  claim @has_markers_in(text) and @drafts.extends(old @drafts)

  decisions = @search.end_run()
  settle(edit @drafts, edit @waiting, decisions, proof_only(@search.lists()), text)
}

// Hands the held terms to the search, now that the lines around them have shown what they are.
fn Clauses.release(edit self, were_headers: Bool, text: ProofOnly<[u8]>) {
  proved require @has_markers_in(text)

  claim @held.is_empty() and @markers_end() == (old self).markers_end()
  claim @has_markers_in(text) and @drafts.extends(old @drafts)

  held = replace(edit @held, [])
  for at, each in held {
    invariant @markers_end() == if at == 0 { (old self).waiting_end() } else { held[at - 1].end() }

    var located = copy each
    if were_headers { located.found.marker.take_for_header() }
    @add_marker(located, text)
  }
}

fn Clauses.add_marker(edit self, take located: Located, text: ProofOnly<[u8]>) {
  proved require located.found.is_genuine() and located.is_in(text)
  proved require @held.is_empty() and @has_markers_in(text) and @markers_end() <= located.offset

  claim @held.is_empty() and @markers_end() == (old located).end()
  claim @has_markers_in(text) and @drafts.extends(old @drafts)

  if @search.has_term_like(located.found.marker) {
    return @waiting[@waiting.size - 1].terms.push(located.sighting())
  }

  @waiting.push_back(Waiting { first: located.sighting() })
  decisions = @search.add(located.found.marker)
  settle(edit @drafts, edit @waiting, decisions, proof_only(@search.lists()), text)
}

// Returns the pieces whose ends are settled, and the offset at which the last of them ends.
pub fn Clauses.take_complete(edit self) -> (List<Piece>, Size) { @drafts.take_complete() }

// Takes the last line, and settles the markers that are left.
pub fn Clauses.finish(take self, take last: Line, text: ProofOnly<[u8]>) -> Drafts {
  proved require @can_add(last, text)

  claim result.is_in(text) and result.extends(old @drafts)

  last_line = last.number
  @add(last, text)
  ready = @contents.finish()
  @read_all(ready, text)
  @release(@cues.gap.has_headers(), text)
  decisions = @search.finish()
  settle(edit @drafts, edit @waiting, decisions, proof_only(@search.lists()), text)

  // No marker is left undecided.
  prove @waiting.is_empty()
  @drafts.warn_of_unread(last_line)
  @drafts
}

fn settle(
  edit drafts: Drafts,
  edit waiting: Deque<Waiting>,
  decisions: [Decision],
  after: ProofOnly<Lists>,
  text: ProofOnly<[u8]>,
) {
  spec all = old waiting.items()

  proved require decisions.size <= waiting.size
    and are_after(drafts.latest().end(), waiting.items())
  proved require search.decide(
    drafts.latest().after(),
    markers_of(waiting.items()),
    decisions,
    after,
  )
  proved require every at, decision in decisions {
    decision.is_flagged_truly(waiting.items()[at].first.found.marker)
  }

  proved require drafts.is_in(text) and every each in waiting.items() { each.is_in(text) }

  claim drafts.is_in(text) and drafts.extends(old drafts)
  claim waiting.items() == all[decisions.size..] and drafts.latest().after() == after
  claim drafts.latest().end() == end_of((old drafts).latest().end(), all[..decisions.size])

  for at, decision in decisions {
    invariant waiting.items() == all[at..] and drafts.is_in(text) and drafts.extends(old drafts)
    invariant drafts.latest().end() == end_of((old drafts).latest().end(), all[..at])
    invariant search.decide(drafts.latest().after(), markers_of(all)[at..], decisions[at..], after)

    next = waiting.pop_front() else panic("the search makes one decision for each marker")
    drafts.add(next.first, decision)
    add_terms(edit drafts, next, decision.is_among_definitions, text)
  }
}

fn add_terms(edit drafts: Drafts, run: Waiting, is_among_definitions: Bool, text: ProofOnly<[u8]>) {
  proved require run.is_in_order() and drafts.latest().end() == run.first.end()
  proved require run.is_in(text) and drafts.is_in(text)

  claim drafts.is_in(text) and drafts.extends(old drafts) and drafts.latest().end() == run.end()
  claim drafts.latest().after() == (old drafts).latest().after()

  for at, term in run.terms {
    invariant drafts.latest().end()
      == if at == 0 { run.first.end() } else { run.terms[at - 1].end() }

    drafts.add_term(term, is_among_definitions, text)
  }
}
