// Turns a contract's lines into pieces, which are complete apart from their text.

import ./cues { Cues, Found }
import ./drafts { Drafts, Sighting }
import ./lines { Line }
import ./marker { Marker }
import ./piece { Piece }
import ./search { Decision, Search }
import ./unbroken { Lists }

pub type Clauses {
  cues: Cues = Cues.new(),
  search: Search,
  // The markers that the search hasn't settled yet.
  sightings: Deque<Sighting> = Deque(),
  drafts: Drafts = Drafts.new(),
}
  claim @search.lists() == @drafts.latest().after()
  claim @search.queue() == markers_of(@sightings.items())
  claim are_after(@drafts.latest().end(), @sightings.items())

spec fn markers_of(sightings: [Sighting]) -> [Marker] {
  sightings.map(sighting => sighting.found.marker)
}

// Returns where the sightings end, or `start` if there are none.
spec fn end_of(start: Int, sightings: [Sighting]) -> Int {
  if sightings.last() is some(last) { last.end() } else { start }
}

spec fn are_after(start: Int, sightings: [Sighting]) -> Bool {
  every at, sighting in sightings {
    sighting.is_genuine()
      and (if at == 0 { start } else { sightings[at - 1].end() }) <= sighting.offset
  }
}

// Returns where the latest marker ends.
pub spec fn Clauses.end(self) -> Int { end_of(@drafts.latest().end(), @sightings.items()) }

pub fn Clauses.new(lookahead: Size, max_outlines: Size) -> Clauses {
  claim result.end() == 0

  Clauses { search: Search.new(lookahead, max_outlines) }
}

pub fn Clauses.add(edit self, line: Line) {
  proved require @end() <= line.offset

  claim @end() <= line.end()

  markers = @cues.read(line.text)
  for at, found in markers {
    invariant @end() <= line.offset + if at == 0 { 0 } else { markers[at - 1].end() }

    @add_marker(found, line)
  }
}

fn Clauses.add_marker(edit self, found: Found, line: Line) {
  proved require found.is_in(line.text.bytes) and @end() <= line.offset + found.column

  claim @end() == line.offset + found.end()

  offset = line.offset + found.column
  @sightings.push_back(Sighting {
    text: found.marker.text,
    line: line.number,
    offset,
    found: proof_only(found),
  })

  decisions = @search.add(found.marker)
  settle(edit @drafts, edit @sightings, decisions, proof_only(@search.lists()))
}

// Returns the pieces whose ends are settled, and the offset at which the last of them ends.
pub fn Clauses.take_complete(edit self) -> (List<Piece>, Size) { @drafts.take_complete() }

// Returns all the pieces that are left.
pub fn Clauses.finish(take self) -> List<Piece> {
  decisions = @search.finish()
  settle(edit @drafts, edit @sightings, decisions, proof_only(@search.lists()))
  @drafts.finish()
}

fn settle(
  edit drafts: Drafts,
  edit sightings: Deque<Sighting>,
  decisions: [Decision],
  after: ProofOnly<Lists>,
) {
  spec all = old sightings.items()

  proved require decisions.size <= sightings.size
    and are_after(drafts.latest().end(), sightings.items())
  proved require search.decide(
    drafts.latest().after(),
    markers_of(sightings.items()),
    decisions,
    after,
  )
  proved require every at, decision in decisions {
    decision.is_flagged_truly(sightings.items()[at].found.marker)
  }

  claim sightings.items() == all[decisions.size..] and drafts.latest().after() == after
  claim drafts.latest().end() == end_of((old drafts).latest().end(), all[..decisions.size])

  for at, decision in decisions {
    invariant sightings.items() == all[at..]
    invariant drafts.latest().end() == end_of((old drafts).latest().end(), all[..at])
    invariant search.decide(drafts.latest().after(), markers_of(all)[at..], decisions[at..], after)

    sighting = sightings.pop_front() else panic("the search makes one decision for each marker")
    drafts.add(sighting, decision)
  }
}
