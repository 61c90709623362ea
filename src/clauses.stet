// Turns a contract's lines into pieces, which are complete apart from their text.

import ./cues { Cues }
import ./drafts { Drafts, Sighting }
import ./lines { Line }
import ./piece { Piece }
import ./search { Decision, Search }

pub type Clauses {
  cues: Cues = Cues.new(),
  search: Search,
  // The markers that the search hasn't settled yet.
  sightings: Deque<Sighting> = Deque(),
  drafts: Drafts = Drafts.new(),
}

pub fn Clauses.new(take search: Search) -> Clauses { Clauses { search } }

pub fn Clauses.add(edit self, line: Line) {
  for found in @cues.read(line.text) {
    offset = line.offset + found.column
    @sightings.push_back(Sighting { text: found.marker.text, line: line.number, offset })
    settle(edit @drafts, edit @sightings, @search.add(found.marker))
  }
}

// Returns the pieces whose ends are settled, and the offset at which the last of them ends.
pub fn Clauses.take_complete(edit self) -> (List<Piece>, Size) { @drafts.take_complete() }

// Returns all the pieces that are left.
pub fn Clauses.finish(take self) -> List<Piece> {
  settle(edit @drafts, edit @sightings, @search.finish())
  @drafts.finish()
}

fn settle(edit drafts: Drafts, edit sightings: Deque<Sighting>, decisions: [Decision]) {
  for decision in decisions {
    sighting = sightings.pop_front() else panic("the search makes one decision for each marker")
    drafts.add(sighting, decision)
  }
}
