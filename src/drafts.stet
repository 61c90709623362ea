// Makes pieces, which are complete apart from their text, from what was decided about each marker.

import ./headings { Headings }
import ./outline { Flaw, Placement }
import ./piece { Label, Piece, Problem, Warning }
import ./search { Decision }

// Where a marker was found.
pub data Sighting { text: Text, line: Size, offset: Size }

pub type Drafts {
  // The path of the latest clause.
  path: List<Ancestor> = [],
  headings: Headings = Headings.new(),
  // The pieces that haven't been taken. The last one is still growing.
  pieces: List<Piece> = [preamble],
}

data Ancestor { label: Label, is_forced: Bool }

const preamble = Piece { text: "", line: 1, offset: 0, path: [], warnings: [], is_uncertain: false }

pub fn Drafts.new() -> Drafts { Drafts {} }

// Returns the pieces whose ends are settled, and the offset at which the last of them ends.
pub fn Drafts.take_complete(edit self) -> (List<Piece>, Size) {
  growing = @pieces.split_off(@pieces.size - 1)
  end = growing[0].offset
  (replace(edit @pieces, growing), end)
}

// Returns all the pieces that are left.
pub fn Drafts.finish(take self) -> List<Piece> { @pieces }

pub fn Drafts.add(edit self, sighting: Sighting, decision: Decision) {
  match decision.placement {
    some(placement) => @start_clause(sighting, placement, decision.is_forced)
    none => @keep_as_text(sighting, decision)
  }
}

fn Drafts.keep_as_text(edit self, sighting: Sighting, decision: Decision) {
  edit growing = @pieces[@pieces.size - 1]
  if decision.is_forced { growing.is_uncertain = true }
  if decision.is_in_sentence { return }

  growing.warnings.push(Warning {
    line: sighting.line,
    label: sighting.text,
    problem: :read_as_text,
  })
}

fn Drafts.start_clause(edit self, sighting: Sighting, placement: Placement, is_forced: Bool) {
  reading = placement.reading
  repeat = @headings.add(sighting.text, reading, placement.depth)
  var warnings = List<Warning>()
  if (placement.flaw.map(flaw => @problem(flaw)) else repeat) is some(problem) {
    warnings.push(Warning { line: sighting.line, label: sighting.text, problem })
  }

  label = Label {
    text: sighting.text,
    numbering: reading.style.numbering,
    numbers: reading.numbers(),
  }

  @path.truncate(placement.depth)
  @path.push(Ancestor { label, is_forced })

  // A contract that begins with a clause has no preamble.
  if sighting.offset == 0 { @pieces.clear() }
  @pieces.push(Piece {
    text: "",
    line: sighting.line,
    offset: sighting.offset,
    path: @path.map(ancestor => ancestor.label),
    warnings,
    is_uncertain: @path.any(ancestor => ancestor.is_forced),
  })
}

fn Drafts.problem(self, flaw: Flaw) -> Problem {
  previous = flaw.previous else return :starts_late
  match flaw.kind {
    :skipped => :skipped_after(@path[previous].label.text)
    :repeated => :repeated
    :went_back => :went_back_from(@path[previous].label.text)
  }
}
