// Makes pieces, which are complete apart from their text, from what was decided about each marker.

import ./cues { Found }
import ./defined { Defined }
import ./repeats { Repeats }
import ./marker { Roles }
import ./origin { Choice, Origin }
import ./outline { Flaw, Placement }
import ./piece { Label, Piece, Problem, Warning }
import ./search { Decision, Grounds }

// Where a marker was found.
pub data Sighting { text: Text, term: Roles?, line: Size, offset: Size, found: ProofOnly<Found> }

pub spec fn Sighting.is_genuine(self) -> Bool {
  @found.is_genuine() and @text == @found.marker.token.text and @term == @found.marker.term
}

pub spec fn Sighting.end(self) -> Int { @offset + @found.indent.size + @text.size }

pub spec fn Sighting.is_in(self, text: [u8]) -> Bool {
  appears_at(text, @found.indent + @found.marker.token.text.bytes, @offset)
}

pub spec fn Sighting.choice(self, decision: Decision) -> Choice {
  Choice { found: @found, line: @line, offset: @offset, decision }
}

pub type Drafts {
  // The path of the latest clause.
  path: List<Ancestor> = [],
  repeats: Repeats = Repeats.new(),
  defined: Defined = Defined.new(),
  // The pieces that haven't been taken. The last one is still growing.
  pieces: List<Piece> = [preamble],
  // Labels such as (2A), whose pieces aren't known yet. They take no part in the search.
  unread: Deque<UnreadLabel> = Deque(),
  // One for each piece, including those that have been taken.
  origins: ProofOnly<[Origin]> = proof_only([origin.preamble()]),
}
  claim 1 <= @pieces.size <= @origins.size and origin.are_in_order(@origins)
  claim every at, piece in @pieces {
    @origins[@origins.size - @pieces.size + at].is_shown_by(piece)
  }
  claim is_path_of(@path, @origins[@origins.size - 1])

spec fn is_path_of(path: [Ancestor], latest: Origin) -> Bool {
  path.size == latest.path.size and every depth, choice in latest.path {
    choice.is_label(path[depth].label) and path[depth].is_forced == choice.decision.was_open()
  }
}

pub spec fn Drafts.all_origins(self) -> [Origin] { @origins }
pub spec fn Drafts.latest(self) -> Origin { origin.previous(@origins, @origins.size) }

pub spec fn Drafts.pending(self) -> [Piece] { @pieces }

pub spec fn Drafts.is_in(self, text: [u8]) -> Bool {
  every each in @origins { each.is_in(text, 0) }
}

// Whether it's an earlier state with more choices added, which only change the pending pieces.
pub spec fn Drafts.extends(self, earlier: Drafts) -> Bool {
  @taken_origins() == earlier.taken_origins() and @pieces[0].offset == earlier.pieces[0].offset
}

// Returns how many pieces have been taken.
pub spec fn Drafts.taken(self) -> Int { @origins.size - @pieces.size }

pub spec fn Drafts.taken_origins(self) -> [Origin] { @origins[..@taken()] }

// Whether the decision is a fair one about a marker that comes after all the others.
pub spec fn Drafts.can_add(self, sighting: Sighting, decision: Decision) -> Bool {
  sighting.is_genuine()
    and @latest().end() <= sighting.offset
    and search.is_fair_choice(@latest().after(), sighting.found.marker, decision.placement)
    and decision.is_flagged_truly(sighting.found.marker)
}

data Ancestor { label: Label, is_forced: Bool }
data UnreadLabel { label: Text, line: Size }

const preamble = Piece { text: "", line: 1, offset: 0, path: [], warnings: [], is_uncertain: false }

pub fn Drafts.new() -> Drafts {
  claim result.all_origins() == [origin.preamble()] and result.taken() == 0

  Drafts {}
}

// Returns the pieces whose ends are settled, and the offset at which the last of them ends.
pub fn Drafts.take_complete(edit self) -> (List<Piece>, Size) {
  claim @origins == old @origins and @pieces.size == 1
  claim result.0 + @pieces == old @pieces and result.1 == @latest().start()

  growing = @pieces.split_off(@pieces.size - 1)
  end = growing[0].offset
  (replace(edit @pieces, growing), end)
}

// Returns all the pieces that are left.
pub fn Drafts.finish(take self) -> List<Piece> { @pieces }

pub fn Drafts.add(edit self, sighting: Sighting, decision: Decision) {
  proved require @can_add(sighting, decision)

  claim @origins == origin.with_choice(old @origins, sighting.choice(decision))
  claim @extends(old self) and @latest().end() == sighting.end()
  claim @latest().after() == search.lists_after((old self).latest().after(), decision.placement)

  @warn_of_unread(sighting.line)
  match decision.placement {
    some(placement) => @start_clause(sighting, placement, decision)
    none => @keep_as_text(sighting, decision)
  }
}

// Adds a term that the search didn't need, because one like it came just before.
pub fn Drafts.add_term(
  edit self,
  sighting: Sighting,
  is_among_definitions: Bool,
  text: ProofOnly<[u8]>,
) {
  proved require sighting.is_genuine() and @latest().end() <= sighting.offset

  claim @extends(old self) and @latest().end() == sighting.end()
  claim @latest().after() == (old self).latest().after()
  claim if (old self).is_in(text) and sighting.is_in(text) { @is_in(text) }

  roles = sighting.term else panic("only terms skip the search")
  role = roles.role(is_among_definitions)
  placement: Placement? = if role is :definition { @sibling_place() } else { none }
  @add(sighting, Decision {
    placement,
    is_forced: false,
    is_plain_text: role is :plain_text,
    grounds: proof_only(Grounds { options: [placement], is_guess: false }),
  })
}

// Returns the place of a definition that comes straight after another.
fn Drafts.sibling_place(self) -> Placement {
  require @path.last()?.label.numbering is some(:term)

  outline.term_place(@path.size - 1)
}

pub fn Drafts.add_unread(edit self, label: Str, line: Size) {
  @unread.push_back(UnreadLabel { label, line })
}

// Warns about the unread labels up to a line. The markers before that have to be settled, so that
// the labels are in the growing piece.
pub fn Drafts.warn_of_unread(edit self, last_line: Size) {
  claim @origins == old @origins and @extends(old self)

  while @unread.first() is some(next) and next.line <= last_line {
    warning = Warning { line: next.line, label: next.label, problem: :read_as_text }
    @pieces[@pieces.size - 1].warnings.push(warning)
    _ = @unread.pop_front()
  }
}

fn Drafts.keep_as_text(edit self, sighting: Sighting, decision: Decision) {
  proved require @can_add(sighting, decision) and decision.placement is none

  @origins = proof_only(origin.with_choice(@origins, sighting.choice(decision)))
  edit growing = @pieces[@pieces.size - 1]
  if decision.is_forced { growing.is_uncertain = true }
  if decision.is_plain_text { return }

  growing.warnings.push(Warning {
    line: sighting.line,
    label: sighting.text,
    problem: :read_as_text,
  })
}

fn Drafts.start_clause(edit self, sighting: Sighting, placement: Placement, decision: Decision) {
  proved require @can_add(sighting, decision) and decision.placement == placement

  reading = placement.reading
  @defined.close_from(placement.depth)
  var repeat = @repeats.add(sighting.text, reading, placement.depth)
  if reading.is_term() {
    first = @defined.add(placement.depth, defined.name_of(sighting.text), sighting.line)
    repeat = first.map(line => Problem.already_defined(line))
  }

  var warnings = List<Warning>()
  if (placement.flaw.map(flaw => @problem(flaw)) else repeat) is some(problem) {
    warnings.push(Warning { line: sighting.line, label: sighting.text, problem })
  }

  label = Label {
    text: sighting.text,
    numbering: reading.style.numbering,
    numbers: if reading.is_term() { [] } else { reading.numbers() },
  }

  @path.truncate(placement.depth)
  @path.push(Ancestor { label, is_forced: decision.is_forced })

  @origins = proof_only(origin.with_choice(@origins, sighting.choice(decision)))

  // A contract that begins with a clause has no preamble.
  if sighting.offset == 0 { @pieces.clear() }
  @pieces.push(Piece {
    text: "",
    line: sighting.line,
    offset: sighting.offset,
    path: @path.map(ancestor => ancestor.label),
    warnings,
    is_uncertain: @path.any(ancestor => ancestor.is_forced),
  })
}

fn Drafts.problem(self, flaw: Flaw) -> Problem {
  previous = flaw.previous else return :starts_late
  match flaw.kind {
    :skipped => :skipped_after(@path[previous].label.text)
    :repeated => :repeated
    :went_back => :went_back_from(@path[previous].label.text)
  }
}
