// Finds the lines that may only mention a clause, as "Clause 2 (Fees)." does. Sections, articles,
// chapters and parts count as clauses here. listed.stet then judges them by the label after them.
//
// A run is one or more lines that each start by naming a clause, with nothing but breaks between
// them. Its lines may be mentions if it follows a colon or ends in a full stop. It ends at the next
// line of any other text, which `Cues.read` reports, or at one that `can_be_in_run` keeps out.

import ./marker { Marker }
import ./outline { Outline, Placement }

// How the run that's open shows that its lines may be mentions.
pub type Run =
  // No run is open, or it has reached its full stop.
  | ended
  | after_colon
  // A later line is known to have the full stop, so the search for it needn't be repeated.
  | before_stop

// Returns the run that's open once it has had this line.
pub fn Run.after(self, line: Marker) -> Run {
  if @announces(line) { return :after_colon }
  if line.token.names_clause() and not line.context.ends_with_stop { :before_stop } else { :ended }
}

// Whether the line starts a run after a colon, or goes on with one.
fn Run.announces(self, line: Marker) -> Bool {
  line.context.announcer is not :nobody or (line.context.joins_run and self is :after_colon)
}

// Returns the run that a list's first line leaves open, before any later line has been read.
pub fn Run.at_start(before: Outline, line: Marker) -> Run {
  if before.mentions.run.announces(line) { :after_colon } else { :ended }
}

// Whether the next line may be a mention. Returns none if that depends on a line that hasn't come.
pub fn Run.takes(self, before: Outline, line: Marker, later: [Marker]) -> Bool? {
  if self is :before_stop { return true }

  is_announced = @announces(line)
  if not can_be_in_run(before, line, is_announced) { return false }
  if is_announced or line.context.ends_with_stop { return true }

  for next in later {
    if next.is_term() { continue }
    if not (next.context.joins_run and can_be_in_run(before, next, is_announced)) { return false }
    if next.context.ends_with_stop { return true }
  }

  none
}

// Whether the words alone put a line in a run or at its end. This is for after a guess, when the
// outline that `Run.takes` needs has been given up.
pub fn has_sign(line: Marker) -> Bool {
  line.context.joins_run or line.context.announcer is not :nobody or line.context.ends_with_stop
}

// The heading that's due is the label after a run. And among sections such as "Section 1.2 It is
// due.", a full stop is no sign of a mention, so one that's repeated is warned about as that.
fn can_be_in_run(before: Outline, line: Marker, is_announced: Bool) -> Bool {
  (is_announced or not before.mentions.has_section_like(line))
    and before.would_close_clause(line)
    and not (is_later_heading(before, line) and before.is_due(line))
}

// Inside Schedule 1, a later schedule is the next heading, unless it's in a list of schedules that
// began with an earlier one. The same goes for parts and the like.
pub fn is_later_heading(before: Outline, line: Marker) -> Bool {
  is_later = before.levels.any(open => line.token.readings.any(reading => {
    reading.style == open.style and reading.figures() > open.figures()
  }))

  if not is_later { return false }
  if not line.token.is_named_decimal() { return not line.context.follows_same_division }

  // A section may take just one line, so a list of them ends at its full stop.
  is_in_list =
    before.mentions.run is :after_colon and line.context.joins_run and not line.context.follows_stop
  before.mentions.has_section_like(line) and (not is_in_list or before.is_due(line))
}

// What an outline keeps in order to tell mentions from labels.
pub data Mentions {
  // The depth of the outermost open label such as "Section 1.1".
  section_depth: Size? = none,
  // The run that the latest marker was passed over in. An outline doesn't look ahead, so this is
  // never `before_stop`.
  run: Run = :ended,
}

// Whether it's a label such as "Section 1.2", and one like it is open.
fn Mentions.has_section_like(self, marker: Marker) -> Bool {
  @section_depth is not none and marker.token.is_named_decimal()
}

// Returns what an outline keeps once it has placed a marker, or with none, passed over it.
pub fn state_after(before: Outline, marker: Marker, placement: Placement?) -> Mentions {
  run: Run = if marker.is_term() {
    before.mentions.run
  } else if placement is none
      and before.mentions.run.announces(marker)
      and before.would_close_clause(marker) {
    :after_colon
  } else {
    :ended
  }

  Mentions { run, section_depth: before.mentions.section_depth_after(marker, placement) }
}

fn Mentions.section_depth_after(self, marker: Marker, placement: Placement?) -> Size? {
  found = placement else return @section_depth
  if @section_depth is some(open) and open < found.depth { return open }

  // A doubtful repeat changes nothing, so that this outline can merge with one that kept it as
  // text.
  is_section = if marker.standing is :doubtful and found.flaw?.kind is some(:repeated) {
    @section_depth == found.depth
  } else {
    marker.token.is_named_decimal()
  }

  if is_section { found.depth } else { none }
}
