// Tells the lines in a clause that only list exhibits, or mention other clauses, from the headings
// that look just like them. Schedules, annexes, appendices and attachments all count as exhibits
// here, and sections, articles, chapters and parts as clauses.

import ./marker { Marker }
import ./mention { Run, is_later_heading }
import ./outline { Outline, Placement }
import ./reading { Reading }

// What a list's first line names.
pub type Kind = exhibits | mentions

// Whether the marker names something that such a list could have. Mentions may include exhibits.
pub fn Kind.admits(self, marker: Marker) -> Bool {
  marker.token.names_exhibit() or (self is :mentions and marker.token.names_clause())
}

pub data Verdict {
  // Whether the marker is a line of such a list, and so stays in its clause.
  is_listed: Bool,
  awaits: Awaited = :nothing,
}

// What's still to come that could change a verdict.
pub type Awaited =
  | nothing
  // Only the next line, by joining the run of lines that name clauses.
  | line
  | label

// Judges a marker by the outline before it, and the markers that have come after it so far.
pub fn verdict(before: Outline, line: Marker, later: [Marker]) -> Verdict {
  claim if result.is_listed { line.token.names_exhibit() or line.token.names_clause() }

  kind = kind_of(line) else return Verdict { is_listed: false }
  starts_list: Bool? = match kind {
    :exhibits => before.levels.any(level => not level.is_exhibit()) or before.definition.size > 1
    :mentions => before.mentions.run.takes(before, line, later)
  }

  if starts_list == false or is_later_heading(before, line) { return Verdict { is_listed: false } }
  if starts_list is none { return Verdict { is_listed: false, awaits: :line } }

  var list = Listing { kind, under: before, run: Run.at_start(before, line) }
  begin_at(edit list.under, line)
  by_next_label(list, before, later)
}

fn kind_of(line: Marker) -> Kind? {
  if line.token.names_exhibit() {
    :exhibits
  } else if line.token.names_clause() {
    :mentions
  } else {
    none
  }
}

// A list that's being followed from its first line to the label after it.
type Listing {
  kind: Kind,
  // The outline that its lines would begin if they were headings.
  under: Outline,
  run: Run,
  // Whether a marker was left out of it that the next line could still bring in.
  awaits: Awaited = :nothing,
}

// A list is text if the first label after it carries on the numbering from before it.
fn by_next_label(take list: Listing, before: Outline, later: [Marker]) -> Verdict {
  for at, marker in later {
    if marker.is_term() or before.is_plain_text(marker) { continue }

    if list.has(before, marker, later[at + 1..]) {
      list.add(marker)
    } else if list.settle_at(before, marker, later[at + 1..]) is some(settled) {
      return settled
    }
  }

  Verdict { is_listed: false, awaits: :label }
}

// Whether the next marker is another line of the list, as far as the later ones show.
fn Listing.has(edit self, before: Outline, marker: Marker, later: [Marker]) -> Bool {
  if marker.token.names_exhibit() { return true }
  if @kind is :exhibits { return false }

  is_mention = @run.takes(before, marker, later)
  if is_mention is none { @awaits = :line }
  is_mention == true
}

fn Listing.add(edit self, line: Marker) {
  if @kind is :mentions { @run = @run.after(line) }
  begin_at(edit @under, line)
}

// Takes a marker that's outside the list, and returns the verdict unless it may be text itself.
fn Listing.settle_at(edit self, before: Outline, marker: Marker, later: [Marker]) -> Verdict? {
  resumes = before.is_due(marker) or before.without_definition().is_due(marker)
  inside = @place_under(marker, resumes)
  is_announced = marker.context.announcer is :clause
  is_label = match marker.standing {
    :clear => true
    :likely => resumes or inside is not none
    // One alone doesn't start a list, unless it was announced.
    :doubtful => inside is some(place) and (resumes or is_announced or not place.starts_list)
  }

  if is_label {
    return Verdict { is_listed: resumes and inside is none, awaits: @awaits }
  }

  if resumes {
    next = later.first_where(each => not each.is_term())
      else return Verdict { is_listed: true, awaits: :label }
    if @kind.admits(next) or not refutes(next, marker, before, @under) {
      return Verdict { is_listed: true, awaits: @awaits }
    }
  }

  @run = :ended
  @under.apply(marker, inside)
  none
}

// Returns the place that a marker would have, with no break, if the list's lines were headings.
fn Listing.place_under(self, marker: Marker, resumes: Bool) -> Placement? {
  place = try @under.unbroken_place(marker)

  // Part 2 starts no list after a mention of the open Part 1.
  is_next_heading =
    resumes and marker.token.readings[0].division() is not none and not place.starts_list
  if @kind is :mentions and is_next_heading { none } else { place }
}

// Makes `under` the outline that the line would begin as a label.
fn begin_at(edit under: Outline, line: Marker) {
  if not line.token.is_named_decimal() {
    under = Outline { levels: line.token.readings.filter(numbers_clauses) }
  } else if under.due_place(line) is some(place) {
    under.apply(line, place)
  } else {
    under = Outline {}
  }
}

// Schedule 2 and Article II may start at 2.1, but that B is the second letter says nothing about
// the clauses of Exhibit B.
fn numbers_clauses(heading: Reading) -> Bool {
  match heading.style.numbering {
    :digits => true
    :upper_roman | :words => not heading.is_exhibit()
    else => false
  }
}

// Whether `next` fits under the heading, and not after `doubtful`, as in "Schedule 1", "3 High
// Street", "1. Plan".
fn refutes(next: Marker, doubtful: Marker, before: Outline, under: Outline) -> Bool {
  var resumed = copy before
  resumed.apply(doubtful, before.due_place(doubtful))
  next.standing is not :doubtful
    and under.unbroken_place(next) is not none
    and resumed.unbroken_place(next) is none
}
