// Tells the lines in a clause that only list exhibits, or mention other clauses, from the headings
// that look just like them. Schedules, annexes, appendices and attachments all count as exhibits
// here, and sections, articles, chapters and parts as clauses.

import ./marker { Marker }
import ./outline { Outline }

// What a list's first line names.
pub type Kind = exhibits | mentions

// Whether the marker names something that such a list could have. Mentions may include exhibits.
pub fn Kind.admits(self, marker: Marker) -> Bool {
  marker.names_exhibit() or (self is :mentions and marker.names_clause())
}

pub data Verdict {
  // Whether the marker is a line of such a list, and so stays in its clause.
  is_listed: Bool,
  awaits: Awaited = :nothing,
}

// What's still to come that could change a verdict.
pub type Awaited =
  | nothing
  // Only the next line, by joining the run of lines that name clauses.
  | line
  | label

// Judges a marker by the outline before it, and the markers that have come after it so far.
pub fn verdict(before: Outline, line: Marker, later: [Marker]) -> Verdict {
  claim if result.is_listed { line.names_exhibit() or line.names_clause() }

  is_announced = line.is_in_announced_run(before.is_in_announced_run)
  could_be_listed = if line.names_exhibit() {
    before.levels.any(level => not level.is_exhibit()) or before.definition.size > 1
  } else {
    can_be_in_run(before, line, is_announced)
  }

  if not could_be_listed or is_later_heading(before, line) { return Verdict { is_listed: false } }
  if line.names_exhibit() { return by_next_label(before, line, later) }

  match is_mention(before, line, later, is_announced) {
    some(true) => by_next_label(before, line, later)
    some(false) => Verdict { is_listed: false }
    none => Verdict { is_listed: false, awaits: :line }
  }
}

// Whether the line is in a run that follows a colon or ends in a full stop. Returns none if that
// depends on the next line.
fn is_mention(before: Outline, line: Marker, later: [Marker], is_announced: Bool) -> Bool? {
  if not can_be_in_run(before, line, is_announced) { return false }
  if is_announced or line.ends_with_stop { return true }

  for next in later {
    if next.is_term() { continue }
    if not (next.joins_run and can_be_in_run(before, next, is_announced)) { return false }
    if next.ends_with_stop { return true }
  }

  none
}

// The heading that's due is the label after a run. And among sections such as "Section 1.2 It is
// due.", a full stop is no sign of a mention, so one that's repeated is warned about as that.
fn can_be_in_run(before: Outline, line: Marker, is_announced: Bool) -> Bool {
  (is_announced or not before.has_section_like(line))
    and before.would_close_clause(line)
    and not (is_later_heading(before, line) and before.is_due(line))
}

// The line is listed if the first label after its list carries on the numbering from before it.
fn by_next_label(before: Outline, line: Marker, later: [Marker]) -> Verdict {
  has_mentions = line.names_clause()
  var under = as_label(line, before), awaits = Awaited.nothing
  var is_announced = line.is_in_announced_run(before.is_in_announced_run), is_before_stop = false
  for at, marker in later {
    if marker.is_term() or before.is_plain_text(marker) { continue }

    is_announced = marker.is_in_announced_run(is_announced)
    is_in_list: Bool? = if has_mentions and not marker.names_exhibit() {
      if is_before_stop { true } else { is_mention(before, marker, later[at + 1..], is_announced) }
    } else {
      marker.names_exhibit()
    }

    if is_in_list is some(true) {
      // The search for a run's full stop isn't repeated for each of its lines.
      is_before_stop = marker.names_clause() and not is_announced and not marker.ends_with_stop
      under = as_label(marker, under)
      continue
    }

    if is_in_list is none { awaits = :line }
    is_announced = false

    resumes = before.is_due(marker) or before.without_definition().is_due(marker)
    var inside = under.unbroken_place(marker)

    // Part 2 starts no list after a mention of the open Part 1.
    is_heading = marker.readings[0].division() is not none
    if has_mentions and resumes and is_heading and inside?.starts_list == false { inside = none }

    is_label = match marker.standing {
      :clear => true
      :likely => resumes or inside is not none
      // One alone doesn't start a list, unless it was announced.
      :doubtful =>
        inside is some(place) and (resumes or marker.is_announced or not place.starts_list)
    }

    if is_label {
      return Verdict { is_listed: resumes and inside is none, awaits }
    }

    if resumes {
      next = later[at + 1..].first_where(each => not each.is_term())
        else return Verdict { is_listed: true, awaits: :label }
      may_be_listed = next.names_exhibit() or (has_mentions and next.names_clause())
      if may_be_listed or not refutes(next, marker, before, under) {
        return Verdict { is_listed: true, awaits }
      }
    }

    under.apply(marker, inside)
  }

  Verdict { is_listed: false, awaits: :label }
}

// Inside Schedule 1, a later schedule is the next heading, unless it's in a list of schedules that
// began with an earlier one.
fn is_later_heading(before: Outline, line: Marker) -> Bool {
  is_later = before.levels.any(open => line.readings.any(reading => {
    reading.style == open.style and reading.figures() > open.figures()
  }))

  if not line.is_named_decimal() { return is_later and not line.follows_same_division }

  // A section may take just one line, so a list of them ends at its full stop.
  is_in_list = before.is_in_announced_run and line.joins_run and not line.follows_stop
  is_later and before.has_section_like(line) and (not is_in_list or before.is_due(line))
}

// Returns the outline that the line would begin as a label. Schedule 2 and Article II may start at
// 2.1, but that B is the second letter says nothing about the clauses of Exhibit B.
fn as_label(line: Marker, take before: Outline) -> Outline {
  if line.is_named_decimal() {
    place = before.due_place(line) else return Outline {}
    before.apply(line, place)
    return before
  }

  Outline {
    levels: line.readings.filter(reading => match reading.style.numbering {
      :digits => true
      :upper_roman | :words => not reading.is_exhibit()
      else => false
    }),
  }
}

// Whether `next` fits under the heading, and not after `doubtful`, as in "Schedule 1", "3 High
// Street", "1. Plan".
fn refutes(next: Marker, doubtful: Marker, before: Outline, under: Outline) -> Bool {
  var resumed = copy before
  resumed.apply(doubtful, before.due_place(doubtful))
  next.standing is not :doubtful
    and under.unbroken_place(next) is not none
    and resumed.unbroken_place(next) is none
}
