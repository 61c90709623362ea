// Tells a list of exhibits inside a clause from the headings of the exhibits themselves. Schedules,
// annexes, appendices and attachments all count as exhibits here.

import ./marker { Marker }
import ./outline { Outline }

pub data Verdict {
  // Whether the marker is a line of such a list, and so stays in its clause.
  is_listed: Bool,
  // If this is false, a marker that's still to come could change the answer.
  is_final: Bool = true,
}

// Judges a marker by the outline before it, and the markers that have come after it so far.
pub fn verdict(before: Outline, line: Marker, later: [Marker]) -> Verdict {
  claim if result.is_listed { line.names_exhibit() }

  could_be_listed = line.names_exhibit()
    and (before.levels.any(level => not level.is_exhibit()) or before.definition.size > 1)
    and not continues_run(before, line)
  if not could_be_listed { return Verdict { is_listed: false } }

  var under = under_heading(line)
  for at, marker in later {
    if marker.is_term() or before.is_plain_text(marker) { continue }
    if marker.names_exhibit() {
      under = under_heading(marker)
      continue
    }

    resumes = before.is_due(marker) or before.without_definition().is_due(marker)
    inside = under.unbroken_place(marker)
    is_label = match marker.standing {
      :clear => true
      :likely => resumes or inside is not none
      // One alone doesn't start a list, unless it was announced.
      :doubtful =>
        inside is some(place) and (resumes or marker.is_announced or not place.starts_list)
    }

    if is_label { return Verdict { is_listed: resumes and inside is none } }

    if resumes {
      next = later[at + 1..].first_where(each => not each.is_term())
        else return Verdict { is_listed: true, is_final: false }
      if not refutes(next, marker, before, under) { return Verdict { is_listed: true } }
    }

    under.apply(marker, inside)
  }

  Verdict { is_listed: false, is_final: false }
}

// Inside Schedule 1, a later schedule is the next heading, unless it's in a list of schedules that
// began with an earlier one.
fn continues_run(before: Outline, line: Marker) -> Bool {
  not line.follows_same_division and before.levels.any(open => line.readings.any(reading => {
    reading.style == open.style and reading.figures() > open.figures()
  }))
}

// Returns the outline that a heading would begin. Schedule 2 may start at 2.1, but that B is the
// second letter says nothing about the clauses of Exhibit B.
fn under_heading(line: Marker) -> Outline {
  Outline { levels: line.readings.filter(reading => reading.style.numbering is :digits) }
}

// Whether `next` fits under the heading, and not after `doubtful`, as in "Schedule 1", "3 High
// Street", "1. Plan".
fn refutes(next: Marker, doubtful: Marker, before: Outline, under: Outline) -> Bool {
  var resumed = copy before
  resumed.apply(doubtful, before.due_place(doubtful))
  next.standing is not :doubtful
    and not next.names_exhibit()
    and under.unbroken_place(next) is not none
    and resumed.unbroken_place(next) is none
}
