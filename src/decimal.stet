// Decimal numbering, such as 2., 2.1 and 2.1.3, where a label's own numbers name its parents.

part of outline

// Returns the one place for a dotted label. A whole number has one here too, if it follows dotted
// labels that had no whole number above them.
fn Outline.as_decimal(self, reading: Reading) -> Placement? {
  claim if result is some(placement) { placement.reading == reading }
  claim if result is some(placement) {
    placement.depth <= @levels.size
      and (placement.flaw is not none or placement.distance <= 0)
      and not @lists().is_next_plain_item(placement.depth, reading)
      and (is_dotted(reading) or reading.style == whole_number)
  }

  claim if result is some(placement) and placement.flaw is none {
    unbroken.follows_decimals(@levels, unbroken.figures_of(reading))
      or (is_dotted(reading) and @lists().is_first_decimal(placement.depth, reading))
  }

  if not is_dotted(reading) and reading.style != whole_number { return none }

  (start, end) = decimal_levels(@levels) else {
    return if is_dotted(reading) { @as_first_decimal(reading) } else { none }
  }

  if not is_dotted(reading) and @levels[start].style == whole_number { return none }

  figures = reading.figures()
  (kind, distance) = step_from(@levels, start, end, figures)
  Placement {
    depth: start + @levels[start..end].count(level => is_parent(level.figures(), figures)),
    reading,
    flaw: kind.map(found => Flaw { kind: found, previous: end - 1 }),
    distance,
    starts_list: false,
  }
}

// Whether the marker names a clause or the like, and as a label would close a clause that's
// numbered like 3. or 1.1. "Section 3.1" wouldn't close clause 3.
pub fn Outline.would_close_clause(self, marker: Marker) -> Bool {
  claim if result { marker.token.names_clause() }

  if not marker.token.names_clause() { return false }

  (_, end) = decimal_levels(@levels) else return false
  not (@as_decimal(marker.token.readings[0]) is some(place) and place.depth == end)
}

// The first dotted label under Article II may be 2.1 as well as 1.1.
fn Outline.as_first_decimal(self, reading: Reading) -> Placement {
  proved require decimal_levels(@levels) is none

  claim result.reading == reading and result.depth <= @levels.size
  claim if result.flaw is none {
    @lists().is_first_decimal(result.depth, reading) and result.distance <= 0
  }

  figures = reading.figures()
  depth = @depth_under_headings()
  if @passed_number == figures[0] { return first_item(depth, reading, 1) }
  if depth == 0 { return first_item(depth, reading, figures.sum(past_first)) }

  heading = @levels[depth - 1]
  if @carries_on_under(heading, figures) { return first_item(depth, reading, 0) }

  counted = if figures[0] == heading.figure() { figures[1..] } else { figures[..] }
  first_item(depth, reading, counted.sum(past_first))
}

// 1.3 may follow 1.2 under Part B, but under Article II it's a mistake. A label that would have
// been a break without the heading, as 3.1 is after 2. and 2.4, is still one.
fn Outline.carries_on_under(self, heading: Reading, figures: [Figure]) -> Bool {
  division = heading.division() else return false
  if division.numbers_its_clauses() or not @paused.any(is_dotted) { return false }

  (start, end) = decimal_levels(@paused) else return false
  step_from(@paused, start, end, figures).0 is none
}

// Compares the figures with the decimal labels among the levels, which are from `start` to `end`.
fn step_from(levels: [Reading], start: Size, end: Size, figures: [Figure]) -> (Break?, Int) {
  proved require decimal_levels(levels) == (start, end)

  claim if result.0 is none { unbroken.follows_decimals(levels, figures) and result.1 == 0 }

  // 2.4 follows 2.3 even if 2.1A has come between them.
  last = figures.size - 1
  inserted =
    levels[start..end].first_where(level => level.is_inserted() and level.prefix == figures[..last])
  if inserted is some(sibling) { return step_after(sibling, figures[last]) }

  open = levels[start..end].map(level => level.figures())
  decimal_step(open, figures, leaves_article(levels, start, figures))
}

fn Outline.depth_under_headings(self) -> Size {
  if @levels.find_last_where(heads_division) is some(heading) { heading + 1 } else { 0 }
}

// Whether the decimal labels from `start` on have their article's number, and these figures don't.
fn leaves_article(levels: [Reading], start: Size, figures: [Figure]) -> Bool {
  heading = levels.get(start - 1) else return false
  heading.division() is some(division)
    and division.numbers_its_clauses()
    and heading.figure() == levels[start].figures()[0]
    and heading.figure() != figures[0]
}

// Returns the range of levels that have the open decimal labels. They're always next to each other.
fn decimal_levels(levels: [Reading]) -> (Size, Size)? {
  start = try levels.find_where(level => level.style == whole_number or is_dotted(level))
  (start, (levels.find_last_where(is_dotted) else start) + 1)
}

fn is_dotted(level: Reading) -> Bool { level.style.form is :dotted }

fn is_parent(parent: [Figure], figures: [Figure]) -> Bool {
  parent.size < figures.size and figures[..parent.size] == parent
}

// Returns how the figures break from the open labels' figures, if they do, and by how much. They're
// unbroken if one of them is the next, and those after it start again.
fn decimal_step(
  open: [List<Figure>],
  figures: [Figure],
  is_outside_article: Bool,
) -> (Break?, Int) {
  claim if result.0 is none {
    result.1 == 0 and not is_outside_article and any at in 0..figures.size {
      unbroken.steps_at(open[open.size - 1], figures, at)
        and (at == figures.size - 1 or every earlier in open { earlier.size != at + 1 })
    }
  }

  if open.any(earlier => earlier == figures) { return (:repeated, 1) }

  previous = open[open.size - 1]
  var at = 0
  while at < figures.size and previous.get(at) == figures[at] { at += 1 }
  if at == figures.size { return (:went_back, 1) }

  jump = if at < previous.size {
    past_due(previous[at], figures[at])
  } else {
    past_first(figures[at])
  }

  distance = jump.abs() + figures[at + 1..].sum(past_first)
  if jump < 0 { return (:went_back, distance) }
  if distance > 0 { return (:skipped, distance) }

  // 3.1 may follow 2.4 directly, unless there was a 2. or an Article II that needed a successor.
  lacks_parent = at + 1 < figures.size and open.any(earlier => earlier.size == at + 1)
  if lacks_parent or is_outside_article { (:skipped, 1) } else { (none, 0) }
}
