// Says what unbroken numbering is, for the claims. None of this is built, and it calls none of the
// code that it judges.

import ./marker { Context, Marker }
import ./reading { Figure, Reading, term_reading, whole_number }

// What the labels so far leave for the next one to follow.
pub spec data Lists {
  // The latest label of each open list, outermost first, apart from those in a definition.
  open: [Reading],
  // The labels that the latest run of headings has closed, and whose lists may carry on. Annexes
  // may carry on at any later point.
  paused: [Reading],
  // The open definition's term, and then the latest label of each of its own lists.
  definition: [Reading],
  // The dotted labels at which an earlier definition in the same clause ended.
  carried: [Reading],
}

pub spec fn no_lists() -> Lists { Lists { open: [], paused: [], definition: [], carried: [] } }

pub spec fn Lists.path(self) -> [Reading] { @open + @definition }

// Whether the only term in the path is the one that begins the definition.
pub spec fn Lists.has_no_stray_term(self) -> Bool {
  (every level in @open { not is_term(level) }) and every at, level in @definition {
    if at == 0 { level == term_reading } else { not is_term(level) }
  }
}

// Returns the definition's lists, which start afresh.
pub spec fn Lists.own(self) -> Lists { Lists { ..no_lists(), open: @definition } }

pub spec fn Lists.after(self, depth: Int, reading: Reading, is_warned: Bool) -> Lists {
  if depth > @open.size {
    own = @definition[..min(depth - @open.size, @definition.size)]
    return Lists {
      ..self,
      definition: own + [as_level(reading, @definition.get(depth - @open.size), is_warned)],
    }
  }

  kept = max(depth, 0)
  if is_term(reading) {
    carried = dotted_list(@definition) else @carried
    return Lists { ..self, open: @open[..kept], definition: [reading], carried }
  }

  Lists {
    ..no_lists(),
    open: @open[..kept] + [as_level(reading, @open.get(kept), is_warned)],
    paused: if is_heading(reading) {
      with_closed(@paused, @open[kept..])
    } else {
      @paused.filter(is_annex)
    },
  }
}

// An inserted label takes over the count from the one that it replaces. Where that doesn't show a
// count, the list starts afresh if there's a warning, and otherwise carries on.
spec fn as_level(reading: Reading, replaced: Reading?, is_warned: Bool) -> Reading {
  if reading.letter == 0 { return reading }

  shown = if replaced is some(level) { count_for(reading, level) } else { none }
  count = shown else if is_warned { 0 } else { reading.number }
  drift = i32.of(reading.number - count) else return reading  // No numeral is that long.
  Reading { ..reading, drift }
}

// For 2.1A, both 2.4 and 2.4.1 show a count of 4.
spec fn count_for(reading: Reading, level: Reading) -> Int? {
  if level.style == reading.style and level.prefix == reading.prefix {
    return if is_other_named(level, reading) { none } else { count_at(level) }
  }

  if not is_dotted(level) or is_heading(reading) { return none }

  figure = try level.prefix.get(reading.prefix.size)
  if level.prefix[..reading.prefix.size] == reading.prefix { figure.number } else { none }
}

// Returns the latest number in the level's list that isn't an inserted one.
pub spec fn count_at(level: Reading) -> Int { level.number - level.drift }

pub spec fn has_label(level: Reading, reading: Reading) -> Bool {
  level == Reading { ..reading, drift: level.drift }
}

// Returns a definition's dotted labels, unless they're under a whole number of its own.
pub spec fn dotted_list(levels: [Reading]) -> [Reading]? {
  first = try levels.find_where(is_decimal)
  last = try levels.find_last_where(is_dotted)
  if is_dotted(levels[first]) and first <= last { levels[first..last + 1] } else { none }
}

// Numbers are all kept, and of the headings the latest of each style.
pub spec fn with_closed(paused: [Reading], closed: [Reading]) -> [Reading] {
  last = closed.last() else return paused
  earlier = with_closed(paused, closed[..closed.size - 1])
  if is_heading(last) {
    return earlier.filter(each => each.style != last.style) + [last]
  }

  if last.style.numbering is :digits { earlier + [last] } else { earlier }
}

// Whether a marker that's read in this way, at this depth, neither skips nor repeats a number.
pub spec fn Lists.is_unbroken_by(self, marker: Marker, depth: Int, reading: Reading) -> Bool {
  opaque

  if is_term(reading) { return true }

  carries_on = is_dotted(reading) and follows_decimals(@carried, figures_of(reading))
  if depth <= @open.size { return @fits(marker, depth, reading) or carries_on }

  // A definition's first dotted label may also be one that could start a list outside it.
  could_start = is_dotted(reading)
    and is_first(figure_of(reading))
    and any outside in 0..=@open.size { @fits(marker, outside, reading) }
  @own().fits(@as_seen_inside(marker), depth - @open.size, reading)
    or (not @definition.any(is_decimal) and (carries_on or could_start))
}

// A colon on a definition's own line announces its list.
pub spec fn Lists.as_seen_inside(self, marker: Marker) -> Marker {
  is_announced = marker.context.announcer is :clause
    or (marker.context.announcer is :definition and @definition.size == 1)
  context = Context {
    ..marker.context,
    announcer: if is_announced { :clause } else { :nobody },
    follows_divider: false,
  }

  Marker { ..marker, context }
}

// As (b) does after (a), in a definition or outside one.
pub spec fn Lists.goes_on_plainly(self, depth: Int, reading: Reading) -> Bool {
  if is_term(reading) { return false }
  if depth <= @open.size { return @is_next_plain_item(depth, reading) }
  @own().is_next_plain_item(depth - @open.size, reading)
}

// Whether the label is unbroken among the open lists, leaving aside any definition.
pub spec fn Lists.fits(self, marker: Marker, depth: Int, reading: Reading) -> Bool {
  opaque

  if is_dotted(reading) {
    return follows_decimals(@open, figures_of(reading)) or @is_first_decimal(depth, reading)
  }

  @is_next_item(depth, reading)
    or @is_first_item(marker, depth, reading)
    or (reading.style == whole_number and follows_decimals(@open, figures_of(reading)))
}

// As (c) is after (b), and Article II after Article I.
pub spec fn Lists.is_next_item(self, depth: Int, reading: Reading) -> Bool {
  0 <= depth < @open.size and comes_after(@open[depth], reading)
}

pub spec fn Lists.is_next_plain_item(self, depth: Int, reading: Reading) -> Bool {
  @is_next_item(depth, reading)
    and reading.prefix.is_empty()
    and reading.letter == 0
    and not is_heading(reading)
    and not is_dotted(reading)
}

spec fn comes_after(earlier: Reading, reading: Reading) -> Bool {
  reading.style == earlier.style and is_due_after(earlier, figure_of(reading))
}

// 3 follows 2, whichever inserted labels have come between them.
pub spec fn is_due_after(level: Reading, figure: Figure) -> Bool {
  if figure.letter == 0 { return figure.number == count_at(level) + 1 }
  is_next(figure_of(level), figure)
}

pub spec fn Lists.is_first_item(self, marker: Marker, depth: Int, reading: Reading) -> Bool {
  // Only a colon lets a list start while one like it is open.
  is_new = every level in @open {
    level.style != reading.style or is_other_named(level, reading)
  }

  is_announced = marker.context.announcer is :clause
  is_nested = is_announced and (depth == @open.size or marker.context.follows_divider)

  is_x = is_announced and reading.style.numbering is :lower_letters and reading.number == 24
  carries_on = any level in @paused { comes_after(level, reading) }
  (is_new or is_nested)
    and (is_first(figure_of(reading)) or is_x or is_named(reading) or carries_on)
}

// Schedule 4.2 is named after a clause, and isn't in a list with any other schedule.
spec fn is_named(reading: Reading) -> Bool { is_heading(reading) and reading.prefix.size > 0 }

spec fn is_other_named(level: Reading, reading: Reading) -> Bool {
  (is_named(level) or is_named(reading)) and level != reading
}

// With no decimal label open, 1.1 may come. So may 2.1 under Part 2, and under any heading, what
// could have come before it.
pub spec fn Lists.is_first_decimal(self, depth: Int, reading: Reading) -> Bool {
  figures = figures_of(reading)
  parent = @open.get(depth - 1)
  has_parents_number = parent is some(heading) and figure_of(heading) == figures[0]
  not @open.any(is_decimal)
    and (are_first(figures)
      or (has_parents_number and are_first(figures[1..]))
      or (parent is not none and follows_decimals(@paused, figures)))
}

// Whether the figures can come after the latest decimal label among the levels.
pub spec fn follows_decimals(levels: [Reading], figures: [Figure]) -> Bool {
  opaque

  first = levels.find_where(is_decimal) else return false
  latest = levels.find_last_where(is_dotted) else first

  last = figures.last() else return false
  inserted = levels[first..latest + 1].first_where(level => {
    level.letter > 0 and level.prefix == figures[..figures.size - 1]
  })

  if inserted is some(sibling) { return is_due_after(sibling, last) }

  // 3.1 can't follow 2.4 if there's an Article II or a 2., since that needs a successor too.
  leaves_article = levels.get(first - 1) is some(heading)
    and heading.style.form is :heading(:article | :section | :clause)
    and figure_of(heading) == figures_of(levels[first])[0]
    and figures.first() != figure_of(heading)

  not leaves_article and any at in 0..figures.size {
    steps_at(figures_of(levels[latest]), figures, at)
      and (at == figures.size - 1
        or every depth in first..=latest { levels[depth].prefix.size != at })
  }
}

// The figures before `at` stay, the one at it is the next or is new, and the rest start again.
pub spec fn steps_at(previous: [Figure], figures: [Figure], at: Int) -> Bool {
  0 <= at < figures.size
    and at <= previous.size
    and figures[..at] == previous[..at]
    and (if at < previous.size {
      is_next(previous[at], figures[at])
    } else {
      is_first(figures[at])
    })
    and are_first(figures[at + 1..])
}

// After 2 come 3 and 2A, and after 2A come 3 and 2B.
pub spec fn is_next(previous: Figure, figure: Figure) -> Bool {
  if figure.letter == 0 { return figure.number == previous.number + 1 }
  figure.number == previous.number and Int(figure.letter) == Int(previous.letter) + 1
}

// A list may start at 0 as well as at 1.
spec fn is_first(figure: Figure) -> Bool { figure.number <= 1 and figure.letter == 0 }

pub spec fn are_first(figures: [Figure]) -> Bool {
  every figure in figures { is_first(figure) }
}

pub spec fn figure_of(reading: Reading) -> Figure {
  Figure { number: reading.number, letter: reading.letter }
}

pub spec fn numbers_of(reading: Reading) -> [Int] {
  reading.prefix.map(figure => figure.number) + [reading.number]
}

pub spec fn figures_of(reading: Reading) -> [Figure] { reading.prefix + [figure_of(reading)] }
pub spec fn is_term(reading: Reading) -> Bool { reading.style.numbering is :term }
pub spec fn is_heading(reading: Reading) -> Bool { reading.style.form is :heading(_) }
pub spec fn is_dotted(reading: Reading) -> Bool { reading.style.form is :dotted }

spec fn is_annex(reading: Reading) -> Bool {
  reading.style.form is :heading(:annex | :appendix | :attachment)
}

pub spec fn is_decimal(reading: Reading) -> Bool {
  reading.style == whole_number or is_dotted(reading)
}
