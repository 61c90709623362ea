// The lists that are open at one point in a contract, and the places where the next label could go.

part decimal, definition

import ./cues { first_year }
import ./marker { Context, Marker, Proviso, Role, Roles }
import ./mention { Mentions }
import ./numeral { alphabet_size }
import ./reading {
  Division, Figure, Reading, heads_division, letter_x, lettered, term_reading, whole_number,
}
import ./unbroken { Lists }

pub data Outline {
  // The latest label of each open list, outermost first, apart from those in a definition.
  levels: List<Reading> = [],
  // The term of the definition that's open under those, and then the latest label of each of its
  // own lists.
  definition: List<Reading> = [],
  // The dotted labels that were open when the clause's latest definition with any ended.
  carried: List<Reading> = [],
  // The latest label of each list that a heading has just closed, and that may carry on under it.
  // Annexes stay for good, since the next schedule's come after its own clauses.
  paused: List<Reading> = [],
  // A whole number that has just been passed over as text. If its subclauses follow, that was
  // wrong.
  passed_number: Figure? = none,
  // The depth of the outermost open clause of definitions.
  definitions_depth: Size? = none,
  // Whether the outermost list under the headings is A., B., and began after a line such as
  // "RECITALS".
  has_lettered_opening: Bool = false,
  mentions: Mentions = Mentions {},
}

// A way in which the numbering breaks.
pub type Break = skipped | repeated | went_back

pub data Flaw {
  kind: Break,
  // The level whose label this one fails to follow, or none if a list starts late.
  previous: Size?,
}

// One place where a label could go.
pub data Placement {
  // How many open lists stay above the label. A definition counts as one.
  depth: Size,
  reading: Reading,
  flaw: Flaw?,
  // How many numbers the label is from the one that was due.
  distance: Int,
  starts_list: Bool,
}

// Whether the label is the next number of an open list.
pub fn Placement.is_due(self) -> Bool { @flaw is none and not @starts_list }

pub spec fn Outline.lists(self) -> Lists {
  Lists { open: @levels, paused: @paused, definition: @definition, carried: @carried }
}

// What has to be true of any place that's considered for a marker.
pub spec fn is_fair(lists: Lists, marker: Marker, placement: Placement) -> Bool {
  opaque

  depth = placement.depth
  reading = placement.reading

  // It keeps its own number, and has a flaw if that breaks the numbering.
  marker.token.readings.has(reading)
    and depth <= lists.path().size
    and (placement.flaw is not none or placement.distance <= 0)
    and (placement.flaw is not none or lists.is_unbroken_by(marker, depth, reading))
    and (placement.flaw is none or not lists.goes_on_plainly(depth, reading))
    // Rule 8: a term is never inside a definition.
    and (not unbroken.is_term(reading) or (reading == term_reading and depth <= lists.open.size))
}

// The same, for a label that's placed among the open lists and not in a definition.
spec fn is_fair_level(lists: Lists, marker: Marker, placement: Placement) -> Bool {
  opaque

  depth = placement.depth
  reading = placement.reading
  marker.token.readings.has(reading)
    and depth <= lists.open.size
    and (placement.flaw is not none or placement.distance <= 0)
    and (placement.flaw is not none or lists.fits(marker, depth, reading))
    and (placement.flaw is none or not lists.is_next_plain_item(depth, reading))
}

// Returns the places where a marker could go. If nothing else decides, the earlier one is better.
pub fn Outline.placements(self, marker: Marker) -> List<Placement> {
  require if marker.is_term() {
    marker.token.readings == [term_reading]
  } else {
    has_no_term(marker)
  }

  // No place gives the label a number that it doesn't have.
  claim every placement in result { marker.token.readings.has(placement.reading) }
  claim every placement in result { is_fair(@lists(), marker, placement) }

  if marker.term is some(roles) {
    return if @role(roles) is :definition { [@as_term(marker)] } else { [] }
  }

  around = @places_among_levels(marker)
  if @definition.is_empty() or marker.token.has_word() {
    around
  } else {
    @places_in_definition(marker, around)
  }
}

fn has_no_term(marker: Marker) -> Bool {
  marker.token.readings.all(reading => not reading.is_term())
}

fn Outline.places_among_levels(self, marker: Marker) -> List<Placement> {
  claim every placement in result { is_fair_level(@lists(), marker, placement) }

  var found = List<Placement>()
  for reading in marker.token.readings {
    invariant every placement in found { is_fair_level(@lists(), marker, placement) }

    if @as_decimal(reading) is some(placement) { found.push(placement) }
    if is_dotted(reading) { continue }

    for depth, level in @levels {
      if is_same_list(level, reading) { found.push(as_next_item(level, depth, reading)) }
    }

    if @as_new_list(reading, marker) is some(placement) { found.push(placement) }
  }

  found.sort_by(placement => -placement.depth)
  if @as_first_clause(marker) is some(placement) { found.insert(0, placement) }
  found
}

// Returns a place for the marker that makes no break in the numbering, if it has one.
pub fn Outline.unbroken_place(self, marker: Marker) -> Placement? {
  copy try @placements(marker).first_where(place => place.flaw is none)
}

// Returns the marker's place as the next number of an open list, if it is one.
pub fn Outline.due_place(self, marker: Marker) -> Placement? {
  copy try @placements(marker).first_where(place => place.is_due())
}

pub fn Outline.is_due(self, marker: Marker) -> Bool { @due_place(marker) is not none }

// Whether the marker could only be a label in a list that isn't open, or a term in a clause of
// definitions.
pub fn Outline.is_plain_text(self, marker: Marker) -> Bool {
  if marker.term is some(roles) { return @role(roles) is :plain_text }

  marker.proviso is some(proviso)
    and not meets(@levels, proviso)
    and not meets(@definition, proviso)
}

// Whether one of the levels is at a label that the proviso asks for.
fn meets(levels: [Reading], proviso: Proviso) -> Bool {
  wanted = proviso.open_at
  levels.any(level => wanted.has(level) or (level.is_inserted() and wanted.has(level.counted())))
}

fn Outline.place(edit self, placement: Placement) {
  require placement.depth <= @levels.size + @definition.size

  // The label keeps its own number, even where another was due.
  claim @lists().path().last() is some(level)
    and unbroken.has_label(level, placement.reading)
    and @lists().path() == (old @lists()).path()[..placement.depth] + [level]
  claim @lists()
    == (old @lists()).after(placement.depth, placement.reading, placement.flaw is not none)

  if placement.depth > @levels.size { return @place_in_definition(placement) }
  if placement.reading.is_term() { return @start_definition(placement) }

  if placement.reading.division() is none {
    @paused.retain(level => level.is_annex())
  } else {
    closed = @levels[placement.depth..]
    for at, level in closed {
      invariant @paused == unbroken.with_closed(old @paused, closed[..at])

      pause(edit @paused, level)
    }
  }

  @passed_number = none
  @definition.clear()
  @carried.clear()
  put_level(edit @levels, placement.depth, placement)
}

// Makes a label the latest at its depth. An inserted one leaves the count where it was.
fn put_level(edit levels: List<Reading>, depth: Size, placement: Placement) {
  var level = copy placement.reading
  if level.is_inserted() {
    // With no sibling, it either starts a list late or carries on one that was closed.
    count = count_in(levels[depth..], level)
      else if placement.flaw is none { level.number } else { 0 }
    level.drift = i32(level.number - count)  // Neither has more than nine digits.
  }

  levels.truncate(depth)
  levels.push(level)
}

// Returns the number that a label's list has counted to, if the levels that it closes show that.
fn count_in(closed: [Reading], reading: Reading) -> Int? {
  level = try closed.first()
  if is_same_list(level, reading) and level.prefix == reading.prefix { return level.count() }

  // 2.4.1 stands for a 2.4 that has no line of its own.
  is_below =
    is_dotted(level) and reading.division() is none and is_parent(reading.prefix, level.prefix)
  if is_below { level.prefix[reading.prefix.size].number } else { none }
}

// Puts a marker in its place, or with none, passes over it as part of the text.
pub fn Outline.apply(edit self, marker: Marker, placement: Placement?) {
  @mentions = mention.state_after(self, marker, placement)
  if placement is some(found) {
    @follow_definitions_clause(marker, found.depth)
    @follow_opening(marker, found)
    return @place(found)
  }

  if marker.is_term() { return }

  reading = marker.token.readings[0]
  @passed_number = if reading.style == whole_number { reading.figure() } else { none }
}

// Numbers and headings often run through a whole contract, but letters start again.
fn pause(edit paused: List<Reading>, level: Reading) {
  if level.division() is not none {
    paused.retain(earlier => earlier.style != level.style)
  } else if level.style.numbering is not :digits {
    return
  }

  paused.push(level)
}

fn is_same_list(level: Reading, reading: Reading) -> Bool {
  if is_named_after_clause(level) or is_named_after_clause(reading) { return level == reading }
  level.style == reading.style
}

// "Schedule 4.2" belongs to clause 4.2, and isn't expected to follow a Schedule 4.1.
pub fn is_named_after_clause(reading: Reading) -> Bool {
  reading.division() is not none and not reading.prefix.is_empty()
}

fn as_next_item(level: Reading, depth: Size, reading: Reading) -> Placement {
  spec figure = unbroken.figure_of(reading)
  spec previous = if reading.letter > 0 {
    unbroken.figure_of(level)
  } else {
    Figure { number: unbroken.count_at(level) }
  }

  claim (result.flaw is none) == unbroken.is_due_after(level, figure)
  claim if result.flaw is some(found) {
    (found.kind is :skipped) == (figure > previous)
      and (found.kind is :repeated) == (figure == previous)
  }

  (kind, distance) = step_after(level, reading.figure())
  flaw = kind.map(found => Flaw { kind: found, previous: depth })
  Placement { depth, reading, flaw, distance, starts_list: false }
}

// Returns how a figure breaks from the latest label of its list, if it does, and by how much.
fn step_after(level: Reading, figure: Figure) -> (Break?, Int) {
  previous = if figure.is_inserted() { level.figure() } else { Figure { number: level.count() } }
  if figure == previous { return (:repeated, 1) }

  jump = past_due(previous, figure)
  if jump < 0 { return (:went_back, -jump) }
  if jump > 0 { (:skipped, jump) } else { (none, 0) }
}

// Returns how many labels are missing between two figures, or less than 0 if the second is no later
// than the first. Both 2B and 3 are due after 2A.
fn past_due(previous: Figure, figure: Figure) -> Int {
  if figure.number == previous.number { return Int(figure.letter) - Int(previous.letter) - 1 }

  jump = figure.number - (previous.number + 1)
  if jump < 0 { jump } else { jump + Int(figure.letter) }
}

fn Outline.as_new_list(self, reading: Reading, marker: Marker) -> Placement? {
  claim if result is some(placement) { placement.reading == reading }
  claim if result is some(placement) {
    placement.depth <= @levels.size
      and (placement.flaw is not none or placement.distance <= 0)
      and (placement.flaw is not none or @lists().is_first_item(marker, placement.depth, reading))
      and (placement.flaw is none or not @lists().is_next_plain_item(placement.depth, reading))
  }

  is_announced = marker.context.announcer is :clause
  if is_announced and @can_start_at_x(reading) { return first_item(@levels.size, reading, 0) }

  is_open = @levels.any(level => is_same_list(level, reading))
  if is_open and not (is_announced and @can_nest_again(reading)) { return none }
  if reading.style.numbering is :doubled_letters and @levels.any(has_reached_z) { return none }

  depth = match reading.division() {
    some(division) => @depth_of(division)
    none if @is_divided_from(marker) => @opening_list() else @levels.size
    none => @levels.size
  }

  figure = reading.figure()
  carries_on =
    @paused.any(level => is_same_list(level, reading) and step_after(level, figure).0 is none)
  is_due = carries_on or is_named_after_clause(reading)
  first_item(depth, reading, if is_due { 0 } else { past_first(figure) })
}

// Inside an article or a section, "It is agreed" is just the start of a sentence.
fn Outline.is_divided_from(self, marker: Marker) -> Bool {
  marker.context.follows_divider and not @levels.any(heads_clauses)
}

fn heads_clauses(level: Reading) -> Bool {
  if level.division() is some(division) {
    division.numbers_its_clauses()
  } else {
    heads_division(level)
  }
}

// Returns the depth of the open list that may be the parties or the recitals, since no numbered
// clause has come yet.
fn Outline.opening_list(self) -> Size? {
  depth = @depth_under_headings()
  if depth < @levels.size and decimal_levels(@levels) is none { depth } else { none }
}

// Takes a marker that's about to be placed.
fn Outline.follow_opening(edit self, marker: Marker, placement: Placement) {
  if placement.depth > @depth_under_headings() { return }

  is_first = placement.starts_list or placement.reading.is_one()
  @has_lettered_opening = placement.reading.style == lettered
    and if is_first { marker.context.follows_introduction } else { @has_lettered_opening }
}

// Even without a divider, "1." after parties (1) and (2) or recitals (A) and (B) seldom belongs to
// them.
fn Outline.as_first_clause(self, marker: Marker) -> Placement? {
  claim if result is some(placement) { is_fair_level(@lists(), marker, placement) }

  reading = marker.token.readings[0]
  if @is_divided_from(marker) or reading.style != whole_number or reading.number > 1 { return none }
  if reading.is_inserted() { return none }

  depth = try @opening_list()
  is_opening = @levels[depth].style.is_opening() or @has_lettered_opening
  if is_opening { first_item(depth, reading, 0) } else { none }
}

// Deep contracts run out of styles and use one a second time, as in (a)(i)(A)(1)(a). Straight under
// its own style, or for a third time, it's far more likely that a list has started again.
fn Outline.can_nest_again(self, reading: Reading) -> Bool {
  reading.is_one()
    and reading.division() is none
    and @levels.count(level => level.style == reading.style) == 1
    and @levels[@levels.size - 1].style != reading.style
}

// American contracts have short lists of (x), (y) and (z). Where an open list is at (ix), or is
// past (t), an (x) belongs to that list.
fn Outline.can_start_at_x(self, reading: Reading) -> Bool {
  reading.is_x() and not @levels.any(is_near_x)
}

fn is_near_x(level: Reading) -> Bool {
  match level.style.numbering {
    :lower_letters => level.number > letter_x - 4
    :lower_roman => level.number == 9
    else => false
  }
}

// From z on, aa and bb are simply the next letters.
fn has_reached_z(level: Reading) -> Bool {
  level.style.numbering is :lower_letters and level.number >= alphabet_size
}

// A heading closes everything but the divisions that it can be inside.
fn Outline.depth_of(self, division: Division) -> Size {
  closed = @levels.find_where(
    level => not (level.division() is some(outer) and outer.rank < division.rank)
  )
  closed else @levels.size
}

fn first_item(depth: Size, reading: Reading, distance: Int) -> Placement {
  flaw: Flaw? = if distance > 0 { Flaw { kind: :skipped, previous: none } } else { none }
  Placement { depth, reading, flaw, distance, starts_list: true }
}

// A list may start at 0 as well as at 1, but not at 1A.
fn past_first(figure: Figure) -> Int { max(figure.number - 1, 0) + Int(figure.letter) }
