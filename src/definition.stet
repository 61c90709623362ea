// A definition that has no label, whose lists are kept apart from those around it.

part of outline

// Whether it's in a clause whose label's line has "definitions" or "defined terms", at any depth.
pub fn Outline.is_among_definitions(self) -> Bool { @definitions_depth is not none }

fn Outline.role(self, roles: Roles) -> Role { roles.role(@is_among_definitions()) }

// Takes a marker that's being placed at this depth.
fn Outline.follow_definitions_clause(edit self, marker: Marker, depth: Size) {
  if @definitions_depth is some(open) and open < depth { return }
  @definitions_depth = if marker.context.heads_definitions { depth } else { none }
}

// A term ends any open definition, and becomes its sibling.
fn Outline.as_term(self, marker: Marker) -> Placement {
  depth = if @is_past_opening(marker) { @depth_under_headings() } else { @levels.size }
  term_place(depth)
}

// A term starts no list, so the search holds nothing against an outline for having one.
pub fn term_place(depth: Size) -> Placement {
  Placement { depth, reading: term_reading, flaw: none, distance: 0, starts_list: false }
}

// Whether a line such as "BACKGROUND" has just ended the parties or the recitals, and so any
// definition among them.
fn Outline.is_past_opening(self, marker: Marker) -> Bool {
  @is_divided_from(marker) and decimal_levels(@levels) is none and not @is_among_definitions()
}

// The lists around a definition carry on after it as if it weren't there.
fn Outline.start_definition(edit self, placement: Placement) {
  if decimal_levels(@definition) is some((start, end)) and is_dotted(@definition[start]) {
    @carried = copy @definition[start..end]
  }

  @levels.truncate(placement.depth)
  @definition = [placement.reading]
}

fn Outline.place_in_definition(edit self, placement: Placement) {
  @passed_number = none
  put_level(edit @definition, placement.depth - @levels.size, placement)
}

pub fn Outline.without_definition(self) -> Outline { Outline { ..self, definition: [] } }

// Whether the marker goes on with a list inside a definition's sentence. It's then text, unless the
// numbering needs it for a list around the definition.
pub fn Outline.is_in_defining_sentence(self, marker: Marker) -> Bool {
  marker.proviso is some(proviso)
    and proviso.cause is :in_sentence
    and not marker.is_term()
    and not @definition.is_empty()
    and not meets(@definition, proviso)
}

// Whether the definitions' items have really counted this far, so that the number isn't a year.
// Otherwise every item after 1.1.999 would be in doubt, and be searched to the limits.
pub fn Outline.has_counted_to(self, placement: Placement) -> Bool {
  placement.reading.number >= first_year
    and placement.depth > @levels.size
    and placement.flaw is none
}

// Whether a list was announced for the marker to start under the latest label or term.
pub fn Outline.announces(self, marker: Marker) -> Bool {
  match marker.context.announcer {
    :nobody => false
    :clause => true
    :definition => @definition.size == 1
  }
}

// Returns the marker's places inside the open definition, and then those of `around` that may end
// it.
fn Outline.places_in_definition(
  self,
  marker: Marker,
  take around: List<Placement>,
) -> List<Placement> {
  proved require has_no_term(marker) and not @definition.is_empty()
  proved require every placement in around { is_fair_level(@lists(), marker, placement) }

  claim every placement in result { is_fair(@lists(), marker, placement) }

  if around is [only] and is_dotted(only.reading) { return @dotted_places(marker, only) }

  var inside = @places_inside(marker)
  if @keeps_new_list(marker) {
    around.retain(placement => not placement.starts_list or resumes_list(placement))
  } else {
    inside.retain(placement => not placement.starts_list)
  }

  inside.map(placement => placement.below(@levels.size)) + around
}

// Returns the places that the marker would have if the definition were a contract of its own.
fn Outline.places_inside(self, marker: Marker) -> List<Placement> {
  claim every placement in result {
    is_fair_level(@lists().own(), @lists().as_seen_inside(marker), placement)
  }

  own = Outline { levels: @definition }
  context = Context {
    ..marker.context,
    announcer: if @announces(marker) { :clause } else { :nobody },
    follows_divider: false,
  }

  var found = own.places_among_levels(Marker { ..marker, context })

  // After a definition's 1.1.2, a 2. is the next clause.
  found.retain(placement => placement.starts_list or not is_dotted(@definition[placement.depth]))
  found
}

// `around` is the label's one place among the clauses.
fn Outline.dotted_places(self, marker: Marker, around: Placement) -> List<Placement> {
  proved require has_no_term(marker) and is_dotted(around.reading)
  proved require is_fair_level(@lists(), marker, around)

  claim every placement in result { is_fair(@lists(), marker, placement) }

  inside = @dotted_inside(marker, around) else {
    carries_on = @opens_subclauses(around) and @carries_on(around.reading)
    return [if carries_on { Placement { ..around, flaw: none, distance: 0 } } else { around }]
  }

  // A second 1.1.1 is repeated, and doesn't begin the subclauses of 1.1.
  is_taken = @keeps_new_list(marker) or @definition.any(is_dotted)
  place = inside.below(@levels.size)
  if is_taken and @opens_subclauses(around) { [place] } else { [place, around] }
}

fn Outline.dotted_inside(self, marker: Marker, around: Placement) -> Placement? {
  reading = around.reading
  if decimal_levels(@definition) is some((start, _)) {
    if leaves_list(@definition[start], reading) { return none }
    return Outline { levels: @definition }.as_decimal(reading)
  }

  if not @keeps_new_list(marker) { return none }

  // Under clause 3.2, the list may start at 1.1 or at 3.2.1, or carry on.
  is_first_subclause =
    around.flaw is none and past_first(reading.figure()) == 0 and @opens_subclauses(around)
  is_due = is_first_subclause or @carries_on(reading)
  first_item(@definition.size, reading, if is_due { 0 } else { reading.figures().sum(past_first) })
}

// Whether a dotted label that's placed among the clauses would be the first subclause of the
// latest.
fn Outline.opens_subclauses(self, around: Placement) -> Bool {
  (_, end) = decimal_levels(@levels) else return not resumes_list(around)
  around.depth == end
}

// Whether it's the next dotted label after an earlier definition's.
fn Outline.carries_on(self, reading: Reading) -> Bool {
  claim if result {
    unbroken.follows_decimals(@carried, unbroken.figures_of(reading))
  }

  (start, end) = decimal_levels(@carried) else return false
  not leaves_list(@carried[start], reading)
    and step_from(@carried, start, end, reading.figures()).0 is none
}

// After a definition's 1.1.2, a 1.2 is the next clause.
fn leaves_list(first: Reading, reading: Reading) -> Bool {
  not is_parent(first.prefix, reading.figures())
}

// Whether a list that the marker starts is inside the open definition. With no colon, one such as
// 1. is more likely to be the first of the clauses.
fn Outline.keeps_new_list(self, marker: Marker) -> Bool {
  is_item = marker.token.readings[0].style.form is :brackets | :closing_bracket
  (is_item or @announces(marker)) and not @is_past_opening(marker)
}

// Whether it carries on a list that a heading closed, as the 3. of "Part A, 1., 2., Part B, 3."
// does.
fn resumes_list(placement: Placement) -> Bool {
  reading = placement.reading
  placement.flaw is none and past_first(reading.figure()) > 0 and not reading.is_x()
}

// Returns the same place, under this many more levels.
fn Placement.below(self, levels: Size) -> Placement {
  // Only a heading could take the place of the term.
  require @depth > 0

  Placement {
    ..self,
    depth: @depth + levels,
    flaw: @flaw.map(flaw => Flaw { ..flaw, previous: flaw.previous.map(depth => depth + levels) }),
  }
}
