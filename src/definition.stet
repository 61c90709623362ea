// A definition that has no label, whose lists are kept apart from those around it.

part of outline

// Whether it's in a clause whose label's line has "definitions" or "defined terms", at any depth.
pub fn Outline.is_among_definitions(self) -> Bool { @definitions_depth is not none }

fn Outline.role(self, roles: Roles) -> Role { roles.role(@is_among_definitions()) }

// Takes a marker that's being placed at this depth.
fn Outline.follow_definitions_clause(edit self, marker: Marker, depth: Size) {
  if @definitions_depth is some(open) and open < depth { return }
  @definitions_depth = if marker.heads_definitions { depth } else { none }
}

// A term ends any open definition, and becomes its sibling.
fn Outline.as_term(self, marker: Marker) -> Placement {
  first_item(@levels.size, marker.readings[0], 0)
}

// The lists around a definition carry on after it as if it weren't there.
fn Outline.start_definition(edit self, placement: Placement) {
  @levels.truncate(placement.depth)
  @definition = [placement.reading]
}

fn Outline.place_in_definition(edit self, placement: Placement) {
  @passed_number = none
  @definition.truncate(placement.depth - @levels.size)
  @definition.push(placement.reading)
}

// Whether a colon announced a list for the marker to start. One in a definition doesn't announce a
// list for the clause that the definition is in.
pub fn Outline.announces(self, marker: Marker) -> Bool {
  marker.is_announced or (marker.follows_colon and @definition.size == 1)
}

// Returns the marker's places inside the open definition, and then those of `around` that may end
// it.
fn Outline.places_in_definition(
  self,
  marker: Marker,
  take around: List<Placement>,
) -> List<Placement> {
  var inside = @places_inside(marker)
  if inside.is_empty() { return around }

  if @keeps_new_list(marker) {
    around.retain(placement => not placement.starts_list or resumes_list(placement))
  } else {
    inside.retain(placement => not placement.starts_list)
  }

  inside.map(placement => placement.below(@levels.size)) + around
}

// Returns the places that the marker would have if the definition were a contract of its own.
fn Outline.places_inside(self, marker: Marker) -> List<Placement> {
  if is_dotted(marker.readings[0]) { return [] }

  own = Outline { levels: @definition }
  own.places_among_levels(Marker {
    ..marker,
    is_announced: @announces(marker),
    follows_divider: false,
  })
}

// Whether a list that the marker starts is inside the open definition. With no colon, one such as
// 1. is more likely to be the first of the clauses.
fn Outline.keeps_new_list(self, marker: Marker) -> Bool {
  marker.readings[0].style.form is :brackets | :closing_bracket or @announces(marker)
}

// Whether it carries on a list that a heading closed, as the 3. of "Part A, 1., 2., Part B, 3."
// does.
fn resumes_list(placement: Placement) -> Bool {
  placement.flaw is none and placement.reading.number > 1 and not placement.reading.is_x()
}

// Returns the same place, under this many more levels.
fn Placement.below(self, levels: Size) -> Placement {
  Placement {
    ..self,
    depth: @depth + levels,
    flaw: @flaw.map(flaw => Flaw { ..flaw, previous: flaw.previous.map(depth => depth + levels) }),
  }
}
