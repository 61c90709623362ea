// What an outline knows about lines that may only mention a clause, as "Clause 2 (Fees)." does.

part of outline

// Whether the marker names a clause or the like, and as a label would close one that's numbered
// like
// 3. or 1.1. "Section 3.1" wouldn't close clause 3.
pub fn Outline.would_close_clause(self, marker: Marker) -> Bool {
  claim if result { marker.names_clause() }

  if not marker.names_clause() { return false }

  (_, end) = decimal_levels(@levels) else return false
  not (@as_decimal(marker.readings[0]) is some(place) and place.depth == end)
}

// Whether it's a label such as "Section 1.2", and one like it is open.
pub fn Outline.has_section_like(self, marker: Marker) -> Bool {
  @section_depth is not none and marker.is_named_decimal()
}

// Takes a marker that's being placed, or with none, passed over.
fn Outline.follow_mentions(edit self, marker: Marker, placement: Placement?) {
  if not marker.is_term() {
    @is_in_announced_run = placement is none
      and marker.is_in_announced_run(@is_in_announced_run)
      and @would_close_clause(marker)
  }

  found = placement else return
  if @section_depth is some(open) and open < found.depth { return }

  // A doubtful repeat changes nothing, so that this outline can merge with one that kept it as
  // text.
  is_section = if marker.standing is :doubtful and found.flaw?.kind is some(:repeated) {
    @section_depth == found.depth
  } else {
    marker.is_named_decimal()
  }

  @section_depth = if is_section { found.depth } else { none }
}
