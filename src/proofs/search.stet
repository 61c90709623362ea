// Lemmas for the search's claims.

part of search

proof fn more_markers(
  start: Lists,
  markers: [Marker],
  next: Marker,
  places: [Placement?],
  end: Lists,
) {
  require leads(start, markers, places, end)

  claim leads(start, markers + [next], places, end)

  if not places.is_empty() {
    more_markers(lists_after(start, places[0]), markers[1..], next, places[1..], end)
  }
}

proof fn one_more_place(
  start: Lists,
  markers: [Marker],
  places: [Placement?],
  end: Lists,
  place: Placement?,
) {
  require leads(start, markers, places, end), places.size < markers.size
  require is_fair_choice(end, markers[places.size], place)

  claim leads(start, markers, places + [place], lists_after(end, place))

  if not places.is_empty() {
    one_more_place(lists_after(start, places[0]), markers[1..], places[1..], end, place)
  }
}

proof fn child_extends(child: Candidate, parent: Candidate, settled: Outline, waiting: [Marker]) {
  require parent.extends(settled, waiting), parent.moves.size < waiting.size
  require child.is_child_of(parent, waiting[parent.moves.size])

  claim child.extends(settled, waiting)

  places = parent.moves.map(move => move.placement)
  one_more_place(
    settled.lists(),
    waiting,
    places,
    parent.outline.lists(),
    child.moves[parent.moves.size].placement,
  )
}

proof fn one_more_decision(
  start: Lists,
  markers: [Marker],
  decisions: [Decision],
  end: Lists,
  next: Decision,
) {
  about decide(start, markers, decisions, end), lists_after(end, next.placement)

  require decide(start, markers, decisions, end), decisions.size < markers.size
  require is_fair_choice(end, markers[decisions.size], next.placement)

  claim decide(start, markers, decisions + [next], lists_after(end, next.placement))

  one_more_place(start, markers, decisions.map(decision => decision.placement), end, next.placement)
}
