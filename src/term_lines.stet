// What the lines around a term say about whether it starts a definition.

part of cues

// Takes a trimmed line that starts with a term, and returns the term's marker.
fn Cues.follow_term(edit self, defined: term.Term, line: Str, kind: Kind) -> Marker {
  found = Marker { text: defined.text, readings: [marker.term_reading] }

  // To the lines after it, this is a line with no label.
  var no_labels = List<Found>()
  @follow_line(line, kind, edit no_labels, line)
  found
}
