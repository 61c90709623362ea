// What the lines around a term say about whether it starts a definition.

part of cues

// Takes a trimmed line that starts with a term, and returns the term's marker.
fn Cues.follow_term(edit self, defined: term.Term, line: Str, kind: Kind) -> Marker {
  roles = Roles {
    among_definitions: :definition,
    elsewhere: if defined.sign is :verb { :definition } else { :plain_text },
  }

  found = Marker { text: defined.text, readings: [marker.term_reading], term: roles }

  // To the lines after it, this is a line with no label.
  var no_labels = List<Found>()
  @follow_line(line, kind, edit no_labels, line)
  found
}
