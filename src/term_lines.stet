// What the lines around a term say about whether it starts a definition.

part of cues

// Takes a trimmed line that starts with a term, and returns the term's marker.
fn Cues.follow_term(edit self, defined: Term, line: Str, kind: Kind) -> Marker {
  claim result.token.text == defined.text and result.is_parsed()

  roles = Roles {
    among_definitions: @role_of(defined.sign, line, is_among_definitions: true),
    elsewhere: @role_of(defined.sign, line, is_among_definitions: false),
  }

  found = Marker {
    token: Token { text: defined.text, readings: [term_reading] },
    term: roles,
    context: Context { follows_divider: @follows_divider },
  }

  if roles.elsewhere is :definition { @sentence.end() }

  // To the lines after it, this is a line with no label.
  var no_labels = List<Found>()
  @follow_line(line, kind, edit no_labels, line)
  @above.sign = defined.sign
  if roles.elsewhere is :definition { @follows_divider = false }
  found
}

fn Cues.role_of(self, sign: Sign, line: Str, is_among_definitions: Bool) -> Role {
  if not sign.defines(is_among_definitions) { return :plain_text }

  // "as set out in / Exhibit A: Site"
  ending = (@interrupted else @above).ending
  is_cited = (ending.may_cite() or ending is :dangling) and token.parse(line) is not none
  is_wrapped =
    @unfinished_line() is some(above) and not above.may_end_definition(is_among_definitions)
  if is_cited or is_wrapped { :doubtful_text } else { :definition }
}

// Many lists of definitions have one on each line and no punctuation, or have semicolons.
fn Above.may_end_definition(self, is_among_definitions: Bool) -> Bool {
  @ending.ends_item() or (@sign is some(sign) and sign.defines(is_among_definitions))
}
