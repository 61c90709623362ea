// Notices a term that its clause has already defined.

import unicode
import ./token

// For each depth, the line on which each term was first defined there, under the open clauses.
pub type Defined { first_lines: List<Map<Text, Size>> = [] }

pub spec fn Defined.first_line(self, depth: Int, name: Text) -> Size? {
  (try @first_lines.get(depth)).get(name)
}

pub fn Defined.new() -> Defined { Defined {} }

// Takes a label or a term, which ends the clauses that were open at its depth and below.
pub fn Defined.close_from(edit self, depth: Size) {
  claim every at: Int, name: Text {
    @first_line(at, name) == if at <= depth { (old self).first_line(at, name) } else { none }
  }

  @first_lines.truncate(depth + 1)
}

// Takes a term's name, and returns the line on which its clause first defined it, if it has.
pub fn Defined.add(edit self, depth: Size, name: Text, line: Size) -> Size? {
  // Rule 9: each term is remembered with its first line, and no other is forgotten.
  claim result == (old self).first_line(depth, name)
  claim @first_line(depth, name) == (result else line)
  claim every at: Int, other: Text {
    (at == depth and other == name) or @first_line(at, other) == (old self).first_line(at, other)
  }

  @first_lines.grow_to(depth + 1, Map())
  if @first_lines[depth].get(name) is some(first) { return first }

  @first_lines[depth][name] = line
  none
}

// Returns a term without its quotes, and with plain spaces and apostrophes.
pub fn name_of(term: Str) -> Text {
  unicode.words(token.split_quoted(term)?.0 else term).join(" ").replace("’", "'")
}
