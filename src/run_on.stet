// Finds the full sentence that ends a table of contents. It may be wrapped, and start with the
// first clause's label, so its lines are held back until they prove to be a sentence or entries.

import unicode
import ./contents { Contents, runs_on }
import ./gap
import ./lines { Line }
import ./token
import ./unread
import ./wording/endings
import ./wording/phrases
import ./wording/references
import ./wording/titles

pub type RunOn {
  // Each of these runs on into the next.
  pub readonly lines: List<Line> = [],
  // Whether they'd end the table as a sentence. Ones that start with a label have to be prose.
  counts: Bool = false,
  // The number of the line at which a sentence last ended a table.
  pub readonly table_end: Size? = none,
}

pub fn RunOn.new() -> RunOn { RunOn {} }

// Whether the next line has to be pushed. Any other can be read at once.
pub fn RunOn.wants(self, line: Line, state: Contents) -> Bool {
  not @lines.is_empty() or (state.is_open() and state.may_start_sentence(words_of(line)))
}

// Takes the next line, and returns those that can now be read.
pub fn RunOn.push(edit self, line: Line, state: Contents) -> List<Line> {
  claim result + @lines == old @lines + [line]

  text = words_of(line)
  has_label = starts_with_label(text)
  entries: List<Line> = if has_label or @is_cut_off(text) { replace(edit @lines, []) } else { [] }
  is_first = @lines.is_empty()
  @counts = titles.is_prose(text) or if is_first { not has_label } else { @counts }
  @lines.push(line)

  if @counts and ends_sentence(text) and (runs_on(text) or not is_first) {
    keeps_entry = (state.has_entry() or not entries.is_empty()) and @starts_with_last_entry()
    @table_end = @lines[0].number + Int(keeps_entry)
  } else if runs_on(text) or (gap.is_break(text) and not is_first) {
    return entries
  }

  entries + replace(edit @lines, [])
}

// A sentence only goes on after a break if it does so in lower case.
fn RunOn.is_cut_off(self, next: Str) -> Bool {
  @lines.last() is some(last)
    and gap.is_break(words_of(last))
    and not gap.is_break(next)
    and next[0] is not 'a'..='z'
}

// A long last entry with no page number runs on into the contract's first sentence. Unlike the
// first clause, it has a later number or names an exhibit, and the next line starts afresh.
fn RunOn.starts_with_last_entry(self) -> Bool {
  [first, second, ..] = @lines else return false
  found = token.parse(words_of(first)) else return unread.parse(words_of(first)) is not none
  (found.names_exhibit() or not contents.is_first(found))
    and not endings.needs_more(words_of(first))
    and phrases.starts_afresh(words_of(second))
}

fn words_of(line: Line) -> Str { unicode.trim(token.skip_spaces(line.text)) }

// "4 March" and "4.2 of this Lease" aren't labels.
fn starts_with_label(text: Str) -> Bool {
  found = token.parse(text) else return unread.parse(text) is not none
  rest = token.skip_spaces(text[found.text.size..])
  if found.is_bare() {
    titles.could_be_title(rest)
  } else {
    not references.continues_reference(rest)
  }
}

fn ends_sentence(text: Str) -> Bool {
  text.bytes.last() is some('.' | ':' | ';') and not text.ends_with("..")
}
