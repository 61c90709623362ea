// What the outliner hands to its caller.

import ./numeral { Numbering }

// A clause or a definition up to its first subclause, or the text before the first clause.
pub data Piece {
  // The text exactly as it was pushed, with its label and its line endings.
  text: Text,
  // The line that the piece starts on. The first line is 1.
  line: Size,
  // How many bytes come before the piece.
  offset: Size,
  // The labels from the outermost clause down to this one. It's empty before the first clause.
  path: List<Label>,
  warnings: List<Warning>,
  // Whether a limit forced a choice that this piece rests on.
  is_uncertain: Bool,
}

pub data Label {
  // The label exactly as it's written, such as "(iv)", or a definition's term with any quotes.
  text: Text,
  // This is `term` for a definition's term, and only for that.
  numbering: Numbering,
  // What its numeral was taken to mean, such as [4], or [2, 1] for "2.1" and "2.1A". A term has
  // none.
  numbers: List<Int>,
}

pub data Warning { line: Size, label: Text, problem: Problem }

pub type Problem =
  // One or more numbers are missing after this earlier label.
  | skipped_after(Text)
  // The label is the first of its list, but its number isn't.
  | starts_late
  // The label has the same number as the one before it.
  | repeated
  // The label has a lower number than this earlier one, as when a list starts again.
  | went_back_from(Text)
  // The line might have started a clause, but it was kept as text, because it didn't fit.
  | read_as_text
  // The term's clause has already defined it, first on this line.
  | already_defined(Size)

Warning is Shown {
  fn text(self) -> Text {
    problem: Text = match @problem {
      :skipped_after(previous) => "skips a number after {previous}"
      :starts_late => "starts a list, so an earlier number is missing"
      :repeated => "is repeated"
      :went_back_from(previous) => "goes back from {previous}"
      :read_as_text => "could be a label, but was read as text"
      :already_defined(first) => "was already defined on line {first}"
    }

    "line {@line}: {@label} {problem}"
  }
}

// Returns the path as a lawyer would cite it, such as "4.2(b)(ii)".
export fn Piece.citation(self) -> Text {
  var citation = ""
  for index, label in @path {
    // 4.2 already says that it's in 4.
    next_is_dotted = @path.get(index + 1) is some(next) and next.numbers.size > 1
    if next_is_dotted and label.text.get(0) is some('0'..='9') { continue }

    if not citation.is_empty() and not label.text.starts_with("(") { citation.add(", ") }

    // The last dot of "U.S." is part of the term.
    is_term = label.numbering is :term
    citation.add(
      if is_term { label.text[..] } else { label.text.trim_suffix(".").trim_suffix(":") }
    )
  }

  citation
}
