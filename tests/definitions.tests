// Definitions that have no label, and the lists inside and around them.

import ../outliner { Options }
import ./helpers { cited, cited_lines, outline, warned }

const loan: List<Text> = [
  "1.1 In this Agreement:",
  "“Business Day” means a day on which banks are open.",
  "“Debt” of any Person means:",
  "(a) borrowed money; and",
  "(b) guarantees, including:",
  "(i) bonds; and",
  "(ii) indemnities;",
  "“Liens” shall mean:",
  "(a) charges; and",
  "(c) pledges.",
  "“Loss” means (a) any damage, or",
  "(b) any expense.",
  "1.2 Headings have no effect.",
]

test "each definition's items are cited under its term" {
  expect cited(loan)
    == "1.1 | 1.1, “Business Day” | 1.1, “Debt” | 1.1, “Debt”(a) | 1.1, “Debt”(b) | "
      + "1.1, “Debt”(b)(i) | 1.1, “Debt”(b)(ii) | 1.1, “Liens” | 1.1, “Liens”(a) | "
      + "1.1, “Liens”(c)! | 1.1, “Loss” | 1.2"
  expect warned(loan) == ["line 10: (c) skips a number after (a)"]
}

test "with definitions turned off, their items are cited under the clause" {
  off = Options { cites_definitions: false }
  expect cited(loan, off)
    == "1.1 | 1.1(a) | 1.1(b) | 1.1(b)(i) | 1.1(b)(ii) | 1.1(a)! | 1.1(c)! | 1.2"
  expect outline(loan, off).flat_map(piece => piece.warnings.map(warning => "{warning}"))
    == ["line 9: (a) goes back from (b)", "line 10: (c) skips a number after (a)"]
}

test "a term is spelled as it's written, and has no number" {
  pieces = outline(["  U.S. means the States.", "(a) Ohio."])
  expect pieces.map(piece => piece.citation()) == ["U.S.", "U.S.(a)"]
  expect pieces[1].path.map(label => (label.numbering, label.numbers))
    == [(:term, []), (:lower_letters, [1])]
}

test "a definition's list starts afresh, and later labels settle where it ends" {
  lines: List<Text> = [
    "1. Tax",
    "(a) In this clause:",
    "\"Tax\" means:",
    "(a) a levy; or",
    "(b) a duty.",
    "(b) The Tenant shall pay it.",
    "2. Services",
    "\"Services\" means:",
    "1. Hosting;",
    "2. Support; and",
    "3. Training.",
    "3. Term",
  ]

  expect cited(lines).replace("\"", "'")
    == "1 | 1(a) | 1(a), 'Tax' | 1(a), 'Tax'(a) | 1(a), 'Tax'(b) | 1(b) | 2 | 2, 'Services' | "
      + "2, 'Services', 1 | 2, 'Services', 2 | 2, 'Services', 3 | 3"

  hurried = outline(lines, Options { lookahead: 0 }).filter(piece => piece.is_uncertain)
  expect Set.of(hurried.map(piece => piece.line)).has_all(Set.of([5, 11]))
}

test "a label that could go on either list stays inside, but for a full stop or a later label" {
  start = "(a) Terms / Tax means: / (a) A; / (b) B."
  expect cited_lines(start.replace(";", ".")) == "(a) | (a), Tax | (a), Tax(a) | (b)"
  expect cited_lines(start) == "(a) | (a), Tax | (a), Tax(a) | (a), Tax(b)"
  expect cited_lines("{start} / Fee means x. / (c) C.")
    == "(a) | (a), Tax | (a), Tax(a) | (b) | (b), Fee | (c)"
}

test "a colon lets a definition's list start at (i) or (x)" {
  expect cited_lines("(h) Terms / Tax means: / (i) A.") == "(h)! | (h), Tax | (h), Tax(i)"
  expect cited_lines("(h) Terms / Tax means x. / (i) A.") == "(h)! | (h), Tax | (i)"
  expect cited_lines("“Tax” means: / (x) A. / (y) B.") == "“Tax” | “Tax”(x) | “Tax”(y)"
}

test "a list such as 1. or A. is inside only after a colon" {
  expect cited_lines("Tax means x. / a) A.") == "Tax | Tax, a)"
  expect cited_lines("Tax means: / A. Rates / B. Fees") == "Tax | Tax, A | Tax, B"
  expect cited_lines("Tax means x. / A. Rates") == "Tax | A"
  expect cited_lines("Tax means: / (a) These: / 1. Rates") == "Tax | Tax(a) | Tax(a), 1"
  expect cited_lines("Tax means: / (a) Rates. / 1. Rent") == "Tax | Tax(a) | 1"
}

test "a heading ends a definition, even after a colon" {
  heading = each("Article I", "Section 1", "Section 1.1", "Schedule 1")
  expect cited_lines("Tax means: / {heading} Rent") == "Tax | {heading}"
}

test "numbers carry on under the next heading, past its definitions" {
  expect cited_lines("Part A / 1. Rent / Part B / Tax means: / (a) These{each(".", ":")} / 2. Tax")
    == "Part A | Part A, 1 | Part B | Part B, Tax | Part B, Tax(a) | Part B, 2"
  expect cited_lines("Part A / Tax means: / 1. Rates / Part B / 2. Rent").ends_with("Part B, 2!")
}

test "a term after a label, or in a table of contents, changes nothing" {
  expect cited_lines("(a) “Rent” means x. / A. Tax means y.") == "(a) | (a), A"
  expect cited_lines("Contents / 1. Rent 1 / “Rent” means 2 / 1. Rent") == "- | 1"
}

test "a definition's decimal numbers may carry on from an earlier one's" {
  expect cited([
    "1. Definitions",
    "1.1 In this Lease:",
    "\"Costs\" means:",
    "1.1.1 fees; and",
    "1.1.2 taxes.",
    "\"Works\" means:",
    "1.1.3 repairs.",
    "1.2 Headings have no effect.",
    "Schedule 1",
    "\"Plan\" means the attached plan.",
    "1. Premises",
    "2. Rights",
  ])
    == `1 | 1.1 | 1.1, "Costs" | 1.1, "Costs", 1.1.1 | 1.1, "Costs", 1.1.2 | 1.1, "Works" | `
      + `1.1, "Works", 1.1.3 | 1.2 | Schedule 1 | Schedule 1, "Plan" | Schedule 1, 1 | Schedule 1, 2`
}

// Shows the pieces after a definition whose list has reached 1.1.2.
fn after_costs(lines: Str) -> Text {
  all = cited_lines("1. Terms / 1.1 These: / Costs means: / 1.1.1 A. / 1.1.2 B. / {lines}")
  all.trim_prefix("1 | 1.1 | 1.1, Costs | 1.1, Costs, 1.1.1 | 1.1, Costs, 1.1.2 | ")
}

test after_costs {
  "Tax means: / 1.1.1 A."                 => "1.1, Tax | 1.1, Tax, 1.1.1"
  "Tax means: / 1.1 A. / 1.2 B. / 1.2 C." => "1.1, Tax | 1.1, Tax, 1.1 | 1.1, Tax, 1.2 | 1.2"
  "Fee means x. / Tax means: / 1.1.3 A."  => "1.1, Fee | 1.1, Tax | 1.1, Tax, 1.1.3"
  "Tax means: / 1.1.4 A."                 => "1.1, Tax | 1.1, Tax, 1.1.4!"
  "Tax means: / 1.1.2 A."                 => "1.1, Tax | 1.1, Tax, 1.1.2!"
  "Tax means: / 1.2 A."                   => "1.1, Tax | 1.2"
  "Tax means x. / 1.1.3 A."               => "1.1, Tax | 1.1.3"
  "1.1.2.1 A. / 1.1.3 B."                 => "1.1, Costs, 1.1.2.1 | 1.1, Costs, 1.1.3"
  "1.1.4 A."                              => "1.1, Costs, 1.1.4!"
  "1.1.1 A."                              => "1.1, Costs, 1.1.1!"
  "1.3 A."                                => "1.3!"
  "2. Rent"                               => "2"
  "2.1 A."                                => "2.1!"
  "1.2 These: / Tax means: / 1.1.3 A."    => "1.2 | 1.2, Tax | 1.2, Tax, 1.1.3!"
}

test "a first subclause is inside a definition only after a colon" {
  expect cited_lines("1. A / 2. B / Tax means: / 2.1 A.") == "1 | 2 | 2, Tax | 2, Tax, 2.1"
  expect cited_lines("1. A / 2. B / Tax means x. / 2.1 A.") == "1 | 2 | 2, Tax | 2.1"
  expect cited_lines("1.1 A / Tax means: / 1. A / 1.1 B")
    == "1.1 | 1.1, Tax | 1.1, Tax, 1 | 1.1, Tax, 1.1"
}

test "a later definition's subclause still shows that exhibits were only listed" {
  expect cited_lines("1. A / 2. B / Plans means: / Exhibit A / Tax means: / 2.1 A.")
    == "1 | 2 | 2, Plans! | 2, Tax | 2, Tax, 2.1"
}

test "a divider ends a definition among the parties, and the parties before a definition" {
  expect cited_lines("(1) Ann / Act means x. / BACKGROUND / (A) A lease.") == "(1) | (1), Act | (A)"
  expect cited_lines("Act means x. / IT IS AGREED: / 1. Rent") == "Act | 1"
  expect cited_lines("Act means x. / A. A lease. / AGREED TERMS / Act means: / (a) A. / 1. Rent")
    == "Act | A | Act! | Act(a) | 1"
}

test "a divider ends no definition among the clauses, or where it's a term" {
  expect cited_lines("1. Terms / Act means x. / Background / (a) A.") == "1 | 1, Act | 1, Act(a)"
  expect cited_lines("Annex 1 Definitions / Agreement: / (a) A.")
    == "Annex 1 | Annex 1, Agreement | Annex 1, Agreement(a)"
}

test "a list inside a definition's sentence stays text, even in the style of one around it" {
  start = "(a) Terms / Loss means (a) harm{each(", or", "; or", ";")} / (b) cost."
  expect cited_lines(start) == "(a) | (a), Loss"
  expect cited_lines("{start} / (b) Tax") == "(a) | (a), Loss | (b)"
  expect cited_lines("{start} / (c) Tax") == "(a) | (a), Loss | (b) | (c)"
}

test "the next clause isn't taken for an item that the sentence has had, or for another's" {
  expect cited_lines("(a) Terms / Loss means (a) harm or (b) cost; and / (b) Tax")
    == "(a) | (a), Loss | (b)"
  expect cited_lines("(b) Terms / Loss means (a) harm or (b) cost; / Fee means x; and / (c) Tax")
    == "(b)! | (b), Loss | (b), Fee | (c)"
}

test "the clauses after a definition's list aren't uncertain, however many there are" {
  (start, label) = each(
    ("1. A / 2. B / Tax means: / 1. A / 2. B / 3. C", "#."),
    ("1.1 A / 1.2 B / Tax means: / 1. A / 2. B", "1.#"),
    ("(1) A / (2) B / Tax means x.", "(#)"),
  )

  clauses = List.filled_by(60, at => label.replace("#", "{at + 3}"))
  pieces = cited_lines("{start} / {clauses.join(" / ")}")
  expect pieces.ends_with(" | " + clauses.map(clause => clause.trim_suffix(".")).join(" | "))
  expect not pieces.contains("?") and not pieces.contains("!")
}

test "a break is put inside a definition if the 16 labels after it show that it belongs there" {
  for (between, expected) in [(15, "(1), Tax(2)!"), (16, "(1), Tax(2)!"), (17, "(2)")] {
    items = List.filled_by(between - 1, at => "({at + 3})")
    pieces = cited_lines("(1) A / Tax means: / (1) / (2) / (2) / {items.join(" / ")} / (2) B")
    expect pieces.split('|').get(4)?.trim() == expected
  }
}

data Definition { opening: u8, style: u8, items: u8 }
type Definitions = List<Definition> where it.size <= 12

const styles: List<Text> = [
  "(a) (b) (c)", "(i) (ii) (iii)", "(1) (2) (3)", "A. B. C.", "a) b) c)", "1. 2. 3.",
]

test "each item comes out under the term that it was written under" (definitions: Definitions) {
  (before, after) = each(("1.1", "1.2"), ("Section 1", "Section 2"), ("(A)", "(B)"), ("I.", "II."))
  var lines: List<Text> = ["{before} Definitions"], expected: List<Text> = [""]
  for at, definition in definitions {
    term: Text = ["“Term {at}”", "\"term {at}\"", "Term{at} of Art"][definition.opening % 3]
    lines.push(term + if definition.opening % 2 == 0 { " means:" } else { ":" })
    expected.push(term)
    labels = styles[Int(definition.style) % styles.size].words().list()
    for label in labels.first_items(definition.items % 4) {
      lines.push("{label} a thing;")
      expected.push(term)
    }
  }

  pieces = outline(lines + ["{after} Rent"])
  terms: List<Text> = pieces.map(
    piece => copy (piece.path.first_where(label => label.numbering is :term)?.text else "")
  )
  expect terms == expected + [""]
  expect pieces.all(piece => piece.warnings.is_empty())
}

test "items that carry on past 1.1.999 aren't in doubt, but a date among them is" {
  lines = List.filled_by(550, at => "T{at} means:\n1.1.{2 * at + 1} A.\n1.1.{2 * at + 2} B.")
  pieces = cited(["1.1 Terms"] + lines + ["1.1.2027 is the date."])
  expect pieces.ends_with("| 1.1, T549, 1.1.1100!") and pieces.count("!") == 1
  expect not pieces.contains("?")
}
