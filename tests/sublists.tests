// Labels that could be the next of two open lists in one style.

import ../outliner { Options }
import ./helpers { cited, cited_lines, outline }

test "a sublist doesn't take the clauses after it" {
  lines: List<Text> = [
    "1. Tax",
    "(a) The Customer pays any Tax.",
    "(b) In this clause:",
    "\"Tax\" means:",
    "(a) a levy; or",
    "(b) a duty.",
    "(c) The Supplier sends an invoice.",
    "2. Services",
    "2.1 The Supplier shall:",
    "1. deliver the goods; and",
    "2. install them.",
    "3. Fees",
    "4. Law",
  ]

  expected = `1 | 1(a) | 1(b) | 1(b), "Tax" | 1(b), "Tax"(a) | 1(b), "Tax"(b) | 1(c) | 2 | 2.1 | `
    + "2.1, 1 | 2.1, 2 | 3 | 4"
  expect cited(lines) == expected

  hurried = Options { lookahead: 0 }
  expect cited(lines, hurried).replace("?", "") == expected

  uncertain = outline(lines, hurried).filter(piece => piece.is_uncertain).map(piece => piece.line)
  expect uncertain.has(7) and uncertain.has(12)
}

test "a definition's list doesn't take the clauses after it, and one tie doesn't sway the next" {
  start: List<Text> = [
    "1. Sale",
    "2. Definitions",
    "\"Services\" means:",
    "1. hosting; and",
    "2. support.",
  ]
  end: List<Text> = [
    "3. Term",
    "3.1 In the first year the Supplier shall:",
    "1. deliver;",
    "2. install;",
    "3. test; and",
    "4. train.",
  ]

  before = `1 | 2 | 2, "Services" | 2, "Services", 1 | 2, "Services", 2`
  after = "3 | 3.1 | 3.1, 1 | 3.1, 2 | 3.1, 3 | 3.1, 4"
  expect cited(start + end) == "{before} | {after}"
  expect cited(start + ["3. Training."] + end) == "{before} | 2, \"Services\", 3 | {after}"
}

// A clause's sublist has this many items more or fewer than the clause's own number.
type Offset = Int where -1 <= it <= 2
data Clause { offset: Offset, is_definition: Bool, gap: u8 }
type Clauses = List<Clause> where 1 <= it.size <= 5

// Each has a list's labels, and a label to come between that list and a sublist like it.
const styles: List<(Text, Text)> = [
  ("1. 2. 3. 4. 5. 6. 7.", "(a)"),
  ("(a) (b) (c) (d) (e) (f) (g)", "(1)"),
  ("(i) (ii) (iii) (iv) (v) (vi) (vii)", "(A)"),
  ("A. B. C. D. E. F. G.", "a)"),
]

const gaps: List<Text> = ["", "\n", "\n\n7\n", "\nAcme Lease\nPage 2\n\u{c}CONFIDENTIAL"]

test "each label has the depth that it was written at, if only a last item has a full stop" (
  clauses: Clauses,
) {
  (written, between) = styles[each(0..styles.size)]
  labels = written.words().list()
  var lines = List<(Text, Size)>()
  for at, clause in clauses {
    gap = gaps[Int(clause.gap) % gaps.size]
    lines.push(("{labels[at]} Title", 1))
    lines.push((if clause.is_definition { "“Work” means:" } else { "{between} These:" }, 2))
    items = labels[..max(at + 1 + clause.offset, 1)]
    for label in items[..items.size - 1] { lines.push(("{label} this; and{gap}", 3)) }
    lines.push(("{items[items.size - 1]} “that.”{gap}", 3))
  }

  lines.push(("{labels[clauses.size]} Law", 1))
  for lookahead in [0, 1, 32] {
    pieces = outline(lines.map(line => line.0), Options { lookahead })
    expect pieces.map(piece => piece.path.size) == lines.map(line => line.1)
    expect pieces.all(piece => piece.warnings.is_empty())
  }
}

test "a later label outranks the full stop, or the lack of one" {
  start = "1. Sale / 1.1 These: / 1. a van"
  expect cited_lines("{start}. / 2. a car. / 1.2 Price").ends_with("1.1, 2 | 1.2")
  expect cited_lines("{start}; / 2. Price / 2.1 It is due.").ends_with("1.1, 1 | 2 | 2.1")
}

test "a full stop doesn't decide between a letter and a Roman numeral" {
  expect cited_lines("(u) These: / (i) a; / (ii) b; / (iii) c; / (iv) d. / (v) e.")
    .ends_with("(u)(v)")
}

test "the outer list may be dotted, or the outermost of three" {
  expect cited_lines("1.1 Terms / Tax means: / 1.1 a levy. / 1.2 Rent").ends_with("| 1.2")
  expect cited_lines("1.1 These: / 1. a van. / 2. Rent").ends_with("| 2")
  expect cited_lines("(a) A / (1) These: / (a) B / Tax means: / (a) a levy. / (b) C")
    .ends_with("| (b)")
}

test "(aa) follows (z) even after a colon" {
  expect cited_lines("(z) These: / (aa) Rent.") == "(z)! | (aa)"
}

test "a colon doesn't let a style be used a third time, or a heading a second" {
  // One of the later (a)s has to be a repeat.
  expect cited_lines("(a) A: / (i) B: / (a) C: / (A) D: / (a) E.").count("!") == 1
  expect cited_lines("Article I / Article II / (a) These: / Article I").ends_with("Article I!")
}
