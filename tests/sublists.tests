// Labels that could be the next of two open lists in one style.

import ../outliner { Options }
import ./helpers { cited, outline }

test "a sublist doesn't take the clauses after it" {
  lines: List<Text> = [
    "1. Tax",
    "(a) The Customer pays any Tax.",
    "(b) In this clause:",
    "\"Tax\" means:",
    "(a) a levy; or",
    "(b) a duty.",
    "(c) The Supplier sends an invoice.",
    "2. Services",
    "2.1 The Supplier shall:",
    "1. deliver the goods; and",
    "2. install them.",
    "3. Fees",
    "4. Law",
  ]

  expected = `1 | 1(a) | 1(b) | 1(b), "Tax" | 1(b), "Tax"(a) | 1(b), "Tax"(b) | 1(c) | 2 | 2.1 | `
    + "2.1, 1 | 2.1, 2 | 3 | 4"
  expect cited(lines) == expected

  hurried = Options { lookahead: 0 }
  expect cited(lines, hurried).replace("?", "") == expected

  uncertain = outline(lines, hurried).filter(piece => piece.is_uncertain).map(piece => piece.line)
  expect uncertain.has(7) and uncertain.has(12)
}

test "nor does a definition's list, and one tie doesn't sway the next" {
  start: List<Text> = [
    "1. Sale",
    "2. Definitions",
    "\"Services\" means:",
    "1. hosting; and",
    "2. support.",
  ]
  end: List<Text> = [
    "3. Term",
    "3.1 In the first year the Supplier shall:",
    "1. deliver;",
    "2. install;",
    "3. test; and",
    "4. train.",
  ]

  before = `1 | 2 | 2, "Services" | 2, "Services", 1 | 2, "Services", 2`
  after = "3 | 3.1 | 3.1, 1 | 3.1, 2 | 3.1, 3 | 3.1, 4"
  expect cited(start + end) == "{before} | {after}"
  expect cited(start + ["3. Training."] + end) == "{before} | 2, \"Services\", 3 | {after}"
}
