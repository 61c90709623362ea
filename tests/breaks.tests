// Page breaks and blank lines in the middle of a sentence.

import ./helpers { cited, starts }

test "a reference after a page number stays in its clause" {
  lines: List<Text> = [
    "1. Rent",
    "1.1 The Tenant shall pay the rent on each quarter day, subject to",
    "",
    "7",
    "",
    "Section 4.2. The Landlord may waive it.",
    "1.2 The Tenant shall pay any tax on the rent within a period of thirty",
    "",
    "Page 8 of 40",
    "",
    "(30) days.",
    "2. Term",
  ]

  expect cited(lines) == "1 | 1.1 | 1.2 | 2"
  expect starts(lines) == [1, 2, 7, 12]
}

test "so does one whose number is the next one" {
  expect cited([
    "1. Rent",
    "1.1 The Tenant shall pay the rent on each quarter day as set out in clause",
    each("", "\u{c}", "- 3 -"),
    "1.2 of the Lease.",
    "2. Term",
  ]) == "1 | 1.1 | 2"
}

type Filler = blank | spaces | form_feed | number(u8) | dashed(u8) | page(u8) | page_of(u8)
type Gap = List<Filler> where it.size <= 4

fn line_of(filler: Filler) -> Text {
  match filler {
    :blank => ""
    :spaces => " \t\u{a0}"
    :form_feed => "\u{c}"
    :number(page) => "   {page}"
    :dashed(page) => "- {page} -"
    :page(page) => "\u{c}Page {page}"
    :page_of(page) => "PAGE {page} OF 300"
  }
}

// How one line ends, and the reference that the next one starts with.
const wraps: List<(Text, Text)> = [
  ("under clause", "1.2. It may rise."),
  ("under clause", "2. It may rise."),
  ("as set out in paragraph", "(a) or as agreed."),
  ("as set out in", "(b) above."),
  ("as set out in", "Exhibit A. It may rise."),
  ("subject to", "Section 4.2. It may rise."),
  ("notwithstanding clause", "9.3 of this Lease."),
  ("save as it may be varied by either", "(a) or (b) below."),
  ("within thirty", "(30) days."),
  ("within one", "(1) day."),
]

data Clause { wrap: u8, inside: Gap, after: Gap }
type Clauses = List<Clause> where it.size <= 6

test "wherever its pages break, a contract has just the clauses that were written" (
  clauses: Clauses,
) {
  var lines: List<Text> = ["1. Rent"], citations: List<Text> = ["1"]
  for at, clause in clauses {
    (end, reference) = wraps[Int(clause.wrap) % wraps.size]
    lines.push("1.{at + 1} The Tenant shall pay the rent on each quarter day {end}")
    lines += clause.inside.map(line_of) + [reference] + clause.after.map(line_of)
    citations.push("1.{at + 1}")
  }

  expect cited(lines) == citations.join(" | ")
}

test "a line of 50 bytes may have been wrapped, but a shorter one ended on purpose" {
  full = "1. The Tenant shall pay all of the rent, set by the"
  expect full.size == 51
  expect cited([full.replace(",", ""), "", "Schedule 1"]) == "1"
  expect cited(["  " + full.replace(", ", ""), "", "Schedule 1"]) == "1 | Schedule 1"
}

test "a marker that the line before a break would only make doubtful is still a label" {
  above = "1. The Tenant shall pay the rent on each quarter day and keep the roof sound"
  expect cited([above, "(a) Tax."]) == "1!"
  expect cited([above, "", "(a) Tax."]) == "1 | 1(a)"
}

test "a line of text ends the break" {
  above = "1. The Tenant shall pay the rent on each quarter day as set out in clause"
  expect cited([above, "", "9 below.", "", "2. Term"]) == "1 | 2"
}

test "a reference after a running header stays in its clause" {
  lines: List<Text> = [
    "1. Rent",
    "1.1 The Tenant shall pay the rent on each quarter day, subject to",
    "",
    "Page 7 of 40",
    "ACME LEASE",
    "",
    "Section 4.2. The Landlord may waive it.",
    "1.2 The Tenant shall pay any tax on the rent within a period of thirty",
    "",
    "Confidential",
    "Page 8 of 40",
    "ACME LEASE",
    "(30) days.",
    "2. Term",
  ]

  expect cited(lines) == "1 | 1.1 | 1.2 | 2"
  expect starts(lines) == [1, 2, 8, 14]
}
