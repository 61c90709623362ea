// Page breaks and blank lines in the middle of a sentence.

import ./helpers { cited, starts, warned }

test "a reference after a page number stays in its clause" {
  lines: List<Text> = [
    "1. Rent",
    "1.1 The Tenant shall pay the rent on each quarter day, subject to",
    "",
    "7",
    "",
    "Section 4.2. The Landlord may waive it.",
    "1.2 The Tenant shall pay any tax on the rent within a period of thirty",
    "",
    "Page 8 of 40",
    "",
    "(30) days.",
    "2. Term",
  ]

  expect cited(lines) == "1 | 1.1 | 1.2 | 2"
  expect starts(lines) == [1, 2, 7, 12]
}

test "a reference after a break stays in its clause, though its number is the next one" {
  expect cited([
    "1. Rent",
    "1.1 The Tenant shall pay the rent on each quarter day as set out in clause",
    each("", "\u{c}", "- 3 -"),
    "1.2 of the Lease.",
    "2. Term",
  ]) == "1 | 1.1 | 2"
}

type Filler = blank | spaces | form_feed | number(u8) | dashed(u8) | page(u8) | page_of(u8)
type Gap = List<Filler> where it.size <= 4

fn line_of(filler: Filler) -> Text {
  match filler {
    :blank => ""
    :spaces => " \t\u{a0}"
    :form_feed => "\u{c}"
    :number(page) => "   {page}"
    :dashed(page) => "- {page} -"
    :page(page) => "\u{c}Page {page}"
    :page_of(page) => "PAGE {page} OF 300"
  }
}

// How one line ends, and the reference that the next one starts with.
const wraps: List<(Text, Text)> = [
  ("under clause", "1.2. It may rise."),
  ("under clause", "2. It may rise."),
  ("as set out in paragraph", "(a) or as agreed."),
  ("as set out in", "(b) above."),
  ("as set out in", "Exhibit A. It may rise."),
  ("subject to", "Section 4.2. It may rise."),
  ("notwithstanding clause", "9.3 of this Lease."),
  ("save as it may be varied by either", "(a) or (b) below."),
  ("within thirty", "(30) days."),
  ("within one", "(1) day."),
]

data Clause { wrap: u8, inside: Gap, after: Gap }
type Clauses = List<Clause> where it.size <= 6

test "wherever its pages break, a contract has just the clauses that were written" (
  clauses: Clauses,
) {
  var lines: List<Text> = ["1. Rent"], citations: List<Text> = ["1"]
  for at, clause in clauses {
    (end, reference) = wraps[Int(clause.wrap) % wraps.size]
    lines.push("1.{at + 1} The Tenant shall pay the rent on each quarter day {end}")
    lines += clause.inside.map(line_of) + [reference] + clause.after.map(line_of)
    citations.push("1.{at + 1}")
  }

  expect cited(lines) == citations.join(" | ")
}

test "a line of 50 bytes may have been wrapped, but a shorter one ended on purpose" {
  full = "1. The Tenant shall pay all of the rent, set by the"
  expect full.size == 51
  expect cited([full.replace(",", ""), "", "Schedule 1"]) == "1"
  expect cited(["  " + full.replace(", ", ""), "", "Schedule 1"]) == "1 | Schedule 1"
}

test "a marker that the line before a break would only make doubtful is still a label" {
  above = "1. The Tenant shall pay the rent on each quarter day and keep the roof sound"
  expect cited([above, "(a) Tax."]) == "1!"
  expect cited([above, "", "(a) Tax."]) == "1 | 1(a)"
}

test "a line of text ends the break" {
  above = "1. The Tenant shall pay the rent on each quarter day as set out in clause"
  expect cited([above, "", "9 below.", "", "2. Term"]) == "1 | 2"
}

test "a reference after a running header stays in its clause" {
  lines: List<Text> = [
    "1. Rent",
    "1.1 The Tenant shall pay the rent on each quarter day, subject to",
    "",
    "Page 7 of 40",
    "ACME LEASE",
    "",
    "Section 4.2. The Landlord may waive it.",
    "1.2 The Tenant shall pay any tax on the rent within a period of thirty",
    "",
    "Confidential",
    "Page 8 of 40",
    "ACME LEASE",
    "(30) days.",
    "2. Term",
  ]

  expect cited(lines) == "1 | 1.1 | 1.2 | 2"
  expect starts(lines) == [1, 2, 8, 14]
}

const headers: List<Text> = [
  "ACME LEASE",
  "  Confidential",
  "Acme Inc. Lease No. 7",
  "Master Services Schedule",
  "Execution Version (2027)",
  "Édition finale",
]

// Each goes on from a full line, and has a # where the page ends.
const passages: List<Text> = wraps.map(((end, reference)) => "{end}#{reference}") + [
  "if (i) it is demanded, (ii) it is due, and#(iii) notice is given.",
  "at the lesser of:#(x) the old rate; and\n(y) the new rate.",
  "with these fees:#(a) Cleaning ........ 900",
  "(the#“Rent”) as follows:\n(x) by wire; or\n(y) by cheque.",
  "in full, or#1.2 of the sum that is agreed.",
  "in full.#1.2 It may rise.",
  "in full#1.3 It may rise.",
]

type Headers = List<u8> where it.size <= 3

test "running headers change no outline, wherever they are in a page break" (
  picks: Headers,
  others: Gap,
) {
  var gap = others.map(line_of) + [each("7", "\u{c}", "Page 7 of 40")]
  for pick in picks {
    gap.insert(Int(pick) / headers.size % (gap.size + 1), headers[Int(pick) % headers.size])
  }

  for passage in passages {
    text = "1.1 The Tenant shall pay all of the rent on each quarter day {passage}"
    expect cited([text.replace("#", "\n{gap.join("\n")}\n")]) == cited([text.replace("#", "\n")])
  }
}

test "a header needs a page number or a form feed, and has to look like one" {
  above = "1. The Tenant shall pay the rent on each quarter day, subject to"
  for (gap, is_break) in [
    ("/7/A/B/C/", true),
    ("/7/A/B/C/D/", false),
    ("/A/B//7//C/D/", false),
    ("/Acme/\u{c}", true),
    ("/\u{c}Acme/", true),
    ("\u{c}/Acme/", true),
    ("//Acme//", false),
    ("/7/The lease between Acme Limited and Beta Plc, 2027/", true),
    ("/7/The lease between Acme Limited and Gamma Plc, 2027/", false),
    ("/7/acme/", false),
    ("/7/Acme./", false),
    ("/7/Acme:/", false),
    ("/7/Acme;/", false),
    ("/Acme,/7/", false),
    ("/7/Schedule 1 to the Lease/", false),
  ] {
    expect (cited(["{above}{gap.replace("/", "\n")}Section 4.2. It may rise."]) == "1") == is_break
  }
}

test "a short line at the top of a page may still be part of the text" {
  above = "1. The Tenant shall pay the rent on each quarter day to the"
  expect cited([above, "7", "Landlord as set out in clause", "4.2. It may rise."]) == "1"
  expect cited(["(1) Ann", "7", "BACKGROUND", "(A) A lease."]) == "(1) | (A)"
}

test "the last of several references stays in its clause after a page break" {
  lines: List<Text> = [
    "1. Rent",
    "1.1 The Tenant shall pay all of the sums that are due under clauses 6.1 and",
    "",
    "7",
    "",
    "6.2 on the last day of each month:",
    "(a) in pounds; and",
    "(b) without set-off.",
    "1.2 Tax is extra.",
    "2. Term",
  ]

  expect cited(lines) == "1 | 1.1! | 1.1(a) | 1.1(b) | 1.2 | 2"
  expect warned(lines) == ["line 6: 6.2 could be a label, but was read as text"]
}

test "a break in a list of references changes no outline" {
  list = each(
    "clauses 6.1 and",
    "Sections 6.1, 6.2,",
    "paragraphs (k), (l), or",
    "clauses 6.1,\n6.2 (Service Charge), 6.3 (Insurance Rent), 6.4 and",
  )

  above = "1.1 The Tenant shall pay all of the sums that are due under {list}"
  for next in ["6.5 on time.", "1.2 Tax", "(a) on time.", "(m) below.", "Section 7. It may rise."] {
    for gap in ["", "\u{c}", "\n7\n", "Confidential\nPage 7\nACME LEASE"] {
      expect cited([above, gap, next, "2. Term"]) == cited([above, next, "2. Term"])
    }
  }
}

test "a break after a short line ends a list of references" {
  expect cited(["1.1 Pay under clauses 6.1 and", "", "6.2 on time."]) == "1.1 | 6.2!"
}
