// Headings and their first subsections, after words that could lead to a reference.

import ./helpers { cited, cited_lines, kept_as_text }

test "a schedule follows the signatures" {
  deed = "Executed as a deed by ALPHA LIMITED acting by a director in the presence of\n"
  expect cited([
    "1. Forfeiture",
    "1.1 The Landlord may re-enter on a breach:",
    "(a) of the obligation to pay the rent on the days on which",
    "it falls due, or",
    "(b) of the covenants in this Lease.",
    "2. Fees",
    "The monthly fees in pounds are:",
    "(a) Cleaning ........ 900",
    "(b) Support ........ 500",
    each("Signed by", deed),
    "SCHEDULE 1",
    "1. Plan",
  ]) == "1 | 1.1 | 1.1(a) | 1.1(b) | 2 | 2(a) | 2(b) | SCHEDULE 1 | SCHEDULE 1, 1"
}

const last_words = "by of under the to and , clause Schedules thirty ; witness."

test "a heading in capitals on a line of its own is a label, whatever comes before it" {
  heading = each("SCHEDULE 1", "EXHIBIT C", "  ARTICLE II ", "PART ONE", "SECTION 4.2")
  start = each("Signed", "Executed as a deed by ALPHA LIMITED acting by a director as in")
  expected = cited_lines("1. Rent / {heading} / (a) Plan")
  for word in last_words.words() {
    for gap in ["", "\n", "\n\n7\n"] {
      expect cited(["1. Rent", "{start} {word}{gap}", heading, "(a) Plan"]) == expected
    }
  }
}

test "a heading with small letters, punctuation or more words may still be a reference" {
  line = each("Schedule 1", "SCHEDULE 1.", "SCHEDULE 1:", "SCHEDULE 1,", "SCHEDULE 1 HERETO", "§ 2")
  expect cited_lines("1. There is a plan, / which is in / {line}") == "1"
}

test "a heading in capitals may still be an entry in a table, or in a list of exhibits" {
  expect cited_lines("CONTENTS / 1. Rent / SCHEDULE 1 / 1. Rent") == "- | 1"
  expect cited_lines("1. The plans are in / EXHIBIT A / EXHIBIT B / 2. Term") == "1!! | 2"
}

test "a title that ends with \"in\" doesn't hide its first subsection" {
  expect cited([
    "Section 1 Accounts",
    "Section 2 Logging in",
    "Section 2.1 Each user has a password.",
    "Section 3 Fees",
  ]) == "Section 1 | Section 2 | Section 2, Section 2.1 | Section 3"
}

// A # stands for a title.
const layouts: List<Text> = [
  "Section 1 # / Section 1.1 Each user pays.",
  "Section 1. # / 1.1 Each user pays.",
  "Section 1.1 # / Section 1.1.1 Each user pays.",
  "Article I / Article II / # / Section 2.01. Each user pays.",
  "Article I / / # / Section 1.01. Each user pays.",
  "Article I # / Section 1 Fees",
  "Section 1 # / (a) Each user pays, and (b) signs.",
  "Section 1 # / Section 1.1 (a) Each user pays.",
  "Schedule 1 # / 1. Each user pays.",
  "1. # / Section 1.1 “User” means a person.",
]

const titles: List<Text> = [
  "Logging in",
  "Signing up and staying logged on",
  "Who you are dealing with",
  "How to read this section",
  "Phase one",
]

test "a heading has its first subsection, whatever its title ends with" {
  layout = layouts[each(0..layouts.size)]
  for title in titles {
    expect cited_lines(layout.replace("#", title)) == cited_lines(layout.replace("#", "Rent"))
  }
}

test "a reference under a heading's line is still text" {
  (words, reference) = each(
    ("Fees listed in", "Section 1.1 of the Lease"),
    ("Fees listed in", "Section 1.2. They may rise."),
    ("Fees listed in", "Section 2.1. They may rise."),
    ("Fees listed in", "Schedule 1. They may rise."),
    ("Fees are set out in", "Section 1.1. They may rise."),
    ("Subject to", "Section 1.1 Tenant shall pay."),
    ("Fees for all of the users and for their guests, as in", "Section 1.1. They may rise."),
    ("Fees / Users pay as in", "Section 1.1. They may rise."),
  )

  expect cited_lines("Section 1 {words} / {reference}") == "Section 1"
}

test "an item isn't a heading, and words that end with \"or\" aren't a title" {
  expect cited_lines("(i) Fees listed in / Section 1.1. They may rise.") == "(i)"
  expect cited_lines("Section 1 Fees under the Act or / Section 1.1. They may rise.")
    == "Section 1!"
}

test "a heading may run into a hyphen or an en dash" {
  lines: List<Text> = [
    "ARTICLE I-RENT",
    "(a) It is due monthly.",
    "ARTICLE II–TERM",
    "It is five years.",
    "SCHEDULE 1–FEES",
    "The fee is five pounds.",
    "SCHEDULE 2- PRICES",
    "The price is six pounds.",
    "Exhibit A-1",
  ]

  expect cited(lines) == "ARTICLE I | ARTICLE I(a) | ARTICLE II | SCHEDULE 1 | SCHEDULE 2!"
  expect kept_as_text(lines) == [9]
}

const headings: List<Text> = [
  "ARTICLE I", "Article One", "ARTICLE TWENTY", "Article Twenty-One", "Section 2.01", "§ 1",
  "Clause 1A", "Part A", "SCHEDULE 1", "Schedule 4.2", "Exhibit “A”", "Annex I", "Section 1.",
]

test "before a title, each dash is read as an em dash is" {
  heading = headings[each(0..headings.size)]
  above = each("1. It is due.", "1. It is set out in", "1. These:", "CONTENTS / Rent 1")
  for title in ["RENT", "Tax", " Rent", "\u{a0}État", "RULES", "Fee Schedule", "CIVIL LAW", "Mix"] {
    text = "{above} / {heading}#{title} / (a) It is so. / 2. Term"
    for dash in ["-", "–"] {
      expect cited_lines(text.replace("#", dash)) == cited_lines(text.replace("#", "—"))
    }
  }
}

test "a dash that isn't before a title is part of a number or a word" {
  (line, expected) = each(
    ("Exhibit A#1", "1!"),
    ("Exhibit A#III", "1!"),
    ("Section 2#101 Title", "1"),
    ("ARTICLE I#XIV", "1"),
    ("ARTICLE I#OF RENT", "1"),
    ("Section 2#related costs", "1"),
    ("Article Twenty#One, which", "1"),
    ("ARTICLE TWENTY#FIRST", "1"),
    ("2#Year Term", "1"),
  )

  expect cited_lines("1. Rent / {line.replace("#", each("-", "–"))}") == expected
}
