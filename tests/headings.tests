// Headings and their first subsections, after words that could lead to a reference.

import ./helpers { cited, cited_lines }

test "a schedule follows the signatures" {
  deed = "Executed as a deed by ALPHA LIMITED acting by a director in the presence of\n"
  expect cited([
    "1. Forfeiture",
    "1.1 The Landlord may re-enter on a breach:",
    "(a) of the obligation to pay the rent on the days on which",
    "it falls due, or",
    "(b) of the covenants in this Lease.",
    "2. Fees",
    "The monthly fees in pounds are:",
    "(a) Cleaning ........ 900",
    "(b) Support ........ 500",
    each("Signed by", deed),
    "SCHEDULE 1",
    "1. Plan",
  ]) == "1 | 1.1 | 1.1(a) | 1.1(b) | 2 | 2(a) | 2(b) | SCHEDULE 1 | SCHEDULE 1, 1"
}

const last_words = "by of under the to and , clause Schedules thirty ; witness."

test "a heading in capitals on a line of its own is a label, whatever comes before it" {
  heading = each("SCHEDULE 1", "EXHIBIT C", "  ARTICLE II ", "PART ONE", "SECTION 4.2")
  start = each("Signed", "Executed as a deed by ALPHA LIMITED acting by a director as in")
  expected = cited_lines("1. Rent / {heading} / (a) Plan")
  for word in last_words.words() {
    for gap in ["", "\n", "\n\n7\n"] {
      expect cited(["1. Rent", "{start} {word}{gap}", heading, "(a) Plan"]) == expected
    }
  }
}

test "with small letters, punctuation or more words, it may still be a reference" {
  line = each("Schedule 1", "SCHEDULE 1.", "SCHEDULE 1:", "SCHEDULE 1,", "SCHEDULE 1 HERETO", "§ 2")
  expect cited_lines("1. There is a plan, / which is in / {line}") == "1"
}

test "it may still be an entry in a table, or in a list of exhibits" {
  expect cited_lines("CONTENTS / 1. Rent / SCHEDULE 1 / 1. Rent") == "- | 1"
  expect cited_lines("1. The plans are in / EXHIBIT A / EXHIBIT B / 2. Term") == "1!! | 2"
}

test "a title that ends with \"in\" doesn't hide its first subsection" {
  expect cited([
    "Section 1 Accounts",
    "Section 2 Logging in",
    "Section 2.1 Each user has a password.",
    "Section 3 Fees",
  ]) == "Section 1 | Section 2 | Section 2, Section 2.1 | Section 3"
}
