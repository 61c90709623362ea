// Page breaks and blank lines in the middle of a sentence.

import ./helpers { cited, starts }

test "a reference after a page number stays in its clause" {
  lines: List<Text> = [
    "1. Rent",
    "1.1 The Tenant shall pay the rent on each quarter day, subject to",
    "",
    "7",
    "",
    "Section 4.2. The Landlord may waive it.",
    "1.2 The Tenant shall pay any tax on the rent within a period of thirty",
    "",
    "Page 8 of 40",
    "",
    "(30) days.",
    "2. Term",
  ]

  expect cited(lines) == "1 | 1.1 | 1.2 | 2"
  expect starts(lines) == [1, 2, 7, 12]
}

test "so does one whose number is the next one" {
  expect cited([
    "1. Rent",
    "1.1 The Tenant shall pay the rent on each quarter day as set out in clause",
    each("", "\u{c}", "- 3 -"),
    "1.2 of the Lease.",
    "2. Term",
  ]) == "1 | 1.1 | 2"
}
