// Where a table of contents ends.

import ./helpers { cited, starts }

test "the parties after a table of contents are clauses" {
  lines: List<Text> = [
    "CONTENTS",
    "1. Interpretation 1",
    "2. Charges 3",
    "",
    "This agreement is dated 4 March 2027",
    "Parties",
    "(1) ALPHA LIMITED of 1 High Street, London (Supplier)",
    "(2) BETA PLC of 2 Low Road, Leeds (Customer)",
    "BACKGROUND",
    "(A) The Supplier is in the business of providing the Services.",
    "Agreed terms",
    "1. Interpretation",
    "2. Charges",
  ]

  expect cited(lines) == "- | (1) | (2) | (A) | 1 | 2"
  expect starts(lines) == [1, 7, 8, 10, 12, 13]
}
