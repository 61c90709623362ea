// Headings and their first subsections, after words that could lead to a reference.

import ./helpers { cited }

test "a schedule follows the signatures" {
  deed = "Executed as a deed by ALPHA LIMITED acting by a director in the presence of\n"
  expect cited([
    "1. Forfeiture",
    "1.1 The Landlord may re-enter on a breach:",
    "(a) of the obligation to pay the rent on the days on which",
    "it falls due, or",
    "(b) of the covenants in this Lease.",
    "2. Fees",
    "The monthly fees in pounds are:",
    "(a) Cleaning ........ 900",
    "(b) Support ........ 500",
    each("Signed by", deed),
    "SCHEDULE 1",
    "1. Plan",
  ]) == "1 | 1.1 | 1.1(a) | 1.1(b) | 2 | 2(a) | 2(b) | SCHEDULE 1 | SCHEDULE 1, 1"
}
