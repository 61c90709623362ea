// Items of a list that look like references, or like entries in a table of contents.

import ./helpers { cited }

test "an item after \", or\" may begin like a reference" {
  expect cited([
    "1.1 The Landlord may re-enter on a breach:",
    "(a) of the obligation to pay the rent on the days on which",
    "it falls due, or",
    "(b) of the covenants in this Lease.",
  ]) == "1.1 | 1.1(a) | 1.1(b)"
}
