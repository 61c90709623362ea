// Numbers that are written in words, and then repeated in digits.

import ./helpers { cited }

test "(2) after \"phase one\" is a clause, with a break or without" {
  gap: List<Text> = if each(true, false) { [""] } else { [] }
  first: List<Text> = [
    "1. Works",
    "(1) The Supplier shall complete all of the works that are in phase one",
  ]
  rest: List<Text> = [
    "(2) The Customer shall inspect them.",
    "Witnessed by",
    "",
    "SCHEDULE 1",
    "1. Plan",
  ]
  expect cited(first + gap + rest) == "1 | 1(1) | 1(2) | SCHEDULE 1 | SCHEDULE 1, 1"
}
