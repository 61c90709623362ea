// Converted documents have no-break spaces, tabs and double spaces between their words.

import ./helpers { cited_lines }

test "a date with no-break spaces isn't a clause" {
  expect cited_lines("1. The term starts on / 2\u{a0}May\u{a0}2027.") == "1"
}

test "nor is a reference with them" {
  expect cited_lines("1. Rent / It is due as in / 2.1 of\u{a0}the\u{a0}Lease. / 2.2 Tax")
    == "1 | 2.2!"
  expect cited_lines("1. Rent / It is due as in / 1.1 of Schedule\u{a0}4. / 2. Term") == "1 | 2"
}
