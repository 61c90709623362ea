// Converted documents have no-break spaces, tabs and double spaces between their words.

import ./helpers { cited_lines }

test "a date with no-break spaces isn't a clause" {
  expect cited_lines("1. The term starts on / 2\u{a0}May\u{a0}2027.") == "1"
}

test "a reference with no-break spaces isn't a clause" {
  expect cited_lines("1. Rent / It is due as in / 2.1 of\u{a0}the\u{a0}Lease. / 2.2 Tax")
    == "1 | 2.2!"
  expect cited_lines("1. Rent / It is due as in / 1.1 of Schedule\u{a0}4. / 2. Term") == "1 | 2"
}

// Each has wording that decides its outline. No line's length does.
const passages: List<Text> = [
  "1. It starts on / 2 May 2027.",
  "1. Rent / It is as in / 1.1 of the Lease.",
  "1. Rent / It is as in / 1.1 of Schedule 4.",
  "1. Rent / It is as in / (a) above and / (b) below it.",
  "1. Rent / It is as in / 1.1 and 1.2 here.",
  "1. Rent / It is under clause / 1.1 here.",
  "1. Rent / It is forty five / (45) days.",
  "1. Rent / It is as in / (s)he says.",
  "(a) Rent; / (b) (c) above; / (d) tax.",
  "(a) Rent; / (b) as (c) above is; / (d) tax.",
  "(a) If (i) x or (ii) y, / (iii) z.",
  "Table of Contents / 1. Rent 1 / 2. Term 2 / 1. Rent",
  "Contents / 1. Rent 1 / The Parties / A. Ann / B. Bo",
  "(a) Ann / Agreed terms / (i) Rent",
  "(a) Ann / NOW, THEREFORE, pay / (i) Rent",
  "(a) Ann / It is agreed / (i) Rent",
  "(a) Rent: / (i) A. / Tax means: / (a) B.",
  "1. Scope of this Part / 1.1 It is due.",
  "(h) These: / Page 7 of 9 / (i) A.",
]

test "the kind of space between the words changes no outline" {
  passage = passages[each(0..passages.size)]
  space = each("\u{a0}", "\t", "  ", "\u{202f}")
  expect cited_lines(passage.replace(" / ", "/").replace(" ", space)) == cited_lines(passage)
}
