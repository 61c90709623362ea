// References that start a line, in each of the places where that can happen.

import ./helpers { cited_lines }

test "a plain reference is text, though the line above has the label before it" {
  expect cited_lines("1. Rent / (a) It is due as set out in / (b) of Section 4.") == "1 | 1(a)"
}

test "or it ends a bracket" {
  expect cited_lines("1. Rent / (a) It is due / (as set out in / (b) below) in May.") == "1 | 1(a)"
}

test "a section's item that's cited with a space isn't a clause" {
  expect cited_lines("1. It is due. / Section 4.2 (b) survives. / 2. Term") == "1! | 2"
}
