// Where a line or a page happens to end mustn't move a list to another parent.

import ./helpers { cited_lines }

test "a page number after a colon doesn't part a list from its clause" {
  expect cited_lines("(a) The lesser of: / / 7 / / (x) rent; or / (y) tax. / (b) Fees.")
    == "(a) | (a)(x) | (a)(y) | (b)"
}

test "nor does a line of that clause that looks like a definition" {
  lead = each("by / electronic means", "(the / “Rent”)")
  expect cited_lines("(a) Pay {lead} the lesser of: / (x) rent; or / (y) tax. / (b) Fees.")
    == "(a) | (a)(x) | (a)(y) | (b)"
}

test "or like the title of the terms" {
  expect cited_lines("Section 1. / (a) Pay these under this / Agreement: / (i) rent; / (ii) tax.")
    == "Section 1 | Section 1(a) | Section 1(a)(i) | Section 1(a)(ii)"
}
