// Titles and unpunctuated items that end with a word such as "Regulations" or "Schedule".

import ./helpers { cited_lines }

test "a title that ends like a reference doesn't hide the clause after it" {
  expect cited_lines("1. Compliance with Regulations / 1.1 The Tenant shall comply. / 2. Term")
    == "1 | 1.1 | 2"
  expect cited_lines("1. Purpose of this Schedule / 2. Term") == "1 | 2"
}

test "nor does an item without punctuation" {
  expect cited_lines("1. Services: / (a) repairs / (b) the supply of parts / (c) testing")
    == "1 | 1(a) | 1(b) | 1(c)"
}
