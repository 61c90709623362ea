// The finer conditions of the rules in NOTES.md, one example for each.

import ./helpers { cited_lines }

test "only digits can repeat a number in words" {
  expect cited_lines("(a) The Supplier delivers phase two / (b) The Customer pays.") == "(a) | (b)"
}

test "a short line with no label that ends with \"clause\" isn't a title" {
  expect cited_lines("1.1 Rent / Notwithstanding clause / 1.2 of the Lease, it is due.") == "1.1"
}

test "a sentence's last word isn't a divider" {
  expect cited_lines("(1) Ann, who signs this / agreement: / (a) for herself.") == "(1) | (1)(a)"
}

test "a run-in item is warned about if its doubtful parent is" {
  expect cited_lines("1. The Tenant shall pay rent or / (d)(i) tax. / 2. Term") == "1!! | 2"
}

test "a list may start at (i) straight after a reference to (h)" {
  expect cited_lines("1. It applies under clause (h), (i) if it rains and / (ii) if it snows.")
    == "1"
}

test "a table of contents goes on past a long entry, one with dots, and a heading" {
  entry = each(
    "2. Limits on the liability of the Supplier and of its agents",
    "2. Limits on the liability of the Supplier ..........",
    "Parties / Schedule 1 Services",
  )

  expect cited_lines("CONTENTS / 1. Rent / {entry} / 3. Term / 1. Rent") == "- | 1"
}

test "a sentence of 50 bytes ends it, and a shorter one doesn't" {
  sentence = "This lease is made between the Landlord and Jonah."
  expect sentence.size == 50
  expect cited_lines("CONTENTS / 1. Rent / {sentence} / 2. Term") == "- | 2!"
  expect cited_lines("CONTENTS / 1. Rent / {sentence[1..]} / 2. Term") == "-"
}

test "a run of annexes goes on after a heading of another kind" {
  expect cited_lines("Annex 1 / Part A / Annex 2 / Part B")
    == "Annex 1 | Annex 1, Part A | Annex 2 | Annex 2, Part B"
}

test "an item inside a sentence doesn't decide whether an exhibit is listed" {
  expect cited_lines("1. Papers / Exhibit A / It has (i) a plan and / (ii) a map. / 2. Term")
    == "1! | 2"
  expect cited_lines("1. Papers / Exhibit A / It has; / (i) a plan and (ii) a map. / 2. Term")
    == "1! | 2"
}

test "a doubtful next number keeps an exhibit listed, unless the label after it only fits a heading" {
  expect cited_lines("1. Papers / Exhibit A / 2 Term / (a) A year.") == "1! | 2 | 2(a)"
  expect cited_lines("1. Papers / Exhibit A / 2 Term / 4. Law") == "1! | 2 | 4!"
  expect cited_lines("Annex 2 / 1. Papers / Exhibit A / 2 Term / Annex 1")
    .starts_with("Annex 2! | Annex 2, 1! | Annex 2, 2")
}

test "(aa) follows (z) even after a colon" {
  expect cited_lines("(z) These: / (aa) Rent.") == "(z)! | (aa)"
}

test "a colon doesn't let a style be used a third time, or a heading a second" {
  // One of the later (a)s has to be a repeat.
  expect cited_lines("(a) A: / (i) B: / (a) C: / (A) D: / (a) E.").count("!") == 1
  expect cited_lines("Article I / Article II / (a) These: / Article I").ends_with("Article I!")
}

test "a marker after a semicolon is a label even where that makes a second break" {
  expect cited_lines("(a) rent; / (c) tax. / (b) Fees.") == "(a) | (c)! | (b)!"
}
