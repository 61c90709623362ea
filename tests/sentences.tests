// Lists that run on inside a sentence.

import ./helpers { cited, warned }

test "a list inside a sentence is text, though two of its items start lines" {
  expect cited([
    "1. Loans",
    "(a) The Borrower may borrow, prepay and reborrow Loans, provided that",
    "(i) each Borrowing is at least $1,000,000, (ii) no Default exists and",
    "(iii) notice has been given.",
    "(b) Each Loan bears interest.",
  ]) == "1 | 1(a) | 1(b)"
}

test "neither such a list nor a reference hides the clauses around it, or a gap in them" {
  lines: List<Text> = [
    "1. The Tenant shall pay:",
    "(a) the rent, apart from (i) any deposit and (ii) any premium,",
    "(b) the rates, other than those which fall under clause (c), and",
    "(d) the tax.",
  ]

  expect cited(lines) == "1 | 1(a) | 1(b) | 1(d)!"
  expect warned(lines) == ["line 4: (d) skips a number after (b)"]
}
