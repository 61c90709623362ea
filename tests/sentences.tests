// Lists that run on inside a sentence.

import ./helpers { cited, cited_lines, warned, wrapped }

test "a list inside a sentence is text, though two of its items start lines" {
  expect cited([
    "1. Loans",
    "(a) The Borrower may borrow, prepay and reborrow Loans, provided that",
    "(i) each Borrowing is at least $1,000,000, (ii) no Default exists and",
    "(iii) notice has been given.",
    "(b) Each Loan bears interest.",
  ]) == "1 | 1(a) | 1(b)"
}

test "neither a list inside a sentence nor a reference hides the clauses around it, or a gap in them" {
  lines: List<Text> = [
    "1. The Tenant shall pay:",
    "(a) the rent, apart from (i) any deposit and (ii) any premium,",
    "(b) the rates, other than those which fall under clause (c), and",
    "(d) the tax.",
  ]

  expect cited(lines) == "1 | 1(a) | 1(b) | 1(d)!"
  expect warned(lines) == ["line 4: (d) skips a number after (b)"]
}

const numberings: List<Text> = [
  "(i) (ii) (iii) (iv) (v) (vi)",
  "(A) (B) (C) (D) (E) (F)",
  "(1) (2) (3) (4) (5) (6)",
  "a) b) c) d) e) f)",
  "(x) (y) (z)",
]

// Each is short enough that a line which starts with an item has the next one too.
const items: List<Text> = [
  "no Default exists",
  "notice was given",
  "it is in U.S. Dollars",
  "it is under clause (c)",
  "two (2) days pass",
  "(q) above applies",
]

data Inline { numbering: u8, picks: List<u8>, has_semicolons: Bool, padding: u8 }
  where picks.size >= 2

type Lists = List<Inline> where it.size <= 4

fn sentence(list: Inline) -> Text {
  labels = numberings[Int(list.numbering) % numberings.size].words().list()
  listed = List.filled_by(
    min(labels.size, list.picks.size),
    at => "{labels[at]} {items[Int(list.picks[at]) % items.size]}",
  )

  joint = if list.has_semicolons { "; " } else { ", and " }
  "The Borrower may {"re".repeat(list.padding % 30)}borrow Loans, provided that {listed.join(joint)}."
}

test "at any width, the lists inside sentences add no clause and hide none" (
  lists: Lists,
  extra: u8,
) {
  is_double_spaced = each(false, true)
  var lines: List<Text> = ["1. Loans"], citations: List<Text> = ["1"]
  for at, list in lists {
    label = ["(a)", "(b)", "(c)", "(d)"][at]
    citations.push("1{label}")
    for line in wrapped("{label} {sentence(list)}", 100 + extra % 40) {
      lines.push(line)
      if is_double_spaced { lines.push("") }
    }
  }

  expect cited(lines) == citations.join(" | ")
}

test "a reference isn't an item, even if it's split over two lines" {
  reference = each(
    "clause (c) only",
    "(c) above",
    "4.2(c) only",
    "Section 4.2 (c) only",
    "clauses (a), (b) and (c) only",
    "clauses (a) / and (c) only",
    "clause / (c) only",
  )

  expect cited_lines("(a) Rent; / (b) tax under {reference}; / (d) fees.") == "(a) | (b) | (d)!"
}

test "a repeated number, or a bracket that closes another, isn't an item inside a sentence" {
  expect cited_lines("(1) Rent for two (2) years; / (3) fees.") == "(1) | (3)!"
  expect cited_lines("1) Rent (at level 2) each year; / 3) fees.") == "1) | 3)!"
}

test "the items of an earlier sentence don't count" {
  end = each(". It is due,", ".” It is due,", ". / It is due,")
  expect cited_lines("1. Pay (i) rent and (ii) tax{end} / (iii) fees.") == "1!"
  expect cited_lines("1. Pay (i) rent and (ii) tax in U.S. Dollars, / (iii) fees.") == "1"
}

test "a real list may follow one that's inside the sentence" {
  lead = "1. Apart from (i) rent and (ii) tax, pay"
  expect cited_lines("{lead} in / (i) gas, / (ii) water.") == "1 | 1(i) | 1(ii)"
  expect cited_lines("{lead}: / (i) gas, / (iii) water.") == "1 | 1(i) | 1(iii)!"
}

test "the next item of an open list is a clause, whatever is beside it" {
  expect cited_lines("(a) Rent, and (a) tax; / (b) gas, and (c) oil; / (c) fees.")
    == "(a) | (b) | (c)"
}

test "an (i) that's followed by (ii) isn't a letter" {
  expect cited_lines("(h) Pay (i) rent and (ii) tax; / (j) fees.") == "(h)! | (j)!"
}

test "items that each start a line stay text, unless their list began as clauses" {
  expect cited_lines("(a) If (i) rent, (ii) tax, / (iii) gas and / (iv) oil.") == "(a)"
  expect cited_lines("(a) Rent; (b) tax; / (c) gas; / (d) oil; / (e) fees.") == "(a) | (d)! | (e)"
}

test "the sublist of an item is text with it" {
  expect cited_lines("(a) If (i) rent; / (ii)(A) tax or / (B) gas.") == "(a)"
}

test "an item in a list of exhibits isn't the label after it" {
  expect cited_lines("1. Papers / Exhibit A Fees for rent, / (i) gas, (ii) oil; / 2. Term")
    == "1! | 2"
}

test "a line without punctuation stops in mid-sentence, unless it could be a title" {
  expect cited_lines("1. If (i) it rains or (ii) it snows / (iii) it hails.") == "1"
  expect cited_lines("1. The Borrower may reborrow Loans, provided always / (i) A or (ii) B.")
    == "1"
  expect cited_lines("1. Loans / (i) A or (ii) B.") == "1 | 1(i)"
}

test "a list may start at (i) straight after a reference to (h)" {
  expect cited_lines("1. It applies under clause (h), (i) if it rains and / (ii) if it snows.")
    == "1"
}
