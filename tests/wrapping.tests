// Where a line or a page happens to end mustn't move a list to another parent.

import ./helpers { cited, cited_lines, contract, wrapped }

test "a page number after a colon doesn't part a list from its clause" {
  expect cited_lines("(a) The lesser of: / / 7 / / (x) rent; or / (y) tax. / (b) Fees.")
    == "(a) | (a)(x) | (a)(y) | (b)"
}

test "a line that looks like a definition doesn't part a list from its clause" {
  lead = each("by / electronic means", "(the / “Rent”)")
  expect cited_lines("(a) Pay {lead} the lesser of: / (x) rent; or / (y) tax. / (b) Fees.")
    == "(a) | (a)(x) | (a)(y) | (b)"
}

test "a line that looks like the title of the terms doesn't part a list from its clause" {
  expect cited_lines("Section 1. / (a) Pay these under this / Agreement: / (i) rent; / (ii) tax.")
    == "Section 1 | Section 1(a) | Section 1(a)(i) | Section 1(a)(ii)"
}

// Each ends a sentence that announces a list.
const leads: List<Text> = [
  "by electronic means the lesser of:",
  "to the Landlord by any means these sums:",
  "the sums (the “Rent”) that follow:",
  "what is called \"Rent\" as follows:",
  "in full. This means the lesser of:",
  "these sums under this Agreement:",
  "these sums under the Loan Agreement:",
  "these sums under the Terms and Conditions:",
  "these sums set out in the Recitals:",
]

// The labels before the clause, the clause's own, and those of its list and after it.
const shapes: List<(Text, Text, Text)> = [
  ("1.", "(a)", "(x) (y) (b)"),
  ("(g)", "(h)", "(i)"),
  ("1. (a)", "(i)", "(a) (b) (ii)"),
  ("I.", "(a)", "(i) (ii) (b)"),
]

test "a clause has the same list at any width, and wherever its page ends" {
  (before, label, after) = shapes[each(0..shapes.size)]
  lead = leads[each(0..leads.size)]
  clause = "{label} The Tenant shall pay on each quarter day in every year of the term {lead}"
  expected = cited(contract(before) + [clause] + contract(after))
  for width in 62..clause.size {
    lines = wrapped(clause, width)
    for at in 1..=lines.size {
      for gap in [List<Text>(), [""], ["", "7", ""], ["\u{c}Page 7 of 9"]] {
        broken = lines[..at] + gap + lines[at..]
        expect cited(contract(before) + broken + contract(after)) == expected
      }
    }
  }
}

test "a real definition or title still counts after a line with no full stop" {
  long = "the sum that the Tenant has to pay on each quarter day"
  term = each(
    "Tax means",
    "“Tax” means",
    "Business Rates means",
    "Business day means",
    "IT Systems means",
    "This Lease means",
  )
  lines = "(a) Rent: / (i) {long} / {term}: / (a) rates."
  expect cited_lines(lines, cites_definitions: false) == "(a) | (a)(i) | (a)!"

  // The long line keeps a term in the text, with a warning. "Business day" isn't one.
  expect cited_lines(lines) == "(a) | (a)(i){"!".repeat(Int(not term.contains("day")))} | (a)!"
  expect cited_lines("(1) Ann, for {long} / {each("Recitals:", "AGREEMENT:")} / (A) A lease.")
    == "(1) | (A)"
}

test "a sentence that begins like the terms ends no list inside a numbered clause" {
  heading = each("1.", "1.1", "I.", "Section 1", "Article I", "Clause 1")
  clause = "{heading} Rent / (a) It is due.#It is agreed that: / (i) it may rise. / (b) Tax."
  expect cited_lines(clause.replace("#", " / ")) == cited_lines(clause.replace("#", " "))
}

test "a colon announces its list though it ends a reference that has a line to itself" {
  reference = each("Exhibit B:", "Section 9.2:")
  expect cited_lines("(a) Pay the lesser of these under Part 9 and / {reference} / (x) A. / (y) B.")
    == "(a)! | (a)(x) | (a)(y)"
}
