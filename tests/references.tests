// References that start a line, in each of the places where that can happen.

import ./helpers { cited_lines }

test "a plain reference is text, though the line above has the label before it" {
  expect cited_lines("1. Rent / (a) It is due as set out in / (b) of Section 4.") == "1 | 1(a)"
}

test "a plain reference is text where it ends a bracket" {
  expect cited_lines("1. Rent / (a) It is due / (as set out in / (b) below) in May.") == "1 | 1(a)"
}

test "a section's item that's cited with a space isn't a clause" {
  expect cited_lines("1. It is due. / Section 4.2 (b) survives. / 2. Term") == "1! | 2"
}

// The labels up to the clause that has the reference, and the one that would come next.
const places: List<(Text, Text)> = [
  ("1.", "2."),
  ("1. / 1.1", "1.2"),
  ("1. / (a)", "(b)"),
  ("(a) / (i)", "(ii)"),
  ("(A)", "(B)"),
]

const tails: List<Text> = ["above", "below", "hereof", "of Section 4", "of the", "or (c)", "to 9.2"]

test "a plain reference to the next number changes nothing, wherever it is in its clause" {
  (labels, next) = places[each(0..places.size)]
  lead = each("It is due as", "It is due / as", "It is due / (as")
  for word in ["set out in", "under", "per"] {
    for tail in tails {
      for end in ["", ".", ", in May", ")", ").", "] in May", ".”"] {
        expect cited_lines("{labels} {lead} {word} / {next} {tail}{end}") == cited_lines(labels)
      }
    }
  }
}

test "a sentence that begins by citing a later item is no clause" {
  heading = each("Section 4.2", "Clause 7", "Article IV", "§ 9")
  item = each("(b)", "(ii)", "(2)", "(a) and (b)", "(b)(i)", "(Rent)")
  expect cited_lines("1. It is due. / {heading} {item} survives. / 2. Term") == "1! | 2"
}

test "the last of several references isn't a clause, on the second line of its own" {
  expect cited_lines("1.1 Subject to clauses 4.1 and / 1.2 the rent is due. / 1.2 It may rise.")
    == "1.1! | 1.2"
}

test "a list of references reads the same on a clause's second line as on a later one" {
  (labels, next) = places[each(0..places.size)]
  list = each("4.1 and", "4.1, 4.2,", "(k), (l) or", "4.1(b) and/or", "7 (Limit of Liability), and")
  for word in ["clauses", "(Sections", "sub-paragraphs"] {
    for cited in [next, labels.words().last() else panic("there's a label")] {
      clause = "{labels} It is due#but {word} {list} / {cited} apply. / {next} It may rise."
      expect cited_lines(clause.replace("#", " ")) == cited_lines(clause.replace("#", " / "))
    }
  }
}

test "a gap is still a gap after a plural with no references, or with all of them" {
  above = each("spare parts and", "the sums that the Tenant has to pay under clauses 4.1 and 4.2")
  expect cited_lines("(a) {above} / (c) tax") == "(a) | (c)!"
}

test "a run-in item is warned about if its doubtful parent is" {
  expect cited_lines("1. The Tenant shall pay rent or / (d)(i) tax. / 2. Term") == "1!! | 2"
}
