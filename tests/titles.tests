// Titles and unpunctuated items that end with a word such as "Regulations" or "Schedule".

import ./helpers { cited, cited_lines, kept_as_text }

test "a title that ends like a reference doesn't hide the clause after it" {
  expect cited_lines("1. Compliance with Regulations / 1.1 The Tenant shall comply. / 2. Term")
    == "1 | 1.1 | 2"
  expect cited_lines("1. Purpose of this Schedule / 2. Term") == "1 | 2"
}

test "an item without punctuation that ends like a reference doesn't hide the next" {
  expect cited_lines("1. Services: / (a) repairs / (b) the supply of parts / (c) testing")
    == "1 | 1(a) | 1(b) | 1(c)"
}

const nouns =
  "Annex Appendix Article Attachment Chapter Clause Exhibit Item Paragraph Part Regulation "
    + "Rule Schedule Section Sub-clause"

fn plural(noun: Str) -> Text {
  if noun.ends_with("x") { "{noun}es" } else { "{noun}s" }
}

// A # stands for a title.
const layouts: List<Text> = [
  "1. # / 1.1 The Tenant pays. / 2. # / 2.1 “Rent” is due.",
  "1. # / 2. # / 3. Term",
  "1. # / (a) The Tenant pays as in (b) / below. / (b) It is due.",
  "1 # / 1.1 (a) The Tenant pays. / (b) It is due.",
  "Section 1. # / (a) The Tenant pays. / (b) It is due. / Section 2. # / Section 3. Term",
  "Article I / # / 1.1 The Tenant pays. / Article II / # / 2.1 It is due.",
]

test "the outline is the same whatever the titles are about" {
  layout = layouts[each(0..layouts.size)]
  link = each("of", "of the", "with", "under this", "to that", "and Use of")
  for noun in nouns.words() {
    for title in ["Scope {link} {noun}", "Scope {link} {plural(noun)}"] {
      for cased in [title, title.upper_ascii(), "S{title[1..].lower_ascii()}"] {
        // In lower case, this one could as well be the start of a sentence.
        if cased.ends_with("use of {noun.lower_ascii()}") { continue }
        expect cited_lines(layout.replace("#", cased)) == cited_lines(layout.replace("#", "Rent"))
      }
    }
  }
}

test "a plural hides no clause, however long its line is" {
  line = "(a) the Supplier shall see to the {"re".repeat(each(0, 20))}supply of"
  next = each("it shall test them", "To the extent agreed")
  for noun in nouns.lower_ascii().words() {
    expect cited(["{line} {plural(noun)}", "(b) {next}"]) == "(a) | (b)"
  }
}

test "the references after a plural are still text, even across a page break" {
  above =
    "1.1 The Tenant shall pay the rent on each quarter day under {each("clauses", "SECTIONS")}"
  gap: List<Text> = if each(true, false) { ["", "7", ""] } else { [] }
  cites =
    each("1.2 and 1.3(a).", "1.2 TO 1.4.", "1.2 (Fees) or 3.", "1.2 - 1.4.", "1.2 (a) and (b).")
  expect cited([above] + gap + [cites]) == "1.1"
}

test "a reference that goes on from a short line is text" {
  expect cited_lines("1.1 Subject to clause / 1.2 the rent is due.") == "1.1"
  expect cited_lines("1.1 Subject to Section / 1.2 Tenant shall pay.") == "1.1"
}

test "a reference stays text after a full line that's partly labels or a caption" {
  lines: List<Text> = [
    "ARTICLE I",
    "Section 1.01 Revolving Loans. (a) Each Lender shall lend as long as Section",
    "7.02 permits it to do so.",
    "(b) The Borrower shall repay each loan.",
    "Section 1.02 The Borrower shall pay the fees notwithstanding",
    "Section 1. The Agent shall waive them if:",
    "(a) no loan is made; and",
    "(b) the Lenders agree.",
    "ARTICLE II",
  ]

  expect cited(lines)
    == "ARTICLE I | ARTICLE I, Section 1.01 | ARTICLE I, Section 1.01(a)! | "
      + "ARTICLE I, Section 1.01(b) | ARTICLE I, Section 1.02! | ARTICLE I, Section 1.02(a) | "
      + "ARTICLE I, Section 1.02(b) | ARTICLE II"
  expect kept_as_text(lines) == [3, 6]
}

const openings: List<Text> = [
  "1.1",
  "Section 1.01",
  "Section 1.01 Revolving Loans. (a)",
  "1.1 Loans and other advances. (a) (i)",
  "ARTICLE ONE",
]

const last_words: List<Text> = [
  "as Section", "of this Part", "of parts", "under clause", "Subject To", "in", "despite", "two",
  "5%", "or", "it;", "it.",
]

const next_lines: List<Text> = [
  "7.02 permits it.",
  "1.2 The Agent may.",
  "1.1.1 The Agent may.",
  "Section 1. The Agent may.",
  "(b) The Agent may.",
  "(b) above.",
  "(2) days.",
  "3 Business Days",
  "Exhibit A",
  "SCHEDULE 1",
]

test "after a full line of prose, more words on it change nothing, whatever its labels take up" {
  opening = openings[each(0..openings.size)]
  gap = each("", "/ 7 / ACME /")
  for end in last_words {
    // The first is 50 bytes, or as near as its words allow.
    starts = [49 - end.size, 99].map(size => "{opening} It lends A".pad_end(size, 'h'))
    for next in next_lines {
      outlines = starts.map(start => cited_lines("{start} {end} /{gap} {next} / (b) It is so."))
      expect outlines[0] == outlines[1]
    }
  }
}

test "a line may still be a title if it has 49 bytes, or isn't prose" {
  title = "Section 1.01 Payment of the fees and other moneys"
  expect title.size == 49
  expect cited_lines("{title} / (a) Pay.") == "Section 1.01 | Section 1.01(a)"
  expect cited_lines("{title}s / (a) Pay.") == "Section 1.01!"
  expect cited_lines("Section 1.01 Compliance with the Laws; Non-solicitation / (a) Pay.")
    == "Section 1.01 | Section 1.01(a)"
}

test "a short line with no label that ends with \"clause\" isn't a title" {
  expect cited_lines("1.1 Rent / Notwithstanding clause / 1.2 of the Lease, it is due.") == "1.1"
}
