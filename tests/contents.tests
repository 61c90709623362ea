// Where a table of contents ends.

import ../outliner { Options }
import ./helpers {
  cited, cited_lines, lines_of, outline, outline_in_chunks, shown, starts, wrapped,
}

test "the parties after a table of contents are clauses" {
  lines: List<Text> = [
    "CONTENTS",
    "1. Interpretation 1",
    "2. Charges 3",
    "",
    "This agreement is dated 4 March 2027",
    "Parties",
    "(1) ALPHA LIMITED of 1 High Street, London (Supplier)",
    "(2) BETA PLC of 2 Low Road, Leeds (Customer)",
    "BACKGROUND",
    "(A) The Supplier is in the business of providing the Services.",
    "Agreed terms",
    "1. Interpretation",
    "2. Charges",
  ]

  expect cited(lines) == "- | (1) | (2) | (A) | 1 | 2"
  expect starts(lines) == [1, 7, 8, 10, 12, 13]
}

// In these a / ends a line, and a # stands for a page number, if the table has them.
const entries: List<Text> = [
  "2. Charges#",
  "2.1 Fees#/(a) Rates#",
  "3. Loans#/(1) Amount#/(2) Interest#",
  "4. Tax#/(A) Returns#",
  "5. Relationship of the/Parties#/6. Notices#",
  "SCHEDULES/Schedule 1 Services#/Part 1 Scope#",
  "Background#/7. Term#",
  "/1//Clause Page/8. Law#",
]

const openings: List<Text> = [
  "This agreement is dated 4 March 2027/Parties/(1) ALPHA LIMITED/(2) BETA PLC",
  "BETWEEN://(1) ALPHA LIMITED of Unit 4/(2) BETA PLC of Unit 5",
  "This deed is made between/1) Ann/2) Bo",
  "/(1) Ann/(2) Bo/BACKGROUND/(A) A lease.",
  "(1) ALPHA LIMITED of 1 High Street, London (Supplier)/(2) BETA PLC",
  "Dated 4 March 2027/(A) A lease./(B) A loan.",
  "RECITALS/A. A lease./B. A loan./NOW, THEREFORE, they agree:",
  "",
]

type Picks = List<u8> where it.size <= 6

test "a table of contents adds no clause, and hides none" (picks: Picks) {
  page = each("", " 3", "\t12", ".....104")
  table_text = picks.map(pick => "/{entries[Int(pick) % entries.size]}").join("")
  contents = lines_of("CONTENTS/1. Interpretation#{table_text}".replace("#", page))
  body = lines_of("{openings[each(0..openings.size)]}/1. Interpretation/2. Charges")

  with_table = outline(contents + body).filter(piece => not piece.path.is_empty())
  without = outline(body).filter(piece => not piece.path.is_empty())
  expect with_table.map(shown) == without.map(shown)
  expect with_table.map(piece => piece.text) == without.map(piece => piece.text)
}

test "a table's first entry may itself be (1)" {
  expect starts(lines_of("CONTENTS/Clause/(1) Rent/(2) Term/(1) Rent/(2) Term")) == [1, 5, 6]
}

test "a table's entries needn't have labels" {
  expect cited(lines_of("CONTENTS/Rent 1/Term 2/(1) Ann/(2) Bo")) == "- | (1) | (2)"
}

test "a caption or a page header that says \"Contents\" hides no clause" {
  text = "1. Insurance/{each("Contents", "Table of Contents")}/1.1 Insure them./2. Term"
  expect cited(lines_of(text)) == "1 | 1.1 | 2"
}

const contracts: List<Text> = [
  "1. Rent/1.1 It is due./(a) In May./(b) On Day 1/1.2 It may rise./2. Term/Schedule 1/1. Plan",
  "ARTICLE I/Section 1.01 Rent/(a) In May./(i) By bank./ARTICLE II/Section 2.01 Term/Exhibit A",
  "1.1 Rent/(1) In May./(A) By bank./(2) In June./1.2 Term",
  "(a) Rent/(i) In May./(b) Term",
  "Part A/1 Rent/1.1 It is due./2 Term/Part B/3 Law",
]

test "a \"Contents\" line changes nothing once the clauses have begun, wherever it comes" {
  lines = lines_of(contracts[each(0..contracts.size)])
  header = lines_of(each("Contents", "contents", "/7//Table of Contents/", "TABLE OF CONTENTS/7"))
  for at in 1..lines.size {
    // A schedule may begin with a table of its own.
    if lines[at - 1].starts_with("Schedule") { continue }
    expect cited(lines[..at] + header + lines[at..]) == cited(lines)
  }
}

test "a table of contents may follow a cover page, or begin an annex" {
  cover = each("(1) Ann/(2) Bo", "Exhibit 10.1", "J. Smith", "1. It is amended./Annex A")
  expect cited(lines_of("{cover}/CONTENTS/1. Rent/2. Term")) == cited(lines_of(cover))
  expect starts(lines_of("Version/1.0 Draft/CONTENTS/1. Rent 1/2. Term 2")) == [1, 2]
}

test "a table ends at the first clause, though its entry is written another way" {
  expect cited(lines_of("CONTENTS/Article 1: Rent/Article 2: Term/ARTICLE I/1.1 It is due."))
    == "- | ARTICLE I | ARTICLE I, 1.1"
  expect cited(lines_of("CONTENTS/Rent 1/Term 2/1. Rent/2. Term")) == "- | 1 | 2"
}

test "the number of a table's own page isn't its first entry" {
  expect starts(lines_of("CONTENTS/2/1. Rent 3/2. Term 4/1. Rent/2. Term")) == [1, 5, 6]
}

// Each way to write the first two labels.
const spellings: List<(Text, Text)> = [
  ("1.", "2."),
  ("1", "2"),
  ("1.0", "2.0"),
  ("I.", "II."),
  ("Clause 1", "Clause 2"),
  ("Section 1.", "Section 2."),
  ("§ 1", "§ 2"),
  ("Article 1:", "Article 2:"),
  ("ARTICLE I", "ARTICLE II"),
  ("Article\u{a0}One", "Article\u{a0}Two"),
  ("1.1", "1.2"),
  ("Section 1.01", "Section 1.02"),
]

test "a table with page numbers hides no clause, however it and the contract write their labels" {
  page = each(" 3", "\t12", " ..... 104")
  title = each("CONTENTS", "CONTENTS/2")
  for (listed_first, listed_second) in spellings + [("", "")] {
    contents = "{title}/{listed_first} Rent due{page}/{listed_second} Term{page}"
    for (first, second) in spellings {
      body = "{first} RENT DUE./It is due./{second} Term"
      expect cited(lines_of("{contents}/{body}")) == "- | {cited(lines_of(body))}"
    }
  }
}

test "a subentry that's numbered 1 doesn't end a table" {
  entry =
    each("Section 1 Rent 1", "1. Rent 1", "Section 1.01 Rent 1", "Part 1 Plan", "Annex 1 Rent")
  expect cited(lines_of("CONTENTS/Preamble 1/Article I/Rent 1/{entry}/Article II Term 2")) == "-"
}

test "a wrapped sentence ends a table" {
  body = lines_of(
    "This Agreement is made between Acme Inc. and John Smith, who/agree as follows./"
      + "1. Employment. The Company employs the Executive, who accepts/the job./"
      + "2. Term. The term is five years, and may be renewed by the/Board."
  )

  lines = lines_of("Contents/Employment 1/Term 2") + body
  expect cited(lines) == "- | 1 | 2"
  expect starts(lines) == [1, 6, 8]
  expect cited(lines_of("Table of Contents") + body[each(0, 2)..]) == "- | 1 | 2"
}

test "a long entry that ends in a full stop doesn't end a table" {
  lines: List<Text> = [
    "Contents",
    "Section 1.01 Defined Terms 1",
    "Section 1.02 Successors and Assigns; Participations, Etc.",
    "Section 1.03 Notices 3",
    "Section 1.01 Defined Terms.",
    "Section 1.02 Successors and Assigns; Participations, Etc.",
    "Section 1.03 Notices.",
  ]

  expect cited(lines) == "- | Section 1.01 | Section 1.02 | Section 1.03"
  expect starts(lines) == [1, 5, 6, 7]
}

// None of these is a sentence.
const long_entries: List<Text> = [
  "7. Successors and Assigns; Participations; Pledges, Etc.",
  "ARTICLE IX REPRESENTATIONS AND WARRANTIES OF ACME HOLDINGS INC.",
  "(xviii) Non-solicitation of the Staff, and Use of the Name;",
  "Exhibit A-1 Form of Opinion of Counsel to Acme Holdings Inc.",
  "8. Successors and Assigns; Participations and Pledges of the/Loans, Etc.",
  "9. Limits on the liability of the Supplier and of its agents 12/Signatures, Etc.",
  "Limits on the liability of the Supplier and of its agents/10. Notices, Etc.",
]

const sentences: List<Text> = [
  "This Agreement is made between Acme Holdings Inc. and John Smith on 4 March 2027, and they "
    + "agree with each other, for good and valuable consideration, as follows:",
  "THIS AGREEMENT IS MADE BETWEEN ACME HOLDINGS AND JOHN SMITH, WHO AGREE AS FOLLOWS.",
  "1. Employment. The Company and its affiliates hereby employ the Executive, who accepts the job "
    + "on the terms that are set out in this Agreement and in the Staff Handbook.",
  "2. The Company and each of its affiliates shall pay to the Executive all that is due;",
  "1.1 DUTIES. (a) THE CHIEF EXECUTIVE OFFICER OF ACME HOLDINGS LIMITED shall work.",
  "“Company” means Acme Holdings Inc. and each of the persons that it controls.",
]

test "only a sentence ends a table, and it's read as it is with no table, at any width" (
  picks: Picks,
  width: u8,
) {
  listed = picks.map(pick => "/{long_entries[Int(pick) % long_entries.size]}/5. Law 9").join("")
  contents = lines_of("CONTENTS{if picks.is_empty() { "" } else { "/Part A Rent 1" }}{listed}")
  for sentence in sentences {
    // A line may fall short of the width by a word.
    body = wrapped(sentence, 64 + Int(width) % 100) + lines_of("(b) It is so./3. Term")
    with_table = outline(contents + body).filter(piece => not piece.path.is_empty())
    without = outline(body).filter(piece => not piece.path.is_empty())
    expect with_table.map(shown) == without.map(shown)
    expect with_table.map(piece => piece.text) == without.map(piece => piece.text)
  }
}

test "a sentence runs on over a break or a date, but not from a short line or into a label" {
  start = "CONTENTS/Rent 1/This Agreement is made between Acme Inc. and John Smith on"
  for next in ["/7//the day below.", "4 March 2027."] {
    expect cited(lines_of("{start}/{next}/1. Sale")) == "- | 1"
  }

  for next in ["/Notices, Etc.", "the day/below.", "2. Notices, Etc."] {
    expect cited(lines_of("{start}/{next}/1. Sale")) == "-"
  }
}

test "a long last entry doesn't become a clause by running on into the contract" {
  label = each("2.", "Schedule 1", "Exhibit A-1")
  next = each("BETWEEN:", "This lease is made between the Landlord and Jonah, who/agree.")
  entry = "{label} Limits on the liability of the Supplier and of its agents"
  expect cited(lines_of("CONTENTS/1. Rent/{entry}/{next}/1.1 Sale")) == "- | 1.1"
}

test "a clause is found though the text ends while it runs on" {
  long = "Limits on the liability of the Supplier and of its agents"
  expect starts(lines_of("CONTENTS/1. {long}/2. {long}//1. {long}")) == [1, 5]
}

test "a sentence ends a table across a page break, whatever the line endings and the chunks" {
  lines: List<Text> = [
    "Contents",
    "ARTICLE I-RENT 1",
    "ARTICLE II-TERM 2",
    "This Lease is made between Acme Inc. and John Smith, who agree",
    "",
    "- 2 -",
    "",
    "as follows.",
    "ARTICLE I-RENT",
    "Section 1.01 It is due monthly.",
    "ARTICLE II-TERM",
  ]

  text = lines.join(each("\n", "\r\n", "\r"))
  pieces = outline_in_chunks(text, Options {}, chunk_chars: each(1, text.size))
  expect pieces.map(shown) == ["-", "ARTICLE I", "ARTICLE I, Section 1.01", "ARTICLE II"]
  expect pieces.map(piece => piece.line) == [1, 9, 10, 11]
}

test "a table of contents goes on past a long entry, one with dots, and a heading" {
  entry = each(
    "2. Limits on the liability of the Supplier and of its agents",
    "2. Limits on the liability of the Supplier ..........",
    "Parties / Schedule 1 Services",
  )

  expect cited_lines("CONTENTS / 1. Rent / {entry} / 3. Term / 1. Rent") == "- | 1"
}

test "a sentence of 50 bytes ends a table, and a shorter one doesn't" {
  sentence = "This lease is made between the Landlord and Jonah."
  expect sentence.size == 50
  expect cited_lines("CONTENTS / 1. Rent / {sentence} / 2. Term") == "- | 2!"
  expect cited_lines("CONTENTS / 1. Rent / {sentence[1..]} / 2. Term") == "-"
}
