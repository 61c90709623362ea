// Lists of exhibits inside a clause, and the headings that look just like them.

import ./helpers { cited, cited_lines, starts, warned }
import ./listings { Listing, expect_only_warnings_added }

const listing: List<Text> = [
  "1. Documents",
  "1.1 The following are attached:",
  "Exhibit A Services",
  "Exhibit B Fees",
  "1.2 They form part of this Agreement.",
  "2. Term",
  "Name:",
  "Title:",
  "",
  "Exhibit A",
  "1. Hosting",
  "Exhibit B",
]

test "a list of exhibits stays in its clause" {
  expect cited(listing) == "1 | 1.1!! | 1.2 | 2 | Exhibit A | Exhibit A, 1 | Exhibit B"
  expect starts(listing) == [1, 2, 5, 6, 10, 11, 12]
  expect warned(listing) == [
    "line 3: Exhibit A could be a label, but was read as text",
    "line 4: Exhibit B could be a label, but was read as text",
  ]
}

test "a schedule that continues a run of them is a heading, though the numbering carries on" {
  expect cited(["1. Rent", "Schedule 1", "1. Plan", "2. Access", "Schedule 2", "3. Repairs"])
    == "1 | Schedule 1 | Schedule 1, 1 | Schedule 1, 2 | Schedule 2 | Schedule 2, 3"
}

// Each is unbroken. A + marks a clause that's followed by the next number of an open list.
const contracts: List<Text> = [
  "1. 1.1+ 1.2 (a)+ (b) (i)+ (ii)+ (c)+ 1.3+ 2.+ 3. Schedule_1 1.",
  "1_Rent 1.1+ 2_Term+ 3_Tax 3.1+ 3.2+ 4_Law Schedule_1 1_Plan 2_Access",
  "Article_I Section_1.01+ Section_1.02+ Article_II+ Article_III",
  "Exhibit_10.1 1.1+ 1.2+ 2.1+ 2.2",
  "1. (a) (b) (c) (d) (e) (f) (g)+ (h) (i)+ (j)+ 2.",
  "1. (a) (b) (c) (d) (e) (f) (g) (h) (i)+ (ii) (i)+ 2.",
  "1. Schedule_9.1 Part_A 1.+ 2.+ Part_B 3.+ 4.",
]

// Each list may start anywhere, and may have gaps.
type Kind = annex | appendix | attachment | exhibit | schedule
data Entry { kind: Kind, letter: u8 }
type Entries = List<Entry> where it.size <= 4

fn line_of(entry: Entry) -> Text {
  "{entry.kind.name.upper_ascii()} {Char(u8('A') + entry.letter % 8)} Fees"
}

test "lists of exhibits add warnings and nothing else, unless a piece is marked uncertain" (
  lists: List<Entries>,
  lookahead: u8,
) {
  listings = lists.map(entries => Listing { lines: entries.map(line_of) })
  expect_only_warnings_added(contracts[each(0..contracts.size)], listings, Int(lookahead) % 5)
}

test "exhibits are headings if the label after them could also start a list, or there's none" {
  expect cited_lines("1. Rent / Exhibit A / 1.1 Plan") == "1 | Exhibit A | Exhibit A, 1.1"
  expect cited_lines("(h) Rent / Exhibit A / (i) Plan") == "(h)! | Exhibit A | Exhibit A(i)"
  expect cited_lines("1.1 Rent / Annex 1 / Annex 2 / 2.1 Plan")
    == "1.1 | Annex 1 | Annex 2 | Annex 2, 2.1"
  expect cited_lines("1. Rent / Exhibit A / Exhibit B") == "1 | Exhibit A | Exhibit B"
  expect cited_lines("1. Rent / Exhibit A / 3. Plan") == "1 | Exhibit A | Exhibit A, 3!"
}

test "a list of exhibits may come before its clause's first subclause" {
  expect cited_lines("1. Rent / 2. Papers / Exhibit A / Exhibit B / 2.1 Plan") == "1 | 2!! | 2.1"
}

test "a list of exhibits may name the open one, and those after it" {
  expect cited_lines("Exhibit A / 1. Papers / Exhibit A / Exhibit B / 2. Term")
    == "Exhibit A | Exhibit A, 1!! | Exhibit A, 2"
}

test "a run of headings goes on after a gap, or after a reference to the open one" {
  expect cited_lines("Annex 1 / 1. Plan / Annex 3 / 2. Term")
    == "Annex 1 | Annex 1, 1 | Annex 3! | Annex 3, 2"
  expect cited_lines("Annex 1 / 1. Plan / Annex 1 (Plan) applies. / Annex 2 / 2. Term")
    == "Annex 1 | Annex 1, 1! | Annex 2 | Annex 2, 2"
}

test "a marker that turns out to be text doesn't decide whether an exhibit is listed" {
  stray = each("10 Downing Street", "1 High Street", "J. Smith")
  expect cited_lines("1.1 Papers / Exhibit A / {stray} / 1.2 Term") == "1.1!! | 1.2"
  expect cited_lines("1. Rent / Annex 1 / 2 High Street / 1. Plan") == "1 | Annex 1! | Annex 1, 1"
}

test "a schedule's own bare numbers show that it's a heading, even with an address among them" {
  expect cited_lines("1 Rent / 1.1 Tax / Annex 1 / 1 Plan / 10 High Street / 2 Access")
    == "1 | 1.1 | Annex 1 | Annex 1, 1! | Annex 1, 2"
}

test "a list of exhibits that's longer than the lookahead is taken for uncertain headings" {
  lines = "1.1 Papers / Exhibit A / Exhibit B / 1.2 Term"
  expect cited_lines(lines, 2) == "1.1!! | 1.2"
  expect cited_lines(lines, each(0, 1)) == "1.1 | Exhibit A? | Exhibit B? | Exhibit B, 1.2?"
}

test "a list of exhibits is uncertain if the lookahead ends at a label that's doubtful" {
  lines = "1. Papers / Exhibit A / 2 Term / 2.1 A year."
  expect cited_lines(lines, 2) == "1! | 2 | 2.1"
  expect cited_lines(lines, 1) == "1?! | 2 | 2.1"
}

test "a heading that can't be in a list needs no lookahead" {
  expect cited_lines("Annex 1 / 1. Plan / Annex 2 / 2. Term", 0)
    == "Annex 1 | Annex 1, 1 | Annex 2 | Annex 2, 2"
}

test "an item inside a sentence doesn't decide whether an exhibit is listed" {
  expect cited_lines("1. Papers / Exhibit A / It has (i) a plan and / (ii) a map. / 2. Term")
    == "1! | 2"
  expect cited_lines("1. Papers / Exhibit A / It has; / (i) a plan and (ii) a map. / 2. Term")
    == "1! | 2"
}

test "a doubtful next number keeps an exhibit listed, unless the label after it only fits a heading" {
  expect cited_lines("1. Papers / Exhibit A / 2 Term / (a) A year.") == "1! | 2 | 2(a)"
  expect cited_lines("1. Papers / Exhibit A / 2 Term / 4. Law") == "1! | 2 | 4!"
  expect cited_lines("Annex 2 / 1. Papers / Exhibit A / 2 Term / Annex 1")
    .starts_with("Annex 2! | Annex 2, 1! | Annex 2, 2")
}
