// Lines inside a numbered clause that start by mentioning a clause, a part or the like.

import ../outliner { Options, Outliner }
import ./helpers { cited, cited_lines, kept_as_text, shown, starts }
import ./listings { Listing, expect_only_warnings_added }

test "a mention of a clause or a part doesn't take the rest of the contract" {
  lines: List<Text> = [
    "1. Definitions",
    "Part A Services means the hosting.",
    "Rent means the rent.",
    "2. Fees",
    "3. Survival",
    "These clauses survive termination:",
    "Clause 1 (Definitions); and",
    "Clause 2 (Fees).",
    "4. Law",
    "4.1 English law applies.",
    "PART 1 OF THE ACT DOES NOT APPLY.",
    "4.2 The Order Form has two parts:",
    "Part A - Services",
    "Part B - Fees",
    "5. Term",
  ]

  expect cited(lines) == "1! | 1, Rent | 2 | 3!! | 4 | 4.1! | 4.2!! | 5"
  expect kept_as_text(lines) == [2, 7, 8, 11, 13, 14]
}

test "a heading with no colon before it and no full stop needs no lookahead" {
  expect cited_lines("1. Definitions / PART A / 2. Services / PART B / 3. Fees", each(0, 1, 32))
    == "1 | PART A | PART A, 2 | PART B | PART B, 3"
}

// Each is unbroken. A + marks a clause that's followed by the next number of an open list.
const contracts: List<Text> = [
  "1.+ 2.+ 2.1+ 2.2 (a)+ (b) (i)+ (ii)+ (c)+ 2.3+ 3.+ 4. Schedule_1 1.+ 2.",
  "1_Rent 1.1+ 2_Term+ 3_Tax 3.1+ 3.2+ 4_Law 4.1",
  "1.1+ 1.2+ 1.2.1+ 1.3+ 1.4",
  // Among labels such as Section 1.01, another like them is only a mention after a colon.
  "Section_1.01:+ Section_1.02:+ Section_1.03:",
  "Article_One 1.1+ 1.2+ Article_Two 2.1+ 2.2",
]

const mentioned: List<Text> = [
  "Clause 1", "Clause 7", "SECTION 9", "§ 5", "Part A", "PART 1", "Chapter VI", "Clause 0.5",
]

type Shape = after_colon | with_stop | each_with_stop | with_titles_in_brackets
type Picks = List<u8> where it.size <= 4
data Run { picks: Picks, shape: Shape, has_breaks: Bool }

fn Run.lines(self) -> List<Text> {
  List.filled_by(@picks.size, at => {
    end = if at == @picks.size - 1 { "." } else { "; and" }
    words: Text = match @shape {
      :after_colon => "- Fees"
      :with_stop => "OF THE ACT{end}"
      :each_with_stop => "Fees."
      :with_titles_in_brackets => "(Fees){end}"
    }

    gap = if @has_breaks { "\nAcme Lease\n7\n" } else { "" }
    "{gap}{mentioned[Int(@picks[at]) % mentioned.size]} {words}"
  })
}

test "mentions add warnings and nothing else, unless a piece is marked uncertain" (
  runs: List<Run>,
  lookahead: u8,
) {
  listings = runs.map(run => Listing { lines: run.lines(), has_colon: run.shape is :after_colon })
  expect_only_warnings_added(contracts[each(0..contracts.size)], listings, Int(lookahead) % 5)
}

const befores: List<Text> = [
  "1.", "1.1", "1. A / (h)", "#1 A / 1.", "#1 A / 1.1", "1. A / Tax means",
]

const afters: List<Text> = [
  "2. B", "3. B", "1.1 B", "1.2 B", "2.1 B", "(i) B", "2 Term", "9 High Street", "1. B", "Text",
]

test "after a colon, parts are judged just as schedules are" {
  before = befores[each(0..befores.size)]
  run = each("#1", "#2 Fees", "#1 Rent; and / #2 Fees.", "#2 (Fees) / #1 (Rent)")
  for first in afters {
    for second in afters {
      text = "{before} These: / {run} / {first} / {second}"
      for lookahead in [0, 1, 2, 32] {
        expect cited_lines(text.replace("#", "Part "), lookahead).replace("Part", "Schedule")
          == cited_lines(text.replace("#", "Schedule "), lookahead)
      }
    }
  }
}

test "a run of mentions that's longer than the lookahead is taken for uncertain headings" {
  lines = "1. Parts / Part A Rent; and / Part B Fees. / 2. Term"
  expect cited_lines(lines, 2) == "1!! | 2"
  expect cited_lines(lines, each(0, 1)) == "1 | Part A? | Part B? | Part B, 2?"
}

test "a heading waits for the next line of text, and not for the next label" {
  var outliner = Outliner.new(Options { lookahead: each(0, 32) })
  expect outliner.push("1. Rent\nPART A\n\n").is_empty()
  expect outliner.push("It is so.\n").map(shown) == ["1"]
}

fn in_full(lines: Str) -> Text { cited_lines(lines) }

test in_full {
  "(a) These: / Part A Fees. / (b) B"            => "(a) | Part A | Part A(b)!"
  "1. These: / Section 1.1 Fees. / 2. B"         => "1 | Section 1.1 | 2"
  "1. These: / Section 1.1 A / PART A / 2. B"    => "1 | Section 1.1 | PART A | PART A, 2"
  "1.1 These: / Clause 5.1 Fees. / 1.2 B"        => "1.1! | 1.2"
  "1.1 These: / Clause 2.1 Fees. / 1.2 B"        => "1.1! | 1.2"
  "1.1 A / Clause 1.2 B. / Clause 1.3 C. / 2. D" => "1.1 | Clause 1.2 | Clause 1.3 | 2"
  "1.1 A / ARTICLE II. / 2.1 B"                  => "1.1 | ARTICLE II! | ARTICLE II, 2.1"
  "1. These: / Clause 1 A; / Schedule 2. / 2. B" => "1!! | 2"
  "1. A / PART 1 IS VOID. / So: / Part 7 / 2. B" => "1!! | 2"
  "PART 1 / 1. A / PART 1 IS VOID. / PART 2"     => "PART 1 | PART 1, 1! | PART 2"
  "Part A / 1. A: / Part B. / 2. B"              => "Part A | Part A, 1 | Part B | Part B, 2"
}

test "sections that each take one line keep their warnings" {
  lines = ["1.1", "1.1", "1.2", "1.4", "1.3", "1.5"].map(number => "Section {number} It is so.")
  expect cited(lines, Options { lookahead: each(0, 32) })
    == "Section 1.1 | Section 1.1! | Section 1.2 | Section 1.4! | Section 1.3! | Section 1.5!"
}

test "a repeated number is read alike whether or not the first had a word" {
  rest = each("or / Section 1.1 Fees", "/ 2 Term / Section 1.1 Fees")
  lookahead = each(0, 32)
  expect cited_lines("1.1 Rent {rest}", lookahead).replace("Section ", "")
    == cited_lines("Section 1.1 Rent {rest}", lookahead).replace("Section ", "")
}

test "a run of mentions goes on past a running header and an exhibit, up to an inserted clause" {
  lines: List<Text> = [
    "1. Survival",
    "These survive termination:",
    "Clause 3A (Audit);",
    "",
    "Page 2 of 9",
    "ACME LEASE",
    "Schedule 2 (Fees); and",
    "Part B (Data).",
    "1A. Audit",
    "2. Law",
  ]

  expect cited(lines) == "1!!! | 1A | 2"
  expect starts(lines) == [1, 9, 10]
  expect kept_as_text(lines) == [3, 7, 8]
}

test "a quoted section and a statute's section stay in their clauses" {
  lines: List<Text> = [
    "1. Amendments",
    "1.1 The Lease is amended to read:",
    "Section 4.2 Rent. The rent is ten pounds.",
    "1.2 The rest stays in force.",
    "2. Tax",
    "Section 409A. The parties intend to comply.",
    "3. Law",
  ]

  expect cited(lines) == "1 | 1.1! | 1.2 | 2! | 3"
  expect kept_as_text(lines) == [3, 6]
}
