// Lines inside a numbered clause that start by mentioning a clause, a part or the like.

import ./helpers { cited, cited_lines, kept_as_text }

test "a mention of a clause or a part doesn't take the rest of the contract" {
  lines: List<Text> = [
    "1. Definitions",
    "Part A Services means the hosting.",
    "Rent means the rent.",
    "2. Fees",
    "3. Survival",
    "These clauses survive termination:",
    "Clause 1 (Definitions); and",
    "Clause 2 (Fees).",
    "4. Law",
    "4.1 English law applies.",
    "PART 1 OF THE ACT DOES NOT APPLY.",
    "4.2 The Order Form has two parts:",
    "Part A - Services",
    "Part B - Fees",
    "5. Term",
  ]

  expect cited(lines) == "1! | 1, Rent | 2 | 3!! | 4 | 4.1! | 4.2!! | 5"
  expect kept_as_text(lines) == [2, 7, 8, 11, 13, 14]
}

test "a heading with no colon before it and no full stop needs no lookahead" {
  expect cited_lines("1. Definitions / PART A / 2. Services / PART B / 3. Fees", each(0, 1, 32))
    == "1 | PART A | PART A, 2 | PART B | PART B, 3"
}
