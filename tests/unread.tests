// Labels such as 2AA., which stay in the text with a warning.

import ../outliner { Options }
import ../src/piece { Warning }
import ./helpers { cited, cited_lines, outline, warned }

test "a clause with two letters is warned about, and a reference to it isn't" {
  lines: List<Text> = [
    "1. Rent",
    "2. The term is five years, unless the Tenant ends it sooner under clause",
    "2AA.1 of this Lease.",
    "",
    "2AA. Break",
    "2AA.1 The Tenant may end it after two years.",
    "3. Law",
    "Exhibit A",
    "The plan is attached.",
    "Exhibit A-1",
  ]

  expect cited(lines) == "1 | 2!! | 3 | Exhibit A!"
  expect warned(lines) == [
    "line 5: 2AA. could be a label, but was read as text",
    "line 6: 2AA.1 could be a label, but was read as text",
    "line 10: Exhibit A-1 could be a label, but was read as text",
  ]
}

const unread: List<Text> = [
  "2AA.", "2AA", "12BB.", "2AA.1", "2.1AA", "2A.1BB", "(2A)", "2A)", "(ab)", "(ba)", "(AB)",
  "Section 2AA", "Section 2AA.1", "Schedule 1AA", "Exhibit A-1", "EXHIBIT “B-12”", "Annex 2–A",
  "Exhibit A.1", "Appendix A1",
]

const contract: List<Text> = [
  "Lease", "1. Rent", "(g) Gas.", "(h) Heat.", "(i) Ice.", "(A) Salt.", "(ii) Oil.", "2. Papers",
  "Exhibit A", "3 Term", "3.1 A year.", "Exhibit A", "1. Plan",
]

test "a label that isn't read adds a warning to its piece and changes nothing else, wherever it comes" {
  label = unread[each(0..unread.size)]
  options = Options { lookahead: each(0, 2, 32) }
  for at in 0..=contract.size {
    line: Text = "{label} Break"
    pieces = outline(contract[..at] + [line] + contract[at..], options)
    blank = "_".repeat(line.size)
    var expected = outline(contract[..at] + [blank] + contract[at..], options)
    edit piece = expected.first_where(each => each.text.has('_')) else panic("it's in some piece")
    piece.text = piece.text.replace(blank, line)
    piece.warnings.push(Warning { line: at + 1, label, problem: :read_as_text })
    piece.warnings.sort_by(warning => warning.line)
    expect pieces == expected
  }
}

test "a label that isn't read gets no warning as a plain reference, or in a table of contents" {
  label = unread[each(0..unread.size)]
  for text in [
    "1. It is as set out in / # of this Lease.",
    "1. The Tenant shall pay the rent on each quarter day as in / 7 / ACME / # above.",
    "CONTENTS / 1. Rent / # Break / 1. Rent",
    "# Break ........ 4 / 1. Rent",
  ] {
    expect not cited_lines(text.replace("#", label)).has('!')
  }
}

test "words and numbers that only resemble an unread label get no warning" {
  line = each(
    "2nd Floor",
    "2ND FLOOR",
    "5m. It",
    "3D printing",
    "(or) the",
    "(UK) Limited",
    "Exhibit A-plan",
    "A-1",
  )
  expect cited_lines("1. Rent / {line}") == "1"
}

test "a label that isn't read is no running header" {
  above = "1. Executed as a deed by ALPHA LIMITED in the presence of"
  expect cited([above, "7", "EXHIBIT A-1", "Part 1 Plan"]) == "1! | Part 1"
}
