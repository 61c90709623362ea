// Inserted clauses, such as 2A.

import ../src/piece { Problem }
import ./helpers { cited, cited_lines, contract, outline, starts, warned }

test "an inserted clause is a sibling, and has its subclauses" {
  lines: List<Text> = [
    "1. Services",
    "2. Term",
    "2.1 The term is five years.",
    "2A. Audit",
    "2A.1 The Customer may inspect:",
    "(a) the books; and",
    "(b) the premises.",
    "2A.2 The Supplier shall help.",
    "2B. Insurance",
    "(a) The Supplier shall insure the goods.",
    "3. Fees",
    "3.1 The fees are due monthly.",
  ]

  expect cited(lines) == "1 | 2 | 2.1 | 2A | 2A.1 | 2A.1(a) | 2A.1(b) | 2A.2 | 2B | 2B(a) | 3 | 3.1"
  expect outline(lines).map(piece => piece.path.size) == [1, 1, 2, 1, 2, 3, 3, 2, 1, 2, 1, 2]
}

test "a dotted inserted clause is a sibling, and its numbers are those of its digits" {
  lines: List<Text> = [
    "1. Rent",
    "1.1 The Tenant shall pay:",
    "(a) the rent; and",
    "(b) the rates.",
    "1.1A The Tenant shall also pay:",
    "1.1A.1 the service charge; and",
    "1.1A.2 the insurance.",
    "1.2 Payment is by transfer.",
  ]

  expect cited(lines) == "1 | 1.1 | 1.1(a) | 1.1(b) | 1.1A | 1.1A.1 | 1.1A.2 | 1.2"
  pieces = outline(lines)
  expect pieces[4].path.map(label => label.text) == ["1.", "1.1A"]
  expect pieces[4].path[1].numbers == [1, 1]
}

test "sections and schedules may be inserted" {
  expect cited([
    "Section 1 Loans",
    "Section 1A Letters of Credit",
    "Section 1A.1 The Bank shall issue them.",
    "Section 2 Interest",
    "It is due monthly.",
    "Schedule 1",
    "1. Lenders",
    "Schedule 1A",
    "1. Issuers",
    "Schedule 2",
  ])
    == "Section 1 | Section 1A | Section 1A, Section 1A.1 | Section 2 | Schedule 1 | "
      + "Schedule 1, 1 | Schedule 1A | Schedule 1A, 1 | Schedule 2"
}

test "a reference stays text, and a bare number is a label if it fits" {
  lines: List<Text> = [
    "1 Rent",
    "1.1 The Landlord may raise the rent by a notice that is given under clause",
    "1A.1 at any time.",
    "1A Notices",
    "1A.1 Notices go to the Landlord's office.",
    "221B Baker Street, London.",
    "2 Term",
  ]

  expect cited(lines) == "1 | 1.1 | 1A | 1A.1! | 2"
  expect starts(lines) == [1, 2, 4, 5, 7]
  expect warned(lines) == ["line 6: 221B could be a label, but was read as text"]
}

test "an inserted clause ends a definition, and may define its term again" {
  expect cited([
    "1. Definitions",
    `"Rent" means:`,
    "(a) the monthly sum; and",
    "(b) any tax on it.",
    "1A. Review",
    `"Rent" means the reviewed sum.`,
    "2. Term",
  ]) == `1 | 1, "Rent" | 1, "Rent"(a) | 1, "Rent"(b) | 1A | 1A, "Rent" | 2`
}

test "a label with letters stays text unless it's shaped like 2A" {
  lines: List<Text> = [
    "1. Rent",
    "(a) It is due monthly.",
    "(ab) It is paid by transfer.",
    "(b) It may rise.",
    "1AA. Review",
    "2. Term",
    "It is five years.",
    "Exhibit A",
    "Exhibit A-1",
  ]

  expect cited(lines) == "1 | 1(a)! | 1(b)! | 2 | Exhibit A!"
  expect warned(lines) == [
    "line 3: (ab) could be a label, but was read as text",
    "line 5: 1AA. could be a label, but was read as text",
    "line 9: Exhibit A-1 could be a label, but was read as text",
  ]
}

test "inserted clauses need no warning wherever the next number would need none" {
  labels = each(
    "1.1 1.2 1A.1 1A.1A 1A.2 1B.1 2.1",
    "1.1 1.2 1A. 2.",
    "Part_1 1. Part_1A 1A. 1B. Part_2 2.",
    "Part_A 1.1 Part_B 1.1A Part_C 1.2",
    "Article_1 1.1 Article_1A 1A.1 Article_2 2.1",
    "Schedule_1 Annex_1 Schedule_2 1. Annex_1A Annex_2",
    "Schedule_1 Exhibit_A Schedule_1A Schedule_2",
    "Schedule_4.2 Schedule_4.2A Schedule_4A.1",
  )

  expect warned(contract(labels)).is_empty()
}

// Rule 5 holds for inserted numbers too.
test "an inserted number that isn't due gets a warning that says why" {
  (labels, warning) = each(
    ("1. 1A. 1A. 2.", "line 3: 1A. is repeated"),
    ("1.1 1.1A 1.1A 1.2", "line 3: 1.1A is repeated"),
    ("1. 1A. 1C. 2.", "line 3: 1C. skips a number after 1A."),
    ("1. 1B. 2.", "line 2: 1B. skips a number after 1."),
    ("1. 2A.", "line 2: 2A. skips a number after 1."),
    ("1. 1A. 3.", "line 3: 3. skips a number after 1A."),
    ("1. 1A. 1A.2", "line 3: 1A.2 skips a number after 1A."),
    ("1. 1.1 1A.1 2.", "line 3: 1A.1 skips a number after 1.1"),
    ("Section_1 1.1 1A.1", "line 3: 1A.1 skips a number after 1.1"),
    ("1. 1A. 1B. 1A.", "line 4: 1A. goes back from 1B."),
    ("1. 1.1 1A. 1.2", "line 4: 1.2 goes back from 1A."),
    ("(A) 1A. 1.", "line 2: 1A. starts a list, so an earlier number is missing"),
  )

  expect warned(contract(labels)) == [warning]
}

test "a subclause is never under a clause that has another letter" {
  expect outline(["1. Rent", "1A.1 Text."])[1].path.size == 1
  expect outline(["1. Rent", "1A. Tax", "{each("1.1", "1B.1")} Text."])[2].path.size == 1
}

test "an address stays text if the labels around it show that it doesn't fit" {
  expect cited_lines("1. Rent / 1.1 Pay. / 1A High Street / 1.2 Tax.") == "1 | 1.1! | 1.2"
  expect cited_lines("1. Rent / (a) Pay. / 1A High Street / (b) Tax.") == "1 | 1(a)! | 1(b)"
  expect cited_lines("1. Rent / 1C High Street / 2. Term") == "1! | 2"
  expect cited_lines("1A High Street / 1. Rent") == "-! | 1"
}

test "an inserted heading has a first subsection, but an inserted number isn't one" {
  expect cited_lines("Section 1 Rent / Section 1A Logging in / Section 1A.1 Each user.")
    == "Section 1 | Section 1A | Section 1A, Section 1A.1"
  expect cited_lines("Section 1 Logging in / Section 1.1A Each user.") == "Section 1"
}

test "a clause that begins like a reference may be an inserted one, or follow one" {
  expect cited_lines(
    "1.1 A breach / of the rules, or / 1.1A of the lease / or deed, or / 1.1B of the order / or writ, or"
      + " / 1.2 of the law."
  ) == "1.1 | 1.1A | 1.1B | 1.2"
}

test "in a table of contents, an inserted entry isn't the first one coming again" {
  word = each("", "Section ", "Article ")
  entries = "{word}1. Rent / {word}1A. Tax / {word}2. Term"
  expect cited_lines("CONTENTS / {entries} / {entries}") == "- | {word}1 | {word}1A | {word}2"
}

test "an inserted entry in a table of contents isn't the first party" {
  expect cited_lines("CONTENTS / 1. Rent / Parties / 1A. Tax / 1. Rent") == "- | 1"
}

test "an inserted clause shows that the exhibits before it were listed" {
  expect cited_lines("1. Papers / Schedule 1 / Schedule 1A / 1A. Audit") == "1!! | 1A"
}

test "an inserted schedule is later than the one that it's named after" {
  expect cited_lines("Schedule 1 / 1. Rent / Schedule 1A / 2. Tax")
    == "Schedule 1 | Schedule 1, 1 | Schedule 1A | Schedule 1A, 2"
}

test "a definition's dotted list may have an inserted item, or carry on at one" {
  expect cited_lines(
    "1.1 Terms / Tax means: / 1.1.1 A. / 1.1.1A B. / Fee means: / 1.1.1B C. / 1.1.2 D. / 1.1A Rent"
  )
    == "1.1 | 1.1, Tax | 1.1, Tax, 1.1.1 | 1.1, Tax, 1.1.1A | 1.1, Fee | 1.1, Fee, 1.1.1B | "
      + "1.1, Fee, 1.1.2 | 1.1A"
}

test "inserted clauses change no other clause's warnings, wherever they are" (picks: List<u8>) {
  (opening, shape) = each(
    ("Lease", "#."),
    ("1. Rent", "1.#"),
    ("Lease", "Section #"),
    ("Lease", "Schedule #"),
    // Any later label may settle whether a 2. is in a definition, but these can only be inside.
    ("1.1 Terms\nTax means:", "1.1.#"),
  )

  var lines: List<Text> = [opening, "{shape.replace("#", "1")} Text."]
  for pick in picks.first_items(12) {
    number = "{1 + pick % 4}{["", "", "A", "B"][Int(pick) / 4 % 4]}"
    lines.push("{shape.replace("#", number)} Text.")
  }

  expect ordinary_problems(lines) == ordinary_problems(lines.filter(line => not has_letter(line)))
}

fn has_letter(text: Str) -> Bool { text.has('A') or text.has('B') }

// Returns the citation of each piece that isn't inserted, and the kind of each of its warnings.
fn ordinary_problems(lines: [Text]) -> List<(Text, List<Problem>)> {
  outline(lines).filter(piece => not has_letter(piece.text)).map(piece => {
    (piece.citation(), piece.warnings.map(warning => without_label(warning.problem)))
  })
}

fn without_label(problem: Problem) -> Problem {
  match problem {
    :skipped_after(_) => :skipped_after("")
    :went_back_from(_) => :went_back_from("")
    else => problem
  }
}

test "an inserted clause that's out of place neither makes a gap nor hides one" {
  expect warned(contract("1. 2. 1A. 3.")) == ["line 3: 1A. goes back from 2."]
  expect warned(contract("1.1 1.5A 1.5A.1 1.2")) == ["line 2: 1.5A skips a number after 1.1"]
  expect warned(contract("1. 1.1A 1.1")) == ["line 2: 1.1A skips a number after 1."]
  expect warned(contract("1.1.1 1.5A 1.2")) == ["line 2: 1.5A skips a number after 1.1.1"]
  expect cited_lines("Tax means: / 1. X. / 3B. Y. / 4. Z.") == "Tax | Tax, 1 | Tax, 3B! | Tax, 4!"
  expect cited_lines("1. Rent / 2A High Street / 3. Term") == "1! | 3!"
  expect warned(contract("1. 2A. 3."))
    == ["line 2: 2A. skips a number after 1.", "line 3: 3. skips a number after 2A."]
}

test "an inserted clause that came too early is repeated when it comes again" {
  expect warned(contract("1. 2A. 2. 2A."))
    == ["line 2: 2A. skips a number after 1.", "line 4: 2A. is repeated"]
}

test "an inserted number isn't repeated in another schedule or definition" {
  expect warned(contract("Schedule_1 1. 1A. Schedule_2 1. 1A.")).is_empty()
  expect not cited_lines("Tax means: / 1. X. / 1A. Y. / Fee means: / 1. X. / 1A. Y.").has('!')
}

const lease: List<Text> = [
  "Lease", "(1) Acme Ltd.", "(2) Beta Ltd.", "1. Rent", "(g) Gas.", "(h) Heat.", "(i) Ice.",
  "2. Terms", "Tax means x.", "(a) Rates.", "3 Term", "3.1 A year.", "Exhibit A", "1. Plan",
]

test "an address that doesn't fit adds a warning and changes no path, wherever it comes" {
  number = each("1C", "2B", "5A", "221B")
  paths = outline(lease).map(piece => piece.path)
  for at in 0..=lease.size {
    lines = lease[..at] + ["{number} High Street."] + lease[at..]
    expect outline(lines).map(piece => piece.path) == paths and not cited(lines).has('?')

    usual = "line {at + 1}: {number} could be a label, but was read as text"
    expect warned(lines).has(usual) and warned(lines).size == warned(lease).size + 1
  }
}

test "of two bare numbers that are the same, the later one is the label" {
  number = each("2", "1A")
  expect starts(["1. Notices", "{number} High Street.", "{number} Audit"]) == [1, 3]
}

test "a full stop decides whether an inserted number ends a definition's list" {
  start = `1. Sale / 2. Definitions / "Services" means: / 1. hosting; and`
  shared_pieces = `1 | 2 | 2, "Services" | 2, "Services", 1 | 2, "Services", 2`
  expect cited_lines("{start} / 2. support. / 2A. Audit / 3. Term") == "{shared_pieces} | 2A | 3"
  expect cited_lines("{start} / 2. support; and / 2A. audits. / 3. Term")
    == shared_pieces + ` | 2, "Services", 2A | 3`
}
