// Which lines start a definition.

import ./helpers { cited, cited_lines, starts, warned }

test "quotes or a colon are enough in a clause of definitions, and nowhere else" {
  expect cited([
    "1. Definitions",
    "1.1 In this agreement:",
    "Change of Control: either of these:",
    "(a) a sale; or",
    "(b) a merger.",
    "U.S.: the United States.",
    "\"Rent\" £500 a month.",
    "Term means five years.",
    "This means that it ends in 2032.",
    "2. Notices",
    "Attention: The Secretary.",
    "\"Urgent\" is to be written on each notice.",
    "Notice Period has the meaning given in the Act.",
  ])
    == "1 | 1.1 | 1.1, Change of Control | 1.1, Change of Control(a) | 1.1, Change of Control(b) | "
      + "1.1, U.S. | 1.1, \"Rent\" | 1.1, Term | 2 | 2, Notice Period"
}

test "a clause of definitions is known by its label's line, in any case" {
  title =
    each(" DEFINITIONS", "Definitions", " Some Defined\u{a0}Terms.", " These definitions apply:")
  expect cited_lines("1.{title} / (a) A. / (i) B. / Rent: £5. / 2. Tax / Fee: £1.")
    == "1 | 1(a) | 1(a)(i) | 1(a)(i), Rent | 2"

  other = each("Definition", "Undefined terms", "Terms defined", "Terms / Definitions")
  expect cited_lines("1. {other} / Rent: £5.") == "1"
}

test "a clause of definitions ends at its next sibling, though its parent's title may keep it open" {
  expect cited_lines("1. Terms / 1.1 Definitions / Rent: £5. / 1.2 Post / Ref: 7.")
    == "1 | 1.1 | 1.1, Rent | 1.2"
  expect cited_lines("1. Definitions / 1.1 Definitions / 1.2 Post / Ref: 7.")
    == "1 | 1.1 | 1.2 | 1.2, Ref"
}

test "later labels settle whether a line is in a clause of definitions" {
  start = "(h) Definitions / (i) Rates / Rent: £5."
  expect cited_lines("{start} / (ii) Fees") == "(h)! | (h)(i) | (h)(i), Rent | (h)(ii)"
  expect cited_lines("{start} / (j) Fees") == "(h)! | (i) | (j)"
}

test "a clause of definitions whose number is in doubt isn't held back by its terms" {
  expect cited_lines("1 Definitions / Rent: £5. / “Fee” is £1. / 2 Term")
    == "1 | 1, Rent | 1, “Fee” | 2"
}

test "a term with only quotes or a colon changes nothing outside a clause of definitions" {
  line = each("“Urgent” is for these:", "Attention:", "Ref: 7.")
  for text in [
    "(a) Rent: / (i) A. / # / (a) B.",
    "(a) Rent / # / (x) A. / (y) B.",
    "1. Rent / 2 Term / # / 2.1 A year.",
    "(h) Rent / (i) Tax / # / (A) A. / (j) Fees",
    "1.1 Papers / Exhibit A / # / 1.2 Term",
    "1. Rent / Annex 1 / 2 High Street / # / 1. Plan",
  ] {
    lines = text.replace("#", line)
    for lookahead in 0..4 {
      expect cited_lines(lines, lookahead)
        == cited_lines(lines, lookahead, cites_definitions: false)
    }
  }
}

test "terms don't count towards the lookahead, and don't settle a list of exhibits" {
  first: List<Text> = [
    "1. Definitions",
    "1.1 In this Lease:",
    "\"Plans\" means the following:",
    "Exhibit A Site",
    "Exhibit B Floors",
    "\"Term\" means five years.",
  ]

  last: List<Text> = [
    "1.2 These also apply:",
    "(a) \"Rent\" means the monthly sum; and",
    "(b) \"Tax\" means any tax on it.",
  ]

  terms = List.filled_by(each(0, 40), at => "\"Term {at}\"")
  expect cited(first + terms.map(term => "{term} means five years.") + last)
    == "1 | 1.1 | 1.1, \"Plans\"!! | 1.1, \"Term\" | "
      + terms.map(term => "1.1, {term} | ").join("")
      + "1.2 | 1.2(a) | 1.2(b)"

  expect cited_lines("(h) A. / (i) B. / Tax means x. / Fee means y. / (j) C.", 1)
    == "(h)! | (i) | (i), Tax | (i), Fee | (j)"
}

test "a definition alone makes no list of exhibits, and doesn't hide that one was guessed at" {
  expect cited_lines("Tax means x. / Exhibit A / Exhibit B", 0) == "Tax | Exhibit A | Exhibit B"
  expect cited_lines("1.1 Papers / Exhibit A / Tax means x. / Exhibit B / 1.2 Term", 0)
    == "1.1 | Exhibit A? | Exhibit A, Tax? | Exhibit B? | Exhibit B, 1.2?"
}

const full_line = "the sum that the Tenant has to pay on each quarter day"
const gaps: List<Text> = ["", "\n", "\n\n3\n", "\n\u{c}", "\nPage 3\nACME LEASE"]

test "a term after a long line in mid-sentence is text with a warning, break or no break" {
  above = each("", "(a) ", "(a) “Rent” means ") + full_line + each("", ",", ", and", "; but")
  term = each("“Tax” means x.", "Tax means x.", "“Tax” is x.", "Tax: x.")
  for gap in gaps {
    expect cited(["1. Definitions", above + gap, term]) == cited(["1. Definitions", above]) + "!"
  }

  expect warned([full_line, "“Tax” means x."])
    == ["line 2: “Tax” could be a label, but was read as text"]
}

test "a term starts a definition after a line that's short, looks like one too, or ends an item" {
  above = each(
    "the sum that the Tenant has to pay on quarter day",
    "{full_line}.",
    "{full_line};",
    "{full_line}; and",
    "{full_line};\u{a0}or",
    "Rent means {full_line}",
    "Rent: {full_line},",
    "{full_line}\n“Rent” is {full_line}",
  )

  for gap in gaps {
    expect cited(["1. Definitions", above + gap, "Tax: x."]).ends_with("| 1, Tax")
  }
}

test "quotes alone make a line look like a definition only in a clause of definitions" {
  expect cited(["1. Rent", "“Rent” is {full_line}", "“Tax” means x."]) == "1!"
  expect cited(["1. Rent", full_line, "“Tax” is x."]) == "1"
}

test "a reference that looks like a term starts no definition" {
  expect cited_lines("1. Definitions / Plan: as set out in / Exhibit A: Site.") == "1 | 1, Plan!"
  expect cited_lines("1. Definitions / Exhibit A means the plan.") == "1 | 1, Exhibit A"
}

test "a running header, or a term after a page break in mid-sentence, stays in its definition" {
  lines: List<Text> = [
    "1. Definitions",
    "\"Affiliate\" means a company that controls a party to this Lease",
    "\"Group\" means a party and each of its Affiliates.",
    "",
    "Page 2 of 9",
    "Ref: ACME/12",
    "",
    "A company that a party controls is in its Group, and the word",
    "",
    "3",
    "",
    "\"control\" means a majority of the votes.",
    "\"Tenant\" means the person who is named as such in this Lease, and",
    "anyone to whom that person has lawfully assigned the whole of it; and",
    "\"Term\" means five years.",
    "2. Rent",
  ]

  expect cited(lines) == `1 | 1, "Affiliate" | 1, "Group"!! | 1, "Tenant" | 1, "Term" | 2`
  expect starts(lines) == [1, 2, 3, 13, 15, 16]
  expect warned(lines) == [
    "line 6: Ref could be a label, but was read as text",
    `line 12: "control" could be a label, but was read as text`,
  ]
}

test "a line is only a header in a page break, which may come after it or end the contract" {
  for (gap, expected) in [
    ("Ref: 7/Page 2", "1!"),
    ("Page 2/Ref means 7/ACME", "1!"),
    ("Ref: 7/Date: May//2//Tel: 9", "1!!!"),
    ("\u{c}Ref: 7", "1!"),
    ("/Ref: 7/", "1 | 1, Ref"),
    ("Page 2/Ref: 7.", "1 | 1, Ref"),
    ("Ref: 7/A/B/2/Tel: 9", "1 | 1, Ref | 1, Tel"),
  ] {
    text = "1. Definitions\n{gap.replace("/", "\n")}"
    expect cited([text]) == expected
    expect cited([text, "2. Rent"]) == "{expected} | 2"
  }

  expect cited_lines("1. Rent / Page 2 / Ref: 7 / 2. Term") == "1 | 2"
}

test "a term that its clause has already defined gets a warning" {
  lines: List<Text> = [
    "1. Definitions",
    "\"Rent\" means the monthly sum.",
    "\"rent\" includes a licence fee.",
    "“Rent” means the yearly sum.",
    "Rent: the weekly sum.",
    "2. Review",
    "\"Rent\" means the reviewed sum.",
  ]

  expect cited(lines) == `1 | 1, "Rent" | 1, "rent" | 1, “Rent”! | 1, Rent! | 2 | 2, "Rent"`
  expect warned(lines) == [
    "line 4: “Rent” was already defined on line 2",
    "line 5: Rent was already defined on line 2",
  ]
}

test "a term is repeated whatever its spaces and apostrophes, and whatever lists came between" {
  expect cited_lines("Bo's Tax means: / 1. A: / (a) B. / “Bo’s\u{a0} Tax” means x.").ends_with("!")
}

test "a subclause may define a term again, and a line that stayed text didn't define it" {
  expect cited_lines("Tax means x. / 1. A / Tax means x. / 1.1 B / Tax means x.")
    == "Tax | 1 | 1, Tax | 1.1 | 1.1, Tax"
  expect cited([full_line, "Tax means x.", "Tax means y."]) == "-! | Tax"
}

test "terms that wait for a later label are read just as those that don't" (picks: List<u8>) {
  lines: List<Text> = [
    "Tax means x.",
    "Fee: x.",
    "“Rent” is x.",
    "Ref: 7/Page 2/End.",
    "AGREEMENT",
    full_line,
  ]
  run = picks.map(pick => lines[Int(pick) % lines.size]).join("/")
  title = each("Rent", "Definitions")
  expect cited_lines("(h) A / (i) {title} / {run} / / (j) B", 1).replace("?", "")
    == cited_lines("(h) A / (i) {title} / {run} / / (j) B", 0).replace("?", "")
}
