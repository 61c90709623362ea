// Items of a list that look like references, or like entries in a table of contents.

import ../outliner { Options }
import ./helpers { cited, cited_lines, starts, warned, wrapped }

test "an item after \", or\" may begin like a reference" {
  expect cited([
    "1.1 The Landlord may re-enter on a breach:",
    "(a) of the obligation to pay the rent on the days on which",
    "it falls due, or",
    "(b) of the covenants in this Lease.",
  ]) == "1.1 | 1.1(a) | 1.1(b)"
}

// The labels before a list, its own, and one that isn't due after its first.
const lists: List<(Text, List<Text>, Text)> = [
  ("1.", ["(a)", "(b)", "(c)"], "(d)"),
  ("1.", ["a)", "b)", "c)"], "a)"),
  ("1.", ["1.1", "1.2", "1.3"], "2.2"),
  ("(h)", ["(i)", "(ii)", "(iii)"], "(iv)"),
  ("Part A", ["1.", "2.", "3."], "7."),
]

const duty = "the obligation to pay the rent on the days on which it falls due in each year"
const gaps: List<List<Text>> = [[], [""], ["", "7", ""]]

test "a list that's joined by \", or\" has all its items, however they begin and wrap" {
  (parent, labels, _) = lists[each(0..lists.size)]
  start = each("of", "of this", "of Schedule 4 and", "to 30 June", "to (A) meet", "OF THE")
  joint = each(", or", ", and", ",\u{a0}OR")
  lead: List<Text> = ["{parent} It ends on a breach:"]
  expected = cited(lead + labels.map(label => "{label} Text."))
  for width in [60, 80, 200] {
    for gap in gaps {
      items = labels.flat_map(label => wrapped("{label} {start} {duty}{joint}", width) + gap)
      expect cited(lead + items) == expected
    }
  }
}

test "a marker after \", or\" that isn't the next item is still a plain reference, and changes nothing" {
  (parent, labels, stray) = lists[each(0..lists.size)]
  above: List<Text> = ["{parent} These:", "{labels[0]} Rent", "{duty}, or"]
  below: List<Text> = [each("(e) of the Act.", "(e) the Act.", "(v) the Act.")]
  for gap in gaps {
    expect cited(above + gap + ["{stray} of the Lease, or"] + below) == cited(above + below)
  }
}

test "the next number is a reference after a list of references, or before words that begin no item" {
  (end, rest) = each(
    ("under paragraphs (d), (e), or", "of the Lease."),
    ("under paragraphs / (d), (e), or", "of the Lease."),
    ("due, or", "above."),
    ("due, and", "below) in May."),
    ("due, or", "hereof."),
    ("due, or", "and (c) below."),
    ("due, or", "to (d) of the Lease."),
    ("due or", "of the Lease."),
  )

  expect cited_lines("(a) Rent / It is {end} / (b) {rest}") == "(a)"
}

test "a list goes on from an item that begins like a reference, as it does from any other" {
  start = "(a) Rent / It is due, or / (b) of the Lease or"
  expect cited_lines("{start} / (c) of the Act.") == "(a) | (b) | (c)"
  expect cited_lines("{start} / (d) of the Act.") == "(a) | (b)!"
}

test "an item that begins like a reference settles what the label before it is" {
  expect cited_lines("(h) Rent / (i) Tax / It is due, or / (ii) of the Act.")
    == "(h)! | (h)(i) | (h)(ii)"
}

test "an item that begins like a reference gives way to a later label with its number" {
  expect cited_lines("(a) Rent / It is due, or / (b) of the Act. / (b) Tax") == "(a)! | (b)"
}

test "a list of fees isn't a table of contents" {
  expect cited([
    "1. The monthly fees in pounds are:",
    "(a) Cleaning ........ 900",
    "(b) Support ........ 500",
  ]) == "1 | 1(a) | 1(b)"
}

test "a list of fees has the outline that it has without its amounts" (amount: u16, dots: u8) {
  labels = each("(a) (b) (c)", "(1) (2)", "(x) (y)", "(i) (ii) (iii) (iv) (v)", "(A) (B) (C)")
  name = each("Support", "above 5 tonnes", "of the rent")
  lead = each("1. The fees are:", "1. Terms / “Fees” means:", "1. The fees are: / / 7 /")
  after = each("2. Term", "Schedule 1")
  for gap in ["/", "/ / 8 / /"] {
    for fee in [amount, amount % 1000] {
      // A larger amount makes an ordinary item, whose first words may cast doubt on it.
      plain = labels.words().map(label => "{label} {if fee < 1000 { "Support" } else { name }}.")
      fees = labels.words().map(label => "{label} {name} {".".repeat(4 + dots % 60)} {fee}")
      expect cited_lines("{lead} / {fees.join(gap)} / {after}")
        == cited_lines("{lead} / {plain.join(gap)} / {after}")
    }
  }
}

test "a fee that skips a letter or two is a label, with its warning" {
  (labels, expected) = each(
    ("(a) (c) (d)", "1 | 1(a) | 1(c)! | 1(d)"),
    ("(a) (d) (e)", "1 | 1(a) | 1(d)! | 1(e)"),
    ("(1) (3) (6)", "1 | 1(1) | 1(3)! | 1(6)!"),
    ("(i) (ii) (iv)", "1 | 1(i) | 1(ii) | 1(iv)!"),
  )

  fees = labels.words().map(label => "{label} Support ........ 500")
  expect cited(["1. The fees are:"] + fees) == expected
  expect warned(["(a) Cleaning", "(c) Support .... 5"]) == ["line 2: (c) skips a number after (a)"]
}

test "a skipped fee and a clause after a semicolon are read with definitions on or off" {
  lines: List<Text> = [
    "1. Fees",
    "1.1 The monthly fees in pounds are:",
    "(a) Cleaning ........ 900",
    "(c) Support ........ 500",
    "(d) Parking ........ 40",
    "1.2 A reference to a person includes a company and any other body corporate;",
    "1.3 Business Days are the days on which the banks are open.",
    "2. Term",
  ]

  expect cited(lines, Options { cites_definitions: each(true, false) })
    == "1 | 1.1 | 1.1(a) | 1.1(c)! | 1.1(d) | 1.2 | 1.3 | 2"
  expect warned(lines) == ["line 4: (c) skips a number after (a)"]
}

test "a line whose dots lead to a page is an entry with no warning, unless it fits as a fee" {
  (before, entries) = each(
    ("1. Fees", "(a) Cleaning#(b) Support#"),
    ("1. The fees are:", "(b) Support#"),
    ("1. The fees are:", "1.1 Cleaning#2. Support#"),
    ("(a) Rent", "(e) Support#"),
    ("Lease", "1. Rent#(a) Amount#(b) Time#"),
    ("CONTENTS / 1. Fees:", "(a) Cleaning#(b) Support#"),
    ("CONTENTS / 1. Rent 1 / 1. Rent / (a) Tax / Exhibit A / CONTENTS", "1. Plan#(a) Map#(b) Key#"),
  )

  expect cited_lines("{before} / {entries.replace("#", " ...... 12 /")}") == cited_lines(before)
}

test "one contract may have fees, an item after \", or\" and a list inside a sentence" {
  lines: List<Text> = [
    "1. Fees",
    "1.1 The monthly fees are:",
    "(a) Cleaning ........ 900",
    "(b) Support ........ 500",
    "1.2 The Landlord may re-enter on a breach:",
    "(a) of the duty to pay the fees on the days on which",
    "they fall due, or",
    "(b) of the covenants, if (i) it is serious, (ii) it goes on and",
    "(iii) notice is given.",
    "2. Term",
  ]

  expect cited(lines) == "1 | 1.1 | 1.1(a) | 1.1(b) | 1.2 | 1.2(a) | 1.2(b) | 2"
  expect starts(lines) == [1, 2, 3, 4, 5, 6, 8, 10]
}

test "a marker after a semicolon is a label even where that makes a second break" {
  expect cited_lines("(a) rent; / (c) tax. / (b) Fees.") == "(a) | (c)! | (b)!"
}
