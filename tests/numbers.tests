// Numbers that only look like labels: those that repeat words, quantities and phone numbers.

import ./helpers { cited, cited_lines }

test "(2) after \"phase one\" is a clause, with a break or without" {
  gap: List<Text> = if each(true, false) { [""] } else { [] }
  first: List<Text> = [
    "1. Works",
    "(1) The Supplier shall complete all of the works that are in phase one",
  ]
  rest: List<Text> = [
    "(2) The Customer shall inspect them.",
    "Witnessed by",
    "",
    "SCHEDULE 1",
    "1. Plan",
  ]
  expect cited(first + gap + rest) == "1 | 1(1) | 1(2) | SCHEDULE 1 | SCHEDULE 1, 1"
}

const units = "one two three four five six seven eight nine ten eleven twelve thirteen fourteen "
  + "fifteen sixteen seventeen eighteen nineteen"

const tens = "twenty thirty forty fifty sixty seventy eighty ninety"

type Number = Int where 1 <= it <= 99_999
data Spelling { has_and: Bool, has_hyphen: Bool, is_upper: Bool }

fn spelled(number: Int, spelling: Spelling) -> Text {
  if number < 20 { return copy units.words().list()[number - 1] }

  size = if number >= 1000 { 1000 } else if number >= 100 { 100 } else { 10 }
  start: Text = match size {
    10 => copy tens.words().list()[number / 10 - 2]
    100 => "{spelled(number / size, spelling)} hundred"
    else => "{spelled(number / size, spelling)} thousand"
  }

  rest = number % size
  if rest == 0 { return start }

  joint = if size == 10 and spelling.has_hyphen {
    "-"
  } else if size > 10 and rest < 100 and spelling.has_and {
    " and "
  } else {
    " "
  }

  start + joint + spelled(rest, spelling)
}

test "a marker goes unmentioned exactly when it repeats the number before it" (
  number: Number,
  spelling: Spelling,
) {
  words = spelled(number, spelling)
  lead = each("within", "between two and", "between one hundred, say, and", "in year ten, or")
  above = "1. It is due {lead} {if spelling.is_upper { words.upper_ascii() } else { words }}"
  for digits in [number, number + 1, number + 10, number % 10, number % 100, number % 1000] {
    expect (cited([above, "({digits}) days."]) == "1") == (digits == number)
  }
}

test "a rate, a phone number and a period aren't clauses" {
  expect cited([
    "1. Interest",
    "1.1 The Tenant shall pay interest on late sums at a monthly rate of",
    "1.2 per cent until they are paid.",
    "2. Notices",
    "Notices go to Acme Inc.",
    "(212) 555-0100",
    "The Tenant shall answer each notice that the Landlord sends within",
    "3 Business Days of its date.",
  ]) == "1 | 1.1 | 2"
}

const measures = "Days|Business Days|Working Days|Weeks|Months|Years|Per Cent|Percent"
const full_line = "1.1 The Tenant shall pay the rent and the interest on it"

test "a quantity in mid-sentence changes nothing, whatever its number and wherever the page ends" {
  number = each("1", "2", "30", "1.1", "1.2", "2.0", "4.75")
  end = each("", " of", " within", ",", "; or")
  for measure in measures.split('|') {
    for cased in [
      copy measure,
      measure.lower_ascii(),
      measure.upper_ascii().replace(" ", "\u{a0}"),
    ] {
      for tail in ["", ".", "’ notice.", " of its date."] {
        for gap in ["", "\n", "\n7\nACME LEASE"] {
          expect cited(["{full_line}{end}{gap}", "{number} {cased}{tail}"]) == "1.1"
        }
      }
    }
  }
}

test "words such as \"Business Days\" may still be a clause's title" {
  expect cited(["{full_line}{each(".", ":")}", "2 Business Days"]) == "1.1 | 2"
  expect cited(["1.1 Time to pay", "2 Business Days"]) == "1.1 | 2"
  expect cited([full_line, each("2. Business Days", "2 Percentage Rent", "2 Business Rates")])
    == "1.1 | 2"
  expect cited([full_line, "1.2. Business Days"]) == "1.1 | 1.2"
}

test "a semicolon doesn't lead to a quantity, with a break or without" {
  above = "{full_line}{each(";", ";”")}{each("", "\n", "\n7\nACME LEASE")}"
  expect cited([above, "1.2 Business Days are the days on which banks open."]) == "1.1 | 1.2"
  expect cited([above, "2 Business Days"]) == "1.1 | 2"
}

test "a phone number changes nothing, wherever it is" (code: u16, number: u16) {
  area = Int(code) % 1000
  phone = "({area.zero_pad(3)}){each(" ", "\u{a0}")}555-{(number % 10_000).zero_pad(4)}"
  for text in [
    "#",
    "1. Call:\n#.",
    "1. Phone. #",
    "1. Call us or\n# (office)",
    "({area - 1}) Call.\n#",
  ] {
    expect cited([text.replace("#", phone)]) == cited([text.replace("#", "us")])
  }
}

test "digits that aren't shaped like a phone number may begin a clause" {
  expect cited(["(212) {each("555 shares", "555-010", "555-01000")}"]) == "(212)!"
  expect cited(["(1) 555-0100"]) == "(1)"
}

test "only digits can repeat a number in words" {
  expect cited_lines("(a) The Supplier delivers phase two / (b) The Customer pays.") == "(a) | (b)"
}
