// Numbers that only look like labels: those that repeat words, quantities and phone numbers.

import ./helpers { cited }

test "(2) after \"phase one\" is a clause, with a break or without" {
  gap: List<Text> = if each(true, false) { [""] } else { [] }
  first: List<Text> = [
    "1. Works",
    "(1) The Supplier shall complete all of the works that are in phase one",
  ]
  rest: List<Text> = [
    "(2) The Customer shall inspect them.",
    "Witnessed by",
    "",
    "SCHEDULE 1",
    "1. Plan",
  ]
  expect cited(first + gap + rest) == "1 | 1(1) | 1(2) | SCHEDULE 1 | SCHEDULE 1, 1"
}

const units = "one two three four five six seven eight nine ten eleven twelve thirteen fourteen "
  + "fifteen sixteen seventeen eighteen nineteen"

const tens = "twenty thirty forty fifty sixty seventy eighty ninety"

type Number = Int where 1 <= it <= 99_999
data Spelling { has_and: Bool, has_hyphen: Bool, is_upper: Bool }

fn spelled(number: Int, spelling: Spelling) -> Text {
  if number < 20 { return copy units.words().list()[number - 1] }

  size = if number >= 1000 { 1000 } else if number >= 100 { 100 } else { 10 }
  start: Text = match size {
    10 => copy tens.words().list()[number / 10 - 2]
    100 => "{spelled(number / size, spelling)} hundred"
    else => "{spelled(number / size, spelling)} thousand"
  }

  rest = number % size
  if rest == 0 { return start }

  joint = if size == 10 and spelling.has_hyphen {
    "-"
  } else if size > 10 and rest < 100 and spelling.has_and {
    " and "
  } else {
    " "
  }

  start + joint + spelled(rest, spelling)
}

test "a marker goes unmentioned exactly when it repeats the number before it" (
  number: Number,
  spelling: Spelling,
) {
  words = spelled(number, spelling)
  lead = each("within", "between two and", "between one hundred, say, and", "in year ten, or")
  above = "1. It is due {lead} {if spelling.is_upper { words.upper_ascii() } else { words }}"
  for digits in [number, number + 1, number + 10, number % 10, number % 100, number % 1000] {
    expect (cited([above, "({digits}) days."]) == "1") == (digits == number)
  }
}

test "a rate, a phone number and a period aren't clauses" {
  expect cited([
    "1. Interest",
    "1.1 The Tenant shall pay interest on late sums at a monthly rate of",
    "1.2 per cent until they are paid.",
    "2. Notices",
    "Notices go to Acme Inc.",
    "(212) 555-0100",
    "The Tenant shall answer each notice that the Landlord sends within",
    "3 Business Days of its date.",
  ]) == "1 | 1.1 | 2"
}
