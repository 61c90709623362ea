fn described(line: Str) -> Text {
  token = parse(line) else return "none"
  numbers = token.readings.map(reading => reading.numbers().map(n => "{n}").join(".")).join(" or ")
  "{token.text} is {token.readings[0].style.form} {numbers}"
}

test described {
  "(a) the Buyer"     => "(a) is brackets 1"
  "(v)\tthe Buyer"    => "(v) is brackets 22 or 5"
  "b)\u{a0}the Buyer" => "b) is closing_bracket 2"
  "12. Notices"       => "12. is period 12"
  "IV."               => "IV. is period 4"
  "2.01 Loans"        => "2.01 is dotted 2.1"
  "2.1.3. Loans"      => "2.1.3. is dotted 2.1.3"
  "2 Loans"           => "2 is period 2"
  "2.0 Loans"         => "2.0 is period 2"
}

test "text that only resembles a token isn't one" {
  line =
    each("", "(", "()", "(a", "(a. x", "(b), (c)", "(b).", "i.e. x", "Inc. and", "(é) x", "(a)é")
  expect parse(line) is none
}

test "a dotted number that's malformed or runs into other text isn't a token" {
  expect parse(each("2..1 x", ".5 x", "2.1, 2.2", "2.1(a) of", "2.5% of")) is none
}

test "a heading is a word and a numeral" {
  expect described("ARTICLE IV—LOANS") == "ARTICLE IV is heading(article) 4"
  expect described("Article One: Loans") == "Article One: is heading(article) 1"
  expect described("Exhibit C") == "Exhibit C is heading(exhibit) 3 or 100"
  expect described("§3 Rent") == "§3 is heading(section) 3"
  expect described("Section 2.01. Loans") == "Section 2.01. is dotted 2.1"
  expect described("Schedule 2.1") == "Schedule 2.1 is heading(schedule) 2.1"
  expect parse(each("section 3 Rent", "Section", "Part of it", "Section 3(a)", "one. Next")) is none
}

test "the space after a token may have been lost" {
  expect described("(a)the Buyer") == "(a) is brackets 1"
  expect described("2.1Rent") == "2.1 is dotted 2.1"
  expect described("2.“Rent”") == "2. is period 2"
  expect parse(each("(s)he shall", "2.1AA Rent", "2.5m", "e.mail")) is none
}

const number_words =
  "One Two Three Four Five Six Seven Eight Nine Ten Eleven Twelve Thirteen Fourteen Fifteen Sixteen"
    + " Seventeen Eighteen Nineteen Twenty"

// Writes a number up to 199 as a numbering would, or returns none if it can't.
fn spelled(numbering: Numbering, number: Int) -> Text? {
  letter = "{Char(u8('a') + u8((number - 1) % 26))}"
  letters = letter.repeat((number - 1) / 26 + 1)
  tens = ["", "x", "xx", "xxx", "xl", "l", "lx", "lxx", "lxxx", "xc"][number / 10 % 10]
  units = ["", "i", "ii", "iii", "iv", "v", "vi", "vii", "viii", "ix"][number % 10]
  roman = "{"c".repeat(number / 100)}{tens}{units}"
  match numbering {
    :digits => "{number}"
    :lower_letters => letters
    :upper_letters => letters.upper_ascii()
    :doubled_letters => if number <= 26 { letter.repeat(2) } else { none }
    :lower_roman => roman
    :upper_roman => roman.upper_ascii()
    :words => in_words(number)
    :term => none
  }
}

fn in_words(number: Int) -> Text? {
  if number <= 20 { return copy try number_words.words().get(number - 1) }

  tens = try "Twenty Thirty Forty Fifty Sixty Seventy Eighty Ninety".words().get(number / 10 - 2)
  if number % 10 == 0 { copy tens } else { "{tens}-{try in_words(number % 10)}" }
}

// The proof that no clause is renumbered takes the parser's word for what a label means.
test "a token's readings are just the numbers that are spelled that way" {
  var meanings = Map<Text, Set<(Numbering, Int)>>()
  for numbering in Numbering.all {
    for number in 1..200 {
      if spelled(numbering, number) is some(written) {
        meanings.get_or_insert(written, Set()).add((numbering, number))
      }
    }
  }

  shape = each("(#)", "#)", "#.", "Article #", "SCHEDULE #:", "§ #.")
  for written, expected in meanings {
    label = shape.replace("#", written)
    found = parse("{label} Text.") else {
      // A number in words needs a heading's word.
      expect shape.size <= 3 and expected.all(((numbering, _)) => numbering is :words)
      continue
    }

    expect found.text == label and found.readings.all(reading => reading.prefix.is_empty())
    in_range = found.readings.filter(reading => reading.number < 200)
    expect Set.of(in_range.map(reading => (reading.style.numbering, reading.number))) == expected
  }
}

test "a dotted label has the numbers that are written in it" (first: u16, rest: List<u16>) {
  numbers = [Int(first)] + rest.map(number => Int(number))
  label = each("", "Section ", "Schedule ") + numbers.map(number => "{number}").join(".")
  found = parse("{label} Text.") else panic("it's a token")

  // 2.0 means 2.
  expected = if rest == [0] { numbers[..1] } else { numbers[..] }
  expect found.text == label and found.readings.map(reading => reading.numbers()) == [copy expected]
}

test "a heading has all of its number, whatever ends it" {
  word = each("Article", "SECTION", "Clause", "Schedule", "Part", "§")
  (end, title) = each(
    ("", ""),
    ("", " Rent"),
    (".", " Rent"),
    (":", " Rent"),
    (":", ""),
    ("", "—Rent"),
    ("", "-Rent"),
  )
  var numerals: List<(Text, List<Int>)> = [("4.2", [4, 2]), ("4.02.1", [4, 2, 1]), ("4.0", [4])]
  for number in 1..100 {
    written = in_words(number) else panic("it's under 100")
    for each in ["{number}", written, written.upper_ascii().replace("-", " ")] {
      numerals.push((each, [number]))
    }
  }

  for (numeral, numbers) in numerals {
    label = "{word} {numeral}{end}"
    found = parse(label + title)
    expect found?.text == label and found?.readings[0].numbers() == numbers
  }
}

test "a title's first word isn't part of the number" {
  expect described("Article Twenty One-Time Fees") == "Article Twenty is heading(article) 20"
  expect described("Article Two One Stop Shop") == "Article Two is heading(article) 2"
  expect parse("Section 4.2:1 applies") is none
}

test "any label may run straight into an opening quote, or a word that starts with a capital" {
  labels = "(a)|(IV)|(12)|a)|3)|A.|iv.|7.|7|2.1|2.1.3.|Section 2.1|SECTION 2|Clause 2.|Article II:|§3|Schedule 4.2"
  for label in labels.split('|') {
    for words in [
      "RENT", "The rent", "Tax.", "État", "“Rent” is", "\"Rent\" is", "‘rent’", "'Rent'",
    ] {
      expect parse(label + words)?.text == label
      expect parse(label + words) == parse("{label} {words}")
    }
  }
}

test "a heading's letters end where a word in small letters begins" {
  label = each("ARTICLE II", "Exhibit A", "Article One", "Article Twenty-One")
  expect parse("{label}Definitions") == parse("{label} Definitions")
}

test "a word or a closing quote isn't split to make a token" {
  line = each(
    "SCHEDULE CHANGES",
    "Article Index",
    "Article TwentyOne",
    "2ND",
    "1.OF",
    "U.S.Loans",
    "WWW.ACME.COM",
    "Exhibit A\") and",
    "(b)\" and",
    "Section 5's terms",
  )

  expect parse(line) is none
}

test "quotes don't change the number of an exhibit, or of its like" {
  word = each("Exhibit", "SCHEDULE", "Annex", "Appendix", "ATTACHMENT")
  number = each("A", "C", "iv", "12", "4.2", "Twenty-One")
  for quoted in ["“{number}”", "\"{number}\""] {
    for (end, title) in [("", ""), ("", " Plan"), (":", " Plan"), (".", ""), ("", "PLAN")] {
      label = "{word} {quoted}{end}"
      expect parse(label + title)?.text == label
      expect parse(label + title)?.readings == parse("{word} {number}")?.readings
    }
  }
}

test "only an exhibit's number in double quotes makes a token" {
  expect parse(each("Section “2”", "Exhibit “Plan”", "Exhibit “A", "Exhibit ‘A’", "Exhibit “”"))
    is none
}

fn spelled_figure(figure: Figure) -> Text {
  letter: Text = if figure.letter == 0 { "" } else { "{Char(u8('A') + figure.letter - 1)}" }
  "{figure.number}{letter}"
}

test "an inserted number is read as its digits are, and keeps its letter" {
  number = each("2A", "12Z", "2I", "2.1A", "2A.1", "2.1B.3", "2C.1D")
  plain = number.bytes.filter(byte => not byte.is_letter()).utf8_lossy()
  for shape in ["#", "#.", "Section #", "ARTICLE #.", "§#", "Part #:", "Schedule #", "Annex “#”"] {
    label = shape.replace("#", number)
    for words in ["", " Rent", "\tA rent", "—Rent", "The rent", "“Rent” is"] {
      found = parse(label + words) else panic("it's a token")
      [reading] = found.readings else panic("digits have one reading")
      expect found.text == label and reading.figures().map(spelled_figure).join(".") == number

      ordinary = parse(shape.replace("#", plain)) else panic("it's a token")
      expect reading.style == ordinary.readings[0].style
      expect reading.numbers() == ordinary.readings[0].numbers()
    }
  }
}

test "2A.0 and 2.0A mean 2A" {
  expect parse(each("2A.0", "2.0A"))?.readings == parse("2A.")?.readings
}

test "the first letter of a title isn't an inserted one" {
  label = each("2", "2.1", "2A.1", "Section 2")
  expect parse(label + each("AUDIT", "Audit", "Début"))?.text == label
}

test "letters after digits make no token, apart from an inserted number's" {
  expect parse(each("(2A)", "2A)", "2AA.", "2a.", "2A1", "2.A", "2A(b)", "2A,", "Schedule 2A-1"))
    is none
}
