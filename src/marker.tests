fn described(line: Str) -> Text {
  marker = parse(line) else return "none"
  numbers = marker.readings.map(reading => reading.numbers().map(n => "{n}").join(".")).join(" or ")
  "{marker.text} is {marker.readings[0].style.form} {numbers}"
}

test described {
  "(a) the Buyer"     => "(a) is brackets 1"
  "(v)\tthe Buyer"    => "(v) is brackets 22 or 5"
  "b)\u{a0}the Buyer" => "b) is closing_bracket 2"
  "12. Notices"       => "12. is period 12"
  "IV."               => "IV. is period 4"
  "2.01 Loans"        => "2.01 is dotted 2.1"
  "2.1.3. Loans"      => "2.1.3. is dotted 2.1.3"
  "2 Loans"           => "2 is period 2"
  "2.0 Loans"         => "2.0 is period 2"
}

test "text that only resembles a marker isn't one" {
  line =
    each("", "(", "()", "(a", "(a. x", "(b), (c)", "(b).", "i.e. x", "Inc. and", "(é) x", "(a)é")
  expect parse(line) is none
}

test "nor is a dotted number that's malformed or runs into other text" {
  expect parse(each("2..1 x", ".5 x", "2.1, 2.2", "2.1(a) of", "2.5% of")) is none
}

test "a heading is a word and a numeral" {
  expect described("ARTICLE IV—LOANS") == "ARTICLE IV is heading(article) 4"
  expect described("Article One: Loans") == "Article One: is heading(article) 1"
  expect described("Exhibit C") == "Exhibit C is heading(exhibit) 3 or 100"
  expect described("§3 Rent") == "§3 is heading(section) 3"
  expect described("Section 2.01. Loans") == "Section 2.01. is dotted 2.1"
  expect described("Schedule 2.1") == "Schedule 2.1 is heading(schedule) 2.1"
  expect parse(each("section 3 Rent", "Section", "Part of it", "Section 3(a)", "one. Next")) is none
}

test "the space after a marker may have been lost" {
  expect described("(a)the Buyer") == "(a) is brackets 1"
  expect described("2.1Rent") == "2.1 is dotted 2.1"
  expect described("2.“Rent”") == "2. is period 2"
  expect parse(each("(s)he shall", "2.1A Rent", "2.5m", "e.Mail")) is none
}
