fn described(numeral: Str) -> Text {
  values(numeral).map(value => "{value.numbering.name} {value.number}").join(", ")
}

test described {
  "07"         => "digits 7"
  "b"          => "lower_letters 2"
  "bb"         => "lower_letters 28, doubled_letters 2"
  "Z"          => "upper_letters 26"
  "i"          => "lower_letters 9, lower_roman 1"
  "II"         => "upper_letters 35, upper_roman 2"
  "Twelve"     => "words 12"
  "xiv"        => "lower_roman 14"
  ""           => ""
  "Iv"         => ""
  "ab"         => ""
  "civil"      => ""
  "2a"         => ""
  "+2"         => ""
  "1234567890" => ""
}

const roman_symbols: List<(Int, Text)> = [
  (1000, "m"),
  (900, "cm"),
  (500, "d"),
  (400, "cd"),
  (100, "c"),
  (90, "xc"),
  (50, "l"),
  (40, "xl"),
  (10, "x"),
  (9, "ix"),
  (5, "v"),
  (4, "iv"),
  (1, "i"),
]

test "every Roman numeral is read as its number" {
  for number in 1..4000 {
    var written = "", left = number
    for (worth, symbol) in roman_symbols {
      written.add(symbol.repeat(left / worth))
      left %= worth
    }

    expect from_roman(written) == number
  }
}
