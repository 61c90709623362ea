fn described(line: Str) -> Text {
  term = parse(line) else return "none"
  "{term.text} by {term.sign}"
}

test described {
  "“Debt” of any Person means:"      => "“Debt” by verb"
  "\"Liens\" shall mean:"            => "\"Liens\" by verb"
  "“rent”includes a fee"             => "“rent” by verb"
  "“Tax” has the same meaning"       => "“Tax” by verb"
  "“Tax”: any levy"                  => "“Tax” by punctuation"
  "“Tax” is, in the meantime, due"   => "“Tax” by punctuation"
  "“Ways and means” is a committee"  => "“Ways and means” by punctuation"
  "Term means five years."           => "Term by verb"
  "Notice Period has the meaning in" => "Notice Period by verb"
  "Tenant’s\u{a0}Set-Off\tmeans:"    => "Tenant’s\u{a0}Set-Off by verb"
  "This Lease means"                 => "This Lease by verb"
  "État means"                       => "État by verb"
  "Change of Control: either"        => "Change of Control by punctuation"
  "U.S. : the United States"         => "U.S. by punctuation"
}

test "a line has no term without the right quotes, capitals or verb" {
  for line in [
    "",
    "This means that it ends.",
    "That has the meaning",
    "It: a thing",
    "Business day means",
    "Rent includes a fee.",
    "Rent shall mean a fee.",
    "Rent has the meanest",
    "However, Rent means",
    "Subject to: these",
    "of Rent means",
    "“Rent means a fee.",
    "“ ” means a space.",
    "‘Rent’ means a fee.",
    "The “Rent” means a fee.",
  ] {
    expect parse(line) is none
  }
}

test "a term has up to 80 bytes in its quotes, or six capitalized words" {
  (open, close) = each(("\"", "\""), ("“", "”"))
  expect parse("{open}{"é".repeat(40)}{close} means") is not none
  expect parse("{open}{"é".repeat(40)}s{close} means") is none

  six = "Ab of Cd and Ef in Gh to Ij for Kl"
  expect described("{six} means") == "{six} by verb"
  expect parse("{six} Mn{each(" means", ":")}") is none
}

test "a line may seem to define a term that can't be cited" {
  line = each("Business day means a weekday.", "Tier 1 Capital means:")
  expect seems_to_define(line, :closed) and parse(line) is none
}
