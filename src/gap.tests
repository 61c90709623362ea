test is_break {
  ""                   => true
  "12"                 => true
  "- 12 -"             => true
  "–12–"               => true
  "Page\u{a0}12"       => true
  "page 12 of 40"      => true
  "---"                => false
  "1.2"                => false
  "Section 12"         => false
  "Page 12 of Annex 2" => false
}
