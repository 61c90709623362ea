fn ending_with_label(text: Str, has_label: Bool) -> Ending {
  ending(text, has_label, titles.shape_of(text, text, has_label))
}

test ending_with_label {
  "", false                            => :closed
  "is due.", false                     => :closed
  "(the “Rent.”)", false               => :closed
  "as follows:", false                 => :closed
  "Definitions", true                  => :closed
  "Payment Schedule", true             => :closed
  "THE SCHEDULE", false                => :closed
  "------------------------------------------------------------", false => :closed
  "is due;", false                     => :semicolon(:no_word)
  "is due; and", false                 => :semicolon(:and_or)
  "is due; but", false                 => :semicolon(:other)
  "or", false                          => :semicolon(:other)
  "is due, or", false                  => :wrapped(:before_item)
  "apples, pears and", false           => :wrapped(:anywhere)
  "apples,", false                     => :wrapped(:anywhere)
  "the Tenant shall at its own cost keep the Premises clean", false => :wrapped(:anywhere)
  "within forty-five", false           => :number_word(45)
  "a hundred and ten", false           => :number_word(110)
  "fifteen hundred", false             => :number_word(1500)
  "one hundred and two hundred", false => :number_word(200)
  "as set out in", false               => :dangling
  "spare parts", true                  => :citable
  "Subject to Schedule", true          => :citing
  "the supply of parts", true          => :citing_several
  "(see\u{a0}sub-clause", false        => :citing
  "under 11 U.S.C.", false             => :citable
}
