test ending {
  "", false                            => :closed
  "is due.", false                     => :closed
  "(the “Rent.”)", false               => :closed
  "as follows:", false                 => :closed
  "Definitions", true                  => :closed
  "Payment Schedule", true             => :closed
  "THE SCHEDULE", false                => :closed
  "------------------------------------------------------------", false => :closed
  "is due;", false                     => :semicolon
  "is due; and", false                 => :semicolon
  "or", false                          => :semicolon
  "apples, pears and", false           => :wrapped
  "apples,", false                     => :wrapped
  "the Tenant shall at its own cost keep the Premises clean", false => :wrapped
  "within forty-five", false           => :number_word(45)
  "a hundred and ten", false           => :number_word(110)
  "fifteen hundred", false             => :number_word(1500)
  "one hundred and two hundred", false => :number_word(200)
  "as set out in", false               => :dangling
  "spare parts", true                  => :citable
  "Subject to Schedule", true          => :citing
  "the supply of parts", true          => :citing_several
  "(see\u{a0}sub-clause", false        => :citing
  "under 11 U.S.C.", false             => :citable
}
