// Ordinary ways to write a label and its line, none of which may hide it or change its number.

import ./helpers { cited_lines }

test "a decimal heading may end with a colon, as a whole one may" {
  expect cited_lines("Article 1: Rent / Section 1.1: Amount / Section 1.2: Time")
    == "Article 1 | Article 1, Section 1.1 | Article 1, Section 1.2"
}

test "Article Twenty One isn't Article Twenty" {
  expect cited_lines("ARTICLE TWENTY / ARTICLE TWENTY ONE / ARTICLE TWENTY-TWO")
    == "ARTICLE TWENTY! | ARTICLE TWENTY ONE | ARTICLE TWENTY-TWO"
}

test "a caption with a dot inside it doesn't hide the item that follows it" {
  expect cited_lines("1.1 U.S. Loans. (a) The Bank lends. / (b) It is repaid.")
    == "1.1 | 1.1(a) | 1.1(b)"
}

test "a clause may end with a blank to fill in" {
  expect cited_lines("1. Rent / 2. The term starts on the .... day of ........ 2027") == "1 | 2"
}
