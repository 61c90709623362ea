// Ordinary ways to write a label and its line, none of which may hide it or change its number.

import ./helpers { cited_lines }

test "a decimal heading may end with a colon, as a whole one may" {
  expect cited_lines("Article 1: Rent / Section 1.1: Amount / Section 1.2: Time")
    == "Article 1 | Article 1, Section 1.1 | Article 1, Section 1.2"
}

test "Article Twenty One isn't Article Twenty" {
  expect cited_lines("ARTICLE TWENTY / ARTICLE TWENTY ONE / ARTICLE TWENTY-TWO")
    == "ARTICLE TWENTY! | ARTICLE TWENTY ONE | ARTICLE TWENTY-TWO"
}
