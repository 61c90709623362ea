// Ordinary ways to write a label and its line, none of which may hide it or change its number.

import ./helpers { cited, cited_lines }

test "a decimal heading may end with a colon, as a whole one may" {
  expect cited_lines("Article 1: Rent / Section 1.1: Amount / Section 1.2: Time")
    == "Article 1 | Article 1, Section 1.1 | Article 1, Section 1.2"
}

test "Article Twenty One isn't Article Twenty" {
  expect cited_lines("ARTICLE TWENTY / ARTICLE TWENTY ONE / ARTICLE TWENTY-TWO")
    == "ARTICLE TWENTY! | ARTICLE TWENTY ONE | ARTICLE TWENTY-TWO"
}

test "a caption with a dot inside it doesn't hide the item that follows it" {
  expect cited_lines("1.1 U.S. Loans. (a) The Bank lends. / (b) It is repaid.")
    == "1.1 | 1.1(a) | 1.1(b)"
}

test "a clause may end with a blank to fill in" {
  expect cited_lines("1. Rent / 2. The term starts on the .... day of ........ 2027") == "1 | 2"
}

const words: List<Text> = ["Loans", "U.S.", "2.1", "i.e.", "Amazon.com", "$1.50", "........ 2027"]

test "the words of a caption don't change the outline" {
  caption = "{words[each(0..words.size - 1)]} {words[each(0..words.size - 1)]} Terms"
  expect cited_lines("1.1 {caption}. (a) It is due. / (b) It may rise.") == "1.1 | 1.1(a) | 1.1(b)"
}

test "a clause's last words don't change the outline, and nor does a list in their sentence" {
  last = words[each(0..words.size)]
  expect cited_lines("1. Rent / 2. Pay it in {last} / 3. Term") == "1 | 2 | 3"
  expect cited_lines("1. Pay it in the U.S. (i) by wire or (ii) by cheque.") == "1"
}

test "dots only lead to a page if its number is under 1000" (number: u16) {
  expect (cited_lines("1. Fees / (a) Setup ........ {number}") == "1") == (number < 1000)
}

test "a label is read though its tab was lost" {
  expect cited_lines("1.RENT / (a)“Rent” is the monthly sum. / 2.TERM") == "1 | 1(a) | 2"
  expect cited_lines(
    "Section 1 Accounts / Section 2 Logging in / Section 2.1Each user has a password. / Section 3 Fees"
  ) == "Section 1 | Section 2 | Section 2, Section 2.1 | Section 3"
}

test "an exhibit's number may be in quotes" {
  expect cited([
    "1.RENT",
    "1.1In this Lease:",
    "(a)“Rent” is the monthly sum; and",
    "(b)“Tax” is any tax on it.",
    "2.TERM",
    "The term is five years.",
    "EXHIBIT “A”",
    "1. Premises",
    `EXHIBIT "B"`,
    "1. Rules",
    "EXHIBIT C",
  ])
    == "1 | 1.1 | 1.1(a) | 1.1(b) | 2 | EXHIBIT “A” | EXHIBIT “A”, 1 | "
      + `EXHIBIT "B" | EXHIBIT "B", 1 | EXHIBIT C`
}
