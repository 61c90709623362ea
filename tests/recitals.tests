// Where a list of parties or recitals that's lettered A., B. ends.

import ./helpers { cited_lines }

test "the contract isn't cited under the last recital" {
  expect cited_lines(
    "RECITALS / A. The Seller owns the goods. / B. The Buyer wants: / 1. the goods; and / "
      + "2. the van. / C. The Seller agrees to sell. / "
      + each("The parties agree as follows:", "TERMS OF AGREEMENT")
      + " / 1. Sale / A. The goods are sold. / B. So is the van. / 2. Price / "
      + "2.1 The price is five pounds."
  ) == "- | A | B | B, 1 | B, 2 | C | 1 | 1, A | 1, B | 2 | 2.1"
}

test "lettered headings hold their clauses if no line introduces them as recitals" {
  expect cited_lines("A. GENERAL / 1. Rent / B. SPECIAL / 1. Fees") == "A | A, 1 | B | B, 1"
}

// Shows the outline with each <A> written as A., and then as (A).
fn in_both_styles(text: Str, lookahead: Size) -> (Text, Text) {
  lettered = cited_lines(text.replace("<", "").replace(">", "."), lookahead)
  var bracketed = cited_lines(text.replace("<", "(").replace(">", ")"), lookahead)
  for letter in ["A", "B", "C"] {
    bracketed = bracketed.replace(" ({letter})", " {letter}").replace("({letter})", ", {letter}")
  }

  (lettered, bracketed)
}

const introductions: List<Text> = [
  "RECITALS",
  "Background: / / 7 /",
  "WHEREAS:",
  "WITNESSETH",
  "The Parties",
  "BETWEEN:",
  "This deed is made between",
  "Recitals / It is made in view of these facts.",
  "Recitals / They met at / 10 High Street",
  "(1) Ann / (2) Bo / BACKGROUND",
  "Exhibit 10.1 / AGREEMENT / RECITALS",
]

const recitals: List<Text> = [
  "It is so.",
  "It wants: / 1. the goods; and / 2. the van.",
  "It has: / (a) a shop; and / (b) a van.",
  "It is so. / Goods means the stock.",
]

const clauses: List<Text> = [
  "1. Sale / 1.1 It is sold. / 2. Price",
  "1 Sale / It is sold. / 2 Price",
  "1.1 Sale / 1.2 Price",
  "Article I / 1. Sale",
]

type Picks = List<u8> where 1 <= it.size <= 3

test "after an introduction, A. and B. end wherever (A) and (B) do" (picks: Picks, choice: u8) {
  var list = ""
  for at, pick in picks {
    list.add(" / <{Char(u8('A') + u8(at))}> {recitals[Int(pick) % recitals.size]}")
  }

  for introduction in introductions {
    for link in ["", "They agree as follows:", "TERMS OF AGREEMENT", "NOW, THEREFORE"] {
      text = "{introduction}{list} / {link} / {clauses[Int(choice) % clauses.size]}"
      (lettered, bracketed) = in_both_styles(text, 32)
      expect lettered == bracketed

      // They may differ after a forced choice, since only B. can be an initial, and only (B) can
      // start a list inside a definition.
      hurried = in_both_styles(text, 0)
      expect hurried.0.starts_with(hurried.1.cut('?').0)
      expect hurried.0.has('?') or hurried.0 == lettered
    }
  }
}

test "a lettered heading that's no party or recital holds its clauses" {
  before = each(
    "AGREED TERMS",
    "AGREEMENT",
    "IT IS AGREED:",
    "WHEREAS it is so; / NOW, THEREFORE, they agree:",
    "RECITALS / (A) It is so. / Operative provisions",
    "RECITALS / A. It is so. / B. So is that. / Schedule 1",
    "RECITALS / It is so. / I. SALE",
    "This deed is made between / Ann and Bo.",
    "It is as set out in the / Recitals:",
  )

  pieces = cited_lines("{before} / A. GENERAL / 1. Rent / 2. Term")
  expect pieces.contains("A, 1 | ") and pieces.ends_with("A, 2")
}

test "with no line such as AGREED TERMS, clause 1 is in doubt while another recital could come" {
  opening = "RECITALS / A. The Seller owns the goods. / B. The Buyer wants them."
  terms = "1. Sale / 1.1 The goods are sold. / 2. Price / 3. Law"
  undivided = "{opening} / The parties agree as follows: / {terms}"
  expect cited_lines(undivided) == "- | A | B | 1 | 1.1 | 2 | 3"
  expect cited_lines(undivided, 2) == "- | A | B | 1? | 1.1? | 2 | 3"
  expect cited_lines("{opening} / AGREED TERMS / {terms}", 2) == "- | A | B | 1 | 1.1 | 2 | 3"
}

test "a sentence's last word isn't a divider" {
  expect cited_lines("(1) Ann, who signs this / agreement: / (a) for herself.") == "(1) | (1)(a)"
}
