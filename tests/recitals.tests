// Where a list of parties or recitals that's lettered A., B. ends.

import ./helpers { cited_lines }

test "the contract isn't cited under the last recital" {
  expect cited_lines(
    "RECITALS / A. The Seller owns the goods. / B. The Buyer wants: / 1. the goods; and / "
      + "2. the van. / C. The Seller agrees to sell. / "
      + each("The parties agree as follows:", "TERMS OF AGREEMENT")
      + " / 1. Sale / A. The goods are sold. / B. So is the van. / 2. Price / "
      + "2.1 The price is five pounds."
  ) == "- | A | B | B, 1 | B, 2 | C | 1 | 1, A | 1, B | 2 | 2.1"
}

test "with no line to introduce them, lettered headings hold their clauses" {
  expect cited_lines("A. GENERAL / 1. Rent / B. SPECIAL / 1. Fees") == "A | A, 1 | B | B, 1"
}
