import ./tests/helpers { cited, cited_labels, contract, outline, shown, warned }

test "each piece has its text, its place and its full path" {
  pieces = outline(["Lease\n\n1. Rent\r\nIt is due.\r\n  (a) Monthly.\n(i) In €.\n2. Term"])
  expect pieces.map(piece => piece.text)
    == ["Lease\n\n", "1. Rent\r\nIt is due.\r\n", "  (a) Monthly.\n", "(i) In €.\n", "2. Term"]
  expect pieces.map(piece => piece.line) == [1, 3, 5, 6, 7]
  expect pieces.map(piece => piece.offset) == [0, 7, 28, 43, 55]
  expect pieces.map(shown) == ["-", "1", "1(a)", "1(a)(i)", "2"]
  expect pieces[3].path.map(label => "{label.text} {label.numbering} {label.numbers[0]}")
    == ["1. digits 1", "(a) lower_letters 1", "(i) lower_roman 1"]
}

fn cited_text(text: Str) -> Text { cited([text]) }

test cited_text {
  ""                => ""
  "\n"              => "-"
  "No labels here." => "-"
  "1."              => "1"
  "\u{feff}1. Rent" => "1"
}

test "a clause comes out once the label after it is settled" {
  var outliner = Outliner.new(Options {})
  expect outliner.push("(g) Text.\n(h) Text.\n").map(shown) == ["(g)!"]
  expect outliner.push("(i) Text.\n").is_empty()
  expect outliner.push("(ii) Text.\n").map(shown) == ["(h)", "(h)(i)"]
  expect outliner.finish().map(shown) == ["(h)(ii)"]
}

test "skipped and repeated numbers are warned about, and kept" {
  lines = contract("1. 3. 3. (b) (c) (a) 4.")
  expect cited(lines) == "1 | 3! | 3! | 3(b)! | 3(c) | 3(a)! | 4"
  expect warned(lines) == [
    "line 2: 3. skips a number after 1.",
    "line 3: 3. is repeated",
    "line 4: (b) starts a list, so an earlier number is missing",
    "line 6: (a) goes back from (c)",
  ]
}

test "a forced choice makes the clause and its subclauses uncertain" {
  lines = contract("(h) (i) (A) (B) (j)")
  expect cited(lines, Options { lookahead: 3 }) == "(h)! | (i) | (i)(A) | (i)(B) | (j)"
  expect cited(lines, Options { lookahead: 2 }) == "(h)! | (i)? | (i)(A)? | (i)(B)? | (j)"
}

test "decimal labels nest by their own numbers" {
  expect cited_labels("1. 1.1 (a) 1.1.1 1.1.2 1.2 (a) 2. 2.1")
    == "1 | 1.1 | 1.1(a) | 1.1.1 | 1.1.2 | 1.2 | 1.2(a) | 2 | 2.1"
  expect outline(contract("1. 1.1 1.1.1 1.2")).map(piece => piece.path.size) == [1, 2, 3, 2]
  expect cited_labels("1.0 1.1 2.0 2.1") == "1.0 | 1.1 | 2.0 | 2.1"
  expect cited_labels("1. 1.0.1 1.1") == "1 | 1.0.1 | 1.1"
}

test "decimal labels need no parents, if none of them has one" {
  expect cited_labels("1.1 1.2 2.1 3. 3.1") == "1.1 | 1.2 | 2.1 | 3 | 3.1"
  expect cited_labels("1.1 1. 2. 1.2") == "1.1 | 1.1, 1 | 1.1, 2 | 1.2"
}

test "a break in decimal numbering is warned about once" {
  expect cited_labels("1. 1.1 1.3 1.4") == "1 | 1.1 | 1.3! | 1.4"
  expect cited_labels("1. 1.2 1.3") == "1 | 1.2! | 1.3"
  expect cited_labels("1.1 2.2 2.3") == "1.1 | 2.2! | 2.3"
  expect cited_labels("2.1 2.2") == "2.1! | 2.2"
  expect warned(contract("1. 1.1 1.1.1 1.1")) == ["line 4: 1.1 is repeated"]
  expect warned(contract("1.1 1.2 1.1")) == ["line 3: 1.1 goes back from 1.2"]
}

test "2.1 isn't put under 1. when 2. is missing" {
  lines = contract("1. 1.1 2.1 3.")
  expect outline(lines).map(piece => piece.path.size) == [1, 2, 1, 1]
  expect warned(lines) == ["line 3: 2.1 skips a number after 1.1"]
}

test "a heading closes the lists that it can't be inside" {
  expect cited_labels("Article_I (a) Section_1 (a) Article_II Schedule_1 Part_A 1. Exhibit_A")
    == "Article I | Article I(a) | Article I, Section 1 | Article I, Section 1(a) | Article II | "
      + "Schedule 1 | Schedule 1, Part A | Schedule 1, Part A, 1 | Exhibit A"
}

test "an article's sections may take its number, or start again" {
  expect cited_labels("Article_I Section_1.01 Article_II Section_2.01")
    == "Article I | Article I, Section 1.01 | Article II | Article II, Section 2.01"
  expect cited_labels("I. 1.1 II. (a) 2.1 III. 1.1")
    == "I | I, 1.1 | II | II(a) | II, 2.1 | III | III, 1.1"
}

test "a missing article is warned about, but a schedule's clauses needn't have its number" {
  expect warned(contract("Article_I 1.1 2.1")) == ["line 3: 2.1 skips a number after 1.1"]
  expect warned(contract("Article_I Article_III"))
    == ["line 2: Article III skips a number after Article I"]
  expect warned(contract("Schedule_1 1.1 2.1")).is_empty()
}

test "schedules that are named after clauses aren't a sequence" {
  expect cited_labels("1. Schedule_2.4 1. Schedule_7.2")
    == "1 | Schedule 2.4 | Schedule 2.4, 1 | Schedule 7.2"
  expect warned(contract("Schedule_2.4 Schedule_2.4")) == ["line 2: Schedule 2.4 is repeated"]
}

test "a heading that comes again is warned about, whatever came in between" {
  expect warned(contract("Schedule_1 Exhibit_A Schedule_1")) == ["line 3: Schedule 1 is repeated"]
  expect warned(contract("Annex_A Annex_B Appendix_1 1. ANNEX_A"))
    == ["line 5: ANNEX A goes back from Annex B"]
  expect warned(contract("Schedule_2.4 Schedule_7.2 Schedule_2.4"))
    == ["line 3: Schedule 2.4 is repeated"]
  expect warned(contract("Schedule_1 Part_A Exhibit_A Part_A Schedule_2.4 Schedule_1.2")).is_empty()
}

test "numbering may carry on under the next heading" {
  expect cited_labels("Part_A 1. 2. (a) Part_B 3.")
    == "Part A | Part A, 1 | Part A, 2 | Part A, 2(a) | Part B | Part B, 3"
  expect warned(contract("Part_1 Chapter_1 Article_1 Part_2 Chapter_1 Article_2")).is_empty()
  expect warned(contract("Part_A 1.1 Part_B 1.2 Part_C 2.1")).is_empty()
}

test "numbering doesn't carry on under a heading with a gap, with letters, or with another article's number" {
  labels = each("Part_A 1. Part_B 3.", "Part_A (a) Part_B (b)", "Article_I 1.1 Article_II 1.2")
  expect outline(contract(labels)).map(piece => piece.warnings.size) == [0, 0, 0, 1]
}

test "a new part doesn't hide a missing clause or article" {
  expect warned(contract("Part_A 1. 2. 2.1 Part_B 3.1"))
    == ["line 6: 3.1 starts a list, so an earlier number is missing"]
  expect cited_labels("Part_A 1.1 1.1.1 Part_B 1.2.1").ends_with("1.2.1!")
  expect cited_labels("Part_A Article_I Article_II 2.1 Part_B 3.1").ends_with("3.1!")
  expect warned(contract("Part_A 1. 1.1 Part_B 1.2 Part_C 1.3")).is_empty()
}

test "(aa) follows (z), and anywhere else it starts a list" {
  expect cited_labels("(z) (aa) (bb)") == "(z)! | (aa) | (bb)"
  expect cited_labels("(a) (i) (aa) (bb) (ii)")
    == "(a) | (a)(i) | (a)(i)(aa) | (a)(i)(bb) | (a)(ii)"
  expect cited_labels("(z) (hh) (i) (ii) (ii) (jj)")
    == "(z)! | (hh)! | (hh)(i) | (hh)(ii) | (ii) | (jj)"
}

test "a reference that starts a line stays in its clause, even if its number is the next one" {
  text = "1. Rent\n1.1 It is due as set out in clause\n1.2. It may rise.\n2. Term\n"
  expect cited([text]) == "1 | 1.1 | 2"
  expect warned([text]).is_empty()
}

test "where the words don't tell, the numbering does, and the reviewer is told" {
  text = "(a) Rent is due, subject to\n(b), and to (c) and\n(b) in any case.\n(b) Tax is due.\n"
  expect outline([text]).map(piece => piece.line) == [1, 4]
  expect warned([text]) == ["line 3: (b) could be a label, but was read as text"]
}

test "a gap in a list without punctuation is still a gap" {
  expect warned(["(a) apples,\n(b) pears and\n(d) plums\n"])
    == ["line 3: (d) skips a number after (b)"]
}

test "a piece is uncertain if the limit forced a line to stay in it" {
  text = "1. The Tenant shall not sell or\n(i) lease.\n2. Term\n"
  expect cited([text]) == "1! | 2"
  expect cited([text], Options { lookahead: 0 }) == "1?! | 2"
}

test "a colon makes (i) a sublist, unless the numbering says otherwise" {
  text = "(h) These costs:\n\n(i) rent.\n"
  expect cited([text]) == "(h)! | (h)(i)"
  expect cited([text + "(j) Tax.\n"]) == "(h)! | (i) | (j)"
}

test "after a colon, a style can be used again further down" {
  text = "(a) A.\n(i) These:\n(a) B.\n(b) C.\n(ii) D.\n(b) E.\n"
  expect cited([text]) == "(a) | (a)(i) | (a)(i)(a) | (a)(i)(b) | (a)(ii) | (b)"
  expect warned([text]).is_empty()
  expect warned(["(a) These:\n(a) B.\n"]) == ["line 2: (a) is repeated"]
}

test "the list of a new definition isn't put under the one before" {
  text = "“Rent” means:\n(a) A.\n(b) B.\n(i) C.\n“Tax” means:\n(a) D.\n"
  expect cited([text]) == "“Rent” | “Rent”(a) | “Rent”(b) | “Rent”(b)(i) | “Tax” | “Tax”(a)"
  expect warned([text]).is_empty()

  off = Options { cites_definitions: false }
  expect cited([text], off) == "- | (a) | (b) | (b)(i) | (a)!"
  expect warned([text], off) == ["line 6: (a) goes back from (b)"]
}

test "the terms aren't put under the parties or the recitals" {
  english = "(1) Ann.\n(2) Bo.\nBACKGROUND\n(A) A lease.\nAgreed terms\n1. Rent\n"
  expect cited([english], Options { lookahead: 0 }) == "(1) | (2) | (A) | 1"

  american = "Exhibit 10.1\nA. A lease.\nNOW, THEREFORE, they agree:\n1. Rent\n"
  expect cited([american]) == "Exhibit 10.1 | Exhibit 10.1, A | Exhibit 10.1, 1"
}

test "without a divider, later labels settle whether 1. is under a recital" {
  expect cited_labels("(A) (B) 1. 2.") == "(A) | (B) | 1 | 2"
  expect cited_labels("(A) 1. 2. (B)") == "(A) | (A), 1 | (A), 2 | (B)"
}

test "a divider means nothing among the terms" {
  expect cited(["1. Scope\nBackground\n(a) A lease.\n2. Rent\n"]) == "1 | 1(a) | 2"
}

test "a bare number is a label if it fits, and its subclause settles that at once" {
  text = "1 Rent\n1.1 It is due.\n2 Term\n2.1 A year.\n"
  expect cited([text], Options { lookahead: 1 }) == "1 | 1.1 | 2 | 2.1"
  expect cited(["1 Rent\nIt is due.\n2 Term\n"]) == "1 | 2"
}

test "dates, amounts, page numbers and addresses aren't clauses" {
  line = each("2 May 2027", "2 days later", "2")
  expect cited(["1. Notices\n{line}\n"]) == "1"
  expect cited(["1. Notices\n10 Downing Street\n"]) == "1!"
}

test "a list may start on its parent's line" {
  pieces = outline(["1.1 Loans. (a) (i) A.\n(ii) B.\n(b) C.\n"])
  expect pieces.map(shown) == ["1.1", "1.1(a)", "1.1(a)(i)", "1.1(a)(ii)", "1.1(b)"]
  expect pieces.map(piece => piece.text)
    == ["1.1 Loans. ", "(a) ", "(i) A.\n", "(ii) B.\n", "(b) C.\n"]
  expect pieces.map(piece => piece.line) == [1, 1, 1, 2, 3]
}

test "a marker inside a line is text, unless it starts a list after a label or a caption" {
  expect cited([each("1. Pay (a) rent.", "1. Rent. (b) Tax.", "1. Rent. (a) above applies.")])
    == "1"
}

test "(b)(i) starts two clauses, unless it's a reference" {
  expect cited(["(a) A.\n(b)(i) B.\n(ii) C.\n"]) == "(a) | (b) | (b)(i) | (b)(ii)"
  expect cited(["(a) A.\n{each("(b)(ii) applies.", "(b)(i) above applies.")}"]) == "(a)"
}

test "a table of contents ends where its first entry comes again, or at a sentence" {
  entries = "Table of Contents\nArticle I Rent 1\nArticle II Term 4\nExhibit A Plan\n"
  expect cited([entries + "ARTICLE I Rent\n"]) == "- | ARTICLE I"
  expect cited([entries + "This lease is made on 1 May 2027 between these parties:\n(1) Ann\n"])
    == "- | (1)"
}

test "a line that leads to a page number is an entry, even without a title" {
  expect cited(["1. Rent ....... 2\n2. Term.......14\n1. Rent\n"]) == "- | 1"
}

test "a page header doesn't start the contents again" {
  expect cited(["Contents\n1. Rent\n1. Rent\nContents\n2. Term\n"]) == "- | 1 | 2"
}

test "a title that ends with a preposition doesn't hide the next heading" {
  expect cited(["Section 1. What This Applies To\nSection 2. Rent\n"]) == "Section 1 | Section 2"
  expect cited(["Section 1. Rent is as set out in\nSection 2. It may rise.\n"]) == "Section 1"
}

test "a list after a colon may start at (x)" {
  text = "(a) The lesser of:\n(x) A; or\n(y) B.\n(b) C.\n"
  expect cited([text]) == "(a) | (a)(x) | (a)(y) | (b)"
  expect cited(["(w) These:\n(x) A.\n(y) B.\n"]) == "(w)! | (x) | (y)"
  expect cited(["(ix) These:\n(x) A.\n(xi) B.\n"]).ends_with("(ix)! | (x) | (xi)")
}
