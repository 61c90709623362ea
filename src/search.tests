import ./marker as markers

fn parsed(label: Str) -> Marker { markers.parse(label) else panic("not a marker") }

// Shows each label's depth, with ! if it has a flaw and ? if a limit forced it.
fn depths(labels: Str, lookahead: Size = 32, max_outlines: Size = 256) -> Text {
  var search = Search.new(lookahead, max_outlines), decisions = List<Decision>()
  for label in labels.words() { decisions.append(search.add(parsed(label))) }
  decisions.append(search.finish())
  decisions.map(described).join(" ")
}

fn described(decision: Decision) -> Text {
  flaw = if decision.placement.flaw is none { "" } else { "!" }
  "{decision.placement.depth}{flaw}{if decision.is_forced { "?" } else { "" }}"
}

test "later labels settle whether (i) is a letter or a Roman numeral" {
  expect depths("(h) (i) (j)") == "0! 0 0"
  expect depths("(h) (i) (ii)") == "0! 1 1"
  expect depths("(h) (i) (i) (j)") == "0! 1 0 0"
  expect depths("(h) (i) (i) (ii) (j)") == "0! 0 1 1 0"
  expect depths("(h) (i) (A) (B) (ii)") == "0! 1 2 2 1"
}

test "and whether (v) follows (u) or (iv)" {
  expect depths("(t) (u) (i) (ii) (iii) (iv) (v) (w)") == "0! 0 1 1 1 1 0 0"
  expect depths("(t) (u) (i) (ii) (iii) (iv) (v) (v)") == "0! 0 1 1 1 1 1 0"
}

test "where no label settles it, a label continues the innermost list that it can" {
  expect depths("1. (h) (i) 2.") == "0 1! 1 0"
  expect depths("1. (t) (u) (i) (ii) (iii) (iv) (v) 2.") == "0 1! 1 2 2 2 2 2 0"
}

test "a gap is put where it explains the most" {
  expect depths("(g) (i) (j)") == "0! 0! 0"
  expect depths("(h) (i) (iii) (i)") == "0! 1 1! 0"
  expect depths("(h) (i) (ii) (j)") == "0! 1 1 0!"
}

test "a label is settled as soon as the outlines agree" {
  var search = Search.new(32, 256)
  expect search.add(parsed("(h)")).size == 1
  expect search.add(parsed("(i)")).size == 0
  expect search.add(parsed(each("(j)", "(ii)"))).size == 2
}

test "a label that's still in doubt at the end of the lookahead is forced" {
  expect depths("(h) (i) (A) (B) (j)", lookahead: 3) == "0! 0 1 1 0"
  expect depths("(h) (i) (A) (B) (j)", lookahead: 2) == "0! 0? 1 1 0"
  expect depths("(a) (b) (c) (d)", lookahead: 0) == "0 0 0 0"
}

test "a forced choice stands, even if it leads to a gap" {
  expect depths("(h) (i) (A) (B) (ii)", lookahead: 2) == "0! 0? 1 1 2!"
}

test "a label is forced when too many outlines are alive" {
  expect depths("(h) (i) (j)", max_outlines: 1) == "0! 0? 0"
}
