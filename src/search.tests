import ./token

// A label that begins with ~ is doubtful, and one that begins with + is only likely.
fn parsed(label: Str) -> Marker {
  var marker = Marker {
    token: token.parse(label.trim_prefix("~").trim_prefix("+")) else panic("not a marker"),
  }

  if label.starts_with("~") { marker.standing = :doubtful }
  if label.starts_with("+") { marker.standing = :likely }
  marker
}

// Shows each label's depth, or - if it's passed over, with ! for a flaw and ? for a forced choice.
fn depths(labels: Str, lookahead: Size = 32, max_outlines: Size = 256) -> Text {
  var search = Search.new(lookahead, max_outlines), decisions = List<Decision>()
  for label in labels.words() { decisions.append(search.add(parsed(label))) }
  decisions.append(search.finish())
  decisions.map(described).join(" ")
}

fn described(decision: Decision) -> Text {
  forced = if decision.is_forced { "?" } else { "" }
  placement = decision.placement else return "-{forced}"
  "{placement.depth}{if placement.flaw is none { "" } else { "!" }}{forced}"
}

test "later labels settle whether (i) is a letter or a Roman numeral" {
  expect depths("(h) (i) (j)") == "0! 0 0"
  expect depths("(h) (i) (ii)") == "0! 1 1"
  expect depths("(h) (i) (i) (j)") == "0! 1 0 0"
  expect depths("(h) (i) (i) (ii) (j)") == "0! 0 1 1 0"
  expect depths("(h) (i) (A) (B) (ii)") == "0! 1 2 2 1"
}

test "later labels settle whether (v) follows (u) or (iv)" {
  expect depths("(t) (u) (i) (ii) (iii) (iv) (v) (w)") == "0! 0 1 1 1 1 0 0"
  expect depths("(t) (u) (i) (ii) (iii) (iv) (v) (v)") == "0! 0 1 1 1 1 1 0"
}

test "where no label settles it, a label continues the innermost list that it can" {
  expect depths("1. (h) (i) 2.") == "0 1! 1 0"
  expect depths("1. (t) (u) (i) (ii) (iii) (iv) (v) 2.") == "0 1! 1 2 2 2 2 2 0"
}

test "a gap is put where it explains the most" {
  expect depths("(g) (i) (j)") == "0! 0! 0"
  expect depths("(h) (i) (iii) (i)") == "0! 1 1! 0"
  expect depths("(h) (i) (ii) (j)") == "0! 1 1 0!"
}

test "a label is settled as soon as the outlines agree" {
  var search = Search.new(32, 256)
  expect search.add(parsed("(h)")).size == 1
  expect search.add(parsed("(i)")).size == 0
  expect search.add(parsed(each("(j)", "(ii)"))).size == 2
}

test "a label that's still in doubt at the end of the lookahead is forced" {
  expect depths("(h) (i) (A) (B) (j)", lookahead: 3) == "0! 0 1 1 0"
  expect depths("(h) (i) (A) (B) (j)", lookahead: 2) == "0! 0? 1 1 0"
  expect depths("(a) (b) (c) (d)", lookahead: 0) == "0 0 0 0"
}

test "a forced choice stands, even if it leads to a gap" {
  expect depths("(h) (i) (A) (B) (ii)", lookahead: 2) == "0! 0? 1 1 2!"
}

test "a label is forced when too many outlines are alive" {
  expect depths("(h) (i) (j)", max_outlines: 1) == "0! 0? 0"
}

test "a doubtful marker is a label only if it fits the numbering" {
  expect depths("(a) ~(b) (c)") == "0 0 0"
  expect depths("(a) ~(b)") == "0 0"
  expect depths("(a) ~(b) (b)") == "0 - 0"
  expect depths("(a) ~(d) ~(e) ~(f) (b)") == "0 - - - 0"
  expect depths("(a) ~(c) (d)") == "0 0! 0"
}

test "one doubtful marker doesn't make a list" {
  expect depths("1. ~(i) 2.") == "0 - 0"
  expect depths("1. ~(i) ~(ii) 2.") == "0 1 1 0"
}

test "a likely marker is passed over only if it would be a list of one that starts late" {
  expect depths("1. +J. 2.") == "0 - 0"
  expect depths("1. +B. +C. 2.") == "0 1! 1 0"
  expect depths("1. +A. +D. 2.") == "0 1 1! 0"
}

test "passing over a marker can be forced too" {
  expect depths("1. ~(i) (ii)", lookahead: 0) == "0 -? 1!"
}

const some_labels: List<Text> = [
  "1.", "(h)", "(i)", "(ii)", "(A)", "(B)", "~(a)", "~(b)", "+C.", "~2", "Annex A", "~Annex B",
]

test "no marker waits longer than the lookahead, and each is decided once" (picks: List<u8>) {
  lookahead = each(0, 1, 4)
  var search = Search.new(lookahead, 256), undecided = 0
  for pick in picks {
    undecided += 1 - search.add(parsed(some_labels[Int(pick) % some_labels.size])).size
    expect 0 <= undecided <= lookahead
  }

  expect search.finish().size == undecided
}

// With the lookahead, this is what bounds the time that one label can take.
test "no more outlines stay alive than the limit allows" (picks: List<u8>) {
  max_outlines = each(1, 2, 5)
  var search = Search.new(8, max_outlines)
  for pick in picks {
    _ = search.add(parsed(some_labels[Int(pick) % some_labels.size]))
    expect search.candidates.size <= max_outlines
  }
}
