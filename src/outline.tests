import ./token

fn parsed(label: Str) -> Marker {
  Marker { token: token.parse(label) else panic("not a marker") }
}

// Puts each of the earlier labels where it fits best, and describes where the last one could go.
fn places(labels: [Str]) -> Text {
  var outline = Outline {}
  for label in labels[..labels.size - 1] {
    nearest = outline.placements(parsed(label)).min_by(placement => placement.distance)
    outline.place(nearest else panic("every label has a place"))
  }

  outline.placements(parsed(labels[labels.size - 1])).map(described).join(", ")
}

fn described(placement: Placement) -> Text {
  flaw = if placement.flaw is some(found) { " {found.kind}" } else { "" }
  "{placement.reading.number} at depth {placement.depth}{flaw}"
}

test "a label continues the open list of its style, or else starts one" {
  expect places(["1."]) == "1 at depth 0"
  expect places(["0."]) == "0 at depth 0"
  expect places(["1.", "(a)"]) == "1 at depth 1"
  expect places(["1.", "(a)", "a)"]) == "1 at depth 2"
  expect places(["1.", "(a)", "2."]) == "2 at depth 0"
}

test "(i) after (h) has two places, and both are unbroken" {
  expect places(["(h)", "(i)"]) == "1 at depth 1, 9 at depth 0"
}

test "a number that isn't the next one is a flaw" {
  expect places(["1.", "3."]) == "3 at depth 0 skipped"
  expect places(["1.", "1."]) == "1 at depth 0 repeated"
  expect places(["1.", "2.", "1."]) == "1 at depth 0 went_back"
  expect places(["1.", "(b)"]) == "2 at depth 1 skipped"
}
