// Compares the outliner with a model of unbroken numbering that tries every outline.

import ../outliner { Options, Outliner }
import ../src/piece { Piece }

type Style = number | letter | roman | capital
data Item { style: Style, position: Size }

fn labels_of(style: Style) -> List<Str> {
  written = match style {
    :number => "1. 2. 3. 4. 5. 6. 7. 8. 9."
    :letter => "(a) (b) (c) (d) (e) (f) (g) (h) (i) (j) (k) (l) (m) (n) (o) (p) (q) (r) (s) (t) (u) (v) (w) (x) (y)"
    :roman => "(i) (ii) (iii) (iv) (v) (vi) (vii) (viii) (ix) (x) (xi)"
    :capital => "(A) (B) (C)"
  }

  written.words().list()
}

fn label_of(item: Item) -> Text? { copy try labels_of(item.style).get(item.position) }

// Numbering is unbroken if each clause is the next of an open list, or the first of a new one.
fn unbroken_paths(path: [Item]) -> List<List<Item>> {
  var paths = List<List<Item>>()
  for depth, item in path {
    paths.push(path[..depth] + [Item { ..item, position: item.position + 1 }])
  }

  for style in Style.all {
    if not path.any(item => item.style == style) {
      paths.push(path + [Item { style, position: 0 }])
    }
  }

  paths
}

// Returns every path that unbroken numbering could be at after these labels.
fn unbroken_ends(path: [Item], labels: [Text]) -> Set<List<Item>> {
  var ends = Set.of([copy path])
  for label in labels {
    nexts = ends.keys().flat_map(end => unbroken_paths(end))
    ends = Set.of(nexts.filter(next => label_of(next[next.size - 1]) == label))
  }

  ends
}

fn path_of(piece: Piece) -> List<Item> {
  piece.path.map(label => {
    style: Style = match label.numbering {
      :digits => :number
      :lower_letters => :letter
      :lower_roman => :roman
      else => :capital
    }

    Item { style, position: label.numbers[0] - 1 }
  })
}

fn outline(labels: [Text], lookahead: Size) -> List<Piece> {
  var outliner = Outliner.new(Options { lookahead })
  outliner.push(labels.map(label => "{label} Text.\n").join("")) + outliner.finish()
}

fn expect_agreement(labels: [Text], lookahead: Size) {
  pieces = outline(labels, lookahead)
  unlimited = outline(labels, labels.size)
  expect pieces.size == labels.size and not unlimited.any(piece => piece.is_uncertain)

  var before = List<Item>()
  for at, piece in pieces {
    path = path_of(piece)
    expect piece.path[piece.path.size - 1].text == labels[at]

    // There's a warning exactly where the numbering breaks.
    expect piece.warnings.is_empty() == unbroken_paths(before).has(path)

    // If the numbering could stay unbroken through the lookahead, this choice lets it.
    window = labels[at..].first_items(lookahead + 1)
    possible = unbroken_ends(before, window)
    still_possible = unbroken_ends(path, window[1..])
    if not possible.is_empty() {
      expect piece.warnings.is_empty() and not still_possible.is_empty()
    }

    // If the choice gave up an outline that a label beyond the lookahead could have needed, it's
    // marked, however many were marked before it.
    if window.size > lookahead and not still_possible.has_all(possible) {
      expect piece.is_uncertain
    }

    // The limit changes nothing until it has marked a piece.
    if not pieces[..at + 1].any(earlier => earlier.is_uncertain) { expect piece == unlimited[at] }
    before = path
  }
}

const around_i: List<Text> = ["(h)", "(i)", "(ii)", "(iii)", "(j)", "(A)"]

test "every run of four labels around (i) agrees with the model" {
  set_time_limit(120s)
  for code in 0..around_i.size.pow(4) {
    run = List.filled_by(4, place => copy around_i[code / around_i.size.pow(place) % around_i.size])
    for lookahead in 0..3 { expect_agreement(["1.", "(g)"] + run, lookahead) }
  }
}

// The long runs reach (i) and (v) as letters.
type Step = go_on(u8) | run_of_three | run_of_seven | skip | repeat
type Steps = List<Step> where it.size <= 20

// Writes an unbroken outline that starts at 1., apart from the mistakes among its steps.
fn written(steps: [Step]) -> List<Text> {
  var path: List<Item> = [Item { style: :number, position: 0 }], labels: List<Text> = ["1."]
  for step in steps {
    if step is :go_on(choice) {
      paths = unbroken_paths(path)
      path = copy paths[Int(choice) % paths.size]
    }

    strides: List<Size> = match step {
      :go_on(_) | :repeat => [0]
      :run_of_three => List.filled(3, 1)
      :run_of_seven => List.filled(7, 1)
      :skip => [2]
    }

    for stride in strides {
      path[path.size - 1].position += stride
      if label_of(path[path.size - 1]) is some(label) { labels.push(label) }
    }
  }

  labels
}

test "generated contracts agree with the model" (steps: Steps, lookahead: u8) {
  expect_agreement(written(steps), Int(lookahead) % 8)
}

test "each of several forced choices is marked" {
  section: List<Text> = ["(g)", "(h)", "(i)", "(A)", "(B)", "(j)"]
  labels = ["1."] + section + ["2."] + section + ["3."] + section
  expect_agreement(labels, each(0, 1, 2))
  expect outline(labels, 2).count(piece => piece.is_uncertain) == 9
}
