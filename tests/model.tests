// Compares the outliner with a model of unbroken numbering that tries every outline.

import ../outliner { Options, Outliner }
import ../src/piece { Label, Piece }
import ./numbering { Item, State, Style, label_of, unbroken_ends, unbroken_paths }

fn item_of(label: Label) -> Item {
  style: Style = Style.from_name(label.text.cut(' ').0.lower_ascii()) else match label.numbering {
    :digits => if label.numbers.size == 1 { :number } else { :dotted }
    :lower_letters => :letter
    :lower_roman => :roman
    else => :capital
  }

  Item { style, numbers: label.numbers }
}

fn outline(labels: [Text], lookahead: Size) -> List<Piece> {
  var outliner = Outliner.new(Options { lookahead })
  outliner.push(labels.map(label => "{label} Text.\n").join("")) + outliner.finish()
}

fn expect_agreement(labels: [Text], lookahead: Size) {
  pieces = outline(labels, lookahead)
  unlimited = outline(labels, labels.size)
  expect pieces.size == labels.size and not unlimited.any(piece => piece.is_uncertain)

  var before = State {}
  for at, piece in pieces {
    path = piece.path.map(item_of)
    after = before.after(path)
    expect piece.path[piece.path.size - 1].text == labels[at]

    // There's a warning exactly where the numbering breaks.
    expect piece.warnings.is_empty() == unbroken_paths(before).has(path)

    // If the numbering could stay unbroken through the lookahead, this choice lets it.
    window = labels[at..].first_items(lookahead + 1)
    possible = unbroken_ends(before, window)
    still_possible = unbroken_ends(after, window[1..])
    if not possible.is_empty() {
      expect piece.warnings.is_empty() and not still_possible.is_empty()
    }

    // If the choice gave up an outline that a label beyond the lookahead could have needed, it's
    // marked, however many were marked before it.
    if window.size > lookahead and not still_possible.has_all(possible) {
      expect piece.is_uncertain
    }

    // The limit changes nothing until it has marked a piece.
    if not pieces[..at + 1].any(earlier => earlier.is_uncertain) { expect piece == unlimited[at] }
    before = after
  }
}

// A _ stands for a space inside a label.
fn labels_in(text: Str) -> List<Text> { text.words().map(label => label.replace("_", " ")) }

// Tries each run of four of the labels, after an opening.
fn expect_runs_agree(opening: Str, labels: Str, lookaheads: [Size]) {
  pool = labels_in(labels)
  for code in 0..pool.size.pow(4) {
    run = List.filled_by(4, place => copy pool[code / pool.size.pow(place) % pool.size])
    for lookahead in lookaheads { expect_agreement(labels_in(opening) + run, lookahead) }
  }
}

test "every run of four labels around (i) agrees with the model" {
  set_time_limit(120s)
  expect_runs_agree("1. (g)", "(h) (i) (ii) (iii) (j) (A)", [0, 1, 2])
}

test "so does every run of four decimal labels" {
  set_time_limit(120s)
  expect_runs_agree("", "1. 2. 1.1 1.2 2.1 1.1.1 1.2.1 (A)", [0, 2])
}

test "and every run of four with headings" {
  set_time_limit(120s)
  expect_runs_agree("Part_A", "Part_B Article_I Article_II 1. 2. 1.1 2.1 1.2", [1])
  expect_runs_agree("Part_A 1. 2.", "Part_B Part_C Section_1 3. 2.1 2.2 3.1 3.1.1", [1])
  expect_runs_agree("Part_A Article_I Article_II", "Part_B Article_III 2.1 2.2 3.1", [1])
}

// The long runs reach (i) and (v) as letters.
type Step = go_on(u8) | run_of_three | run_of_seven | skip | repeat
type Steps = List<Step> where it.size <= 20

// Writes an outline in these styles that's unbroken, apart from the mistakes among its steps.
fn written(first: Item, styles: [Style], steps: [Step]) -> List<Text> {
  var state = State { path: [first] }, labels = [first].filter_map(label_of)
  for step in steps {
    var path = copy state.path
    if step is :go_on(choice) {
      paths = unbroken_paths(state).filter(next => styles.has(next[next.size - 1].style))
      path = copy paths[Int(choice) % paths.size]
    }

    strides: List<Size> = match step {
      :go_on(_) | :repeat => [0]
      :run_of_three => List.filled(3, 1)
      :run_of_seven => List.filled(7, 1)
      :skip => [2]
    }

    for stride in strides {
      path[path.size - 1] = path[path.size - 1].moved(stride)
      state = state.after(path)
      if label_of(path[path.size - 1]) is some(label) { labels.push(label) }
    }
  }

  labels
}

const one = Item { style: :number, numbers: [1] }

test "generated contracts agree with the model" (steps: Steps, lookahead: u8) {
  expect_agreement(written(one, [:number, :letter, :roman, :capital], steps), Int(lookahead) % 8)
}

test "so do those with decimal numbers" (steps: Steps, lookahead: u8) {
  first = each(one, Item { style: :dotted, numbers: [1, 1] })
  expect_agreement(
    written(first, Style.all.filter(style => style.rank is none), steps),
    Int(lookahead) % 8,
  )
}

test "and those with headings" (steps: Steps, lookahead: u8) {
  first = each(one, Item { style: :part, numbers: [1] })
  styles = Style.all.filter(style => style is not :schedule | :exhibit)
  expect_agreement(written(first, styles, steps), Int(lookahead) % 8)
}

test "each of several forced choices is marked" {
  section: List<Text> = ["(g)", "(h)", "(i)", "(A)", "(B)", "(j)"]
  labels = ["1."] + section + ["2."] + section + ["3."] + section
  expect_agreement(labels, each(0, 1, 2))
  expect outline(labels, 2).count(piece => piece.is_uncertain) == 9
}
