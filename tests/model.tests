// Compares the outliner with a model of unbroken numbering that tries every outline.

import ../outliner { Options, Outliner }
import ../src/piece { Label, Piece, Warning }
import ./numbering {
  Item, Lead, Line, State, Style, digits_of, is_mention, label_of, names_clause, names_exhibit,
  number_of, term_label, unbroken_ends, unbroken_paths,
}

fn item_of(label: Label) -> Item {
  style: Style = Style.from_name(label.text.cut(' ').0.lower_ascii()) else match label.numbering {
    :digits => if label.numbers.size == 1 { :number } else { :dotted }
    :lower_letters => :letter
    :lower_roman => :roman
    :term => :term
    else => :capital
  }

  if label.numbering is not :digits { return Item { style, numbers: label.numbers } }

  // Only the text has an inserted number's letter.
  written = label.text.cut_last(' ').1 else label.text
  numbers = written.trim_suffix(".").split('.').filter_map(number_of)
  expect numbers.map(digits_of) == label.numbers
  Item { style, numbers }
}

table ending(lead: Lead) -> Str {
  :full_stop    => "so."
  :colon        => "these:"
  :semicolon    => "so;"
  :mid_sentence => "this or"
}

// Each label has a line of words above it. The model knows no limit on outlines.
fn outline(lines: [Line], lookahead: Size) -> List<Piece> {
  var outliner = Outliner.new(Options { lookahead, max_outlines: 1_000_000 })
  var text = ""
  for at, line in lines {
    stop = if names_clause(line) and not line.has_stop { "" } else { "." }
    words: Text = if is_term(line) { "{at} means x." } else { " Text{stop}" }
    text.add("It is {ending(line.lead)}\n{line.label}{words}\n")
  }

  outliner.push(text) + outliner.finish()
}

// What the caller is told about one label. It has no path if it was kept as text.
data Outcome { path: List<Label>?, warnings: List<Warning>, is_uncertain: Bool }

fn outcomes(lines: [Line], lookahead: Size) -> List<Outcome> {
  pieces = outline(lines, lookahead)
  expect pieces.all(piece => piece.line % 2 == 0 or piece.offset == 0)
  List.filled_by(lines.size, at => {
    number = 2 * at + 2
    piece = pieces.last_where(each => each.line <= number) else panic("every line is in a piece")
    Outcome {
      path: if piece.line == number { piece.path } else { none },
      warnings: piece.warnings.filter(warning => warning.line == number),
      is_uncertain: piece.is_uncertain,
    }
  })
}

fn is_term(line: Line) -> Bool { line.label == term_label }

// Returns the first line, and those up to the last label of its lookahead. Terms don't count.
fn window_of(lines: [Line], lookahead: Size) -> [Line] {
  var labels = 0
  for at, line in lines {
    labels += Int(not is_term(line))
    if labels > lookahead { return lines[..=at] }
  }

  lines
}

fn expect_agreement(given: [Line], lookahead: Size) {
  limited = outcomes(given, lookahead)
  unlimited = outcomes(given, given.size)

  // The model takes the outliner's word for which exhibits and mentions are just listed.
  // exhibits.tests and mentions.tests have those.
  lines = List.filled_by(given.size, at => {
    may_be_listed = names_exhibit(given[at]) or is_mention(given[at])
    Line { ..given[at], is_listed: may_be_listed and limited[at].path is none }
  })

  expect not unlimited.any(outcome => outcome.is_uncertain)

  expect_no_silent_repeat(limited)

  var before = State {}
  for at, outcome in limited {
    (after, is_unbroken) = checked_step(before, lines[at], outcome, starts_again(limited[..at + 1]))

    // If the numbering could stay unbroken through the lookahead, this choice lets it.
    window = if is_term(lines[at]) { lines[at..=at] } else { window_of(lines[at..], lookahead) }
    possible = unbroken_ends(before, lines[at..], window.size)
    still_possible = unbroken_ends(after, lines[at + 1..], window.size - 1)
    if not possible.is_empty() { expect is_unbroken and not still_possible.is_empty() }

    // If the choice gave up an outline that a label beyond the lookahead could have needed, it's
    // marked, however many were marked before it.
    if window.count(line => not is_term(line)) > lookahead
        and not still_possible.has_all(possible) {
      expect outcome.is_uncertain
    }

    // The limit changes nothing until it has marked a piece.
    if not limited[..at + 1].any(earlier => earlier.is_uncertain) {
      expect outcome == unlimited[at]
    }

    before = after
  }
}

// Whatever the rules say, a reviewer mustn't find two clauses with one citation and no warning.
fn expect_no_silent_repeat(outcomes: [Outcome]) {
  var seen = Set<List<Label>>()
  for outcome in outcomes {
    path = outcome.path else continue
    if not outcome.warnings.is_empty() { seen.clear() }
    expect not seen.has(path)
    seen.add(path)
  }
}

// Whether the last outcome is a heading that's no later than the one before it of its kind, under
// the same parent, or an inserted label that has come there before.
fn starts_again(outcomes: [Outcome]) -> Bool {
  path = outcomes[outcomes.size - 1].path else return false
  item = item_of(path[path.size - 1])
  if item.style.rank is none and not item.is_inserted() { return false }

  for earlier in reverse outcomes[..outcomes.size - 1].filter_map(outcome => outcome.path) {
    if earlier.size < path.size { return false }

    sibling = item_of(earlier[path.size - 1])
    if sibling == item { return true }
    if sibling.is_inserted() or item.is_inserted() { continue }
    if sibling.style == item.style { return item.numbers <= sibling.numbers }
  }

  false
}

// Checks a label's warnings, and returns the state after it and whether the numbering is unbroken.
fn checked_step(before: State, line: Line, outcome: Outcome, is_restart: Bool) -> (State, Bool) {
  expect outcome.warnings.all(warning => warning.label == line.label)
  labels = outcome.path else {
    // Only a marker that's in doubt stays in the text, and the reviewer is told.
    follows_semicolon = line.lead is :semicolon and not line.is_listed
    expect line.is_listed or line.lead is :mid_sentence or follows_semicolon
    expect not is_term(line)
    expect outcome.warnings.map(warning => warning.problem) == [:read_as_text]
    return (before.after_passing(line), not follows_semicolon)
  }

  // There's a warning exactly where the numbering breaks.
  path = labels.map(item_of)
  is_unbroken = unbroken_paths(before, line.lead)
    .any(next => next.map(item => Item { ..item, counted: none }) == path)
  expect labels[labels.size - 1].text == line.label
    or (is_term(line) and path.last()?.style is some(:term))
  expect outcome.warnings.size == Int(is_restart or not is_unbroken)
  expect outcome.warnings.all(warning => warning.problem is not :read_as_text)
  (before.after(path, is_unbroken), is_unbroken)
}

// A _ stands for a space inside a label. One that begins with ~ is in mid-sentence, and one that
// begins with a colon or a semicolon follows that. A heading that ends with $ has a full stop.
fn lines_in(text: Str) -> List<Line> {
  text.words().map(word => {
    lead: Lead = match word[0] {
      ':' => :colon
      ';' => :semicolon
      '~' => :mid_sentence
      else => :full_stop
    }

    label = word.trim_start_chars(signs).trim_suffix("$").replace("_", " ")
    Line { label, lead, has_stop: word.ends_with("$") }
  })
}

const signs = ascii_set(":;~")

// Tries each run of four of the labels, after an opening.
fn expect_runs_agree(opening: Str, labels: Str, lookaheads: [Size]) {
  pool = lines_in(labels)
  for code in 0..pool.size.pow(4) {
    run = List.filled_by(4, place => copy pool[code / pool.size.pow(place) % pool.size])
    for lookahead in lookaheads { expect_agreement(lines_in(opening) + run, lookahead) }
  }
}

test "every run of four labels around (i) agrees with the model" {
  set_time_limit(120s)
  expect_runs_agree("1. (g)", "(h) (i) (ii) (iii) (j) (A)", [0, 1, 2])
}

test "every run of four decimal labels agrees with the model" {
  set_time_limit(120s)
  expect_runs_agree("", "1. 2. 1.1 1.2 2.1 1.1.1 1.2.1 (A)", [0, 2])
}

test "every run of four with headings agrees with the model" {
  set_time_limit(120s)
  expect_runs_agree("Part_A", "Part_B Article_I Article_II 1. 2. 1.1 2.1 1.2", [1])
  expect_runs_agree("Part_A 1. 2.", "Part_B Part_C Section_1 3. 2.1 2.2 3.1 3.1.1", [1])
  expect_runs_agree("Part_A Article_I Article_II", "Part_B Article_III 2.1 2.2 3.1", [1])
}

test "every run of four with schedules agrees with the model" {
  set_time_limit(120s)
  expect_runs_agree("1.", "Schedule_1 Schedule_2 Exhibit_A Exhibit_B 1. 2. 2.1", [1, 3])
}

test "every run of four with mentions agrees with the model" {
  set_time_limit(120s)
  expect_runs_agree("1.", ":Part_A Part_B$ Section_1$ Part_A Exhibit_A 2. 1.1", [1, 3])
  expect_runs_agree("Part_A 1.", "Part_A$ Part_B$ Part_B :Section_1 2. ~2.", [2])
}

test "every run of four with annexes agrees with the model" {
  set_time_limit(120s)
  expect_runs_agree("Schedule_1 Annex_1", "Schedule_2 Annex_1 Annex_2 ~Annex_2 Annex_3 Part_A 1.", [
    2,
  ])
}

test "every run of four with doubtful markers agrees with the model" {
  set_time_limit(120s)
  expect_runs_agree("1. (g)", "~(h) ~(i) (i) ~(ii) ;(ii) (j) :(a)", [0, 2])
  expect_runs_agree("Article_I", "~Article_II ~1. ~2. 1.1 ~2.1 2.1 ;2.", [1])
}

test "every run of four in or around a definition agrees with the model" {
  set_time_limit(120s)
  expect_runs_agree("1. (a) Term", "Term (a) (b) (c) (i) :1. 1. 2.", [0, 2])
  expect_runs_agree("Part_A 1. Part_B Term", "Term Part_C (a) :1. 2. :2. ~2.", [1])
}

test "every run of four decimal labels in or around a definition agrees with the model" {
  set_time_limit(120s)
  expect_runs_agree("1. 1.1 Term", "Term :1.1.1 1.1.1 :1.1.2 1.1.2 :1.1 1.2 2.", [1])
  expect_runs_agree("1. Term", "Term :1. :1.1 1.1 :1.2 1.2 2.1", [1])
}

test "every run of four with inserted numbers agrees with the model" {
  set_time_limit(120s)
  expect_runs_agree("", "1. 1A. 1B. 2. 2A. 1.1 1A.1 ~1A.", [1])
  expect_runs_agree("1.1", "1.1A 1.2 1.2A 1.1A.1 1.2.1 1A. 1A.1 2.1", [1])
}

test "every run of four with inserted headings agrees with the model" {
  set_time_limit(120s)
  expect_runs_agree("Section_1", "Section_1A Section_2 Section_2A Part_A 1.1 1.1A 1A.1", [1])
  expect_runs_agree("Schedule_1", "Schedule_1A Schedule_2 Exhibit_A Annex_1 Annex_1A 1. 1A.", [2])
}

test "every run of four with inserted numbers in or around a definition agrees with the model" {
  set_time_limit(120s)
  expect_runs_agree("1. Term", "Term :1. 1A. :1A. 2. 2A. Part_A", [1])
  expect_runs_agree("1. 1.1 Term", "Term :1.1.1 1.1.1A :1.1.1A 1.1.2 :1.1A 1.2", [1])
}

// The long runs reach (i) and (v) as letters. A stray is a reference in mid-sentence.
type Step = go_on(u8) | run_of_three | run_of_seven | skip | repeat | lead(Lead) | stray(u8)
type Steps = List<Step> where it.size <= 28

// Each doubtful marker multiplies the outlines that the model has to try.
const most_doubts = 6

// Writes an outline in these styles that's unbroken, apart from the mistakes among its steps.
fn written(first: Item, styles: [Style], steps: [Step], inserts: Bool = false) -> List<Line> {
  var state = State { path: [first] }, lead = Lead.full_stop
  var lines = [first].filter_map(label_of).map(label => Line { label })
  for step in steps {
    has_enough_doubts = lines.count(line => line.lead is :mid_sentence) >= most_doubts
    if has_enough_doubts and step is :stray(_) | :lead(:mid_sentence) { continue }

    paths = unbroken_paths(state, lead).filter(next => {
      last = next[next.size - 1]
      styles.has(last.style) and (inserts or last.numbers == last.numbers.map(digits_of))
    })

    var path = copy state.path
    if step is :go_on(choice) { path = copy paths[Int(choice) % paths.size] }
    if step is :go_on(choice) and choice % 4 == 0 and styles.has(:term) {
      path = copy paths[paths.size - 1]
    }

    if step is :lead(next) { lead = next }
    if step is :stray(choice) and paths[Int(choice) % paths.size].last() is some(item) {
      if label_of(item) is some(label) { lines.push(Line { label, lead: :mid_sentence }) }
    }

    strides: List<Size> = match step {
      :go_on(_) | :repeat => [0]
      :run_of_three => List.filled(3, 1)
      :run_of_seven => List.filled(7, 1)
      :skip => [2]
      :lead(_) | :stray(_) => []
    }

    for stride in strides {
      if stride > 0 and path[path.size - 1].style is not :term {
        path[path.size - 1] = path[path.size - 1].moved(stride)
      }

      state = state.after(path)
      if label_of(path[path.size - 1]) is some(label) { lines.push(Line { label, lead }) }
      lead = :full_stop
    }
  }

  lines
}

const one = Item { style: :number, numbers: [1] }

test "generated contracts agree with the model" (steps: Steps, lookahead: u8) {
  expect_agreement(written(one, [:number, :letter, :roman, :capital], steps), Int(lookahead) % 8)
}

test "generated contracts with decimal numbers agree with the model" (steps: Steps, lookahead: u8) {
  first = each(one, Item { style: :dotted, numbers: [1, 1] })
  expect_agreement(
    written(first, [:number, :letter, :roman, :capital, :dotted], steps),
    Int(lookahead) % 8,
  )
}

test "generated contracts with headings agree with the model" (steps: Steps, lookahead: u8) {
  first = each(one, Item { style: :part, numbers: [1] })
  styles = Style.all.filter(style => style is not :term)
  expect_agreement(written(first, styles, steps), Int(lookahead) % 8)
}

test "generated contracts with definitions agree with the model" (steps: Steps, lookahead: u8) {
  has_headings = each(false, true)
  styles = Style.all.filter(style => has_headings or style.rank is none)
  expect_agreement(written(one, styles, [Step.go_on(0)] + steps), Int(lookahead) % 8)
}

test "generated contracts with inserted clauses agree with the model" (
  steps: Steps,
  lookahead: u8,
) {
  has_headings = each(false, true)
  styles = Style.all.filter(style => has_headings or style.rank is none)
  expect_agreement(written(one, styles, steps, inserts: true), Int(lookahead) % 8)
}

test "a clause may have an inserted one for each letter" {
  inserted = List.filled_by(26, at => "1{Char(u8('A') + u8(at))}.").join(" ")
  expect_agreement(lines_in("1. {inserted} 2."), 0)
}

test "each of several forced choices is marked" {
  section = "(g) (h) (i) (A) (B) (j)"
  lines = lines_in("1. {section} 2. {section} 3. {section}")
  expect_agreement(lines, each(0, 1, 2))
  expect outline(lines, 2).count(piece => piece.is_uncertain) == 9
}

test "an exhibit that's listed in one outline needn't be in another" {
  expect_agreement(lines_in("1. Schedule_1 2. ~Part_A Annex_2 3."), 2)
  expect_agreement(lines_in("1. ~Schedule_1 ~Schedule_1 :(a)"), 2)
  expect_agreement(lines_in("1. Exhibit_A 1.1 1. Schedule_1 ~2.1 Schedule_2 Schedule_3"), 3)
  expect_agreement(lines_in("1. Schedule_1 ~Part_A Schedule_2 ~Schedule_3 2. 3. 4."), 4)
  expect_agreement(lines_in("1. Part_A ~Part_C Schedule_1 Schedule_1 ~Part_D"), 3)
  expect_agreement(lines_in("1. Term ~2. ~1.1 Exhibit_A 2."), 2)
}

// If the first 2. is text, the second is the next number, so Schedule 1 is only listed. So there's
// no outline in which that 2. carries on under the schedule, for the limit to have given up.
test "an exhibit is listed before a doubtful next number, if the label after that fits too" {
  set_time_limit(120s)
  expect_agreement(lines_in("Part_A 1. ~2. Schedule_1 ~2. (a) Part_A"), 4)
  expect_runs_agree("Part_A 1. ~2. Schedule_1", "~2. (a) Part_A 1. 3. Term", [2, 4])
}
