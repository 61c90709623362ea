// A model of unbroken numbering, written from NOTES.md. Where the outliner judges a label that it's
// given, this lists every label that could come next.

// A heading can only be inside one of a lower rank.
pub table Style | rank: Int? {
  number        | none
  letter        | none
  roman         | none
  capital       | none
  dotted        | none
  schedule      | 0
  exhibit       | 0
  annex         | 1
  part          | 2
  article       | 3
  section       | 4
}

pub data Item { style: Style, numbers: List<Int> }

pub data State {
  path: List<Item> = [],
  // The numbers that the latest run of headings has closed, and the latest closed heading of each
  // kind. An annex stays here when a clause comes.
  closed: List<Item> = [],
  // The label that has just been passed over as text, if it's a whole number.
  passed: Int? = none,
}

// A line that starts with a label, and how the line above it ends.
pub data Line {
  label: Text,
  lead: Lead = :full_stop,
  // A line in a list of exhibits is text in every outline.
  is_listed: Bool = false,
}

pub type Lead = full_stop | colon | semicolon | mid_sentence

pub fn Item.moved(self, steps: Int) -> Item {
  var moved = copy self
  moved.numbers[@numbers.size - 1] += steps
  moved
}

const letters: List<Text> = List.filled_by(25, at => "{Char(u8('a') + u8(at))}")
const romans: List<Text> = ["i", "ii", "iii", "iv", "v", "vi", "vii", "viii", "ix", "x", "xi"]

// Returns none past the end of the labels that the model knows.
pub fn label_of(item: Item) -> Text? {
  at = item.numbers[0] - 1
  match item.style {
    :number => "{at + 1}."
    :dotted => item.numbers.map(number => "{number}").join(".")
    :letter => "({try letters.get(at)})"
    :roman => "({try romans.get(at)})"
    :capital => "({(try letters[..3].get(at)).upper_ascii()})"
    :schedule => "Schedule {at + 1}"
    :exhibit => "Exhibit {(try letters[..8].get(at)).upper_ascii()}"
    :annex => "Annex {at + 1}"
    :part => "Part {(try letters[..8].get(at)).upper_ascii()}"
    :article => "Article {(try romans.get(at)).upper_ascii()}"
    :section => "Section {at + 1}"
  }
}

// Returns the state after a clause with this path.
pub fn State.after(self, path: [Item]) -> State {
  if not is_heading(path[path.size - 1]) {
    return State { path, closed: @closed.filter(item => item.style is :annex) }
  }

  ended = @path[path.size - 1..].filter(item => is_decimal(item) or is_heading(item))
  earlier = @closed.filter(item => not (is_heading(item) and has_style(ended, item.style)))
  State { path, closed: earlier + ended }
}

pub fn State.after_passing(self, line: Line) -> State {
  State { ..self, passed: line.label.trim_suffix(".").to_int() }
}

// Numbering is unbroken if each clause is the next of an open list, or the first of a new one, or
// carries on a list of numbers or headings under the next heading.
pub fn unbroken_paths(state: State, lead: Lead) -> List<List<Item>> {
  path = state.path
  var paths = List<List<Item>>()
  for depth, item in path {
    if item.style is not :dotted { paths.push(path[..depth] + [item.moved(1)]) }
  }

  carried = state.closed.filter(item => item.style is :number or is_heading(item))
  firsts =
    Style.all.filter(style => style is not :dotted).map(style => Item { style, numbers: [1] })
  for item in firsts + carried.map(item => item.moved(1)) {
    if not has_style(path, item.style) { paths.push(parents_of(item, path) + [item]) }
  }

  if lead is :colon { paths += announced_items(path).map(item => path + [item]) }
  paths + if path.any(is_decimal) { next_decimals(path) } else { first_decimals(state) }
}

// After a colon, a style can be used a second time, and letters can start at (x).
fn announced_items(path: [Item]) -> List<Item> {
  var items = List<Item>()
  for style in [Style.number, :letter, :roman, :capital] {
    is_open_once = path.count(item => item.style == style) == 1
    if is_open_once and path.last()?.style != style { items.push(Item { style, numbers: [1] }) }
  }

  is_near_x = path.any(item => {
    (item.style is :letter and item.numbers[0] > 20) or label_of(item) == "(ix)"
  })

  if not is_near_x { items.push(Item { style: :letter, numbers: [24] }) }
  items
}

fn has_style(items: [Item], style: Style) -> Bool { items.any(item => item.style == style) }
fn is_heading(item: Item) -> Bool { item.style.rank is not none }
fn is_decimal(item: Item) -> Bool { item.style is :number | :dotted }

fn parents_of(first: Item, path: [Item]) -> List<Item> {
  rank = first.style.rank else return copy path
  path.filter(item => item.style.rank is some(outer) and outer < rank)
}

fn decimal(take numbers: List<Int>) -> Item {
  Item { style: if numbers.size == 1 { :number } else { :dotted }, numbers }
}

// The first numbered clause needn't be under the recitals, and a dotted one is under no list. That
// may take its heading's number, and under a part or a schedule it may carry on.
fn first_decimals(state: State) -> List<List<Item>> {
  headings = state.path.filter(is_heading)
  var firsts: List<Item> = [decimal([1, 1]), decimal([1, 1, 1])]
  if state.path.get(headings.size)?.style == Style.capital { firsts.push(decimal([1])) }
  if headings.last() is some(heading) {
    firsts += [decimal(heading.numbers + [1]), decimal(heading.numbers + [1, 1])]
    if heading.style is not :article | :section and has_style(state.closed, :dotted) {
      carried = next_decimals(state.closed).map(path => copy path[path.size - 1])
      firsts += carried.filter(item => item.style is :dotted)
    }
  }

  // If 2.1 follows, the 2. before it wasn't text.
  firsts.retain(first => first.style is :number or state.passed != first.numbers[0])
  firsts.map(first => headings + [first])
}

// The model's labels have at most this many numbers.
const most_numbers = 3

// After 2.4 come 2.4.1, 2.5 and 3. So do 2.5.1 and 3.1, unless a label of their parent's size is
// open. Nothing that begins with 3 follows 2.4 in Article II.
fn next_decimals(path: [Item]) -> List<List<Item>> {
  start = path.find_where(is_decimal) else return []
  open = [path[start]] + path[start + 1..].filter(item => item.style is :dotted)
  latest = open[open.size - 1].numbers
  has_own_article = path.get(start - 1) is some(heading)
    and heading.style is :article | :section
    and heading.numbers[0] == latest[0]

  var paths = List<List<Item>>()
  for kept in Int(has_own_article)..min(latest.size + 1, most_numbers) {
    var numbers = latest[..kept] + [(latest.get(kept) else 0) + 1]
    parents = path[..start] + open.filter(item => item.numbers.size <= kept)
    paths.push(parents + [decimal(numbers)])
    while numbers.size < most_numbers and not open.any(item => item.numbers.size == kept + 1) {
      numbers.push(1)
      paths.push(parents + [decimal(numbers)])
    }
  }

  paths
}

// Returns every state that unbroken numbering could be in after these lines. A marker in
// mid-sentence may be text.
pub fn unbroken_ends(state: State, lines: [Line]) -> Set<State> {
  var ends = Set.of([state])
  for line in lines {
    var nexts = Set<State>()
    for end in ends {
      if line.is_listed or line.lead is :mid_sentence { nexts.add(end.after_passing(line)) }
      if line.is_listed { continue }

      for path in unbroken_paths(end, line.lead) {
        if label_of(path[path.size - 1]) == line.label { nexts.add(end.after(path)) }
      }
    }

    ends = nexts
  }

  ends
}
