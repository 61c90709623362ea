// A model of unbroken numbering, written from NOTES.md. Where the outliner judges a label that it's
// given, this lists every label that could come next.

// A heading can only be inside one of a lower rank.
pub table Style | rank: Int? {
  number        | none
  letter        | none
  roman         | none
  capital       | none
  dotted        | none
  term          | none
  schedule      | 0
  exhibit       | 0
  annex         | 1
  part          | 2
  article       | 3
  section       | 4
}

pub data Item {
  style: Style,
  numbers: List<Int>,
  // In a state, the latest ordinary number before an inserted one.
  counted: Int? = none,
}

// An inserted number has its letter in the thousands, so 2A is 1002 and 2B is 2002.
const per_letter = 1000

pub fn digits_of(number: Int) -> Int { number % per_letter }

fn spelled(number: Int) -> Text {
  if number < per_letter { return "{number}" }
  "{digits_of(number)}{Char(u8('A') + u8(number / per_letter - 1))}"
}

// Returns the number that's spelled as "2" or "2A".
pub fn number_of(written: Str) -> Int? {
  last = try written.bytes.last()
  if last is not 'A'..='Z' { return written.to_int() }
  (try written[..written.size - 1].to_int()) + Int(last - 'A' + 1) * per_letter
}

pub data State {
  path: List<Item> = [],
  // The numbers that the latest run of headings has closed, and the latest closed heading of each
  // kind. An annex stays here when a clause comes.
  closed: List<Item> = [],
  // The label that has just been passed over as text, if it's a whole number.
  passed: Int? = none,
  // The dotted labels at which an earlier definition in this clause ended.
  earlier: List<Item> = [],
}

pub const term = Item { style: :term, numbers: [] }

// Stands for any term.
pub const term_label = "Term"

// A line that starts with a label, and how the line above it ends.
pub data Line {
  label: Text,
  lead: Lead = :full_stop,
  // Whether a line that names a part, an article or a section ends in a full stop, as others do.
  has_stop: Bool = false,
  // A line in a list of exhibits or mentions is text in every outline that lets it be.
  is_listed: Bool = false,
}

pub type Lead = full_stop | colon | semicolon | mid_sentence

pub fn Item.moved(self, steps: Int) -> Item {
  var moved = copy self
  moved.numbers[@numbers.size - 1] = @count() + steps
  moved.counted = none
  moved
}

fn Item.last(self) -> Int { @numbers[@numbers.size - 1] }

fn Item.count(self) -> Int { @counted else digits_of(@last()) }

pub fn Item.is_inserted(self) -> Bool { @style is not :term and @last() >= per_letter }

// Returns the labels that may be next in its list. Only one in digits may have an inserted one.
fn Item.successors(self) -> List<Item> {
  if @style is not :number | :dotted | :schedule | :annex | :section { return [@moved(1)] }
  [
    @moved(1),
    Item { style: @style, numbers: @numbers[..@numbers.size - 1] + [@last() + per_letter] },
  ]
}

const letters: List<Text> = List.filled_by(25, at => "{Char(u8('a') + u8(at))}")
const romans: List<Text> = ["i", "ii", "iii", "iv", "v", "vi", "vii", "viii", "ix", "x", "xi"]

// Returns none past the end of the labels that the model knows.
pub fn label_of(item: Item) -> Text? {
  if item.numbers.any(number => number / per_letter > 26) { return none }

  at = (item.numbers.first() else 0) - 1
  match item.style {
    :term => term_label
    :number => "{spelled(at + 1)}."
    :dotted => item.numbers.map(spelled).join(".")
    :letter => "({try letters.get(at)})"
    :roman => "({try romans.get(at)})"
    :capital => "({(try letters[..3].get(at)).upper_ascii()})"
    :schedule => "Schedule {spelled(at + 1)}"
    :exhibit => "Exhibit {(try letters[..8].get(at)).upper_ascii()}"
    :annex => "Annex {spelled(at + 1)}"
    :part => "Part {(try letters[..8].get(at)).upper_ascii()}"
    :article => "Article {(try romans.get(at)).upper_ascii()}"
    :section => "Section {spelled(at + 1)}"
  }
}

// Returns the state after a clause with this path.
pub fn State.after(self, labels: [Item], is_unbroken: Bool = true) -> State {
  depth = labels.size - 1
  var path = @path[..depth] + [labels[depth]]
  if path[depth].is_inserted() {
    path[depth].counted = count_before(@path[depth..], path[depth])
      else if is_unbroken { digits_of(path[depth].last()) } else { 0 }
  }

  if path.last() == term {
    own = dotted_list(split(@path).1)
    return State { ..self, path, earlier: if own.is_empty() { @earlier } else { own } }
  }

  if path.has(term) { return State { ..self, path, passed: none } }
  if not is_heading(path[path.size - 1]) {
    return State { path, closed: @closed.filter(item => item.style is :annex) }
  }

  ended = split(@path).0[path.size - 1..].filter(item => is_decimal(item) or is_heading(item))
  kept = @closed.filter(item => not (is_heading(item) and has_style(ended, item.style)))
  State { path, closed: kept + ended }
}

// Returns how far an inserted label's list had counted, if the labels that it ends were in that.
fn count_before(ended: [Item], inserted: Item) -> Int? {
  first = try ended.first()
  is_alike = first.style == inserted.style or (is_decimal(first) and is_decimal(inserted))
  if not is_alike or not is_in_list(inserted, first) { return none }

  size = inserted.numbers.size
  if first.numbers.size == size { first.count() } else { digits_of(first.numbers[size - 1]) }
}

pub fn State.after_passing(self, line: Line) -> State {
  State { ..self, passed: number_of(line.label.trim_suffix(".")) }
}

// Returns the labels above the path's term, and the rest.
fn split(path: [Item]) -> ([Item], [Item]) {
  at = path.find(term) else path.size
  (path[..at], path[at..])
}

// Returns a definition's dotted labels, unless they're under a whole number of its own.
fn dotted_list(own: [Item]) -> List<Item> {
  is_dotted = own.first_where(is_decimal)?.style == Style.dotted
  if is_dotted { own.filter(item => item.style is :dotted) } else { [] }
}

// A definition may start anywhere. In one, a label may be inside it or around it.
pub fn unbroken_paths(state: State, lead: Lead) -> List<List<Item>> {
  (around, own) = split(state.path)
  if own.is_empty() { return clause_paths(state, lead) + [around + [term]] }

  outer = clause_paths(State { ..state, path: around }, :full_stop)
  var dotted_starts = outer.filter(path => starts_dotted(around, path))
  carried =
    staying_in(state.earlier, next_decimals(state.earlier)).map(path => copy path[path.size - 1])
  if not own.any(is_decimal) {
    dotted_starts += carried.filter_map(item => as_subclause(around, item))
  }

  // A list in brackets starts inside, and after a colon any other does too.
  var inside = clause_paths(State { path: own }, lead)
  inside.retain(path => path[0] == term and (lead is :colon or not starts_number(own, path)))
  inside = staying_in(dotted_list(own), inside)
  if lead is :colon and not own.any(is_decimal) {
    firsts = [decimal([1, 1]), decimal([1, 1, 1])]
      + dotted_starts.map(path => copy path[path.size - 1])
      + carried
    inside += firsts.map(first => own + [first])
  }

  var outside = outer.filter(path => {
    not starts_dotted(around, path)
      and (not starts_plain(around, path) or (lead is not :colon and starts_number(around, path)))
  })

  // Where the definition has a list that a dotted label would be in, it starts no other.
  outside += dotted_starts.filter(path => {
    first = own.first_where(is_decimal) else return lead is not :colon
    not is_in_list(first, path[path.size - 1])
      or (lead is not :colon and not has_style(own, :dotted))
  })

  inside.map(path => around + path) + outside + [around + [term]]
}

fn starts_plain(open: [Item], path: [Item]) -> Bool {
  last = path[path.size - 1]
  last.numbers == [1]
    and not is_heading(last)
    and not (open.get(path.size - 1) is some(item)
      and item.style == last.style
      and item.count() == 0)
}

fn starts_number(open: [Item], path: [Item]) -> Bool {
  starts_plain(open, path) and path[path.size - 1].style is :number
}

// Whether it ends in a dotted label that starts a list under all the open decimal labels.
fn starts_dotted(open: [Item], path: [Item]) -> Bool {
  last = path[path.size - 1]
  last.style is :dotted
    and last.numbers.last() == 1
    and open.filter(is_decimal) == path[..path.size - 1].filter(is_decimal)
}

// Returns the path of a dotted label that's under all the open decimal labels, if it can be.
fn as_subclause(open: [Item], item: Item) -> List<Item>? {
  latest = open.find_last_where(is_decimal) else return open.filter(is_heading) + [item]
  parent = open[latest].numbers
  is_under = item.numbers.size > parent.size and item.numbers[..parent.size] == parent
  if is_under { open[..=latest] + [item] } else { none }
}

// 1.1.3 is in the list that 1.1.1 began, and 1.2 isn't.
fn is_in_list(first: Item, item: Item) -> Bool {
  shared = first.numbers.size - 1
  item.numbers.size > shared and item.numbers[..shared] == first.numbers[..shared]
}

// Drops the paths whose last label would take the place of a dotted list, if there is one.
fn staying_in(list: [Item], paths: [List<Item>]) -> List<List<Item>> {
  first = list.first() else return copy paths
  paths.filter(path => {
    path.first_where(is_decimal) is not some(top)
      or is_in_list(first, top)
      or not is_decimal(path[path.size - 1])
  })
}

// Numbering is unbroken if each clause is the next of an open list, or the first of a new one, or
// carries on a list of numbers or headings under the next heading.
fn clause_paths(state: State, lead: Lead) -> List<List<Item>> {
  path = state.path
  var paths = List<List<Item>>()
  for depth, item in path {
    if item.style is not :dotted | :term {
      paths += item.successors().map(next => path[..depth] + [next])
    }
  }

  carried = state.closed.filter(item => item.style is :number or is_heading(item))
  firsts = Style.all
    .filter(style => style is not :dotted | :term)
    .map(style => Item { style, numbers: [1] })
  for item in firsts + carried.flat_map(item => item.successors()) {
    if not has_style(path, item.style) { paths.push(parents_of(item, path) + [item]) }
  }

  if lead is :colon { paths += announced_items(path).map(item => path + [item]) }
  paths + if path.any(is_decimal) { next_decimals(path) } else { first_decimals(state) }
}

// After a colon, a style can be used a second time, and letters can start at (x).
fn announced_items(path: [Item]) -> List<Item> {
  var items = List<Item>()
  for style in [Style.number, :letter, :roman, :capital] {
    is_open_once = path.count(item => item.style == style) == 1
    if is_open_once and path.last()?.style != style { items.push(Item { style, numbers: [1] }) }
  }

  is_near_x = path.any(item => {
    (item.style is :letter and item.numbers[0] > 20) or label_of(item) == "(ix)"
  })

  if not is_near_x { items.push(Item { style: :letter, numbers: [24] }) }
  items
}

fn has_style(items: [Item], style: Style) -> Bool { items.any(item => item.style == style) }
fn is_heading(item: Item) -> Bool { item.style.rank is not none }
fn is_decimal(item: Item) -> Bool { item.style is :number | :dotted }

fn parents_of(first: Item, path: [Item]) -> List<Item> {
  rank = first.style.rank else return copy path
  path.filter(item => item.style.rank is some(outer) and outer < rank)
}

fn decimal(take numbers: List<Int>) -> Item {
  Item { style: if numbers.size == 1 { :number } else { :dotted }, numbers }
}

// The first numbered clause needn't be under the recitals, and a dotted one is under no list. That
// may take its heading's number, and under a part or a schedule it may carry on.
fn first_decimals(state: State) -> List<List<Item>> {
  headings = state.path.filter(is_heading)
  var firsts: List<Item> = [decimal([1, 1]), decimal([1, 1, 1])]
  if state.path.get(headings.size)?.style == Style.capital { firsts.push(decimal([1])) }
  if headings.last() is some(heading) {
    firsts += [decimal(heading.numbers + [1]), decimal(heading.numbers + [1, 1])]
    if heading.style is not :article | :section and has_style(state.closed, :dotted) {
      carried = next_decimals(state.closed).map(path => copy path[path.size - 1])
      firsts += carried.filter(item => item.style is :dotted)
    }
  }

  // If 2.1 follows, the 2. before it wasn't text.
  firsts.retain(first => first.style is :number or state.passed != first.numbers[0])
  firsts.map(first => headings + [first])
}

// The model's labels have at most this many numbers.
const most_numbers = 3

// After 2.4 come 2.4.1, 2.5 and 3. So do 2.5.1 and 3.1, unless a label of their parent's size is
// open. Nothing that begins with 3 follows 2.4 in Article II.
fn next_decimals(path: [Item]) -> List<List<Item>> {
  start = path.find_where(is_decimal) else return []
  open = [path[start]] + path[start + 1..].filter(item => item.style is :dotted)
  latest = open[open.size - 1].numbers
  has_own_article = path.get(start - 1) is some(heading)
    and heading.style is :article | :section
    and heading.numbers[0] == latest[0]

  var paths = List<List<Item>>()
  for kept in Int(has_own_article)..min(latest.size + 1, most_numbers) {
    parents = path[..start] + open.filter(item => item.numbers.size <= kept)
    sibling = open.first_where(item => item.numbers.size == kept + 1)
    nexts: List<Item> = if kept == latest.size {
      [decimal(latest + [1])]
    } else {
      (sibling else decimal(latest[..=kept])).successors()
    }

    for next in nexts {
      var numbers = copy next.numbers
      paths.push(parents + [decimal(numbers)])
      while numbers.size < most_numbers and sibling is none {
        numbers.push(1)
        paths.push(parents + [decimal(numbers)])
      }
    }
  }

  paths
}

// Returns every state that unbroken numbering could be in after the first `count` lines. A marker
// in mid-sentence may be text, but the line above is too short to make text of a term.
pub fn unbroken_ends(state: State, lines: [Line], count: Size) -> Set<State> {
  var ends = Set.of([state])
  for at, line in lines[..count] {
    later = lines[at + 1..count]
    is_doubtful = line.lead is :mid_sentence and line.label != term_label
    var nexts = Set<State>()
    for end in ends {
      if is_doubtful
          or (line.is_listed and can_be_listed(end, line, later, has_more: count < lines.size)) {
        nexts.add(end.after_passing(line))
      }

      if line.is_listed { continue }

      for path in unbroken_paths(end, line.lead) {
        is_label = label_of(path[path.size - 1]) == line.label
        if is_label and not must_be_listed(end, line, path, later, beyond: lines[count..]) {
          nexts.add(end.after(path))
        }
      }
    }

    ends = nexts
  }

  ends
}

// Exhibits are only listed in an outline where the next other label goes on with an open list. That
// may be beyond the lookahead. So are mentions, and only inside a numbered clause.
fn can_be_listed(state: State, first: Line, later: [Line], has_more: Bool) -> Bool {
  if is_mention(first) and not is_in_numbered_clause(state) { return false }

  for line in later {
    if names_exhibit(line) or line.label == term_label { continue }
    if goes_on(state, line) or goes_on(State { ..state, path: copy split(state.path).0 }, line) {
      return true
    }

    if is_mention(first) and is_mention(line) { continue }
    if line.lead is :full_stop | :colon { return false }
  }

  has_more
}

fn is_in_numbered_clause(state: State) -> Bool { split(state.path).0.any(is_decimal) }

fn goes_on(state: State, line: Line) -> Bool {
  next_items(state, line).any(item => {
    if is_decimal(item) { state.path.any(is_decimal) } else { has_style(state.path, item.style) }
  })
}

// Whether the path ends in a line that can't be a heading here, because a doubtful marker goes
// on with an open list after it, and the label after that doesn't rule it out. That label may be
// beyond the lookahead. Terms don't count.
fn must_be_listed(state: State, line: Line, path: [Item], later: [Line], beyond: [Line]) -> Bool {
  heading = path[path.size - 1]
  doubtful = later.first_where(is_numbered) else return false
  labels = (later + beyond).filter(is_numbered)
  (names_exhibit(line) or (is_mention(line) and is_in_numbered_clause(state)))
    and not has_style(state.path, heading.style)
    and doubtful.lead is :mid_sentence
    and not names_exhibit(doubtful)
    and goes_on(state, doubtful)
    and next_items(State { path: [heading] }, doubtful).is_empty()
    and not (labels.get(1) is some(next) and may_rule_out(next, state, doubtful))
}

fn is_numbered(line: Line) -> Bool { line.label != term_label }

// Whether the line after a doubtful marker may show that it's text. An exhibit can't, and nor can a
// label that's doubtful too, or that could follow the marker without a break.
fn may_rule_out(next: Line, state: State, doubtful: Line) -> Bool {
  if names_exhibit(next) or next.lead is :mid_sentence { return false }

  unbroken_paths(state, doubtful.lead).any(path => {
    label_of(path[path.size - 1]) == doubtful.label
      and next_items(state.after(path), next).is_empty()
  })
}

// Returns what the line's label could be without a break.
fn next_items(state: State, line: Line) -> List<Item> {
  items = unbroken_paths(state, line.lead).map(path => copy path[path.size - 1])
  items.filter(item => label_of(item) == line.label)
}

pub fn names_clause(line: Line) -> Bool { line.label.cut(' ').0 is "Part" | "Article" | "Section" }

// Each line here is a run by itself.
pub fn is_mention(line: Line) -> Bool {
  names_clause(line) and (line.lead is :colon or line.has_stop)
}

pub fn names_exhibit(line: Line) -> Bool {
  line.label.cut(' ').0 is "Schedule" | "Exhibit" | "Annex"
}
