// A model of unbroken numbering, written from NOTES.md. Where the outliner judges a label that it's
// given, this lists every label that could come next.

pub type Style = number | letter | roman | capital | dotted
pub data Item { style: Style, numbers: List<Int> }

pub fn Item.moved(self, steps: Int) -> Item {
  var moved = copy self
  moved.numbers[@numbers.size - 1] += steps
  moved
}

const letters: List<Text> = List.filled_by(25, at => "{Char(u8('a') + u8(at))}")
const romans: List<Text> = ["i", "ii", "iii", "iv", "v", "vi", "vii", "viii", "ix", "x", "xi"]

// Returns none past the end of the labels that the model knows.
pub fn label_of(item: Item) -> Text? {
  at = item.numbers[0] - 1
  match item.style {
    :number => "{at + 1}."
    :dotted => item.numbers.map(number => "{number}").join(".")
    :letter => "({try letters.get(at)})"
    :roman => "({try romans.get(at)})"
    :capital => "({(try letters[..3].get(at)).upper_ascii()})"
  }
}

// Numbering is unbroken if each clause is the next of an open list, or the first of a new one.
pub fn unbroken_paths(path: [Item]) -> List<List<Item>> {
  var paths = List<List<Item>>()
  for depth, item in path {
    if item.style is not :dotted { paths.push(path[..depth] + [item.moved(1)]) }
  }

  for style in Style.all {
    if style is not :dotted and not path.any(item => item.style == style) {
      paths.push(path + [Item { style, numbers: [1] }])
    }
  }

  paths + if path.any(is_decimal) { next_decimals(path) } else { first_decimals(path) }
}

fn is_decimal(item: Item) -> Bool { item.style is :number | :dotted }

fn decimal(take numbers: List<Int>) -> Item {
  Item { style: if numbers.size == 1 { :number } else { :dotted }, numbers }
}

// The first numbered clause needn't be under the recitals, and a dotted one is under no list.
fn first_decimals(path: [Item]) -> List<List<Item>> {
  var firsts: List<Item> = [decimal([1, 1]), decimal([1, 1, 1])]
  if path.first()?.style == Style.capital { firsts.push(decimal([1])) }
  firsts.map(first => [first])
}

// The model's labels have at most this many numbers.
const most_numbers = 3

// After 2.4 come 2.4.1, 2.5 and 3. So do 2.5.1 and 3.1, unless a label of their parent's size is
// open.
fn next_decimals(path: [Item]) -> List<List<Item>> {
  start = path.find_where(is_decimal) else return []
  open = [path[start]] + path[start + 1..].filter(item => item.style is :dotted)
  latest = open[open.size - 1].numbers

  var paths = List<List<Item>>()
  for kept in 0..min(latest.size + 1, most_numbers) {
    var numbers = latest[..kept] + [(latest.get(kept) else 0) + 1]
    parents = path[..start] + open.filter(item => item.numbers.size <= kept)
    paths.push(parents + [decimal(numbers)])
    while numbers.size < most_numbers and not open.any(item => item.numbers.size == kept + 1) {
      numbers.push(1)
      paths.push(parents + [decimal(numbers)])
    }
  }

  paths
}

// Returns every path that unbroken numbering could be at after these labels.
pub fn unbroken_ends(path: [Item], labels: [Text]) -> Set<List<Item>> {
  var ends = Set.of([copy path])
  for label in labels {
    nexts = ends.keys().flat_map(end => unbroken_paths(end))
    ends = Set.of(nexts.filter(next => label_of(next[next.size - 1]) == label))
  }

  ends
}
