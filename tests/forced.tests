// Checks that each choice which a limit changed is marked, and not just the first one.

import ../outliner { Options, Outliner }
import ../src/lines { Lines }
import ../src/marker { Marker }
import ../src/outline { Outline }
import ../src/reader { Event, Reader }
import ../src/search { Search, decide_all, decide_freely }

// Returns each marker, with the offset of the piece that it would start.
fn markers_in(text: Str, finds_terms: Bool) -> List<(Marker, Size)> {
  var lines = Lines.new(), reader = Reader.new(finds_terms), events = List<Event>()
  for line in lines.push(text) + [lines.finish()] {
    events.append(reader.push(line, proof_only(text.bytes)))
  }

  events.append(reader.finish(proof_only(text.bytes)))
  events.filter_map(each => {
    if each.kind is :marker(found) { (copy found.marker, each.offset) } else { none }
  })
}

// A forced choice stands. So the choices after it are compared with those of a search that has no
// limits and starts from that choice.
pub fn expect_forced_choices_marked(text: Str, options: Options) {
  var outliner = Outliner.new(options)
  search = Search.new(options.lookahead, options.max_outlines)
  pieces = outliner.push(text) + outliner.finish()
  found = markers_in(text, options.cites_definitions)
  markers = found.map(((marker, _)) => marker)

  var settled = Outline {}, free = decide_freely(settled, markers), free_from = 0
  for at, decision in decide_all(search, markers) {
    piece = pieces.last_where(each => each.offset <= found[at].1) else panic("it's in some piece")
    settled.apply(markers[at], decision.placement)
    if decision.is_forced {
      expect piece.is_uncertain
      free = decide_freely(settled, markers[at + 1..])
      free_from = at + 1
    } else {
      expect decision.placement == free[at - free_from].placement
      expect decision.is_plain_text == free[at - free_from].is_plain_text
    }
  }
}

const doubts: List<Text> = [
  "1. Text./(g) Text./(h) Text./(i) Text./(A) Text./(ii) Text.",
  "2. The Tenant may sell or/(i) lease./(A) Text./(ii) Text.",
  "2.1 Papers/Exhibit A/Exhibit B/2.2 Text.",
  "(a) Definitions/Tax means:/(a) Text./(b) Text./Fee: x./Rent: x./Ref: 7/2",
  "4. These:/Clause 1 Rent/Part B Fees./4.1 These:/1. Text./2. Text./Part C",
  "3 Term/It is a year, or/(a) more./3.1 Text.",
]

test "forced choices are marked in any three doubtful passages" {
  passages = List.filled_by(3, _ => copy doubts[each(0..doubts.size)])
  text = passages.join("/").replace("/", "\n")
  for lookahead in 0..4 { expect_forced_choices_marked(text, Options { lookahead }) }
  for max_outlines in 0..4 { expect_forced_choices_marked(text, Options { max_outlines }) }
}
