// Checks the rules that hold for any text at all.

import random
import unicode
import ../outliner { Options }
import ../src/piece { Label, Piece, Problem }
import ./forced { expect_forced_choices_marked }
import ./helpers { outline_in_chunks }

const fragments: List<Text> = split(
  "\n(a) |\n(b) |\n(h) |\n(i) |\n(ii) |\n(aa) |\n(A) |\n(1) |\n1. |\n2. |\n2 Rent|\n1.1 |\n2.1 |"
    + "\n2.1.1 |\nI. |\nArticle II |\nPart B |\nSchedule 2.1 |\nExhibit A |\n§ 1 |(a) |(i)| (ii) |Text.|these:|it; and|"
    + "or|under clause|in|above|€|\u{a0}|\r|\r\n|\n|\nRECITALS|\nContents|\n“Rent” means:|"
    + ", or|of the| .... 9|\n7|\u{c}|\nACME LEASE|\n2A. |\nANNEX “1”|\n1.RENT|days|"
    + "\nRent: £5|\nTax means|\n“Fee” is| Definitions|\n1. Definitions|"
    + "\n1A Tax|\n2B. |\n2A.1 |\n2.1A |\nSchedule 1A |\n2AA. |"
    + "\nA. |\nClause 1 |\nSection 2.1 |\nPART 1-RENT|"
    + "the Tenant shall pay the rent on each quarter day as in"
)

fn split(text: Str) -> List<Text> { text.split('|').map(fragment => copy fragment) }

type Picks = List<u8> where it.size <= 60

fn text_of(picks: [u8]) -> Text {
  picks.map(pick => fragments[Int(pick) % fragments.size]).join("")
}

fn expect_faithful(text: Str, options: Options) {
  pieces = outline_in_chunks(text, options, text.size + 1)
  expect pieces.map(piece => piece.text).join("") == text
  for chunk_chars in [1, 7] {
    expect outline_in_chunks(text, options, chunk_chars) == pieces
  }

  for at, piece in pieces {
    expect not piece.text.is_empty() and text[piece.offset..].starts_with(piece.text)
    expect piece.line
      == 1 + text[..piece.offset].replace("\r\n", "\n").replace("\r", "\n").count("\n")

    // A clause's label is the one that its text begins with, and its parents came before it.
    label = piece.path.last() else {
      expect at == 0
      continue
    }

    (indent, rest) = piece.text.cut_text(label.text)
    expect rest is not none
      and indent.char_list().all(char => char.is_space() or char == '\u{feff}')

    parents = piece.path[..piece.path.size - 1]
    expect parents.is_empty() or pieces[at - 1].path.first_items(parents.size) == parents
    expect_under_own_number(piece.path)
  }

  expect_repeats_warned(pieces)
  expect_forced_choices_marked(text, options)
  if not pieces.any(piece => piece.is_uncertain) {
    expect pieces == outline_in_chunks(
      text,
      Options { ..options, lookahead: text.size, max_outlines: 100_000 },
      text.size + 1,
    )
  }
}

// A citation leaves out the 2A. above 2A.1, so that has to be how the subclause begins.
fn expect_under_own_number(path: [Label]) {
  [parent, label] = path.last_items(2) else return
  if label.numbers.size > 1 and parent.text[0].is_digit() and label.text[0].is_digit() {
    size = parent.numbers.size
    expect label.numbers.first_items(size) == parent.numbers
    expect letters_in(label.text.split('.').list()[..size].join(".")) == letters_in(parent.text)
  }
}

fn letters_in(label: Str) -> List<u8> { label.bytes.filter(byte => byte.is_letter()) }

// A definition is warned about exactly if its clause has had one of that term, in quotes or not.
fn expect_repeats_warned(pieces: [Piece]) {
  for at, piece in pieces {
    var expected = List<Problem>()
    if term_of(piece) is some(term) {
      clause = pieces[..at].find_last_where(each => each.path.size < piece.path.size) else 0
      first = pieces[clause..at].first_where(each => {
        each.path.size == piece.path.size and term_of(each) == term
      })

      if first is some(earlier) { expected.push(:already_defined(earlier.line)) }
    }

    problems = piece.warnings.map(warning => warning.problem)
    expect problems.filter(problem => problem is :already_defined(_)) == expected
  }
}

fn term_of(piece: Piece) -> Text? {
  label = try piece.path.last()
  if label.numbering is not :term { return none }
  unicode.words(label.text.replace("“", "").replace("”", "")).join(" ")
}

test "jumbled contracts come back exactly, with their own labels, however they're split" (
  picks: Picks,
  lookahead: u8,
  max_outlines: u8,
) {
  cites_definitions = each(true, false)
  expect_faithful(text_of(picks), Options {
    lookahead: Int(lookahead) % 6,
    max_outlines,
    cites_definitions,
  })
}

test "any text comes back exactly, with its own labels, however it's split" (text: Text) {
  expect_faithful(text, Options {})
}

// Generated lists are mostly short, and a later forced choice needs a long text.
test "long jumbled contracts come back exactly, under tight limits" (seed: u64) {
  var rng = random.new(seed)
  text = text_of(List.filled_by(80, _ => u8(rng.below(fragments.size))))
  expect_faithful(text, Options { lookahead: rng.below(5), max_outlines: each(2, 256) })
}
