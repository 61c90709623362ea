// The check that the generated tests of exhibits and of mentions share.

import ../outliner { Options }
import ./forced { expect_forced_choices_marked }
import ./helpers { contract, outline }

// Lines to put inside a clause, and whether the clause announces them with a colon.
pub data Listing { lines: List<Text> = [], has_colon: Bool = false }

// `labels` are those of an unbroken contract, in which a + marks a clause that's followed by the
// next number of an open list. Each such clause gets one of the listings, while they last. A colon
// marks one that always ends with a colon.
pub fn expect_only_warnings_added(labels: Str, take listings: List<Listing>, lookahead: Size) {
  var plain = List<Text>(), listed = List<Text>(), warnings = List<Size>()
  for label in labels.words() {
    listing = if label.ends_with("+") { listings.pop() else Listing {} } else { Listing {} }
    var line = copy contract(label.trim_end_chars(signs))[0]
    if listing.has_colon or label.has(':') { line = line.trim_suffix(".") + ":" }
    plain.push(line)
    listed += [line] + listing.lines
    warnings.push(listing.lines.size)
  }

  pieces = outline(listed)
  expect pieces.map(piece => piece.path) == outline(plain).map(piece => piece.path)
  expect pieces.map(piece => piece.warnings.size) == warnings
  expect not pieces.any(piece => piece.is_uncertain)

  // The first piece that a short lookahead changes is marked, or else it's cut short by one that
  // is.
  short = Options { lookahead }
  hurried = outline(listed, short)
  for at, piece in hurried {
    if hurried[at..].first_items(2).any(near => near.is_uncertain) { break }
    expect piece == pieces[at]
  }

  expect_forced_choices_marked(listed.join("\n"), short)
}

const signs = ascii_set(":+")
