// The rules that span several calls, stated of what the caller gets. NOTES.md numbers them.

import ./outliner { Options, Outliner, joined }
import ./src/origin { Origin }
import ./src/piece { Label, Piece }
import ./src/token
import ./src/unbroken

pub fn outline_chunks(chunks: [Text], options: Options) -> List<Piece> {
  // For each piece, the choices that it rests on.
  spec origins = push_all(chunks, options).0.final_origins()

  // Rule 1: joining the pieces gives back the text, however it's split into chunks.
  claim joined(result) == chunks.flat_map(chunk => chunk.bytes)

  // The origins are these pieces' own, and each starts from the lists that the one before it left.
  claim origin.are_origins_of(origins, result)

  // Rule 2: a piece's text begins with its own label, and its parents are those of the piece before
  // it. So each label in a path is spelled as it is where its clause begins.
  claim every at, piece in result {
    if piece.path.last() is some(label) {
      begins_with(piece.text.bytes, label)
        and piece.path[..piece.path.size - 1].is_prefix_of(path_before(result, at))
    } else {
      at == 0
    }
  } by {
    keeps_its_labels(origins, result, at)
  }

  // Rule 2: no label has a number that its spelling doesn't have.
  claim every at, piece in result { has_own_numbers(piece) } by {
    keeps_its_numbers(origins[at], piece)
  }

  // Rule 8: no path has two terms. With the claim about parents above, an item's term is that of
  // the latest definition before it.
  claim every at, piece in result { has_one_term_at_most(piece) } by {
    keeps_one_term(origins[at], piece)
  }

  // Rule 4: a piece is uncertain exactly if its label, a parent's or a marker in its text was
  // settled while a live outline disagreed, or on a guess about a list of exhibits or mentions.
  claim every at, piece in result { origins[at].has_mark_in(piece) }

  // Rule 5: a label that breaks the numbering has a warning with its spelling and its line.
  claim every at, piece in result {
    if origins[at].is_break() {
      any warning in piece.warnings {
        warning.label == piece.path.last()?.text
          and warning.line == piece.line
          and warning.problem is not :read_as_text
      }
    }
  }

  // Rule 5: the next item of a plain list isn't warned about.
  claim every at, piece in result {
    if origins[at].is_next_plain_item() {
      every warning in piece.warnings { warning.problem is :read_as_text }
    }
  }

  (outliner, pieces) = push_all(chunks, options)
  pieces + outliner.finish()
}

fn push_all(chunks: [Text], options: Options) -> (Outliner, List<Piece>) {
  claim joined(result.1) + result.0.held_bytes() == chunks.flat_map(chunk => chunk.bytes)
  claim result.1 == result.0.returned_pieces()

  var outliner = Outliner.new(options), pieces = List<Piece>()
  for at, chunk in chunks {
    invariant joined(pieces) + outliner.held_bytes() == chunks[..at].flat_map(each => each.bytes)

    pieces.append(outliner.push(chunk))
  }

  (outliner, pieces)
}

spec fn path_before(pieces: [Piece], at: Int) -> [Label] {
  if pieces.get(at - 1) is some(earlier) { earlier.path } else { [] }
}

// Whether the text begins with the label, after any indentation.
spec fn begins_with(text: [u8], label: Label) -> Bool {
  not label.text.is_empty() and any size in 0..text.size {
    token.is_indent(text[..size]) and appears_at(text, label.text.bytes, size)
  }
}

spec fn has_own_numbers(piece: Piece) -> Bool {
  opaque

  every label in piece.path { has_own_number(label) }
}

// Whether the parser gives a marker with the label's spelling this numbering and these numbers. A
// term has none.
spec fn has_own_number(label: Label) -> Bool {
  opaque

  if label.numbering is :term { return label.numbers.is_empty() }

  any text: Str {
    token.parse(text) is some(parsed)
      and parsed.text == label.text
      and any reading in parsed.readings {
        reading.style.numbering == label.numbering and unbroken.numbers_of(reading) == label.numbers
      }
  }
}

spec fn has_one_term_at_most(piece: Piece) -> Bool {
  opaque

  every depth, label in piece.path {
    label.numbering is not :term
      or every outer in piece.path[..depth] { outer.numbering is not :term }
  }
}

proof fn keeps_one_term(source: Origin, piece: Piece) {
  require source.is_sound() and source.is_origin_of(piece)

  claim has_one_term_at_most(piece)
}

proof fn keeps_its_labels(origins: [Origin], pieces: [Piece], at: Int) {
  require origin.are_origins_of(origins, pieces) and 0 <= at < pieces.size

  spec piece = pieces[at]

  claim if piece.path.last() is some(label) {
    begins_with(piece.text.bytes, label)
  } else {
    at == 0
  }

  claim piece.path.is_empty()
    or piece.path[..piece.path.size - 1].is_prefix_of(path_before(pieces, at))

  if origins[at].path.last() is some(own) {
    prove piece.text.bytes[..own.found.indent.size] == own.found.indent
    prove appears_at(piece.text.bytes, own.found.marker.token.text.bytes, own.found.indent.size)
  }
}

proof fn keeps_its_numbers(source: Origin, piece: Piece) {
  require source.is_sound() and source.is_origin_of(piece)

  claim has_own_numbers(piece)
}
