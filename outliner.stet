// Rebuilds the clause hierarchy of contract text as it streams in.

import ./src/clauses { Clauses }
import ./src/lines { Lines }
import ./src/piece { Piece }

pub data Options {
  // How many later labels a choice may wait for.
  lookahead: Size = 32,
  // How many outlines may be alive at once. With more, the oldest choice is forced early.
  max_outlines: Size = 256,
}

// Outlines one contract. Push its text in chunks of any size, and then call `finish`.
pub unique type Outliner {
  // The text that's been pushed and not yet returned, and how many bytes came before it.
  held: Text = "",
  held_offset: Size = 0,
  lines: Lines = Lines.new(),
  clauses: Clauses,
}
  claim @clauses.end() <= @lines.unfinished().offset

export fn Outliner.new(options: Options) -> Outliner {
  claim result.held.is_empty()

  Outliner { clauses: Clauses.new(options.lookahead, options.max_outlines) }
}

// Takes the next chunk of text, and returns the pieces that are now settled, in order.
export fn Outliner.push(edit self, chunk: Str) -> List<Piece> {
  // Each byte is either returned or still held, in its original order.
  claim joined(result) + @held.bytes == old @held.bytes + chunk.bytes

  @held.add(chunk)
  lines = @lines.push(chunk)
  for at, line in lines {
    invariant @clauses.end() <= (lines + [@lines.unfinished()])[at].offset

    @clauses.add(line)
  }

  (complete, end) = @clauses.take_complete()
  size = end - @held_offset
  if size == 0 { return [] }

  pieces = with_text(complete, @held[..size], @held_offset)
  @held = copy @held[size..]
  @held_offset = end
  pieces
}

// Ends the contract, and returns the pieces that are left.
export fn Outliner.finish(take self) -> List<Piece> {
  claim joined(result) == old @held.bytes

  if @held.is_empty() { return [] }

  @clauses.add(@lines.finish())
  with_text(@clauses.finish(), @held, @held_offset)
}

// Gives each piece the text up to where the next one starts.
fn with_text(blank: [Piece], text: Str, text_offset: Size) -> List<Piece> {
  require not blank.is_empty()

  claim joined(result) == text.bytes

  var pieces = List<Piece>(), start = 0
  for index, each in blank {
    invariant 0 <= start <= text.size and joined(pieces) == text.bytes[..start]

    end = if blank.get(index + 1) is some(next) { next.offset - text_offset } else { text.size }
    pieces.push(Piece { ..each, text: text[start..end] })
    start = end
  }

  pieces
}

pub spec fn joined(pieces: [Piece]) -> [u8] { pieces.flat_map(piece => piece.text.bytes) }

pub spec fn Outliner.held_bytes(self) -> [u8] { @held.bytes }
