// Rebuilds the clause hierarchy of contract text as it streams in.

part src/proofs/outliner

import ./src/clauses { Clauses }
import ./src/drafts { Drafts }
import ./src/lines { Lines }
import ./src/origin { Origin, are_origins_of }
import ./src/piece { Piece }

pub data Options {
  // How many later labels a choice may wait for.
  lookahead: Size = 32,
  // How many outlines may be alive at once. With more, the oldest choice is forced early.
  max_outlines: Size = 256,
  // Whether each definition that has no label is a piece, with its term in the path.
  cites_definitions: Bool = true,
}

// Outlines one contract. Push its text in chunks of any size, and then call `finish`.
pub unique type Outliner {
  // The text that's been pushed and not yet returned, and how many bytes came before it.
  held: Text = "",
  held_offset: Size = 0,
  lines: Lines = Lines.new(),
  clauses: Clauses,
  // All that's been pushed, and all that's been returned.
  text: ProofOnly<[u8]> = proof_only([]),
  returned: ProofOnly<[Piece]> = proof_only([]),
}
  claim are_origins_of(@clauses.drafts.taken_origins(), @returned)
  claim @held_offset == @clauses.drafts.pending()[0].offset
  claim @held_offset <= @text.size and @held.bytes == @text[@held_offset..]
  claim @clauses.is_in(@text) and @clauses.end() <= @lines.unfinished().offset
  claim @lines.unfinished().is_in(@text) and @lines.unfinished().end() == @text.size

export fn Outliner.new(options: Options) -> Outliner {
  claim result.held.is_empty() and result.returned.is_empty()

  Outliner {
    clauses: Clauses.new(options.lookahead, options.max_outlines, options.cites_definitions),
  }
}

// Takes the next chunk of text, and returns the pieces that are now settled, in order.
export fn Outliner.push(edit self, chunk: Str) -> List<Piece> {
  // Each byte is either returned or still held, in its original order.
  claim joined(result) + @held.bytes == old @held.bytes + chunk.bytes
  claim @returned == old @returned + result

  @held.add(chunk)
  @text = proof_only(@text + chunk.bytes)
  lines = @lines.push(chunk)
  spec all = lines + [@lines.unfinished()]
  for at, line in take lines {
    invariant @clauses.end() <= all[at].offset
    invariant @clauses.is_in(@text) and @clauses.drafts.extends(old @clauses.drafts)

    @clauses.add(line, @text)
  }

  spec drafts = @clauses.drafts
  (complete, end) = @clauses.take_complete()
  if complete.is_empty() { return [] }

  size = end - @held_offset
  pieces = with_text(complete, @held[..size], @held_offset)
  proof drafts_are_filled(drafts, @text, end, @returned, pieces)
  @held = copy @held[size..]
  @held_offset = end
  @returned = proof_only(@returned + pieces)
  pieces
}

// Ends the contract, and returns the pieces that are left.
export fn Outliner.finish(take self) -> List<Piece> {
  claim joined(result) == old @held.bytes
  claim are_origins_of((old self).final_origins(), old @returned + result)

  if @held.is_empty() { return [] }

  drafts = @clauses.finish(@lines.finish(), @text)
  spec last_drafts = drafts
  pieces = with_text(drafts.finish(), @held, @held_offset)
  proof drafts_are_filled(last_drafts, old @text, (old @text).size, old @returned, pieces)
  pieces
}

// Gives each piece the text up to where the next one starts.
fn with_text(blank: [Piece], text: Str, text_offset: Size) -> List<Piece> {
  require not blank.is_empty()
  proved require blank[0].offset == text_offset

  claim joined(result) == text.bytes
  claim result.size == blank.size
  claim every at, piece in result { is_filled(piece, blank, at, text.bytes, text_offset) }

  var pieces = List<Piece>(), start = 0
  for index, each in blank {
    invariant 0 <= start <= text.size and joined(pieces) == text.bytes[..start]
    invariant pieces.size == index and start == start_of(blank, index, text.bytes, text_offset)

    end = if blank.get(index + 1) is some(next) { next.offset - text_offset } else { text.size }
    pieces.push(Piece { ..each, text: text[start..end] })
    start = end
  }

  pieces
}

pub spec fn joined(pieces: [Piece]) -> [u8] { pieces.flat_map(piece => piece.text.bytes) }

pub spec fn Outliner.held_bytes(self) -> [u8] { @held.bytes }

pub spec fn Outliner.returned_pieces(self) -> [Piece] { @returned }

// Returns the origins of all the pieces, if the contract ends here.
pub spec fn Outliner.final_origins(self) -> [Origin] {
  opaque

  if @held.is_empty() { return @clauses.drafts.taken_origins() }
  @clauses.finish(@lines.unfinished(), proof_only(@text)).all_origins()
}
