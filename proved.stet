// The rules that span several calls.

import ./outliner { Options, Outliner, joined }
import ./src/piece { Piece }

// Joining the pieces gives back the text, however it's split into chunks.
pub fn outline_chunks(chunks: [Text], options: Options) -> List<Piece> {
  claim joined(result) == chunks.flat_map(chunk => chunk.bytes)

  var outliner = Outliner.new(options), pieces = List<Piece>()
  for at, chunk in chunks {
    invariant joined(pieces) + outliner.held_bytes() == chunks[..at].flat_map(each => each.bytes)

    pieces.append(outliner.push(chunk))
  }

  pieces + outliner.finish()
}
