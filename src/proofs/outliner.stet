// Lemmas for the outliner's claims.

part of outliner

// Returns where a draft starts in a text with this offset. Past the last one, that's the text's
// end.
spec fn start_of(blank: [Piece], at: Int, text: [u8], offset: Int) -> Int {
  if blank.get(at) is some(draft) { draft.offset - offset } else { text.size }
}

spec fn is_filled(piece: Piece, blank: [Piece], at: Int, text: [u8], offset: Int) -> Bool {
  start = start_of(blank, at, text, offset)
  end = start_of(blank, at + 1, text, offset)
  blank.get(at) is some(draft)
    and piece == Piece { ..draft, text: piece.text }
    and 0 <= start <= end <= text.size
    and piece.text.bytes == text[start..end]
}

// The pieces are the first of the pending drafts, with the text up to `end`.
proof fn drafts_are_filled(
  drafts: Drafts,
  text: [u8],
  end: Int,
  returned: [Piece],
  pieces: [Piece],
) {
  spec pending = drafts.pending()
  spec origins = drafts.all_origins()

  require drafts.is_in(text) and are_origins_of(drafts.taken_origins(), returned)
  require pieces.size <= pending.size and end == start_of(pending, pieces.size, text, 0)
  require pending[0].offset <= end <= text.size
  require every at, piece in pieces {
    is_filled(piece, pending[..pieces.size], at, text[pending[0].offset..end], pending[0].offset)
  }

  claim are_origins_of(origins[..drafts.taken() + pieces.size], returned + pieces)

  prove every at, piece in pieces { origins[drafts.taken() + at].is_origin_of(piece) } by {
    draft_is_filled(
      origins[drafts.taken() + at],
      pending[at],
      text,
      start_of(pending, at + 1, text, 0),
      piece,
    )
  }
}

proof fn draft_is_filled(source: Origin, draft: Piece, text: [u8], end: Int, piece: Piece) {
  require source.is_sound() and source.is_shown_by(draft) and source.is_in(text, 0)
  require draft.offset <= end <= text.size and (end == text.size or source.end() <= end)
  require piece == Piece { ..draft, text: piece.text }
    and piece.text.bytes == text[draft.offset..end]

  claim source.is_origin_of(piece)
}
