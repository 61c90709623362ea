// Says where each piece came from, for the claims. None of this is built.

import ./cues { Found }
import ./piece { Label, Piece, Warning }
import ./search { Decision }
import ./unbroken { Lists }

// A marker, its place in the text, and what the search decided about it.
pub spec data Choice { found: Found, line: Int, offset: Int, decision: Decision }

// The choices that one piece rests on.
pub spec data Origin {
  // What the clauses before it left for its label to follow.
  before: Lists,
  // The choices of the labels in its path. The last is its own.
  path: [Choice],
  // The choices that kept a marker in its text.
  kept: [Choice],
}

pub spec fn preamble() -> Origin { Origin { before: unbroken.no_lists(), path: [], kept: [] } }

// Returns the origins after one more choice. Every choice is in one of them.
pub spec fn with_choice(origins: [Origin], choice: Choice) -> [Origin] {
  latest = previous(origins, origins.size)
  placement = choice.decision.placement
    else return origins[..max(origins.size - 1, 0)]
      + [Origin { ..latest, kept: latest.kept + [choice] }]

  parents = latest.path[..min(placement.depth, latest.path.size)]
  clause = Origin { before: latest.after(), path: parents + [choice], kept: [] }
  if choice.offset == 0 { [clause] } else { origins + [clause] }
}

pub spec fn previous(origins: [Origin], at: Int) -> Origin { origins.get(at - 1) else preamble() }

pub spec fn Origin.after(self) -> Lists {
  search.lists_after(@before, @path.last()?.decision.placement)
}

// The indentation and the marker.
pub spec fn Choice.opening(self) -> [u8] { @found.indent + @found.marker.token.text.bytes }

pub spec fn Choice.end(self) -> Int { @offset + @opening().size }

pub spec fn Origin.start(self) -> Int { @path.last()?.offset else 0 }

// Returns where its last marker ends.
pub spec fn Origin.end(self) -> Int {
  if (@kept.last() else @path.last()) is some(choice) { choice.end() } else { 0 }
}

// Whether the first origin is at the start of the text, and each of the others follows on.
pub spec fn are_in_order(origins: [Origin]) -> Bool {
  every at, origin in origins {
    origin.is_sound()
      and origin.follows(previous(origins, at))
      and (at == 0) == (origin.start() == 0)
  }
}

pub spec fn Origin.follows(self, earlier: Origin) -> Bool {
  opaque

  @before == earlier.after()
    and earlier.end() <= @start()
    and (@path.is_empty() or @path[..@path.size - 1].is_prefix_of(earlier.path))
}

pub spec fn Origin.is_sound(self) -> Bool {
  opaque

  open = @after().path()
  0 <= @start() <= @end()
    and open.size == @path.size
    and @after().has_no_stray_term()
    and (@path.last() is none or @path[@path.size - 1].end() <= @end())
    and (every depth, choice in @path {
      choice.found.is_genuine()
        and choice.decision.placement is some(placement)
        and placement.depth == depth
        and unbroken.has_label(open[depth], placement.reading)
        and choice.found.marker.token.readings.has(placement.reading)
    })
    and every choice in @kept { @start() <= choice.offset < choice.end() <= @end() }
}

// Whether each piece comes from the origin at its position.
pub spec fn are_origins_of(origins: [Origin], pieces: [Piece]) -> Bool {
  origins.size == pieces.size
    and are_in_order(origins)
    and every at, piece in pieces { origins[at].is_origin_of(piece) }
}

pub spec fn Origin.is_origin_of(self, piece: Piece) -> Bool {
  opaque

  @is_shown_by(piece) and @is_in(piece.text.bytes, piece.offset)
}

// Whether its own label and the markers that it kept are in a text that starts at this offset.
pub spec fn Origin.is_in(self, text: [u8], offset: Int) -> Bool {
  opaque

  (@path.is_empty() or @path[@path.size - 1].is_in(text, offset))
    and every choice in @kept { choice.is_in(text, offset) }
}

pub spec fn Choice.is_in(self, text: [u8], offset: Int) -> Bool {
  appears_at(text, @opening(), @offset - offset)
}

// Whether the piece tells the caller all that its choices call for.
pub spec fn Origin.is_shown_by(self, piece: Piece) -> Bool {
  opaque

  piece.offset == @start()
    and piece.line == (@path.last()?.line else 1)
    and @has_path_in(piece)
    and @has_mark_in(piece)
    and @has_warnings_in(piece)
}

// Rule 2: each label is spelled as its marker is, and has the number that was read from that.
pub spec fn Origin.has_path_in(self, piece: Piece) -> Bool {
  piece.path.size == @path.size
    and every depth, choice in @path { choice.is_label(piece.path[depth]) }
}

pub spec fn Choice.is_label(self, label: Label) -> Bool {
  @decision.placement is some(placement)
    and label.text == @found.marker.token.text
    and label.numbering == placement.reading.style.numbering
    and label.numbers
      == if unbroken.is_term(placement.reading) {
        []
      } else {
        unbroken.numbers_of(placement.reading)
      }
}

// Rule 4: it's uncertain exactly if one of its choices was made while it was still open.
pub spec fn Origin.has_mark_in(self, piece: Piece) -> Bool {
  piece.is_uncertain == (any_was_open(@path) or any_was_open(@kept))
}

spec fn any_was_open(choices: [Choice]) -> Bool {
  any choice in choices { choice.decision.was_open() }
}

// Rule 5: a break has a warning, and the next item of a plain list has none. A marker that was kept
// as text has one too, unless it may be in a list inside a sentence, or is a term that needs a
// clause of definitions.
pub spec fn Origin.has_warnings_in(self, piece: Piece) -> Bool {
  has_break_warning = @path.last() is some(own) and any warning in piece.warnings {
    own.is_named_by(warning) and warning.problem is not :read_as_text
  }

  (has_break_warning or not @is_break())
    and (not @is_next_plain_item()
      or every warning in piece.warnings { warning.problem is :read_as_text })
    and every choice in @kept {
      search.may_be_plain_text(choice.found.marker) or any warning in piece.warnings {
        choice.is_named_by(warning) and warning.problem is :read_as_text
      }
    }
}

spec fn Choice.is_named_by(self, warning: Warning) -> Bool {
  warning.line == @line and warning.label == @found.marker.token.text
}

pub spec fn Origin.is_break(self) -> Bool {
  @path.last() is some(own)
    and own.decision.placement is some(placement)
    and not @before.is_unbroken_by(own.found.marker, placement.depth, placement.reading)
}

pub spec fn Origin.is_next_plain_item(self) -> Bool {
  @path.last()?.decision.placement is some(placement)
    and @before.goes_on_plainly(placement.depth, placement.reading)
}
