// When the lookahead ends inside a list of exhibits or mentions, its first line is guessed to be a
// heading. The rest can then only be headings too, so they're just as uncertain. This follows the
// settled labels, to tell how far that goes.

import ./listed { Kind }
import ./marker { Marker }
import ./mention
import ./outline { Outline }

// The kind of list that the latest label may have been in, if it rested on a guess.
pub type Guess { list: Kind? = none }

pub fn Guess.new() -> Guess { Guess {} }

// Whether the next marker may be a later line of that list.
pub fn Guess.covers(self, marker: Marker) -> Bool {
  @list is some(kind)
    and kind.admits(marker)
    and (marker.token.names_exhibit() or mention.has_sign(marker))
}

// Takes a marker that's about to be placed in an outline. `is_new` says that the lookahead ended
// before it could be judged.
pub fn Guess.follow(edit self, before: Outline, marker: Marker, is_new: Bool) {
  if marker.is_term() { return }
  if not (is_new or @covers(marker)) {
    @list = none
    return
  }

  starts_mentions = is_new and before.would_close_clause(marker)
  continues_mentions = @list is some(:mentions) and marker.token.has_word()
  @list = if starts_mentions or continues_mentions {
    :mentions
  } else if marker.token.names_exhibit() {
    :exhibits
  } else {
    none
  }
}
