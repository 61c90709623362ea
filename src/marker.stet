// A marker is a token that may be a label, or a defined term, with what the words around it say.
// cues.stet makes markers, and the search decides what each one is.

import ./reading { Reading, term_reading }
import ./token { Token }

pub data Marker {
  token: Token,
  standing: Standing = :clear,
  context: Context = Context {},
  proviso: Proviso? = none,
  // What it is in each kind of clause, if it's a term.
  term: Roles? = none,
}

// How sure the words around a marker make it that the marker is a label.
pub type Standing =
  | clear
  // A label, unless it would be the only item of a list that starts late.
  | likely
  // A label only if it fits the numbering.
  | doubtful

// What the words on and before a marker's line say about where it could go.
pub data Context {
  announcer: Announcer = :nobody,
  // Whether the text before it ends in a full stop, break or no break.
  follows_stop: Bool = false,
  // Whether a line such as "RECITALS" or "NOW, THEREFORE" has come since the marker before it.
  follows_divider: Bool = false,
  // Whether a line such as "Parties" or "RECITALS" has introduced any list that it starts.
  follows_introduction: Bool = false,
  // Whether the marker before it begins with the same word, as "Exhibit A" does before "Exhibit B".
  follows_same_division: Bool = false,
  // Whether the line before it, break or no break, starts with a marker that names a clause.
  joins_run: Bool = false,
  // Whether its own line ends in a full stop.
  ends_with_stop: Bool = false,
  // Whether its own line has "definitions" or "defined terms".
  heads_definitions: Bool = false,
}

// Whose words have just announced a list, as "the following:" does.
pub type Announcer =
  | nobody
  // The latest clause's. Its label also announces an item on the same line, as in "2.1 (a) The".
  | clause
  // Those of a definition that has no label. They announce no list for the clause around it.
  | definition

// Says that a marker is plain text, unless an open list of clauses is at one of these labels.
pub data Proviso { open_at: List<Reading>, cause: Cause }

// Why the words make a marker plain text.
pub type Cause =
  // Its dots lead to a short number, as those of an entry in a table of contents do.
  | fee
  // It begins like a reference, as "(b) of the covenants" does after ", or".
  | like_reference
  // It's an item of a list inside a sentence.
  | in_sentence
  // The same, but the sentence has already had an item with its number.
  | repeated_in_sentence

// Whether it has a proviso because of how its own line reads, and not because of a sentence.
pub fn Marker.reads_as_text(self) -> Bool { @proviso?.cause is some(:fee | :like_reference) }

// What a line that starts with a term is.
pub type Role =
  | definition
  // It looks like a definition, but stays text, with a warning.
  | doubtful_text
  | plain_text

// Only an outline knows whether a line is in a clause of definitions.
pub data Roles { among_definitions: Role, elsewhere: Role }

pub fn Roles.role(self, is_among_definitions: Bool) -> Role {
  if is_among_definitions { @among_definitions } else { @elsewhere }
}

// Keeps a term in the text wherever it would have started a definition.
pub fn Marker.take_for_header(edit self) {
  claim @token == old @token and @is_term() == (old self).is_term()

  edit roles = @term else return
  if roles.among_definitions is :definition { roles.among_definitions = :doubtful_text }
  if roles.elsewhere is :definition { roles.elsewhere = :doubtful_text }
}

pub fn Marker.is_term(self) -> Bool { @term is not none }

pub spec fn Marker.is_parsed(self) -> Bool {
  if @is_term() { @token.readings == [term_reading] } else { @token.is_parsed() }
}
