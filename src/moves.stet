// The ways in which one outline can take a marker: which there are, what each costs, and which wins
// a tie.

import ./listed
import ./marker { Marker }
import ./outline { Outline, Placement }
import ./search { is_fair_choice }

// One way for an outline to take a marker. A move without a placement passes over it.
pub data Move {
  placement: Placement?,
  is_flawed: Bool,
  cost: Int,
  // Whether it makes a break in or around a definition, with a label that has a place without one.
  is_long_shot: Bool = false,
}

// Returns the moves, with those that win a tie first.
pub fn moves_for(outline: Outline, marker: Marker, later: [Marker]) -> List<Move> {
  claim every move in result { is_fair_choice(outline.lists(), marker, move.placement) }

  // Rule 3: a place counts against its outline exactly when it has a flaw, and unless the marker is
  // plain text, every place without one is tried.
  claim every move in result {
    if move.placement is some(placement) { move.is_flawed == (placement.flaw is not none) }
  }

  claim if not outline.is_plain_text(marker)
      and not listed.verdict(outline, marker, later).is_listed {
    every placement in outline.placements(marker) {
      placement.flaw is not none or any move in result { move.placement == placement }
    }
  }

  if outline.is_plain_text(marker) or listed.verdict(outline, marker, later).is_listed {
    return [passing(if marker.reads_as_text() { :lost_item } else { :as_text })]
  }

  var placements = outline.placements(marker)
  pass = pass_for(outline, marker, placements)
  drop_far_fetched(edit placements, marker)

  var found = placings(outline, marker, placements)
  if pass is some(reason) {
    found.insert(
      if goes_first(reason, marker, placements) { 0 } else { found.size },
      passing(reason),
    )
  }

  found
}

// Why an outline may pass over a marker, and what that costs it.
table Pass  | cost: Int      | is_flawed: Bool {
  // It's plain text or a listed line, or goes on with a list inside a definition's sentence.
  as_text   | 0              | false
  // A fee, or an item after ", or", is lost with no warning in an outline that hasn't opened its
  // list. So any plausible outline that has is better.
  lost_item | plausible_jump | false
  // It's doubtful, or is a term that starts no definition.
  in_doubt  | pass_cost      | false
  // It's likely to be a label, but would be the only item of a list that starts late.
  lone_item | pass_cost      | true
}

// Returns why a marker that has these places may be passed over, if it may.
fn pass_for(outline: Outline, marker: Marker, placements: [Placement]) -> Pass? {
  if outline.is_in_defining_sentence(marker) { return :as_text }

  match marker.standing {
    :clear if marker.is_term() and placements.is_empty() => :in_doubt
    :likely if placements.all(place => place.starts_list and place.flaw is not none) => :lone_item
    :doubtful if not placements.any(place => outline.has_counted_to(place)) => :in_doubt
    else => none
  }
}

// A far-fetched place is only tried as a last resort. It would seldom win, and until it lost it
// would hold up a label that's plain to any reader.
fn drop_far_fetched(edit placements: List<Placement>, marker: Marker) {
  if marker.standing is :doubtful or placements.any(is_plausible) {
    placements.retain(is_plausible)
  }
}

// A label that's further than this from the number that was due is far-fetched. These leave out "I"
// as the ninth letter of a new list, and "c" as Roman 100.
const plausible_late_start = 7
const plausible_jump = 25

fn is_plausible(placement: Placement) -> Bool {
  placement.distance <= if placement.starts_list { plausible_late_start } else { plausible_jump }
}

// Continuing a list costs nothing. With these, it takes two doubtful markers to make a new one.
const new_list_cost = 3
const pass_cost = 2

// Where a list was announced, it's starting one that costs nothing.
const ignored_announcement_cost = 1

fn passing(reason: Pass) -> Move {
  Move { placement: none, is_flawed: reason.is_flawed, cost: reason.cost }
}

fn placings(outline: Outline, marker: Marker, placements: [Placement]) -> List<Move> {
  is_announced = outline.announces(marker)
  has_long_shots = not outline.definition.is_empty() and placements.any(place => place.flaw is none)
  placements.map(placement => Move {
    placement,
    is_flawed: placement.flaw is not none,
    cost: placement.distance + surprise(placement.starts_list, is_announced),
    is_long_shot: has_long_shots and placement.flaw is not none,
  })
}

table surprise(starts_list: Bool, is_announced: Bool) -> Int {
  true  | false => new_list_cost
  false | true  => ignored_announcement_cost
  _     | _     => 0
}

// Whether passing over a marker wins a tie with placing it. The next number doesn't refute an
// inserted one that's out of place, so that outline comes last. Otherwise "2A High Street" would
// sway a later tie though it stayed text.
fn goes_first(reason: Pass, marker: Marker, placements: [Placement]) -> Bool {
  if reason is :as_text { return true }

  marker.token.readings[0].is_inserted()
    and placements.all(placement => placement.flaw is some(flaw) and flaw.kind is not :repeated)
}

// A label that's the next of two lists in one style continues the outer one after a full stop, and
// otherwise the inner one.
pub fn Move.wins_tie(self, rival: Move, marker: Marker) -> Bool {
  own = @placement else return false
  other = rival.placement else return false
  own.is_due()
    and other.is_due()
    and own.reading == other.reading
    and (own.depth < other.depth) == marker.context.follows_stop
}
