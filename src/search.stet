// Keeps several outlines alive, and settles each label once they agree on it or a limit is reached.

part proofs/search

import ./guess { Guess }
import ./listed { Awaited }
import ./marker { Marker }
import ./moves { Move, moves_for }
import ./outline { Outline, Placement, is_fair }
import ./unbroken { Lists }

// What was settled about one marker.
pub data Decision {
  // This is none if the marker is just part of the text.
  placement: Placement?,
  // Whether a limit forced the choice while a later label could still have changed it.
  is_forced: Bool,
  // Whether it's plainly text, as it is in a list inside a sentence, and so needs no warning.
  is_plain_text: Bool = false,
  // Whether the text after it is in a clause of definitions.
  is_among_definitions: Bool = false,
  grounds: ProofOnly<Grounds>,
}

// What the search knew when it made a decision.
pub spec data Grounds {
  // What each of the live outlines did with the marker.
  options: [Placement?],
  // Whether those rested on a guess about a list of exhibits or mentions.
  is_guess: Bool,
}

pub spec fn Decision.was_open(self) -> Bool {
  @grounds.is_guess or any option in @grounds.options { option != @placement }
}

// One possible outline.
type Candidate {
  outline: Outline,
  // What it does with each of the markers that aren't settled yet.
  moves: List<Move> = [],
  flaws: Int = 0,
  // How unusual its moves are. This only decides between outlines with equally many flaws.
  cost: Int = 0,
}

pub type Search {
  lookahead: Size,
  max_outlines: Size,
  // The outline as of the latest decision.
  settled: Outline = Outline {},
  waiting: List<Marker> = [],
  candidates: List<Candidate> = [Candidate { outline: Outline {} }],
  guess: Guess = Guess.new(),
}
  // Each candidate is what its moves make of the settled outline, and all have got equally far.
  claim not @candidates.is_empty()
  claim every candidate in @candidates {
    candidate.moves.size == @candidates[0].moves.size and candidate.extends(@settled, @waiting)
  }

spec fn Candidate.extends(self, settled: Outline, waiting: [Marker]) -> Bool {
  @moves.size <= waiting.size
    and leads(settled.lists(), waiting, @moves.map(move => move.placement), @outline.lists())
}

// Whether the first markers can fairly be given these places, one after another, and that takes the
// lists from `start` to `end`.
pub spec fn leads(start: Lists, markers: [Marker], places: [Placement?], end: Lists) -> Bool {
  if places.is_empty() { return start == end }
  not markers.is_empty()
    and is_fair_choice(start, markers[0], places[0])
    and leads(lists_after(start, places[0]), markers[1..], places[1..], end)
}

pub spec fn is_fair_choice(lists: Lists, marker: Marker, place: Placement?) -> Bool {
  if place is some(placement) { return is_fair(lists, marker, placement) }
  marker.standing is not :clear
    or marker.is_term()
    or may_be_plain_text(marker)
    or marker.token.names_clause()
    or any reading in marker.token.readings { reading.is_exhibit() }
}

pub spec fn may_be_plain_text(marker: Marker) -> Bool {
  if marker.term is some(roles) {
    roles.among_definitions is :plain_text or roles.elsewhere is :plain_text
  } else {
    marker.proviso is not none
  }
}

pub spec fn lists_after(lists: Lists, place: Placement?) -> Lists {
  if place is some(placement) {
    lists.after(placement.depth, placement.reading, placement.flaw is not none)
  } else {
    lists
  }
}

pub spec fn Search.lists(self) -> Lists { @settled.lists() }
pub spec fn Search.queue(self) -> [Marker] { @waiting }

// Whether the decisions are about the first of the markers, in order, and the rest still wait.
pub spec fn Search.has_decided(
  self,
  start: Lists,
  markers: [Marker],
  decisions: [Decision],
) -> Bool {
  decisions.size <= markers.size
    and @waiting == markers[decisions.size..]
    and decide(start, markers, decisions, @lists())
    and every at, decision in decisions { decision.is_flagged_truly(markers[at]) }
}

pub spec fn Decision.is_flagged_truly(self, marker: Marker) -> Bool {
  @is_forced == @was_open() and (may_be_plain_text(marker) or not @is_plain_text)
}

pub spec fn decide(start: Lists, markers: [Marker], decisions: [Decision], end: Lists) -> Bool {
  opaque

  leads(start, markers, decisions.map(decision => decision.placement), end)
}

// An outline with one flaw too many stays alive, since a later label may even the score. In "(g)
// (i) (j)", the (i) that skips a letter is the better one in the end.
const spare_flaws = 1

// After a definition's 1., 2. and 3., clause 3. could be a repeat inside it, and all the later
// clauses would fit there too. So such an outline only has this many labels to even the score.
const long_shot_reach = 16

pub fn Search.new(lookahead: Size, max_outlines: Size) -> Search {
  claim result.lists() == unbroken.no_lists() and result.queue().is_empty()

  Search { lookahead, max_outlines }
}

// Takes the next marker, and returns the decisions that it leads to, oldest first.
pub fn Search.add(edit self, take marker: Marker) -> List<Decision> {
  claim @has_decided((old self).lists(), old @waiting + [old marker], result)

  @waiting.push(marker)
  prove every candidate in @candidates { candidate.extends(@settled, @waiting) } by {
    more_markers(
      @lists(),
      old @waiting,
      old marker,
      candidate.moves.map(move => move.placement),
      candidate.outline.lists(),
    )
  }

  @advance(:lines_and_labels)
}

// Says that the next marker won't join a run of lines that name clauses, and returns the decisions
// that were only waiting for that.
pub fn Search.end_run(edit self) -> List<Decision> {
  claim @has_decided((old self).lists(), old @waiting, result)

  @advance(:labels)
}

// Whether the marker is a term, and one like it is waiting with no label since. It can then change
// no outline. Any number of terms may wait on one label, so searching them all would be quadratic.
pub fn Search.has_term_like(self, marker: Marker) -> Bool {
  claim if result { marker.is_term() and not @queue().is_empty() }

  if not marker.is_term() { return false }

  for earlier in reverse @waiting {
    if not earlier.is_term() { break }
    if earlier.term == marker.term
        and earlier.context.follows_divider == marker.context.follows_divider {
      return true
    }
  }

  false
}

// Decides the markers that are left. No limit forces these choices, since there's no more text.
pub fn Search.finish(edit self) -> List<Decision> {
  claim @has_decided((old self).lists(), old @waiting, result) and @waiting.is_empty()

  var decisions = @advance(:nothing)
  @candidates = [copy best(@candidates, @waiting)]
  while @searched() > 0 {
    invariant @candidates.size == 1 and @searched() == @waiting.size

    decisions.push(@settle_oldest(is_guess: false))
  }

  decisions
}

// What the rest of the text may still bring. Once a run has ended, no verdict awaits a line until
// there's another label, since a term neither changes a verdict nor sends the search back.
type Coming = lines_and_labels | labels | nothing

table can_wait(awaited: Awaited, coming: Coming) -> Bool {
  :line  | :lines_and_labels            => true
  :label | :lines_and_labels or :labels => true
  _      | _                            => false
}

// Searches the waiting markers, and stops at an exhibit or a mention that can't be judged yet.
fn Search.advance(edit self, coming: Coming) -> List<Decision> {
  claim @has_decided((old self).lists(), old @waiting, result)
  claim if coming is :nothing { @searched() == @waiting.size }

  var decisions = List<Decision>(), is_guess = false
  while @searched() < @waiting.size {
    // This holds even where a forced choice sends the search back over the waiting markers.
    invariant @has_decided((old self).lists(), old @waiting, decisions)

    at = @searched()
    awaited = awaited_by(@candidates, @waiting[at], @waiting[at + 1..])
    if can_wait(awaited, coming) {
      // The lookahead doesn't count lines, so the last label that it allows may wait for one.
      spare = Int(awaited is :line and not is_guess)
      if label_count(@waiting) - spare <= @lookahead { break }

      // The oldest marker can't wait any longer, so it's chosen as if the text ended here.
      is_guess = true
    }

    @search_next()
    while not is_guess and @searched() > 0 and is_agreed(@candidates) {
      decisions.push(@settle_oldest(is_guess))
    }

    is_past_lookahead = label_count(@waiting[..@searched()]) > @lookahead
    if @searched() > 0 and (is_past_lookahead or @candidates.size > @max_outlines) {
      decisions.push(@settle_oldest(is_guess))
      is_guess = false
    }
  }

  decisions
}

// Terms don't count towards the lookahead.
fn label_count(markers: [Marker]) -> Int { markers.count(marker => not marker.is_term()) }

// Has the candidates take in the next waiting marker.
fn Search.search_next(edit self) {
  proved require @searched() < @waiting.size

  claim @lists() == (old self).lists() and @waiting == old @waiting

  at = @searched()
  @candidates = survivors(successors(@candidates, @waiting[at], @waiting[at + 1..]), @waiting)
  prove every child in @candidates {
    child.moves.size == at + 1 and child.extends(@settled, @waiting)
  } by {
    if (old @candidates).first_where(each => child.is_child_of(each, @waiting[at]))
        is some(parent) {
      child_extends(child, parent, @settled, @waiting)
    }
  }
}

// Returns the most that any candidate needs before it can judge the marker.
fn awaited_by(candidates: [Candidate], marker: Marker, later: [Marker]) -> Awaited {
  var most = Awaited.nothing
  for candidate in candidates {
    match listed.verdict(candidate.outline, marker, later).awaits {
      :label => return :label
      :line => most = :line
      :nothing => {}
    }
  }

  most
}

// Returns how many of the waiting markers the candidates have taken in.
fn Search.searched(self) -> Size { @candidates[0].moves.size }

// `is_guess` says that the candidates rest on a verdict about a list that isn't final.
fn Search.settle_oldest(edit self, is_guess: Bool) -> Decision {
  proved require @searched() > 0

  claim is_fair_choice((old self).lists(), (old @waiting)[0], result.placement)
  claim result.grounds.options == (old @candidates).map(candidate => candidate.moves[0].placement)
  claim (result.grounds.is_guess or not is_guess) and result.is_flagged_truly((old @waiting)[0])
  claim @lists() == lists_after((old self).lists(), result.placement)
    and @waiting == (old @waiting)[1..]
  claim if old @candidates.size == 1 and not is_guess {
    @candidates.size == 1 and @searched() == (old self).searched() - 1
  }

  var decision = decide_oldest(@candidates, @waiting)
  marker = @waiting.remove(0)
  decision.is_plain_text =
    @settled.is_plain_text(marker) or @settled.is_in_defining_sentence(marker)
  rests_on_guess = is_guess or @guess.covers(marker)
  if decision.placement is not none { @guess.follow(@settled, marker, is_new: is_guess) }
  @settled.apply(marker, decision.placement)
  decision.is_among_definitions = @settled.is_among_definitions()

  if decision.is_forced or is_guess {
    // It isn't enough to drop the outlines that disagree, because one of those may have displaced
    // an outline that agrees. So the waiting markers are searched again.
    @candidates = [Candidate { outline: @settled }]
  } else {
    for edit candidate in @candidates { _ = candidate.moves.remove(0) }
  }

  decision.grounds = proof_only(Grounds { ..decision.grounds, is_guess: rests_on_guess })
  if rests_on_guess { decision.is_forced = true }
  decision
}

fn decide_oldest(candidates: [Candidate], markers: [Marker]) -> Decision {
  require every candidate in candidates { not candidate.moves.is_empty() }

  // The choice comes from an outline that no other beats on flaws, however unusual it is.
  claim any chosen in candidates {
    chosen.moves[0].placement == result.placement
      and every other in candidates { chosen.flaws <= other.flaws }
  }

  // It's marked exactly when a live outline would have chosen otherwise.
  claim result.is_forced == any other in candidates { other.moves[0].placement != result.placement }

  Decision {
    placement: best(candidates, markers).moves[0].placement,
    is_forced: not is_agreed(candidates),
    grounds: proof_only(
      Grounds {
        options: candidates.map(candidate => candidate.moves[0].placement),
        is_guess: false,
      }
    ),
  }
}

fn is_agreed(candidates: [Candidate]) -> Bool {
  candidates.all(candidate => candidate.moves[0].placement == candidates[0].moves[0].placement)
}

// Where none beats another, the earlier one is better.
fn best(candidates: [Candidate], markers: [Marker]) -> read Candidate {
  from candidates

  claim candidates.has(result) and every other in candidates { result.flaws <= other.flaws }

  var leader = 0
  for at, candidate in candidates {
    if candidate.beats(candidates[leader], markers) { leader = at }
  }

  candidates[leader]
}

// Their moves are for the first markers.
fn Candidate.beats(self, other: Candidate, markers: [Marker]) -> Bool {
  claim if @flaws != other.flaws { result == (@flaws < other.flaws) }

  if rank(self) != rank(other) { return rank(self) < rank(other) }

  for at, move in @moves {
    rival = other.moves[at]
    if move.placement != rival.placement { return move.wins_tie(rival, markers[at]) }
  }

  false
}

fn rank(candidate: Candidate) -> (Int, Int) { (candidate.flaws, candidate.cost) }

fn fewest_flaws_of(candidates: [Candidate]) -> Int {
  candidates.min_by(rank)?.flaws
    else panic("every marker has a move, so some outline is always alive")
}

// If a leading outline can take the marker without a flaw, that refutes the outlines that can't.
fn successors(candidates: [Candidate], marker: Marker, later: [Marker]) -> List<Candidate> {
  claim every child in result {
    any parent in candidates { child.is_child_of(parent, marker) }
  }

  // Rule 3: no way for an outline to go on without a flaw is refuted.
  claim every parent in candidates {
    every move in moves_for(parent.outline, marker, later) {
      move.is_flawed or any child in result {
        child.moves == parent.moves + [move] and child.flaws == parent.flaws
      }
    }
  }

  fewest_flaws = fewest_flaws_of(candidates)
  var fitting = List<Candidate>(), broken = List<Candidate>()
  for candidate in candidates {
    children =
      moves_for(candidate.outline, marker, later).map(move => candidate.after(marker, move))
    fits = children.any(child => child.flaws == candidate.flaws)
    if fits { fitting.append(children) } else { broken.append(children) }
  }

  if not fitting.any(child => child.flaws == fewest_flaws) { fitting.append(broken) }
  fitting
}

spec fn Candidate.is_child_of(self, parent: Candidate, marker: Marker) -> Bool {
  move = @moves.last() else return false
  @moves == parent.moves + [move]
    and is_fair_choice(parent.outline.lists(), marker, move.placement)
    and @outline.lists() == lists_after(parent.outline.lists(), move.placement)
}

fn Candidate.after(self, marker: Marker, move: Move) -> Candidate {
  claim result.moves == @moves + [move] and result.flaws == @flaws + Int(move.is_flawed)
  claim result.outline.lists() == lists_after(@outline.lists(), move.placement)

  var next = copy self
  next.outline.apply(marker, move.placement)
  next.flaws += Int(move.is_flawed)
  next.cost += move.cost
  next.moves.push(move)
  next
}

// Candidates that have the same lists open fare alike from here on, so only the best of them is
// kept.
fn survivors(take candidates: List<Candidate>, markers: [Marker]) -> List<Candidate> {
  // An outline is only ever dropped for one that has no more flaws, and if it leads, for one that
  // has the same lists open too.
  claim every candidate in old candidates {
    any other in result {
      other.outline == candidate.outline and other.flaws <= candidate.flaws
    } or any other in old candidates { other.flaws < candidate.flaws }
  }

  claim not result.is_empty() and every candidate in result { (old candidates).has(candidate) }

  fewest_flaws = fewest_flaws_of(candidates)
  var kept = List<Candidate>()
  for candidate in take candidates {
    if candidate.flaws > fewest_flaws + spare_flaws { continue }
    if candidate.flaws > fewest_flaws and candidate.has_missed(markers) { continue }

    match kept.find_where(other => other.outline == candidate.outline) {
      some(index) => if candidate.beats(kept[index], markers) { kept[index] = candidate }
      none => kept.push(candidate)
    }
  }

  kept
}

// Whether it took a long shot that has run out of labels. Its moves are for the first markers.
fn Candidate.has_missed(self, markers: [Marker]) -> Bool {
  at = @moves.find_where(move => move.is_long_shot) else return false
  label_count(markers[at + 1..@moves.size]) >= long_shot_reach
}
