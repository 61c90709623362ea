// Tells labels from references by the words around them. Where the words don't settle it, the
// marker is handed on as doubtful, and the numbering decides.

part above, term_lines

import unicode
import ./contents
import ./gap { Gap, Kind }
import ./marker { Announcer, Context, Marker, Proviso, Role, Roles, Standing }
import ./reading { Division, Reading, heads_division, term_reading }
import ./sentence { Inline, Sentence }
import ./term { Sign, Term }
import ./token { Token }
import ./unread
import ./wording/endings { Ending }
import ./wording/openings { Introduction }
import ./wording/phrases
import ./wording/punctuation
import ./wording/quantities
import ./wording/references
import ./wording/titles { CitingTitle, Shape }

// What the lines so far say about the next one.
pub type Cues {
  finds_terms: Bool,
  above: Above = Above {},
  // The line before a break, if the break came in the middle of its sentence.
  interrupted: Above? = none,
  gap: Gap = Gap.new(),
  before_headers: BeforeHeaders = BeforeHeaders {},
  sentence: Sentence = Sentence.new(),
  latest: Latest = Latest {},
  // Whether a line has seemed to define a term since the latest label.
  is_in_definition: Bool = false,
  follows_divider: Bool = false,
  // What has introduced the parties or the recitals, unless a heading or the terms have begun
  // since.
  introduction: Introduction? = none,
  // The division that the latest marker names, unless that may be a reference standing by itself.
  division: Division? = none,
}

// The latest line that isn't a break.
data Latest {
  announces_list: Bool = false,
  ends_with_stop: Bool = false,
  names_clause: Bool = false,
}

// A line that could be a running header is read as text. This is put back if it proves to be one.
data BeforeHeaders { interrupted: Above? = none, latest: Latest = Latest {} }

pub fn Cues.new(finds_terms: Bool) -> Cues { Cues { finds_terms } }

// A marker, and how many bytes of its line come before the piece that it would start.
pub data Found { marker: Marker, column: Size, indent: ProofOnly<[u8]> }

// The indentation and the marker.
pub spec fn Found.opening(self) -> [u8] { @indent + @marker.token.text.bytes }

pub spec fn Found.end(self) -> Int { @column + @indent.size + @marker.token.text.size }

// Whether the marker is what the parser found, and only indentation comes before it in its piece.
pub spec fn Found.is_genuine(self) -> Bool {
  @marker.is_parsed() and not @marker.token.text.is_empty() and token.is_indent(@indent)
}

pub spec fn Found.is_in(self, line: [u8]) -> Bool {
  @is_genuine() and appears_at(line, @indent + @marker.token.text.bytes, @column)
}

pub spec fn are_found_in(line: [u8], found: [Found]) -> Bool {
  every at, each in found {
    each.is_in(line) and (at == 0 or found[at - 1].end() <= each.column)
  }
}

// What one line shows.
pub data Signs {
  // Its markers, apart from one that's plainly a reference. A term is a marker too, on a line that
  // has no other.
  markers: List<Found>,
  // Any label such as (2A), which can't be read and needs a warning.
  unread: Text?,
  // Whether it shows that no more lines will join a run of mentions.
  ends_run: Bool,
  headers: Headers,
}

// What a line shows about the latest lines that looked like running headers.
pub type Headers =
  // There were none, or they were text.
  | absent
  // It's too early to tell, and this line may be one too.
  | possible
  // They were headers, and this is the first line of text after their page break.
  | confirmed

// Takes the next line. An entry in a table of contents has no markers, but is still text.
pub fn Cues.read(edit self, line: Str, is_entry: Bool = false) -> Signs {
  claim are_found_in(line.bytes, result.markers)

  was_in_run = @is_run_open()
  whole = unicode.trim(token.skip_spaces(line))
  kind = gap.kind_of(whole)
  headers = @follow_gap(line, kind)
  (markers, unread_label) = @find_markers(line, whole, kind, is_entry)
  ends_run = not @is_run_open()
    and (was_in_run or (markers.last() is some(last) and last.marker.token.names_clause()))
  Signs { ends_run, markers, unread: unread_label, headers }
}

// Says what the latest lines were, if the text ends here.
pub fn Cues.last_headers(self) -> Headers {
  if @gap.has_headers() { :confirmed } else { :absent }
}

// Whether the latest line of text starts by naming a clause. Lines that may prove to be running
// headers don't count yet.
fn Cues.is_run_open(self) -> Bool {
  @latest.names_clause or (@gap.may_have_headers() and @before_headers.latest.names_clause)
}

// `whole` is the line, trimmed.
fn Cues.find_markers(
  edit self,
  line: Str,
  whole: Str,
  kind: Kind,
  is_entry: Bool,
) -> (List<Found>, Text?) {
  claim are_found_in(line.bytes, result.0)

  var found = List<Found>(), rest = token.skip_spaces(line)
  unread_label: Text? = if is_entry { none } else { @unread_label(rest) }
  if not is_entry and @judged(rest) is some(first) {
    spec indent = line.bytes[..line.size - rest.size]
    rest = after(first.token, rest)
    found.push(Found { marker: first, column: 0, indent: proof_only(indent) })

    while run_in(rest) is some((item, start)) {
      invariant are_found_in(line.bytes, found) and found.size > 0
      invariant found[found.size - 1].end() <= line.size - rest.size
      invariant rest.bytes == line.bytes[line.size - rest.size..]

      column = line.size - rest.size + start
      rest = after(item, rest[start..])
      next = item_under(found[found.size - 1].marker, item)
      found.push(Found { marker: next, column, indent: proof_only([]) })
    }
  }

  may_define = @finds_terms and found.is_empty() and unread_label is none and not is_entry
  if may_define and term.parse(rest) is some(defined) {
    spec indent = line.bytes[..line.size - rest.size]
    named = @follow_term(defined, whole, kind)
    return ([Found { marker: named, column: 0, indent: proof_only(indent) }], none)
  }

  if found.first() is some(unsure) and unsure.marker.reads_as_text() {
    // If it turns out to be plain text, it mustn't have changed how the next line is read.
    var no_labels = List<Found>()
    @follow_line(whole, kind, edit no_labels, whole)
    @above.unsure_readings = copy unsure.marker.token.readings
  } else {
    @follow_line(whole, kind, edit found, unicode.trim(rest))
  }

  // A fee's amount finishes its line, however long the dots make that.
  if not found.is_empty() and contents.leads_to_number(whole) { @above = Above {} }
  (found, unread_label)
}

fn Cues.unread_label(self, text: Str) -> Text? {
  found = try unread.parse(text)
  plain = try @judged(found.plain_line)
  if plain.reads_as_text() { none } else { copy found.label }
}

// Carries what the line before a break says over to the line after it.
fn Cues.follow_gap(edit self, line: Str, kind: Kind) -> Headers {
  if kind is :blank_or_number { @interrupted = @unfinished_line() }
  if kind is :possible_header and @gap.headers == 0 {
    @before_headers = BeforeHeaders { interrupted: @unfinished_line(), latest: @latest }
  }

  follows_headers = @gap.take_line(line, kind)
  if not follows_headers {
    return if @gap.may_have_headers() { :possible } else { :absent }
  }

  @interrupted = @before_headers.interrupted.take()
  announces_list = @latest.announces_list or @before_headers.latest.announces_list
  @latest = Latest { ..@before_headers.latest, announces_list }
  if @above.citing_title is some(:name) { @above = Above {} }
  :confirmed
}

// Returns the line that a break here would interrupt.
fn Cues.unfinished_line(self) -> Above? {
  if @above.is_cut_short() { @above } else { @interrupted }
}

// Takes a trimmed line. `text` is what follows its markers.
fn Cues.follow_line(edit self, line: Str, kind: Kind, edit found: [Found], text: Str) {
  claim every at, each in found { each.is_same_label((old found)[at]) }

  inside = @sentence.items_in(line, text)
  next_above = @as_above(line, found, text, has_items: not inside.is_empty())
  if kind is not :blank_or_number {
    @follow_sentence(edit found, text, inside)
    @follow_paragraph(line, found, text)
    @interrupted = none

    // A header such as "Acme Inc. Lease" mustn't end the sentence that it interrupts.
    is_aside = kind is :possible_header
      and @before_headers.interrupted is not none
      and not next_above.stops_mid_sentence
    if not is_aside { @sentence.take_line(line, text, inside) }
  }

  @above = next_above
  if found.last() is some(last) {
    if found[0].marker.token.readings.any(heads_division) { @introduction = none }
    is_alone = last.marker.standing is :doubtful and not last.marker.context.follows_same_division
    @division = if is_alone { none } else { last.marker.token.readings[0].division() }
  }
}

// Marks the line's markers if they're in a list inside a sentence.
fn Cues.follow_sentence(edit self, edit found: [Found], text: Str, inside: [Inline]) {
  claim every at, each in found { each.is_same_label((old found)[at]) }

  if found.is_empty() { return }
  if not @above.stops_mid_sentence and @interrupted is none { return @sentence.end() }
  if @above.is_title_over(found[0].marker.token, text) { return @sentence.end() }

  is_repeat = @sentence.has_item(found[0].marker.token)
  found[0].marker.proviso = Proviso {
    open_at: @sentence.take_token(found[0].marker.token, inside) else return,
    cause: if is_repeat { :repeated_in_sentence } else { :in_sentence },
  }

  // If the (ii) of "(ii)(A) the" is text, so is the (A).
  for at in 1..found.size {
    found[at].marker.proviso = Proviso {
      open_at: found[at - 1].marker.token.readings,
      cause: :in_sentence,
    }

    @sentence.add(found[at].marker.token.readings, starts_line: false)
  }
}

spec fn Found.is_same_label(self, other: Found) -> Bool {
  @column == other.column
    and @indent == other.indent
    and @marker.token == other.marker.token
    and @marker.term == other.marker.term
}

// Takes a line that isn't a break. `text` is what follows its markers.
fn Cues.follow_paragraph(edit self, line: Str, found: [Found], text: Str) {
  before = (@interrupted else @above).ending
  has_label = not found.is_empty()
  @latest = Latest {
    announces_list: punctuation.announces_list(line),
    ends_with_stop: punctuation.ends_with_stop(line),
    names_clause: found is [only] and only.marker.token.names_clause(),
  }

  @is_in_definition = not has_label and (@is_in_definition or term.seems_to_define(text, before))

  divides = not has_label and openings.divides(text, before)
  @follows_divider = divides or (@follows_divider and not has_label)
  if divides or @introduction is not some(:title) {
    @introduction = if has_label { none } else { openings.introduction(text, before) }
  }
}

// Finds the first item of a list that starts on its parent's line, as in "2.1 (a) The" and "2.1
// Loans. (a) The". Returns it with its position in the text after the parent.
fn run_in(text: Str) -> (Token, Size)? {
  claim if result is some((found, start)) {
    found.is_parsed()
      and not found.text.is_empty()
      and appears_at(text.bytes, found.text.bytes, start)
  }

  start = if text.starts_with("(") {
    0
  } else {
    text.size - token.skip_spaces(text[try punctuation.caption_size(text)..]).size
  }

  var found = try token.parse(text[start..])
  found.readings.retain(reading => reading.style.form is :brackets and reading.number == 1)
  if found.readings.is_empty() or references.continues_reference(after(found, text[start..])) {
    return none
  }

  (found, start)
}

// Returns the marker for such an item. If its parent is plain text, so is the item.
fn item_under(parent: Marker, take item: Token) -> Marker {
  is_announced = parent.standing is not :doubtful or parent.context.announcer is :clause
  Marker {
    token: item,
    standing: :doubtful,
    context: Context {
      announcer: if is_announced { :clause } else { :nobody },
      heads_definitions: parent.context.heads_definitions,
    },
    proviso: parent.proviso.map(own => Proviso {
      open_at: parent.token.readings,
      cause: own.cause,
    }),
  }
}

fn after(label: Token, text: Str) -> Str {
  from text

  claim result.size <= text.size - label.text.size
    and result.bytes == text.bytes[text.size - result.size..]

  token.skip_spaces(text[label.text.size..])
}

// Returns the marker that the text begins with, unless it's plainly a reference.
fn Cues.judged(self, text: Str) -> Marker? {
  claim if result is some(found) {
    found.is_parsed()
      and not found.token.text.is_empty()
      and appears_at(text.bytes, found.token.text.bytes, 0)
  }

  found = try token.parse(text)
  rest = after(found, text)

  // "(b)(i) The" starts two clauses, but "(b)(ii)" can only be a reference.
  is_compound = text[found.text.size..].starts_with("(")
  if is_compound and run_in(rest) is none { return none }

  var standing = @above.standing(found, rest), proviso: Proviso? = none
  if standing is none { proviso = try @above.item_after(found, rest) }

  // A break can't make a label of a plain reference. It's often the end of an unpunctuated
  // paragraph, though, so only a list of references before it casts doubt on other markers.
  if @interrupted is some(line) {
    unbroken = line.standing(found, rest)
    if unbroken is none { proviso = try line.item_after(found, rest) }
    if line.ending is :wrapped(:among_references) { standing = unbroken }
  }

  context = @context_of(found, text, rest)
  if contents.leads_to_page_number(unicode.trim(text)) { return @as_fee(found, context) }
  Marker { token: found, standing: standing else :doubtful, context, proviso }
}

// `text` begins with the marker, and `rest` is what follows it.
fn Cues.context_of(self, found: Token, text: Str, rest: Str) -> Context {
  speaker: Announcer = if @is_in_definition { :definition } else { :clause }
  Context {
    announcer: if @latest.announces_list { speaker } else { :nobody },
    follows_stop: @latest.ends_with_stop,
    follows_divider: @follows_divider,
    follows_introduction: @introduction is not none,
    follows_same_division: @division is not none and @division == found.readings[0].division(),
    joins_run: @latest.names_clause,
    ends_with_stop: punctuation.ends_with_stop(unicode.trim(text)),
    heads_definitions: @finds_terms and term.names_definitions(rest),
  }
}

// A line whose dots lead to a short number is an entry in a table of contents, even one with no
// title. But "(b) Support ........ 500" is a fee, if it's due or skips a number or two.
fn Cues.as_fee(self, take found: Token, context: Context) -> Marker? {
  if found.readings[0].style.form is not :brackets { return none }

  could_start = found.readings.any(reading => reading.number <= 1 or reading.is_x())
  if @latest.announces_list and could_start { return Marker { token: found, context } }

  proviso = Proviso { open_at: found.predecessors(sibling_reach), cause: :fee }
  Marker { token: found, context, proviso }
}
