// What the line above a marker says about whether it's a label.

part of cues

// The line above a marker.
data Above {
  ending: Ending = :closed,
  // The readings of its own markers, unless it stops in a list of references. Then a marker with a
  // number like theirs needn't be the next item.
  readings: List<Reading> = [],
  // The readings of its marker, if only the open lists can tell whether that's a label.
  unsure_readings: List<Reading> = [],
  // Whether it's long enough to have ended only because it was full.
  is_full: Bool = false,
  stops_mid_sentence: Bool = false,
  // What makes it look like a definition, if it does.
  sign: Sign? = none,
  citing_title: CitingTitle? = none,
  heading: OpenHeading? = none,
}

// The latest heading, while nothing but its title has followed it.
type OpenHeading =
  // The next line may have the title.
  | untitled(Token)
  // This line has it, and ends as a wrapped line might.
  | titled(Token)

// Takes a trimmed line. `text` is what follows its markers.
fn Cues.as_above(self, line: Str, found: [Found], text: Str, has_items: Bool) -> Above {
  has_label = not found.is_empty()
  shape = titles.shape_of(line, text, has_label)
  var ending = endings.ending(text, has_label, shape)
  is_citing = ending is :wrapped(_) and @stops_among_references(line, found, text)
  if is_citing { ending = :wrapped(:among_references) }

  // A short line without punctuation is a title, unless there's a list inside it.
  is_full = line.size >= phrases.narrowest_wrap
  is_unfinished = (is_full or has_items) and punctuation.ends_with_word(text)
  citing_title = titles.citing_title(text, shape, ending)
  Above {
    ending,
    readings: if is_citing { [] } else { found.flat_map(each => each.marker.token.readings) },
    is_full,
    stops_mid_sentence: (ending is not :closed and citing_title is none) or is_unfinished,
    citing_title,
    heading: @above.heading_after(found, text, shape, ending),
  }
}

fn Cues.stops_among_references(self, line: Str, found: [Found], text: Str) -> Bool {
  // A doubtful marker may be one of the references itself.
  if found.all(each => each.marker.standing is :doubtful) {
    @sentence.ends_among_references(line)
  } else {
    references.ends_among_references(text)
  }
}

// Returns the heading that the next line leaves open.
fn Above.heading_after(
  self,
  found: [Found],
  text: Str,
  shape: Shape,
  ending: Ending,
) -> OpenHeading? {
  if not text.is_empty() and ending is :closed { return none }

  heading = try @heading_of(found)
  if text.is_empty() { return :untitled(heading) }
  if titles.is_title_of_heading(text, shape) { :titled(heading) } else { none }
}

// Returns the heading whose title the next line may have, given that line's markers.
fn Above.heading_of(self, found: [Found]) -> Token? {
  match found {
    [] if @heading is some(:untitled(heading)) => heading
    [only] if only.marker.token.can_head() => only.marker.token
    else => none
  }
}

fn Above.is_cut_short(self) -> Bool { @is_full and @stops_mid_sentence }

fn Above.leads_to_quantity(self) -> Bool { @is_cut_short() and @ending is not :semicolon(:no_word) }

// Takes a marker that reads as a reference, such as "(b) of the covenants". Returns a proviso with
// the labels that it may be the next item after, if there are any.
fn Above.item_after(self, found: Token, rest: Str) -> Proviso? {
  if @ending is not :wrapped(:anywhere | :before_item) { return none }
  if found.has_word() or found.is_bare() or not references.could_begin_item(found, rest) {
    return none
  }

  var earlier = @unsure_readings.filter(above => is_sibling(above, found))
  if @ending is :wrapped(:before_item) { earlier += found.predecessors() }
  if earlier.is_empty() { none } else { Proviso { open_at: earlier, cause: :like_reference } }
}

// Returns none for a reference.
fn Above.standing(self, found: Token, rest: Str) -> Standing? {
  ending = @ending_before(found, rest)
  if found.has_word() {
    heading_standing(ending, found, rest)
  } else {
    @item_standing(ending, found, rest)
  }
}

// A word such as "Regulations" only leads to a reference if the words after the marker allow it.
fn Above.ending_before(self, found: Token, rest: Str) -> Ending {
  if @is_title_over(found, rest) { return :closed }
  if not @ending.may_cite() { return @ending }

  words = past_item(rest)
  if @citing_title is not none and phrases.starts_afresh(words) { return :closed }
  if @ending is not :citing_several { return @ending }
  if references.leads_to_another(words) { :citing } else { :citable }
}

// "Section 2 Logging in / Section 2.1 Each user"
fn Above.is_title_over(self, found: Token, rest: Str) -> Bool {
  @heading is some(:titled(heading))
    and found.is_first_under(heading)
    and phrases.starts_afresh(past_item(rest))
}

fn past_item(rest: Str) -> Str {
  if rest.starts_with("(") and token.parse(rest) is some(item) { after(item, rest) } else { rest }
}

fn heading_standing(ending: Ending, found: Token, rest: Str) -> Standing? {
  // "Signed by / SCHEDULE 1"
  if rest.is_empty() and titles.is_display_heading(found.text) { return :clear }

  // "Section 5.2 survives termination."
  if rest.get(0) is some('a'..='z') { return none }

  // "Section 5.2 (Payment) survives termination", and so does "Section 5.2 (b)".
  may_be_cited = rest.starts_with("(") and run_in(rest) is none
  match ending {
    :closed | :semicolon(_) => if may_be_cited { :doubtful } else { :clear }
    :wrapped(_) | :number_word(_) | :citable | :citing | :citing_several => :doubtful
    :dangling => none
  }
}

fn Above.item_standing(self, ending: Ending, found: Token, rest: Str) -> Standing? {
  if found.is_bare() and not titles.could_be_title(rest) { return none }
  if @leads_to_quantity() and found.is_amount() and quantities.starts_with_unit(rest) {
    return none
  }

  first = found.readings[0]
  if quantities.repeats_number(ending, first) { return none }

  has_sibling = @readings.any(above => is_sibling(above, found))
  standing = try by_context(ending, has_sibling, references.continues_reference(rest))
  if found.is_bare() or first.number >= first_year { return :doubtful }

  // "J. Smith"
  is_initial = first.style.form is :period and first.style.numbering is not :digits
  if standing is :clear and is_initial { :likely } else { standing }
}

// A number this large is more often a year than a label.
pub const first_year = 1000

// Returns none for a reference.
table by_context(ending: Ending, has_sibling: Bool, continues_reference: Bool) -> Standing? {
  :citing                        | _    | _     => none
  :dangling                      | _    | true  => none
  :closed                        | _    | false => :clear
  // The items inside one sentence have semicolons too, and may start a line by chance.
  :semicolon(_)                  | _    | false => :likely
  :closed or :semicolon(_)       | _    | true  => :doubtful
  // Many lists have one item on each line, and no punctuation.
  :wrapped(_) or :number_word(_) | true | false => :clear
  _                              | true | _     => :doubtful
  _                              | _    | true  => none
  _                              | _    | _     => :doubtful
}

// This leaves room for a skipped number or two.
const sibling_reach = 3

// Whether the marker looks like a later item of the list on the line above.
fn is_sibling(above: Reading, found: Token) -> Bool {
  found.readings.any(reading => reading.is_within(above, sibling_reach))
}
