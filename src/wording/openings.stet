// Finds the lines that introduce the parties or the recitals, or that end them.

import ./endings { Ending }
import ./phrases { is_phrase, split_last_word, strip_phrase }

// The lines that can begin one part of a contract. They're a title, or start with an opening.
data Dividers { titles: List<Text>, openings: List<Text> }

const before_recitals = Dividers {
  titles: ["background", "recitals", "witnesseth"],
  openings: ["whereas"],
}

const before_terms = Dividers {
  titles: ["agreed terms", "agreement", "operative provisions", "terms and conditions"],
  openings: ["it is agreed", "it is hereby agreed", "now therefore", "now, therefore"],
}

// Whether the line divides the parties from the recitals, or the recitals from the terms. It
// doesn't if it just ends a sentence, as in "under this / Agreement:" and "under the Loan /
// Agreement:".
pub fn divides(text: Str, before: Ending) -> Bool {
  if not is_divider(text) { return false }
  if not before.runs_on() or text == text.upper_ascii() { return true }

  title = text.trim_suffix(":")
  names_contract = is_phrase(title, "agreement") or is_phrase(title, "terms and conditions")
  before is not :dangling and not names_contract
}

fn is_divider(text: Str) -> Bool { before_recitals.has(text) or before_terms.has(text) }

fn Dividers.has(self, text: Str) -> Bool {
  if text.get(0) is not some('A'..='Z') { return false }

  title = text.trim_suffix(":")
  @titles.any(divider => is_phrase(title, divider))
    or @openings.any(opening => strip_phrase(text, opening) is not none)
}

// Whether the parties or the recitals may be listed after this line.
pub fn may_precede_opening(text: Str) -> Bool {
  introduction(text, :closed) is not none or is_divider(text)
}

// How a line introduces the parties or the recitals.
pub type Introduction =
  // As "RECITALS" and "BETWEEN:" do. Other lines may come before the list.
  | title
  // As "It is made between" does. If the next line isn't a party, the sentence has just gone on.
  | lead_in

pub fn introduction(text: Str, before: Ending) -> Introduction? {
  if before_recitals.has(text) and divides(text, before) { return :title }

  title = text.trim_suffix(":")
  (start, last) = split_last_word(title)
  if is_phrase(last, "between") {
    return if start.is_empty() or text.ends_with(":") { :title } else { :lead_in }
  }

  names_parties = is_phrase(title, "parties") or is_phrase(title, "the parties")
  if names_parties and before is not :dangling { :title } else { none }
}
