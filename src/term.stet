// Finds the term that a line starts with, as “Rent” means and Rent: do.

import unicode
import ./token
import ./wording/endings { Ending }
import ./wording/phrases { starts_afresh, starts_with_quote }

// What shows that a line defines its term.
pub type Sign =
  // A word such as "means".
  | verb
  // Only quotes or a colon, which are enough in a clause of definitions.
  | punctuation

pub fn Sign.defines(self, is_among_definitions: Bool) -> Bool {
  self is :verb or is_among_definitions
}

// The term is as it's written, with its quotes and without its colon.
pub data Term { text: Str, sign: Sign }

const max_quoted_size = 80
const max_words = 6

// Returns the term that a definition on this line would be cited by.
pub fn parse(line: Str) -> Term? {
  claim if result is some(term) { line.starts_with(term.text) and not term.text.is_empty() }

  parse_quoted(line) else parse_unquoted(line)
}

fn parse_quoted(line: Str) -> Term? {
  (quoted, rest) = try token.split_quoted(line)
  if quoted.size > max_quoted_size or unicode.trim(quoted).is_empty() { return none }

  has_verb = unicode
    .split_where(rest, char => not unicode.is_letter(char))
    .any(word => word is "means" | "mean" | "meaning" | "includes")
  Term { text: line[..line.size - rest.size], sign: if has_verb { :verb } else { :punctuation } }
}

fn parse_unquoted(line: Str) -> Term? {
  text = line[..capitalized_size(line)]
  if text is "" | "This" | "That" | "It" { return none }

  rest = token.skip_spaces(line[text.size..])
  if rest.starts_with(":") { return Term { text, sign: :punctuation } }

  has_verb =
    phrases.starts_with_words(rest, "means") or phrases.starts_with_words(rest, "has the meaning")
  if has_verb { Term { text, sign: :verb } } else { none }
}

// Returns where the line's first capitalized words end, as those of "Change of Control" do.
fn capitalized_size(line: Str) -> Size {
  var size = 0, words = 0, rest = line
  while words < max_words {
    (word, after) = unicode.split_prefix_where(rest, is_in_word)
    if word.bytes.decode_char(0) is some((first, _)) and unicode.is_upper(first) {
      size = line.size - after.size
      words += 1
    } else if words == 0 or word is not "of" | "and" | "in" | "to" | "for" {
      break
    }

    rest = token.skip_spaces(after)
  }

  size
}

// "U.S.", "Tenant's" and "Set-Off" are words.
fn is_in_word(char: Char) -> Bool {
  not char.is_space() and char is not ':' | ',' | ';' | '"' | '“' | '”'
}

// Whether the line seems to begin a definition, given how the line before it ends. This only
// decides whether a later colon is the clause's or a definition's, so it's looser than `parse`,
// which has to find a term that can be cited. It takes "Business day means", and applies with terms
// turned off.
pub fn seems_to_define(text: Str, before: Ending) -> Bool {
  is_quoted = starts_with_quote(text)
  if is_quoted and not before.runs_on() { return true }
  if before.runs_on() and not starts_afresh(text) { return false }
  if not is_quoted and not text.contains("means") { return false }

  words = unicode.words(text)
  verb = words.find_where(word => {
    word.starts_with("means") or (is_quoted and word is "has" | "includes" | "mean")
  }) else return false

  // "by any means" and "This means" define nothing.
  term = words[..verb]
  term.last() is some(last)
    and last is not "It" | "it" | "That" | "that" | "This" | "this" | "which"
    and not term.any(word => word is "by" | "any")
}

// Whether the text has the whole words "definitions" or "defined terms", in any case.
pub fn names_definitions(text: Str) -> Bool {
  if text.size < "definitions".size { return false }

  lower = text.lower_ascii()
  if not lower.contains("defin") { return false }

  words = unicode.split_where(lower, char => not unicode.is_letter(char)).filter(word => word != "")
  for at, word in words {
    if word == "definitions" or (word == "defined" and words.get(at + 1) == "terms") { return true }
  }

  false
}
