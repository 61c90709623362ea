// Finds the marks that end a line, a caption or a sentence.

import unicode
import ../token
import ./phrases { is_word_char }

pub fn ends_with_word(text: Str) -> Bool { last_mark(text) is some(mark) and is_word_char(mark) }

pub fn ends_with_stop(text: Str) -> Bool { last_mark(text) == '.' }

pub fn announces_list(text: Str) -> Bool {
  last_mark(text) is some(':' | '—' | '–') or text.ends_with(":-")
}

// Returns the last character that isn't a closing quote or bracket.
pub fn last_mark(text: Str) -> Char? {
  var rest = text
  loop {
    char = try rest.next_back()
    if not is_closing(char) { return char }
  }
}

pub fn without_end_marks(word: Str) -> Str {
  unicode.split_suffix_where(word, char => char is '.' | ',' | ';' | ':' or is_closing(char)).0
}

fn is_closing(char: Char) -> Bool { char is '"' | '\'' | '”' | '’' | ')' | ']' }

// Returns what follows the last full stop, if there is one. A full stop ends the text or comes
// before a capital, and isn't part of a word such as "U.S.".
pub fn last_sentence(text: Str) -> Str? {
  var end = text.size
  loop {
    end = try text[..end].bytes.find_last('.')
    (_, after) = unicode.split_prefix_where(text[end + 1..], is_closing)
    next = token.skip_spaces(after)
    starts_sentence = next.size < after.size and next.get(0) is some('A'..='Z')
    if not ends_abbreviation(text, end) and (next.is_empty() or starts_sentence) { return next }
  }
}

// Returns how many bytes there are up to the first full stop and with it. The dots in "U.S." and
// "2.1" aren't full stops.
pub fn caption_size(text: Str) -> Size? {
  claim if result is some(size) { size <= text.size }

  for at, byte in text.bytes {
    if byte != '.' or ends_abbreviation(text, at) { continue }
    if not (text.get(at + 1) is some(next) and token.alphanumeric.has(next)) { return at + 1 }
  }

  none
}

fn ends_abbreviation(text: Str, dot: Int) -> Bool {
  text.get(dot - 2) is some('.') and text[dot - 1].is_letter()
}
