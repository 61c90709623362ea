// Tells a title from a line of a sentence.

import unicode
import ../token
import ./endings { Ending }
import ./phrases {
  dangling_words, joining_words, narrowest_wrap, split_first_word, split_last_word, word_set,
}
import ./punctuation { ends_with_word, without_end_marks }

// A title's only words in lower case are short ones, such as "of" and "with".
const shortest_prose_word = 5

// Whether a line has a longer word in lower case. "(xviii)" and "Non-compete" aren't such words.
pub fn is_prose(line: Str) -> Bool {
  var rest = line[token.parse(line)?.text.size else 0..]
  while not rest.is_empty() {
    (word, after) = unicode.split_prefix_where(rest, char => unicode.is_letter(char) or char == '-')
    is_lower = word.chars.all(char => unicode.is_lower(char) or char == '-')
    if is_lower and word.char_count() - word.count("-") >= shortest_prose_word { return true }
    rest = unicode.split_prefix_where(after, char => not unicode.is_letter(char)).1
  }

  false
}

pub fn is_title_like(text: Str, has_label: Bool) -> Bool {
  text.size < narrowest_wrap
    and text.get(0) is some('A'..='Z')
    and (has_label or text == text.upper_ascii())
}

const sentence_openers =
  word_set("as except for if in notwithstanding pursuant save see subject under")

// Whether a line that ends with a word such as "Part" reads as a title, as "Scope of this Part" and
// "Spare stock of parts" do, and "Subject to Part" and "It is due under Part" don't.
pub fn reads_as_title(text: Str, end: Ending) -> Bool {
  if not end.may_cite() or not is_title_like(text, has_label: true) { return false }

  words = unicode.words(text)
  not sentence_openers.has(words[0].lower_ascii())
    and (end is :citing_several or words[..words.size - 1].all(suits_title))
}

fn suits_title(word: Str) -> Bool {
  word[0] is not 'a'..='z' or dangling_words.has(word) or joining_words.has(word)
}

pub fn has_only_capitalized_words(text: Str) -> Bool {
  unicode.words(text).all(word => word[0] is not 'a'..='z')
}

const question_words = word_set("how if what when where which who why")
const verbs = word_set("are is must shall will")

// Whether the words after a heading's number could be its title, as "Logging in" and "Who you are
// dealing with" could, and "Subject to" and "Rent is set out in" couldn't.
pub fn is_short_title(text: Str) -> Bool {
  if not (is_title_like(text, has_label: true) and ends_with_word(text)) { return false }
  if joining_words.has(split_last_word(text).1) { return false }

  first = split_first_word(text).0.lower_ascii()
  question_words.has(first)
    or not (sentence_openers.has(first) or unicode.words(text).any(word => verbs.has(word)))
}

// Whether a heading's marker is in capitals, and has no closing punctuation.
pub fn is_display_heading(label: Str) -> Bool {
  label[0] is 'A'..='Z' and label == label.upper_ascii() and label[label.size - 1] is not '.' | ':'
}

const months =
  word_set("january february march april may june july august september october november december")

// Whether the words after a bare number could be a clause's title. "2 days" and "2 May" aren't
// clauses.
pub fn could_be_title(rest: Str) -> Bool {
  first = without_end_marks(split_first_word(rest).0)
  first.get(0) is some('A'..='Z') and not months.has(first.lower_ascii())
}
