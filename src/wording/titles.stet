// Tells a title from a line of a sentence. `shape_of` says whether a line has a title's length and
// capitals. One that has may still end as a sentence would, with "Part" or "in", and then its words
// decide: `citing_title` for any line, and `is_title_of_heading` for one that's a heading's.

import unicode
import ../token
import ./endings { Ending }
import ./phrases {
  dangling_words, joining_words, narrowest_wrap, split_first_word, split_last_word, word_set,
}
import ./punctuation { ends_with_word, without_end_marks }

// How far a line looks like a title, whatever its words are.
pub type Shape =
  // It has too much text, or is a full line of prose, however much of that its labels take up.
  | full
  // It's short, and doesn't start with a capital.
  | fragment
  // It's short, and starts with a capital.
  | capitalized
  // It also has a label or is all in capitals, so it's a title even if it ends with "Schedule".
  | title

// Takes a trimmed line. `text` is what follows its labels.
pub fn shape_of(line: Str, text: Str, has_label: Bool) -> Shape {
  if text.size >= narrowest_wrap or (line.size >= narrowest_wrap and is_prose(line)) {
    return :full
  }

  if text.get(0) is not some('A'..='Z') { return :fragment }
  if has_label or not text.bytes.any(byte => byte is 'a'..='z') { :title } else { :capitalized }
}

fn Shape.could_be_title(self) -> Bool { self is :capitalized | :title }

// A title's only words in lower case are short ones, such as "of" and "with".
const shortest_prose_word = 5

// Whether a line has a longer word in lower case. "(xviii)" and "Non-compete" aren't such words.
pub fn is_prose(line: Str) -> Bool {
  var rest = line[token.parse(line)?.text.size else 0..]
  while not rest.is_empty() {
    (word, after) = unicode.split_prefix_where(rest, char => unicode.is_letter(char) or char == '-')
    is_lower = word.chars.all(char => unicode.is_lower(char) or char == '-')
    if is_lower and word.char_count() - word.count("-") >= shortest_prose_word { return true }
    rest = unicode.split_prefix_where(after, char => not unicode.is_letter(char)).1
  }

  false
}

const sentence_openers =
  word_set("as except for if in notwithstanding pursuant save see subject under")

// A title that ends as if a reference could follow.
pub type CitingTitle =
  // As "Scope of this Part" and "Spare stock of parts" are.
  | phrase
  // As "Master Services Schedule" is.
  | name

// Returns none for a line such as "Subject to Part" or "It is due under Part".
pub fn citing_title(text: Str, shape: Shape, end: Ending) -> CitingTitle? {
  if not (end.may_cite() and shape.could_be_title()) { return none }

  words = unicode.words(text)
  if sentence_openers.has(words[0].lower_ascii()) { return none }
  if end is not :citing_several and not words[..words.size - 1].all(suits_title) { return none }
  if end is :citable and words.all(word => word[0] is not 'a'..='z') { :name } else { :phrase }
}

fn suits_title(word: Str) -> Bool {
  word[0] is not 'a'..='z' or dangling_words.has(word) or joining_words.has(word)
}

const question_words = word_set("how if what when where which who why")
const verbs = word_set("are is must shall will")

// Whether the words after a heading's number could be its title, as "Logging in" and "Who you are
// dealing with" could, and "Subject to" and "Rent is set out in" couldn't.
pub fn is_title_of_heading(text: Str, shape: Shape) -> Bool {
  if not (shape.could_be_title() and ends_with_word(text)) { return false }
  if joining_words.has(split_last_word(text).1) { return false }

  first = split_first_word(text).0.lower_ascii()
  question_words.has(first)
    or not (sentence_openers.has(first) or unicode.words(text).any(word => verbs.has(word)))
}

// Whether a heading's marker is in capitals, and has no closing punctuation.
pub fn is_display_heading(label: Str) -> Bool {
  label[0] is 'A'..='Z' and label == label.upper_ascii() and label[label.size - 1] is not '.' | ':'
}

const months =
  word_set("january february march april may june july august september october november december")

// Whether the words after a bare number could be a clause's title. "2 days" and "2 May" aren't
// clauses.
pub fn could_be_title(rest: Str) -> Bool {
  first = without_end_marks(split_first_word(rest).0)
  first.get(0) is some('A'..='Z') and not months.has(first.lower_ascii())
}
