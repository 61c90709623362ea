// Reads the numerals that count a list's items.

import unicode

// How a list counts its items.
pub type Numbering =
  | digits
  | lower_letters
  | upper_letters
  // A list that starts at aa, which is 1.
  | doubled_letters
  | lower_roman
  | upper_roman
  | words
  // The term of a definition, which has no number.
  | term

// One way to understand a numeral.
pub data Value { numbering: Numbering, number: Int }

// Returns every value that a numeral could have. "i" is both the ninth letter and Roman one.
pub fn values(numeral: Str) -> List<Value> {
  if from_digits(numeral) is some(number) { return [Value { numbering: :digits, number }] }

  lower = numeral.lower_ascii()
  if from_words(lower) is some(number) { return [Value { numbering: :words, number }] }

  is_lower = numeral == lower
  if not is_lower and numeral != numeral.upper_ascii() { return [] }

  var found = List<Value>()
  if from_letters(lower) is some(number) {
    found.push(Value { numbering: if is_lower { :lower_letters } else { :upper_letters }, number })
    if is_lower and numeral.size == 2 {
      found.push(Value { numbering: :doubled_letters, number: number - alphabet_size })
    }
  }

  if from_roman(lower) is some(number) {
    found.push(Value { numbering: if is_lower { :lower_roman } else { :upper_roman }, number })
  }

  found
}

pub fn is_roman(word: Str) -> Bool {
  values(word).any(value => value.numbering is :lower_roman | :upper_roman)
}

// A longer run of digits is an account number or the like.
const max_digits = 9

pub fn from_digits(numeral: Str) -> Int? {
  if numeral.size > max_digits or not numeral.bytes.all(byte => byte.is_digit()) { return none }
  numeral.to_int()
}

const number_words: List<Text> = [
  "one", "two", "three", "four", "five", "six", "seven", "eight", "nine", "ten", "eleven", "twelve",
  "thirteen", "fourteen", "fifteen", "sixteen", "seventeen", "eighteen", "nineteen", "twenty",
]

fn from_word(numeral: Str) -> Int? {
  number_words.find_where(word => word == numeral).map(index => index + 1)
}

const round_numbers: List<Text> = [
  "thirty", "forty", "fifty", "sixty", "seventy", "eighty", "ninety",
]

const scales: List<(Text, Int)> = [("thousand", 1000), ("hundred", 100)]

fn from_small_word(word: Str) -> Int? {
  from_word(word) else round_numbers.find_where(round => round == word).map(at => 30 + at * 10)
}

// Reads a number up to ninety-nine.
fn from_words(numeral: Str) -> Int? {
  (first, rest) = unicode.split_prefix_where(numeral, char => not is_joint(char))
  number = try from_small_word(first)
  if rest.is_empty() { return number }

  units = try from_word(unicode.split_prefix_where(rest, is_joint).1)
  if number >= 20 and units < 10 { number + units } else { none }
}

const ordinal_units = "first second third fourth fifth sixth seventh eighth ninth"
const counted_words = "day month off time way week year"

// Whether a hyphen joins the word to the last word of a number, as in "Twenty-First" and in
// "Twenty One-Time Fees".
pub fn is_joined_to(number: Int, word: Str) -> Bool {
  if number < 20 { return false }

  lower = word.lower_ascii()
  if number % 10 > 0 { return counted_words.words().has(lower) }
  (from_word(lower) is some(units) and units < 10) or ordinal_units.words().has(lower)
}

fn is_joint(char: Char) -> Bool { char == '-' or char.is_space() }

pub fn is_number_word(word: Str) -> Bool {
  from_small_word(word) is not none or scales.any(((name, _)) => name == word)
}

// Returns the number that the words end with, as in "within one hundred and forty five", or else 0.
pub fn from_last_words(take words: List<Str>) -> Int { pop_number(edit words, scales) }

fn pop_number(edit words: List<Str>, allowed: [(Text, Int)]) -> Int {
  (name, size) = allowed.first() else return pop_small_number(edit words)
  rest = pop_number(edit words, allowed[1..])
  if rest > 0 and words.last() == "and" { _ = words.pop() }
  if words.last() != name { return rest }

  _ = words.pop()
  max(pop_number(edit words, allowed[1..]), 1) * size + rest  // "a hundred" has no count.
}

fn pop_small_number(edit words: List<Str>) -> Int {
  last = from_small_word(words.last() else return 0) else return 0
  _ = words.pop()

  tens = from_small_word(words.last() else return last) else return last
  if last >= 10 or tens < 20 { return last }
  _ = words.pop()
  tens + last
}

pub const alphabet_size = 26

// After z, contracts go on with aa, bb and cc, and after zz with aaa.
fn from_letters(numeral: Str) -> Int? {
  letter = try numeral.get(0)
  if letter is not 'a'..='z' or numeral.bytes.any(byte => byte != letter) { return none }
  (numeral.size - 1) * alphabet_size + Int(letter - 'a') + 1
}

// How 1 to 9 are written in each decimal place, from the thousands down.
const roman_places: List<List<Text>> = [
  ["m", "mm", "mmm"],
  ["c", "cc", "ccc", "cd", "d", "dc", "dcc", "dccc", "cm"],
  ["x", "xx", "xxx", "xl", "l", "lx", "lxx", "lxxx", "xc"],
  ["i", "ii", "iii", "iv", "v", "vi", "vii", "viii", "ix"],
]

// Only the standard spelling counts, so that words such as "civil" and "mild" aren't numerals.
fn from_roman(numeral: Str) -> Int? {
  var rest = numeral, number = 0
  for spellings in roman_places {
    number *= 10
    if spellings.find_last_where(spelling => rest.starts_with(spelling)) is some(index) {
      number += index + 1
      rest = rest[spellings[index].size..]
    }
  }

  if rest.is_empty() and number > 0 { number } else { none }
}
