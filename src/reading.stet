// The ways to understand a label: its style and its numbers.

import ./numeral { Numbering }

// What's written around a numeral, as in "(a)", "a)", "a.", "2.1" and "Article II". A defined term
// has no numeral.
pub type Form = brackets | closing_bracket | period | dotted | heading(Division) | term

// The words that can head a division. One can only be inside another of a lower rank.
pub table Division | rank: Int {
  exhibit          | 0
  schedule         | 0
  annex            | 1
  appendix         | 1
  attachment       | 1
  part             | 2
  chapter          | 3
  article          | 4
  section          | 5
  clause           | 5
}

// Whether "2.1" can only be in the second division of this kind. Any schedule can have a 2.1.
pub fn Division.numbers_its_clauses(self) -> Bool { @rank >= Division.article.rank }

// Whether it's a document of its own, as a schedule, an exhibit or an annex is.
pub fn Division.is_exhibit(self) -> Bool { @rank <= Division.annex.rank }

// What all the labels of one list have in common.
pub data Style { form: Form, numbering: Numbering }

// Whether it's the usual style of the parties, (1), or of the recitals, (A).
pub fn Style.is_opening(self) -> Bool {
  @form is :brackets and @numbering is :digits | :upper_letters
}

// The style of "A.", which recitals share with headings such as "A. GENERAL".
pub const lettered = Style { form: :period, numbering: :upper_letters }

// One of a label's numbers, with the letter that it has if it's inserted. 2B is 2 and 2.
pub data Figure { number: Int, letter: u8 = 0 }

pub Figure is Ordered

pub fn Figure.is_inserted(self) -> Bool { @letter > 0 }

// One way to understand a marker.
pub data Reading {
  style: Style,
  // The figures before the last dot, such as 2 and 1A in "2.1A.3".
  prefix: List<Figure> = [],
  number: Int,
  letter: u8 = 0,
  // In an outline, how far an inserted number is from the one that its list has counted to. It's 0
  // unless the label is out of place, as 5A is after 2.
  drift: i32 = 0,
}

pub fn Reading.of(style: Style, last: Figure, take prefix: List<Figure> = []) -> Reading {
  Reading { style, prefix, number: last.number, letter: last.letter }
}

pub fn Reading.figure(self) -> Figure { Figure { number: @number, letter: @letter } }

pub fn Reading.figures(self) -> List<Figure> { @prefix + [@figure()] }

pub fn Reading.numbers(self) -> List<Int> { @prefix.map(figure => figure.number) + [@number] }

// 2A and 2.1A are inserted. 2A.1 is an ordinary subclause of one.
pub fn Reading.is_inserted(self) -> Bool { @figure().is_inserted() }

// Returns the number that its list has counted to, leaving out inserted ones.
pub fn Reading.count(self) -> Int { @number - @drift }

// Returns the label that has that number.
pub fn Reading.counted(self) -> Reading {
  Reading { ..self, number: @count(), letter: 0, drift: 0 }
}

pub fn Reading.is_one(self) -> Bool { @number == 1 and not @is_inserted() }

pub fn Reading.moved(self, steps: Int) -> Reading { Reading { ..self, number: @number + steps } }

// Whether it's in the same list as an earlier reading, and at most `reach` numbers further on.
pub fn Reading.is_within(self, earlier: Reading, reach: Int) -> Bool {
  @style == earlier.style and @prefix == earlier.prefix and 0 <= @number - earlier.number <= reach
}

pub const letter_x = 24

pub fn Reading.is_x(self) -> Bool { @style.numbering is :lower_letters and @number == letter_x }

pub fn Reading.division(self) -> Division? {
  if @style.form is :heading(division) { division } else { none }
}

// Whether it's a heading such as "Article II", or a bare "II.", which heads a division with no
// word.
pub fn heads_division(reading: Reading) -> Bool {
  reading.division() is not none
    or (reading.style.form is :period and reading.style.numbering is :upper_roman)
}

pub fn Reading.is_exhibit(self) -> Bool { @division() is some(division) and division.is_exhibit() }

pub fn Reading.is_annex(self) -> Bool { @division()?.rank == Division.annex.rank }

// The style of "2.", which is also the parent of "2.1".
pub const whole_number = Style { form: :period, numbering: :digits }

// The one reading of every defined term.
pub const term_reading = Reading { style: Style { form: :term, numbering: :term }, number: 0 }

pub fn Reading.is_term(self) -> Bool { @style.numbering is :term }
