// Notices a heading that comes again after one of another kind closed its list, as in "Schedule 1,
// Exhibit A, Schedule 1". It does the same for an inserted label that first came too early, as in
// "1., 2A., 2., 2A.".
//
// An outline doesn't keep this, because two that differed about one doubtful heading would then
// never merge.

import ./outline { is_named_after_clause }
import ./piece { Problem }
import ./reading { Reading }

// For each depth, the latest heading of each list that has been there under the open headings. An
// inserted label is a list of its own.
pub type Repeats { latest: List<Map<Reading, Earlier>> = [] }

data Earlier { text: Text, number: Int }

pub fn Repeats.new() -> Repeats { Repeats {} }

// Takes the next label, and returns its problem if it's a heading or an inserted label, and its
// list has got that far.
pub fn Repeats.add(edit self, text: Str, reading: Reading, depth: Size) -> Problem? {
  claim if result is some(problem) {
    (reading.division() is not none or reading.is_inserted()) and problem is not :read_as_text
  }

  @latest.truncate(depth + 1)
  if reading.division() is none and not reading.is_inserted() { return none }

  @latest.grow_to(depth + 1, Map())
  stands_alone = is_named_after_clause(reading) or reading.is_inserted()
  list = if stands_alone { reading } else { Reading { ..reading, number: 0 } }
  earlier = try @latest[depth].put(list, Earlier { text, number: reading.number })
  if reading.number > earlier.number { return none }
  if reading.number == earlier.number { :repeated } else { :went_back_from(earlier.text) }
}
