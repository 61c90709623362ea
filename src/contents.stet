// Recognizes the table of contents, whose entries look just like the labels that they list.

import ./marker

pub type Contents =
  | ahead
  // With the marker of its first entry, in lower case, once there's been one.
  | inside(Text?)
  // Only the first title counts, since "Table of Contents" is also a common page header.
  | behind

// A full sentence of this many bytes is longer than an entry.
const shortest_prose = 50

// Takes the next line, trimmed, and returns whether it's in a table of contents.
pub fn Contents.includes(edit self, text: Str) -> Bool {
  match self {
    :ahead => if is_title(text) { self = :inside(none) }
    :inside(first) => {
      label = marker.parse(text).map(found => found.text.trim_suffix(".").lower_ascii())
      if is_prose(text) or (label is not none and label == first) {
        self = :behind
      } else if first is none {
        self = :inside(label)
      }
    }
    :behind => {}
  }

  self is :inside(_) or leads_to_page_number(text)
}

fn is_title(text: Str) -> Bool {
  text.bytes.equals_no_case_ascii("contents")
    or text.bytes.equals_no_case_ascii("table of contents")
}

fn is_prose(text: Str) -> Bool {
  text.size >= shortest_prose
    and text[text.size - 1] is '.' | ':' | ';'
    and not text.ends_with("..")
}

// "2. Rent ........ 4"
fn leads_to_page_number(text: Str) -> Bool {
  before = text.trim_end_chars(digits)
  before.size < text.size and before.trim_end().ends_with("....")
}

const digits = ascii_set("0123456789")
