// Follows the lines between two lines of text, to tell whether they're a page break with running
// headers or footers. That's only known at the end, since a footer may come before the page number.

import unicode
import ./numeral
import ./token
import ./unread
import ./wording/phrases

pub type Gap { pub readonly headers: Size = 0, ends_page: Bool = false }

pub type Kind = text | possible_header | blank_or_number

const form_feed = '\u{c}'
const max_headers = 3

pub fn Gap.new() -> Gap { Gap {} }

// Takes a trimmed line.
pub fn kind_of(line: Str) -> Kind {
  if is_break(line) { return :blank_or_number }
  if could_be_header(line) { :possible_header } else { :text }
}

fn could_be_header(line: Str) -> Bool {
  line.size < phrases.narrowest_wrap
    and line.bytes.decode_char(0) is some((first, _))
    and unicode.is_upper(first)
    and line[line.size - 1] is not '.' | ':' | ';' | ','
    and token.parse(line) is none
    and unread.parse(line) is none
}

// Whether it has lines that are headers if it proves to be a page break.
pub fn Gap.may_have_headers(self) -> Bool { 1 <= @headers <= max_headers }

// Whether it has headers, if the contract ends here.
pub fn Gap.has_headers(self) -> Bool { @may_have_headers() and @ends_page }

// Takes the next line. Returns whether it's text, and follows a page break that has headers.
pub fn Gap.take_line(edit self, line: Str, kind: Kind) -> Bool {
  if kind is not :text {
    if kind is :possible_header { @headers += 1 }
    is_number = kind is :blank_or_number and not token.skip_spaces(line).is_empty()
    if is_number or line.has(form_feed) { @ends_page = true }
    return false
  }

  // A form feed may share a line with the text on either side of it.
  follows_headers = @may_have_headers()
    and (@ends_page or unicode.split_prefix_where(line, char => char.is_space()).0.has(form_feed))
  self = Gap {
    ends_page: unicode.split_suffix_where(line, char => char.is_space()).1.has(form_feed),
  }

  follows_headers
}

// Whether a trimmed line is blank or holds only a page number: "12", "- 12 -", "Page 12" or "Page
// 12 of 40". Trimming leaves nothing of a form feed.
pub fn is_break(text: Str) -> Bool {
  if text.is_empty() { return true }

  inner = unicode.trim_where(text, char => char is '-' | '–' | '—' or char.is_space())
  if inner.bytes.last() is not some('0'..='9') { return false }

  lower = inner.lower_ascii()
  match unicode.words(lower).list() {
    [page] | ["page", page] => is_number(page)
    ["page", page, "of", pages] => is_number(page) and is_number(pages)
    else => false
  }
}

fn is_number(word: Str) -> Bool { numeral.from_digits(word) is not none }
