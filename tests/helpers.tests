// What the tests of whole contracts share.

import ../outliner { Options, Outliner }
import ../src/piece { Piece }

pub fn outline(lines: [Text], options: Options = Options {}) -> List<Piece> {
  var outliner = Outliner.new(options)
  text = lines.join("\n")
  pieces = outliner.push(text) + outliner.finish()
  expect pieces.map(piece => piece.text).join("") == text
  pieces
}

pub fn outline_in_chunks(text: Str, options: Options, chunk_chars: Int) -> List<Piece> {
  var outliner = Outliner.new(options), pieces = List<Piece>()
  for chunk in text.char_list().chunks(chunk_chars) {
    pieces.append(outliner.push(Text.from_chars(chunk)))
  }

  pieces + outliner.finish()
}

// Shows each piece's citation, or - for the text before the first clause. A ? marks a piece that's
// uncertain, and there's a ! for each warning.
pub fn cited(lines: [Text], options: Options = Options {}) -> Text {
  outline(lines, options).map(shown).join(" | ")
}

// Splits the text into lines at its slashes, and drops the spaces around them.
pub fn lines_of(text: Str) -> List<Text> { text.split('/').map(line => copy line.trim()) }

pub fn cited_lines(lines: Str, lookahead: Size = 32, cites_definitions: Bool = true) -> Text {
  cited(lines_of(lines), Options { lookahead, cites_definitions })
}

// Makes a contract with one short clause for each label. A _ stands for a space inside a label.
pub fn contract(labels: Str) -> List<Text> {
  labels.words().map(label => "{label.replace("_", " ")} Text.")
}

pub fn cited_labels(labels: Str) -> Text { cited(contract(labels)) }

pub fn shown(piece: Piece) -> Text {
  citation: Text = if piece.path.is_empty() { "-" } else { piece.citation() }
  citation + "?".repeat(Int(piece.is_uncertain)) + "!".repeat(piece.warnings.size)
}

pub fn starts(lines: [Text]) -> List<Size> { outline(lines).map(piece => piece.line) }

pub fn warned(lines: [Text], options: Options = Options {}) -> List<Text> {
  outline(lines, options).flat_map(piece => piece.warnings.map(warning => "{warning}"))
}

// Returns the lines that are warned about, each of which has to have been read as text.
pub fn kept_as_text(lines: [Text]) -> List<Size> {
  warnings = outline(lines).flat_map(piece => piece.warnings)
  expect warnings.all(warning => warning.problem is :read_as_text)
  warnings.map(warning => warning.line)
}

pub fn wrapped(text: Str, width: Size) -> List<Text> {
  var lines = List<Text>()
  for word in text.words() {
    if lines.last() is some(last) and last.size + 1 + word.size <= width {
      lines[lines.size - 1] += " {word}"
    } else {
      lines.push(word)
    }
  }

  lines
}
