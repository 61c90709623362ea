// Puts whole lines together from chunks that may end anywhere.

pub data Line {
  // The line without its ending.
  text: Text = "",
  // The first line is 1.
  number: Size = 1,
  // How many bytes come before the line.
  offset: Size = 0,
}

// A line ends with LF, CR LF or a lone CR, which some word processors export.
pub type Lines { partial: Line = Line {}, follows_cr: Bool = false }
  claim @partial.text.is_empty() or not @follows_cr

pub spec fn Lines.unfinished(self) -> Line { @partial }

pub spec fn Line.end(self) -> Int { @offset + @text.size }

pub spec fn Line.is_in(self, text: [u8]) -> Bool { appears_at(text, @text.bytes, @offset) }

// Whether each line is in the text at its own offset, given the offset of the text, and ends before
// the next one starts.
pub spec fn are_lines_of(text: [u8], offset: Int, lines: [Line]) -> Bool {
  every at, line in lines {
    appears_at(text, line.text.bytes, line.offset - offset)
      and (at == 0 or lines[at - 1].end() <= line.offset)
  }
}

const line_endings = ascii_set("\r\n")

pub fn Lines.new() -> Lines {
  claim result.unfinished().end() == 0

  Lines {}
}

// Returns the lines that this chunk completes.
pub fn Lines.push(edit self, chunk: Str) -> List<Line> {
  spec text = old @partial.text.bytes + chunk.bytes

  claim are_lines_of(text, old @partial.offset, result + [@partial])
  claim @partial.end() == (old @partial).end() + chunk.size

  var complete = List<Line>(), rest = chunk
  while rest.find_in(line_endings) is some(end) {
    @add(rest[..end])
    if @follows_cr and rest[end] == '\n' {
      @partial.offset += 1
    } else {
      complete.push(@end_line())
    }

    @follows_cr = rest[end] == '\r'
    rest = rest[end + 1..]
  }

  @add(rest)
  complete
}

// Returns the last line, which has no ending and may be empty.
pub fn Lines.finish(take self) -> Line { @partial }

fn Lines.add(edit self, text: Str) {
  @partial.text.add(text)
  if not text.is_empty() { @follows_cr = false }
}

fn Lines.end_line(edit self) -> Line {
  next = Line { number: @partial.number + 1, offset: @partial.offset + @partial.text.size + 1 }
  replace(edit @partial, next)
}
