test "lines are the same wherever the chunks end" {
  text = "one\r\ntwo\rsix\n\r\nend"
  at = each(0..=text.size)

  var lines = Lines.new()
  var found = lines.push(text[..at]) + lines.push("") + lines.push(text[at..])
  found.push(lines.finish())

  expect found.map(line => line.text).join("|") == "one|two|six||end"
  expect found.map(line => line.number) == [1, 2, 3, 4, 5]
  expect found.map(line => line.offset) == [0, 5, 9, 13, 15]
}
