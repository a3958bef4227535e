table Content | written: Str       | kept: Str {
  blank       | ""                 | ""
  comment     | "# a: 1"           | ""
  plain       | " 0: 7 "           | "0: 7"
  commented   | "insert 7 # again" | "insert 7"
}

test "every line is read, with its number, however the lines end" (contents: List<Content>) {
  ending = each("\n", "\r\n", "\r")
  text = contents.map(content => content.written).join(ending) + each("", ending)
  numbered = List.filled_by(contents.size, at => {
    Line { number: at + 1, text: contents[at].kept, written: contents[at].written }
  })

  expect content_lines(text) == numbered.filter(line => not line.text.is_empty())
}
