// What the readers of the input files share.

// A line that has something on it. Lines are numbered from 1.
pub data Line {
  number: Int,
  text: Str,     // Up to any '#', and without its padding.
  written: Str,  // As it is in the file.
}

// Input that can't be understood. It has no line if the file as a whole is at fault.
pub data BadInput { line: Int?, reason: Text }

// A line ends with LF, CR LF or CR.
pub fn content_lines(text: Str) -> List<Line> {
  var lines = List<Line>()
  for index, line in text.lines().flat_map(piece => piece.split('\r').list()) {
    content = line.cut('#').0.trim()
    if not content.is_empty() {
      lines.push(Line { number: index + 1, text: content, written: line })
    }
  }

  lines
}

// Whether it has a '#'. In a dump, that may be a slot and not the start of a comment.
pub fn Line.has_number_sign(self) -> Bool { @written.has('#') }

pub fn Line.error(self, reason: Str) -> BadInput { BadInput { line: @number, reason } }

// Quotes a piece of the input for a message, and shortens it if it's long.
pub fn quoted(text: Str) -> Text {
  start = text.first_bytes(40)
  if start.size < text.size { "'{start}...'" } else { "'{text}'" }
}
