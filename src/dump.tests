import ./helpers { slots_of }

table Format | separator: Str {
  spaces     | " "
  tabs       | "\t"
  commas     | ","
  lines      | "\n"
}

// A list may be in brackets, and a numbered line has `colon` after its number.
fn Format.write(self, words: [Text], is_enclosed: Bool = false, colon: Str = ": ") -> Text {
  if self is :lines {
    return List.filled_by(words.size, at => "{at}{colon}{words[at]}").join(@separator)
  }

  list = words.join(@separator)
  if is_enclosed { "[{list}]" } else { list }
}

fn word_for(slot: Slot, empty: Str = "-", tombstone: Str = "X") -> Text {
  match slot {
    :empty => empty
    :tombstone => tombstone
    :key(key) => "{key}"
  }
}

// A generated slot, whose key is small enough not to be one of the markers.
type Cell = empty | tombstone | key(u8)
type Cells = List<Cell> where 1 <= it.size <= 8
type Padding = Int where 0 <= it <= 2

fn Cell.slot(self) -> Slot {
  match self {
    :empty => :empty
    :tombstone => :tombstone
    :key(key) => :key(key)
  }
}

fn Cell.word(self, empty: Str = "-", tombstone: Str = "X") -> Text {
  word_for(@slot(), empty, tombstone)
}

// Each of these words means something else if its marker is missed.
table Word | given: Str | printed: Str | has_gap: Bool | has_comma: Bool {
  cross    | "x"        | "X"          | false         | false
  nothing  | "None"     | "NONE"       | false         | false
  dash     | "-"        | "-"          | false         | false
  number   | "1000"     | "001000"     | false         | false
  negative | "-01000"   | "-1000"      | false         | false
  blank    | ""         | ""           | true          | false
  spaced   | "_ _"      | "_ _"        | true          | false
  pair     | "-1,-1"    | "-1,-1"      | false         | true
}

// These have the characters that say what form a dump is in.
const punctuated: List<Text> = [
  "[]", "[FREE]", "[?", "?]", "Slot::Empty", "[Slot::Gone]", ":free", "free:", "0:?", "-1:-1",
]

fn reason_for(text: Str, markers: Markers) -> Text? {
  _ = parse(text, markers) catch bad { return bad.reason }
  none
}

test "each way to write a dump gives the same slots" {
  text = each(
    "22 - X -13",
    "[22, None, DELETED, -13]\n",
    "# Ada's table\n\n22,null,del,-13\n  # after the deletion",
    "0: 22\n1: empty\n2: tombstone\n3: -13\n",
    "\u{feff}0:22\r\n1:\r\n\r\n 2 : x\r\n3: -13",
  )
  expect slots_of(text) == [:key(22), :empty, :tombstone, :key(-13)]
}

test "a table can have one slot" { expect slots_of(each("7", "0: 7", "[7]")) == [:key(7)] }

test "the student's markers come first" {
  markers = Markers { empty: "-1", tombstone: "-" }
  expect parse("-1 - -2 none", markers) == [:empty, :tombstone, :key(-2), :empty]
  expect parse("0:\n1: -", Markers { tombstone: "" }) == [:tombstone, :empty]
}

test "a dump with no slots is refused" {
  expect slots_of(each("", "# nothing\n", "[]")) fails BadInput { line: none, .. }
}

test "a slot that's skipped, repeated or unnumbered is refused" {
  expect slots_of(each("0: 1\n2: 5", "0: 1\n0: 5", "0: 1\n5")) fails BadInput { line: 2, .. }
  expect slots_of(each("1: 4\n2: 5", "0 22\n1 13")) fails BadInput { line: 1, .. }
}

test "a '#' that follows anything but a numbered slot's value is refused" {
  text = each("0: 1\n1: # none", "0: 1\n1 #: 5", "\n22,null,del,-13  # after it", "\n[1 2]#")
  expect slots_of(text) fails BadInput { line: 2, reason: unclear_comment }
}

test "a bracket isn't a slot that a tab can follow" {
  expect slots_of(each("[\t1]", "\t[1]", "[1\t]\t", "[1]\t\t")) fails BadInput { line: 1, .. }
  expect slots_of(each("[1\t]", "[1]\t", " [ 1 ] \t ")) == [:key(1)]
}

test "a slot that can't be understood is refused" {
  text = each("1 two", "1,,2", "1, 2 3", "[1 2", "1.5", "0: 1 2", "9223372036854775808")
  expect slots_of(text) fails BadInput { line: 1, .. }
}

test "any table reads back from either form" (slots: Slots) {
  words = slots.map(slot => word_for(slot))
  expect slots_of(each(Format.spaces, Format.lines).write(words)) == slots
}

test "a table reads back with any markers, unless its form can't show them" (
  cells: List<Cell>,
  given_padding: Padding,
  printed_padding: Padding,
) {
  (empty, tombstone, format) = (each(Word.all), each(Word.all), each(Format.all))
  if empty == tombstone { return }
  slots = [Slot.empty, :key(1), :tombstone] + cells.map(cell => cell.slot())
  gap = " ".repeat(printed_padding)
  words = slots.map(slot => gap + word_for(slot, empty.printed, tombstone.printed))
  padding = " ".repeat(given_padding)
  markers = Markers { empty: "{padding}{empty.given}", tombstone: "{tombstone.given}{padding}" }
  is_ambiguous = [empty, tombstone].any(word => match format {
    :spaces | :tabs => word.has_gap or word.has_comma
    :commas => word.has_comma
    :lines => false
  })

  text = format.write(words, colon: ":")
  if is_ambiguous {
    expect parse(text, markers) fails BadInput { line: 1, .. }
  } else {
    expect parse(text, markers) == slots
  }
}

test "a table that has a '#' for a slot is never read, in any form" (
  cells: Cells,
  is_enclosed: Bool,
) {
  mark = each("#", "##", "#N/A", "<#>")
  text = each(Format.all).write(cells.map(cell => cell.word(tombstone: mark)), is_enclosed)
  if cells.has(:tombstone) {
    expect slots_of(text) fails BadInput { .. }
  } else {
    expect slots_of(text) == cells.map(cell => cell.slot())
  }
}

test "comments on their own lines, or after numbered slots' values, change nothing" (cells: Cells) {
  (format, comment) = (each(Format.all), each("#", " # 0: 1, 2", "\t\t#\t\t# [x]"))
  ending = if format is :lines { comment } else { "" }
  lines = format.write(cells.map(cell => cell.word() + ending)).replace("\n", "\n{comment}\n")
  expect slots_of("{comment}\n{lines}\n{comment}") == cells.map(cell => cell.slot())
}

// A blank last cell looks like a tab after the last slot, so only --size can catch that.
test "a row between tabs is read just when no cell before its last is blank" (
  cells: Cells,
  is_enclosed: Bool,
  padding: Padding,
) {
  gap = " ".repeat(padding)
  text = Format.tabs.write(cells.map(cell => gap + cell.word(empty: "") + gap), is_enclosed)
  shown = if cells.last() == :empty { cells[..cells.size - 1] } else { cells[..] }
  if shown.has(:empty) or shown.is_empty() {
    expect slots_of(text) fails BadInput { .. }
  } else {
    expect slots_of(text) == shown.map(cell => cell.slot())
  }
}

test "tabs are only padding beside commas, and in a numbered line" (cells: Cells) {
  format = each(Format.commas, Format.lines)
  text = format.write(cells.map(cell => "\t\t{cell.word()}\t\t"))
  if format is :commas and cells.size == 1 { return }  // It has no comma.
  expect slots_of("\t{text}") == cells.map(cell => cell.slot())
}

test "a marker is understood in any slots, and in any form" (cells: Cells, is_enclosed: Bool) {
  for empty in punctuated {
    for tombstone in punctuated.filter(word => word != empty) {
      words = cells.map(cell => cell.word(empty, tombstone))
      for format in Format.all {
        expect parse(format.write(words, is_enclosed), Markers { empty, tombstone })
          == cells.map(cell => cell.slot())
      }
    }
  }
}

test "a line that reads as one slot, with its punctuation as the form's, is read that way" {
  (text, marker, slot) = each(
    ("[EMPTY]", "[EMPTY]", Slot.empty),
    ("[7]", "[7]", Slot.key(7)),
    ("0:0", "0:0", Slot.key(0)),
    ("0 :empty", ":empty", Slot.empty),
    ("0: 5 # first", ":", Slot.key(5)),
    ("0: Slot::Gone # first", "Slot::Gone", Slot.tombstone),
  )
  expect parse(text, Markers { tombstone: marker }) == [slot]
}

test "a marker's punctuation doesn't hide what's wrong with a list" {
  (text, marker, reason) = each(
    ("[] two []", "[]", "'two' isn't"),
    ("[[] two []]", "[]", "'two' isn't"),
    ("[]\t\t2\t[]", "[]", "a tab may"),
    ("[ ] 1 [ ]", "[ ]", "the marker"),
    ("Slot::Gone 1 Slot::Empty", "Slot::Empty", "'Slot::Gone' isn't"),
    ("Slot::Empty 1 # 3", "Slot::Empty", "'#' may"),
    ("Slot: Empty 1", "Slot: Empty", "the marker"),
    ("0 :empty # 2", ":empty", "'#' may"),
    ("0\t\t:empty", ":empty", "a tab may"),
    ("1: Slot::Empty", "Slot::Empty", "expected slot 0"),
  )
  found = reason_for(text, Markers { empty: marker })
  expect found?.starts_with(reason) == true
}

test "a list is refused first for a '#', then for a marker, and then for a tab" {
  (text, reason) =
    each(("1\t\t2 # 3", "'#' may"), ("1\t\t2", "the marker"), ("0\t\t:empty", "the marker"))
  expect reason_for(text, Markers { empty: ":empty", tombstone: "" })?.starts_with(reason) == true
}

test "a line that's read as slot 0 has no separators to swallow a marker" {
  expect parse("0 :empty", Markers { empty: ":empty", tombstone: "" }) == [:empty]
}
