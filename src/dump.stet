// Reads a student's dump. It's either one line that lists the slots, as in "[22, None, 13]", or a
// line for each slot, as in "0: 22".
import ./input { BadInput, Line, content_lines, quoted }
import ./slots { Slot, Slots }

const empty_words: List<Text> = ["-", "_", ".", "empty", "none", "null", "nil"]
const tombstone_words: List<Text> = ["x", "del", "deleted", "tombstone"]

const unclear_comment =
  "'#' may be a slot or a comment, so write the slot another way or give the comment its own line"

// The student's own words for slots that have no key, such as -1. They come before any other
// meaning that the word has.
pub data Markers { empty: Text? = none, tombstone: Text? = none }

// Neither case nor padding tells two words apart, so " -1" is "-01".
pub fn is_same_word(a: Str, b: Str) -> Bool {
  if a.trim().to_int() is some(number) { return b.trim().to_int() == number }
  a.trim().equals_no_case_ascii(b.trim())
}

fn Markers.meaning(self, word: Str) -> Slot? {
  if @empty is some(marker) and is_same_word(marker, word) { return :empty }
  if @tombstone is some(marker) and is_same_word(marker, word) { return :tombstone }
  none
}

pub fn Markers.is_marker(self, key: Int) -> Bool { @meaning("{key}") is not none }

// Returns none if the word can't be understood.
fn Markers.slot(self, word: Str) -> Slot? {
  if @meaning(word) is some(slot) { return slot }
  if word.to_int() is some(key) { return :key(key) }
  if empty_words.any(known => word.equals_no_case_ascii(known)) { return :empty }
  if tombstone_words.any(known => word.equals_no_case_ascii(known)) { return :tombstone }
  none
}

pub fn parse(text: Str, markers: Markers) -> Slots {
  lines = content_lines(text)
  slots = if lines is [only] and is_list(only, markers) {
    parse_list(only, markers)
  } else {
    parse_numbered(lines, markers)
  }

  if slots.is_empty() {
    fail BadInput { line: none, reason: "the dump has no slots" }
  }

  slots
}

// Whether a dump's only line lists the slots, and isn't a numbered one. A colon may be a marker's.
fn is_list(line: Line, markers: Markers) -> Bool {
  (label, some(value)) = line.text.cut(':') else return true
  number = label.trim().to_int()
    else return [markers.empty, markers.tombstone].any(marker => marker?.has(':') == true)

  with_colon = words_in(line.text).first_where(word => word.has(':')) else panic("it has a colon")
  if markers.meaning(with_colon) is none { return false }

  // A line such as "0 :empty" can be read both ways. It's slot 0, unless that might hide a slot.
  is_slot_zero = number == 0 and (value.is_empty() or markers.slot(value.trim()) is not none)
  not is_slot_zero or line.has_comment() or may_hide_a_blank(line.written)
}

fn parse_list(line: Line, markers: Markers) -> List<Slot> {
  if line.has_comment() { fail line.error(unclear_comment) }
  items = without_brackets(line, markers)
  for given in [markers.empty, markers.tombstone] {
    // Such a marker would fill several slots or none, and move every slot after it.
    if given is some(marker) and split(marker, items.has(',')).size != 1 {
      fail line.error(
        "the marker {quoted(marker)} can't be told from the separators, so give each slot a line"
      )
    }
  }

  if may_hide_a_blank(items) {
    fail line.error("a tab may end a blank slot, so mark the empty slots or give each slot a line")
  }

  words_in(items).map(word => parse_slot(word, line, markers))
}

// Takes off any brackets around a list. Its padding stays, since a tab there may end a slot.
fn without_brackets(line: Line, markers: Markers) -> Text {
  inside = line.text.strip_prefix("[")?.strip_suffix("]") else return line.written

  // A marker at either end keeps its brackets, unless the list can be read without them.
  words = words_in(line.text)
  if markers.meaning(words[0]) is not none or markers.meaning(words[words.size - 1]) is not none {
    bare = words_in(inside)
    if bare.is_empty() or bare.any(word => markers.slot(word) is none) { return line.written }
  }

  "{line.written.cut('[').0}{inside}{line.written.cut_last(']').1 else ""}"
}

// Whether a tab has no slot before it, as in a spreadsheet's row that has a blank cell.
fn may_hide_a_blank(items: Str) -> Bool {
  (cells, some(_)) = items.cut_last('\t') else return false
  not items.has(',') and cells.split('\t').any(cell => cell.trim().is_empty())
}

fn words_in(items: Str) -> List<Str> { split(items, items.has(',')).map(word => word.trim()) }

fn split(items: Str, at_commas: Bool) -> List<Str> {
  if at_commas { items.split(',').list() } else { items.words().list() }
}

fn parse_numbered(lines: [Line], markers: Markers) -> List<Slot> {
  var slots = List<Slot>()
  for index, line in lines {
    (label, value) = line.text.cut(':')
    if line.has_comment() and (value else "").is_empty() { fail line.error(unclear_comment) }
    rest =
      value else fail line.error("expected '{index}: ...', or else all of the slots on one line")

    if label.trim().to_int() != index {
      fail line.error("expected slot {index}, but found {quoted(label)}")
    }

    word = rest.trim()
    is_blank = word.is_empty() and markers.meaning(word) is none
    slots.push(if is_blank { :empty } else { parse_slot(word, line, markers) })
  }

  slots
}

fn parse_slot(word: Str, line: Line, markers: Markers) -> Slot {
  markers.slot(word)
    else fail line.error("{quoted(word)} isn't a 64-bit whole number, an empty slot or a tombstone")
}
