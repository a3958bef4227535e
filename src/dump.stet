// Reads a student's dump. It's either one line that lists the slots, as in "[22, None, 13]", or a
// line for each slot, as in "0: 22".
import ./input { BadInput, Line, content_lines, quoted }
import ./slots { Slot, Slots }

const empty_words: List<Text> = ["-", "_", ".", "empty", "none", "null", "nil"]
const tombstone_words: List<Text> = ["x", "del", "deleted", "tombstone"]

const unclear_comment =
  "'#' may be a slot or a comment, so write the slot another way or give the comment its own line"

// The student's own words for slots that have no key, such as -1. They come before any other
// meaning that the word has.
pub data Markers { empty: Text? = none, tombstone: Text? = none }

// Neither case nor padding tells two words apart, so " -1" is "-01".
pub fn is_same_word(a: Str, b: Str) -> Bool {
  if a.trim().to_int() is some(number) { return b.trim().to_int() == number }
  a.trim().equals_no_case_ascii(b.trim())
}

fn Markers.given(self) -> List<Text> { [@empty, @tombstone].filter_map(marker => marker) }

fn Markers.meaning(self, word: Str) -> Slot? {
  if @empty is some(marker) and is_same_word(marker, word) { return :empty }
  if @tombstone is some(marker) and is_same_word(marker, word) { return :tombstone }
  none
}

pub fn Markers.is_marker(self, key: Int) -> Bool { @meaning("{key}") is not none }

// Returns none if the word can't be understood.
fn Markers.slot(self, word: Str) -> Slot? {
  if @meaning(word) is some(slot) { return slot }
  if word.to_int() is some(key) { return :key(key) }
  if empty_words.any(known => word.equals_no_case_ascii(known)) { return :empty }
  if tombstone_words.any(known => word.equals_no_case_ascii(known)) { return :tombstone }
  none
}

// A line's words, if it's taken as a list. They're split at commas if it has any, or else at
// spaces.
type Row { line: Line, is_enclosed: Bool, has_commas: Bool, words: List<Str> }

// A line such as "0 :empty" can be read two ways, if ":empty" is a marker. It's taken as slot 0,
// unless as a list it may hide a slot, and then it's refused.
type Form = numbered | slot_zero_or_list(Row) | list(Row)

// The first form that fits wins. A marker's colons and brackets belong to it, unless the line can
// be read with them as slot 0's colon or as the list's brackets.
fn form_of(lines: [Line], markers: Markers) -> Form {
  [line] = lines else return :numbered
  whole = Row.new(line, line.text, is_enclosed: false)
  if line.text.cut(':') is (label, some(value)) {
    if not may_be_marker_colon(label, whole, markers) { return :numbered }
    if is_slot_zero(label, value, markers) { return :slot_zero_or_list(whole) }
  }

  if line.text.strip_prefix("[")?.strip_suffix("]") is some(inside) {
    enclosed = Row.new(line, inside, is_enclosed: true)
    if not whole.has_marker_at_an_end(markers) or enclosed.has_only_slots(markers) {
      return :list(enclosed)
    }
  }

  :list(whole)
}

pub fn parse(text: Str, markers: Markers) -> Slots {
  lines = content_lines(text)
  slots = match form_of(lines, markers) {
    :numbered => parse_numbered(lines, markers)
    :slot_zero_or_list(row) => {
      row.refuse_hidden_slots(markers)
      parse_numbered(lines, markers)
    }
    :list(row) => {
      row.refuse_hidden_slots(markers)
      row.refuse_lost_markers(markers)
      row.words.map(word => parse_slot(word, row.line, markers))
    }
  }

  if slots.is_empty() {
    fail BadInput { line: none, reason: "the dump has no slots" }
  }

  slots
}

// Whether a line's first colon, which follows `label`, may be part of a marker. After a number, it
// has to be in a word that is one. After anything else, it's enough that some marker has a colon.
fn may_be_marker_colon(label: Str, row: Row, markers: Markers) -> Bool {
  if label.trim().to_int() is none { return markers.given().any(marker => marker.has(':')) }
  with_colon = row.words.first_where(word => word.has(':')) else panic("it has a colon")
  markers.meaning(with_colon) is not none
}

fn is_slot_zero(label: Str, value: Str, markers: Markers) -> Bool {
  label.trim().to_int() == 0 and (value.is_empty() or markers.slot(value.trim()) is not none)
}

fn Row.new(line: Line, items: Str, is_enclosed: Bool) -> Row {
  has_commas = items.has(',')
  Row { line, is_enclosed, has_commas, words: split(items, has_commas) }
}

fn split(items: Str, at_commas: Bool) -> List<Str> {
  if at_commas { items.split(',').map(word => word.trim()) } else { items.words().list() }
}

fn Row.has_marker_at_an_end(self, markers: Markers) -> Bool {
  [@words[0], @words[@words.size - 1]].any(word => markers.meaning(word) is not none)
}

// Whether it has words, and each of them can be understood.
fn Row.has_only_slots(self, markers: Markers) -> Bool {
  not @words.is_empty() and @words.all(word => markers.slot(word) is not none)
}

// Fails if the line may have a slot that isn't among its words.
fn Row.refuse_hidden_slots(self, markers: Markers) {
  if @line.has_number_sign() { fail @line.error(unclear_comment) }
  if not @may_hide_a_blank() { return }
  @refuse_lost_markers(markers)  // Such a marker may be why a cell is blank, so it comes first.
  fail @line.error("a tab may end a blank slot, so mark the empty slots or give each slot a line")
}

// Fails if a marker would fill several slots or none, and move every slot after it.
fn Row.refuse_lost_markers(self, markers: Markers) {
  for marker in markers.given() {
    if split(marker, @has_commas).size != 1 {
      fail @line.error(
        "the marker {quoted(marker)} can't be told from the separators, so give each slot a line"
      )
    }
  }
}

// Whether a tab has no slot before it, as in a spreadsheet's row that has a blank cell. The line's
// padding counts, and the brackets around a list are no more than padding.
fn Row.may_hide_a_blank(self) -> Bool {
  if @has_commas { return false }
  var bytes = copy @line.written.bytes
  if @is_enclosed and bytes.find('[') is some(first) and bytes.find_last(']') is some(last) {
    (bytes[first], bytes[last]) = (' ', ' ')
  }

  (cells, some(_)) = bytes.cut_last('\t') else return false
  cells.split('\t').any(cell => cell.trim().is_empty())
}

fn parse_numbered(lines: [Line], markers: Markers) -> List<Slot> {
  var slots = List<Slot>()
  for index, line in lines {
    (label, value) = line.text.cut(':')
    if line.has_number_sign() and (value else "").is_empty() { fail line.error(unclear_comment) }
    rest =
      value else fail line.error("expected '{index}: ...', or else all of the slots on one line")

    if label.trim().to_int() != index {
      fail line.error("expected slot {index}, but found {quoted(label)}")
    }

    word = rest.trim()
    is_blank = word.is_empty() and markers.meaning(word) is none
    slots.push(if is_blank { :empty } else { parse_slot(word, line, markers) })
  }

  slots
}

fn parse_slot(word: Str, line: Line, markers: Markers) -> Slot {
  markers.slot(word)
    else fail line.error("{quoted(word)} isn't a 64-bit whole number, an empty slot or a tombstone")
}
