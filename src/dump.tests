fn plain(text: Str) -> Slots { parse(text, Markers {}) }

test "each way to write a dump gives the same slots" {
  text = each(
    "22 - X -13",
    "[22, None, DELETED, -13]\n",
    "# Ada's table\n\n22,null,del,-13  # after the deletion",
    "0: 22\n1: empty\n2: tombstone\n3: -13\n",
    "\u{feff}0:22\r\n1:\r\n\r\n 2 : x\r\n3: -13",
  )
  expect plain(text) == [:key(22), :empty, :tombstone, :key(-13)]
}

test "a table can have one slot" { expect plain(each("7", "0: 7", "[7]")) == [:key(7)] }

test "the student's markers come first" {
  markers = Markers { empty: "-1", tombstone: "-" }
  expect parse("-1 - -2 none", markers) == [:empty, :tombstone, :key(-2), :empty]
  expect parse("0:\n1: -", Markers { tombstone: "" }) == [:tombstone, :empty]
}

test "a dump with no slots is refused" {
  expect plain(each("", "# nothing\n", "[]")) fails BadInput { line: none, .. }
}

test "a slot that's skipped, repeated or unnumbered is refused" {
  expect plain(each("0: 1\n2: 5", "0: 1\n0: 5", "0: 1\n5")) fails BadInput { line: 2, .. }
  expect plain(each("1: 4\n2: 5", "0 22\n1 13")) fails BadInput { line: 1, .. }
}

test "a slot that can't be understood is refused" {
  text = each("1 two", "1,,2", "1, 2 3", "[1 2", "1.5", "0: 1 2", "9223372036854775808")
  expect plain(text) fails BadInput { line: 1, .. }
}

test "any table reads back from either form" (slots: Slots) {
  words = slots.map(slot => match slot {
    :empty => "-"
    :tombstone => "X"
    :key(key) => "{key}"
  })

  expect plain(words.join(" ")) == slots
  expect plain(List.filled_by(words.size, at => "{at}: {words[at]}").join("\n")) == slots
}
