import ./helpers { operations_of }
import ./input { BadInput }
import ./layout { Homeless }

test "a line has an action and one or more keys" {
  expect operations_of("# week 3;Insert 8, -1;;remove\t8  # again;find 2", 7) == [
    Operation { line: 2, action: :insert, key: 8, homes: Homes { assigned: 1, unsigned: 1 } },
    Operation { line: 2, action: :insert, key: -1, homes: Homes { assigned: 6, unsigned: 1 } },
    Operation { line: 4, action: :delete, key: 8, homes: Homes { assigned: 1, unsigned: 1 } },
    Operation { line: 5, action: :search, key: 2, homes: Homes { assigned: 2, unsigned: 2 } },
  ]
}

test "a line that can't be understood is refused" {
  line = each("resize 9", "insert", "insert two", "insert 1 delete 1", "5", ",")
  expect operations_of("insert 1;{line}", 7) fails BadInput { line: 2, .. }
}

test "blanks and comments alone are refused, but one search is enough" {
  fillers = ["", " \t", "#", "  # insert 1"]
  line_end = each("\n", "\r\n", "\r")
  text = each("", "{each(fillers)}{line_end}{each(fillers)}")
  expect operations_of(text, 7) fails BadInput { line: none, reason: "the file has no operations" }
  expect operations_of("{text}{line_end}search 1", 7).size == 1
}

test "a key that the formula can't place is refused" {
  expect operations_of("delete 9", 7, "k") fails Homeless { key: 9, .. }
}

test "a key that looks like a marker can't be inserted" {
  markers = each(Markers { empty: "0" }, Markers { tombstone: "0" }, Markers { empty: " 00" })
  expect parse("insert 0", formula.parse("k"), 7, markers) fails BadInput { line: 1, .. }
}
