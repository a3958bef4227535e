fn threshold_of(load: Str, size: Int) -> (Int, Int)? {
  threshold = (try parse_load(load)).threshold(size)
  (threshold.floor, threshold.ceiling)
}

test "the sizes are two or more rising whole numbers, at least 1" {
  expect parse_sizes("5,11,23") == [5, 11, 23]
  expect parse_sizes("1,9223372036854775807") == [1, Int.max_value()]
  for text in ["", "5", "5,5", "11,5", "5,11,7", "0,5", "-1,5", "5,", ",5", "5,,11", "5, 11"] {
    expect parse_sizes(text) is none
  }

  expect parse_sizes(each("5,11.0", "5,1e2", "5,eleven", "5;11", "5,18446744073709551627")) is none
}

test "the load is a decimal or a fraction, above 0 and below 1" {
  expect threshold_of(each("0.5", ".5", "00.500", "1/2", "03/06"), 5) == (2, 3)
  for text in ["0", "1", "0.0", "1.0", "1.5", "0/3", "3/3", "4/3", "1/0", "0/0", "-0.5", "-1/-2"] {
    expect parse_load(text) is none
  }

  for text in ["", ".", "/", "0.", "1/", "/2", "0.5/1", "1/2/3", "0.1.2", "5e-1", "50%", " 0.5"] {
    expect parse_load(text) is none
  }
}

test "the load isn't rounded, however many digits it has" {
  expect threshold_of("0.29", 100) == (29, 29)  // In floating point, that's just under 29.
  expect threshold_of("2/3", 3) == (2, 2)
  expect threshold_of("0.{"6".repeat(6000)}", 3) == (1, 2)
  expect threshold_of("0.{"6".repeat(6000)}7", 3) == (2, 3)
  expect threshold_of("0.{"9".repeat(40)}", Int.max_value())
    == (Int.max_value() - 1, Int.max_value())
}

test "a threshold compares with a count as the load times the slots does" {
  denominator = each(2..=9)
  numerator = each(1..denominator)
  for size in 1..=12 {
    (floor, ceiling) = threshold_of("{numerator}/{denominator}", size) else panic("it's a load")
    for count in 0..=size {
      expect (count > floor) == (count * denominator > numerator * size)
      expect (count >= ceiling) == (count * denominator >= numerator * size)
    }
  }
}
