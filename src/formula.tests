fn home_of(text: Str, key: Int) -> Int { parse(text).home(key, 11) }

test "the usual ways to write a formula agree" (key: Int) {
  text = each("(3k + 1) mod 11", "h(k) = (3*k+1) % m", "H(X)=(1 + 3(x)) MOD size", "(key*3+1)%11")
  expect home_of(text, key) == (3 * i128(key) + 1).floor_mod(11)
}

test "operators bind as they do on paper" {
  expect home_of("1 + k mod 7", 13) == 7
  expect home_of("10 - k - 2", 3) == 5
  expect home_of("k / 10 mod 10", 472) == 7
  expect home_of("k mod 2m / 2", 43) == 10
  expect home_of("2k^2 mod m", 3) == 7
  expect home_of("2^k**2 mod m", 3) == 6
  expect home_of("-k^2 mod m", 3) == 2
  expect home_of("k(k + 3) mod m", 4) == 6
  expect home_of("abs(k)^3 mod m", -2) == 8
}

test "division rounds down, and a remainder isn't negative" {
  expect home_of("k % m", -1) == 10
  expect home_of("k // 2 + 5", -3) == 3
}

test "a product can be wider than a key" {
  expect home_of("k * 11400714819323198485 mod 2^64 / 2^61", Int.max_value()) == 7
}

test "a key that gets no slot is reported" {
  expect home_of("k", 11) fails :outside(11)
  expect home_of("k", -1) fails :outside(-1)
  expect home_of(each("1 / k", "1 mod k"), 0) fails :division_by_zero
  expect home_of("2^k", -1) fails :negative_power
  expect home_of(each("k^3", "2^k", "k*k*k"), Int.max_value()) fails :overflow
}

test "the least 128-bit number doesn't break the arithmetic" {
  least = "(-2^126 * 2)"
  expect home_of(each("{least} / k", "-{least}", "abs{least}", "{least} + k"), -1) fails :overflow
  expect home_of("{least} mod k", -1) == 0
}

test "a syntax error has its column" {
  expect parse("") fails SyntaxError { column: 1, .. }
  expect parse("k mod") fails SyntaxError { column: 6, .. }
  expect parse("k mod n") fails SyntaxError { column: 7, .. }
  expect parse("k 7") fails SyntaxError { column: 3, .. }
  expect parse("k * 0.618") fails SyntaxError { column: 6, .. }
  expect parse("h(k) - k") fails SyntaxError { column: 6, .. }
  expect parse("(k") fails SyntaxError { column: 3, .. }
  expect parse("k)") fails SyntaxError { column: 2, .. }
  expect parse("9".repeat(40)) fails SyntaxError { column: 1, .. }
}

test "parentheses can nest to any depth" {
  expect home_of("(".repeat(100_000) + "k" + ")".repeat(100_000), 4) == 4
}

table Token | text: Str {
  key       | "k"
  two       | "2"
  minus     | "-"
  divide    | "/"
  modulo    | " mod "
  power     | "^"
  absolute  | "abs("
  open      | "("
  close     | ")"
}

test "any formula is refused or evaluated, without a panic" (tokens: List<Token>, key: Int) {
  home = home_of(tokens.map(token => token.text).join(""), key) catch _ { return }
  expect 0 <= home < 11
}
