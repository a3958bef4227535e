fn home_of(text: Str, key: Int) -> Int { parse(text).home(key, 11) }

test "the usual ways to write a formula agree" (key: Int) {
  text = each("(3k + 1) mod 11", "h(k) = (3*k+1) % m", "H(X)=(1 + 3(x)) MOD size", "(key*3+1)%11")
  expect home_of(text, key) == (3 * i128(key) + 1).floor_mod(11)
}

test "operators bind as they do on paper" {
  expect home_of("1 + k mod 7", 13) == 7
  expect home_of("10 - k - 2", 3) == 5
  expect home_of("k / 10 mod 10", 472) == 7
  expect home_of("k mod 2m / 2", 43) == 10
  expect home_of("2k^2 mod m", 3) == 7
  expect home_of("2^k**2 mod m", 3) == 6
  expect home_of("-k^2 mod m", 3) == 2
  expect home_of("k(k + 3) mod m", 4) == 6
  expect home_of("abs(k)^3 mod m", -2) == 8
}

test "division rounds down, and a remainder isn't negative" {
  expect home_of("k % m", -1) == 10
  expect home_of("k // 2 + 5", -3) == 3
}

test "a product can be wider than a key" {
  expect home_of("k * 11400714819323198485 mod 2^64 / 2^61", Int.max_value()) == 7
}

test "a key that gets no slot is reported" {
  expect home_of("k", 11) fails :outside(11)
  expect home_of("k", -1) fails :outside(-1)
  expect home_of(each("1 / k", "1 mod k"), 0) fails :division_by_zero
  expect home_of("2^k", -1) fails :negative_power
  expect home_of(each("k^3", "2^k", "k*k*k"), Int.max_value()) fails :overflow
}

test "the least 128-bit number doesn't break the arithmetic" {
  least = "(-2^126 * 2)"
  expect home_of(each("{least} / k", "-{least}", "abs{least}", "{least} + k"), -1) fails :overflow
  expect home_of("{least} mod k", -1) == 0
}

test "a syntax error has its column" {
  expect parse("") fails SyntaxError { column: 1, .. }
  expect parse("k mod") fails SyntaxError { column: 6, .. }
  expect parse("k mod n") fails SyntaxError { column: 7, .. }
  expect parse("k 7") fails SyntaxError { column: 3, .. }
  expect parse("k * 0.618") fails SyntaxError { column: 6, .. }
  expect parse("h(k) - k") fails SyntaxError { column: 6, .. }
  expect parse("(k") fails SyntaxError { column: 3, .. }
  expect parse("k)") fails SyntaxError { column: 2, .. }
  expect parse("9".repeat(40)) fails SyntaxError { column: 1, .. }
}

test "parentheses can nest to any depth" {
  expect home_of("(".repeat(100_000) + "k" + ")".repeat(100_000), 4) == 4
}

table Token | text: Str {
  key       | "k"
  two       | "2"
  minus     | "-"
  divide    | "/"
  modulo    | " mod "
  power     | "^"
  absolute  | "abs("
  open      | "("
  close     | ")"
}

test "any formula is refused or evaluated, without a panic" (tokens: List<Token>, key: Int) {
  home = home_of(tokens.map(token => token.text).join(""), key) catch _ { return }
  expect 0 <= home < 11
}

// A wrong home would blame a right table, so formulas are compared with a plain model: a tree
// that's written with as few parentheses as it needs.
type Digit = Int where 0 <= it <= 9
type SmallKey = Int where -20 <= it <= 20

type Tree =
  | digit(Digit)
  | key
  | size
  | negated(Tree)
  | absolute(Tree)
  | multiple(Digit, Tree)
  | joined(Tree, Sign, Tree)

table Sign | text: Str | level: Int {
  plus     | "+"       | 1
  minus    | "-"       | 1
  times    | "*"       | 2
  over     | "/"       | 2
  modulo   | "mod"     | 2
  power    | "^"       | 5
}

// Adds parentheses if the tree binds less tightly than `least`.
fn written(tree: Tree, least: Int) -> Text {
  (text, level): (Text, Int) = match tree {
    :digit(digit) => ("{digit}", 6)
    :key => ("k", 6)
    :size => ("m", 6)
    :negated(inner) => ("-{written(inner, 3)}", 3)
    :absolute(inner) => ("abs({written(inner, 0)})", 6)
    :multiple(digit, inner) => {
      factor = written(inner, 5)
      (if factor[0].is_digit() { "{digit}({factor})" } else { "{digit}{factor}" }, 4)
    }
    :joined(left, :power, right) => ("{written(left, 6)}^{written(right, 5)}", 5)
    :joined(left, sign, right) =>
      ("{written(left, sign.level)} {sign.text} {written(right, sign.level + 1)}", sign.level)
  }

  if level < least { "({text})" } else { text }
}

// Returns none if the formula has to be refused. The table has 11 slots.
fn value_of(tree: Tree, key: Int) -> i128? {
  match tree {
    :digit(digit) => i128(digit)
    :key => i128(key)
    :size => 11
    :negated(inner) => i128(0).checked_sub(try value_of(inner, key))
    :absolute(inner) => max(try value_of(inner, key), try value_of(:negated(inner), key))
    :multiple(digit, inner) => i128(digit).checked_mul(try value_of(inner, key))
    :joined(left, sign, right) => combined(try value_of(left, key), sign, try value_of(right, key))
  }
}

fn combined(left: i128, sign: Sign, right: i128) -> i128? {
  if (sign is :over | :modulo and right == 0) or (sign is :power and right < 0) { return none }
  match sign {
    :plus => left.checked_add(right)
    :minus => left.checked_sub(right)
    :times => left.checked_mul(right)
    :over if right == -1 => i128(0).checked_sub(left)
    :over => left / right - Int(left % right != 0 and (left < 0) != (right < 0))
    :modulo => left % right
      + if left % right != 0 and (left < 0) != (right < 0) { right } else { 0 }
    :power => {
      // Only the powers of -1, 0 and 1 fit beyond this, and they repeat.
      var product = i128(1)
      for _ in 0..Int(min(right, 128 + right % 2)) { product = try product.checked_mul(left) }
      product
    }
  }
}

fn outcome_of(text: Str, key: Int) -> i128? {
  formula = parse(text)
  i128(formula.home(key, 11)) catch reason {
    if reason is :outside(value) { some(value) } else { none }
  }
}

test "any formula gives what its tree does" (tree: Tree, key: SmallKey) {
  expect outcome_of(written(tree, 0), key) == value_of(tree, key)
}

test "a formula that's written in another notation means the same, or is refused" (
  left: Tree,
  right: Tree,
  key: SmallKey,
) {
  times = each("*", "x", "X", "×", "·", ".", "times")
  tree = Tree.joined(:joined(left, :times, right), :plus, :key)
  text = written(tree, 0).replace("k", each("k", "key")).replace("*", times)
  outcome = outcome_of(text, key) catch _ {
    expect times != "*"
    return
  }

  expect outcome == value_of(tree, key)
}

test "every two operators bind as the tree says" {
  (first, second) = (each(Sign.all), each(Sign.all))
  key = each(-7, 9)
  tree = each(
    Tree.joined(:joined(:key, first, :digit(3)), second, :digit(2)),
    Tree.joined(:key, first, :joined(:digit(3), second, :digit(2))),
    Tree.joined(:negated(:key), first, :multiple(2, :joined(:size, second, :digit(2)))),
  )
  expect outcome_of(written(tree, 0), key) == value_of(tree, key)
}
