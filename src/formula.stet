// The assigned hash formula, such as "h(k) = (3k + 1) mod m".
import scan { Scanner }
import ./input { quoted }

const digits = ascii_set("0123456789")
const letters = ascii_set_where(c => c is 'a'..='z')

// An operator with a higher precedence binds more tightly. The product in "2m" has no sign, and
// binds more tightly than mod does, so that "k mod 2m" means what it does on paper.
table Operator | precedence: Int {
  add          | 1
  subtract     | 1
  multiply     | 2
  divide       | 2
  modulo       | 2
  negate       | 3
  coefficient  | 4
  power        | 5
  absolute     | 6
}

type Term = number(i128) | key | size | operator(Operator)

// The terms are in postfix order, so neither reading nor evaluating them needs recursion.
pub type Formula { terms: List<Term> }

pub data SyntaxError { column: Int, reason: Text }

// Why a formula gives a key no slot.
pub type NoHome = division_by_zero | negative_power | overflow | outside(i128)

// Returns the slot where a search for the key begins, in a table of the given size.
pub fn Formula.home(self, key: Int, size: Int) -> Int {
  claim if succeeds { 0 <= result < size }

  var stack = List<i128>()
  for term in @terms {
    value = match term {
      :number(number) => number
      :key => i128(key)
      :size => i128(size)
      :operator(operator) => apply(operator, edit stack)
    }

    stack.push(value)
  }

  home = pop(edit stack)
  if home < 0 or home >= size { fail NoHome.outside(home) }
  Int(home)
}

pub fn Formula.names_the_size(self) -> Bool { @terms.has(:size) }

fn pop(edit stack: List<i128>) -> i128 {
  stack.pop() else panic("the parser gives each operator its operands")
}

// Takes the operator's operands off the stack, and returns its result.
fn apply(operator: Operator, edit stack: List<i128>) -> i128 {
  right = pop(edit stack)
  if operator is :divide | :modulo and right == 0 { fail NoHome.division_by_zero }
  value: i128? = match operator {
    :add => pop(edit stack).checked_add(right)
    :subtract => pop(edit stack).checked_sub(right)
    :multiply | :coefficient => pop(edit stack).checked_mul(right)
    // The least number divided by -1 is the one division that overflows.
    :divide if right == -1 => pop(edit stack).checked_mul(-1)
    :divide => pop(edit stack).floor_div(right)
    :modulo => pop(edit stack).floor_mod(right)
    :negate => right.checked_mul(-1)
    :power => power(pop(edit stack), right)
    :absolute => right.checked_mul(right.sign())
  }

  value else fail NoHome.overflow
}

// Returns none if the result doesn't fit.
fn power(base: i128, exponent: i128) -> i128? {
  if exponent < 0 { fail NoHome.negative_power }
  var product = i128(1), square = base, left = exponent
  loop {
    if left % 2 == 1 { product = try product.checked_mul(square) }
    left /= 2
    if left == 0 { return product }
    square = try square.checked_mul(square)
  }
}

// An operator that's waiting for its right side, or a parenthesis that's still open.
type Waiting = operator(Operator) | parenthesis

// This is the shunting-yard algorithm.
type Parser {
  scanner: Scanner,
  terms: List<Term> = [],
  waiting: List<Waiting> = [],
  key_name: Text? = none,
}

pub fn parse(text: Str) -> Formula {
  lower = text.lower_ascii()
  var parser = Parser { scanner: scan.new(lower) }
  has_name = ["h(k)", "h(x)", "h(key)"].any(name => parser.scanner.eat_token(name))
  if has_name and not parser.scanner.eat_token("=") { fail parser.error("expected '='") }
  loop {
    parser.read_operand()
    while parser.scanner.eat_token(")") { parser.close_parenthesis() }
    if parser.scanner.skip_to_token() is none { break }
    parser.read_operator()
  }

  parser.release(0)
  if not parser.waiting.is_empty() { fail parser.error("a '(' isn't closed") }
  Formula { terms: parser.terms }
}

// Reads a number or a name, with the signs and parentheses that come before it.
fn Parser.read_operand(edit self) {
  loop {
    if @scanner.eat_token("(") {
      @waiting.push(:parenthesis)
    } else if @scanner.eat_token("-") {
      @waiting.push(:operator(:negate))
    } else if @scanner.eat_token("abs(") {
      @waiting.extend([:operator(:absolute), :parenthesis])
    } else {
      break
    }
  }

  start = @scanner.offset()
  number = @scanner.eat_word(digits)
  if not number.is_empty() {
    value = i128.parse(number) catch _ { fail error_at(start, "the number is too large") }
    @terms.push(:number(value))
    return
  }

  name = @scanner.eat_word(letters)
  @terms.push(match name {
    "k" | "x" | "key" => @key_named(name, start)
    "m" | "size" => :size
    "" => fail error_at(start, "expected a number, k, m or '('")
    else => fail error_at(start, "{quoted(name)} is unknown: the key is k, and the size is m")
  })
}

// A formula has one name for the key. Otherwise "3 x k" would be read as 3k^2.
fn Parser.key_named(edit self, name: Str, start: Int) -> Term {
  if @key_name is some(first) and first != name {
    fail error_at(start, "'{first}' and '{name}' can't both be the key, and times is written '*'")
  }

  @key_name = name
  :key
}

fn Parser.read_operator(edit self) {
  operator = @next_operator() else fail @error("expected one of + - * / % mod ^")

  // Powers group from the right, and the other operators from the left.
  @release(operator.precedence + Int(operator is :power))
  @waiting.push(:operator(operator))
}

fn Parser.next_operator(edit self) -> Operator? {
  if @scanner.eat_token("+") { return :add }
  if @scanner.eat_token("-") { return :subtract }
  if @scanner.eat_token("^") or @scanner.eat_token("**") { return :power }
  if @scanner.eat_token("*") { return :multiply }
  if @scanner.eat_token("//") or @scanner.eat_token("/") { return :divide }
  if @scanner.eat_token("%") or @scanner.eat_keyword("mod", letters) { return :modulo }
  if @scanner.peek_byte() is some('a'..='z' | '(') { return :coefficient }
  none
}

fn Parser.close_parenthesis(edit self) {
  @release(0)
  if @waiting.pop() is none { fail error_at(@scanner.offset() - 1, "this ')' has no '('") }
}

// Outputs the waiting operators that bind at least this tightly, back to the last parenthesis.
fn Parser.release(edit self, precedence: Int) {
  while @waiting.last() is some(:operator(operator)) and operator.precedence >= precedence {
    @terms.push(:operator(operator))
    _ = @waiting.pop()
  }
}

fn Parser.error(self, reason: Str) -> SyntaxError { error_at(@scanner.offset(), reason) }

fn error_at(offset: Int, reason: Str) -> SyntaxError { SyntaxError { column: offset + 1, reason } }
