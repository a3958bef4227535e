// The sizes that a table goes through, and the load at which it leaves each for the next.
import big { Nat }

pub type Sizes = List<Int> where it.size > 0 and it[0] >= 1 and is_rising(it)

// A fraction above 0 and below 1. Its terms can have any number of digits, so nothing is rounded.
pub type Load { numerator: Nat, denominator: Nat }
  where not numerator.is_zero() and numerator.compare(denominator) < 0

// The load times a number of slots, rounded down and up. A count is above the load just when it's
// above `floor`, and is at least at the load just when it's at least `ceiling`.
pub data Threshold { floor: Int, ceiling: Int }

// The last size has no threshold, since the table fills up there.
pub type Schedule { pub readonly sizes: Sizes, pub readonly thresholds: List<Threshold> }
  claim @thresholds.size == @sizes.size - 1
  claim every stage in 0..@thresholds.size { @thresholds[stage].floor < @sizes[stage] }

// For a table that doesn't grow.
pub fn Schedule.fixed(size: Size) -> Schedule { Schedule { sizes: [size], thresholds: [] } }

pub fn Schedule.new(take sizes: Sizes, load: Load) -> Schedule {
  claim result.sizes == old sizes
  claim every stage, threshold in result.thresholds {
    threshold == load.threshold(result.sizes[stage])
  }

  thresholds = sizes[..sizes.size - 1].map(size => load.threshold(size))
  Schedule { sizes, thresholds }
}

pub fn Schedule.can_grow(self) -> Bool { @sizes.size > 1 }

// The most keys that a correct table ever has room for.
pub fn Schedule.capacity(self) -> Int { @sizes[@sizes.size - 1] }

fn Load.threshold(self, size: Int) -> Threshold {
  require size >= 1
  spec exact = @numerator.value() * size
  spec unit = @denominator.value()
  claim result.floor * unit <= exact < (result.floor + 1) * unit
  claim (result.ceiling - 1) * unit < exact <= result.ceiling * unit
  claim result.floor < size

  product = @numerator.mul(Nat.from_u64(u64(size)))
  division = product.div_rem(@denominator) else panic("the denominator is above the numerator")
  floor = Int(division.quotient.to_u64() else panic("the load is below 1"))
  Threshold { floor, ceiling: floor + Int(not division.remainder.is_zero()) }
}

fn is_rising(sizes: [Int]) -> Bool {
  every at in 1..sizes.size { sizes[at - 1] < sizes[at] }
}

// Reads two or more sizes, as in "5,11,23".
pub fn parse_sizes(text: Str) -> Sizes? {
  claim if result is some(sizes) { sizes.size >= 2 }

  var sizes = List<Int>()
  for word in text.split(',') { sizes.push(try word.parse_digits(10)) }
  if sizes.size < 2 { none } else { Sizes.of(sizes) }
}

// Reads a fraction, as in "2/3", or a decimal, as in "0.75".
pub fn parse_load(text: Str) -> Load? {
  (numerator, denominator) = if text.cut('/') is (above, some(below)) {
    (try parse_natural(above), try parse_natural(below))
  } else {
    (whole, some(places)) = text.cut('.') else return none
    (try parse_natural(whole + places), Nat.from_u64(10).pow(places.size))
  }

  if numerator.is_zero() or numerator.compare(denominator) >= 0 { return none }
  Load { numerator, denominator }
}

fn parse_natural(digits: Str) -> Nat? { Nat.parse_decimal(digits, max_digits: digits.size) }
