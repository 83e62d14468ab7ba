// Forecast values, which are exact to three decimal places.

type Thousandths = Decimal(3)

// In thousandths of whatever unit the producer uses.
pub type Value = i32 where -1_000_000_000 <= it <= 1_000_000_000

// One field at one hour, over a whole grid. Rows go from south to north, and each from west to
// east.
pub type Piece { pub readonly values: Frozen<List<Value>> }

// A list that has grown may hold twice the memory that it needs, and pieces are nearly all that the
// server keeps.
pub fn Piece.new(take values: List<Value>) -> Piece {
  claim result.values.value == values

  var fitted = values
  fitted.shrink_to_fit()
  Piece { values: Frozen.of(fitted) }
}

// The store reads a piece through `new` too, so runs take no more memory after a restart.
pub Piece is StandIn {
  fn stand_in(self) -> Frozen<List<Value>> { @values }

  fn from_stand_in(take saved: Frozen<List<Value>>) -> Piece? { Piece(saved.into_owned()) }
}

pub fn parse(text: Str) -> Value? { Value.of((try Thousandths.read(text)).units) }

pub fn format(amount: Int) -> Text { Thousandths.units(amount).text().without_trailing_zeros() }

// How far along something is, from one point to the next.
pub data Fraction { part: Int, whole: Int } where 0 <= part <= whole and 1 <= whole <= 360_000_000

// Interpolates linearly, to the nearest thousandth. A half is rounded up.
pub fn blend(start: Value, end: Value, along: Fraction) -> Value {
  claim min(start, end) <= result <= max(start, end)
  claim -along.whole < 2 * (result * along.whole - weighted_sum(start, end, along)) <= along.whole
  claim if along.part == 0 { result == start }
  claim if along.part == along.whole { result == end }

  rise = (Int(end) - start) * along.part
  Value(start + (2 * rise + along.whole).floor_div(2 * along.whole))
}

pub spec fn weighted_sum(start: Int, end: Int, along: Fraction) -> Int {
  start * (along.whole - along.part) + end * along.part
}

// The square root of x² + y², to the nearest thousandth. It may be too large for a Value.
pub fn magnitude(x: Value, y: Value) -> Int {
  claim is_nearest_root(result, x * x + y * y)

  square: Int = x * x + y * y
  root = square.isqrt()

  // (root + ½)² is root² + root + ¼, so there's never a tie.
  if square > root * root + root { root + 1 } else { root }
}

// Whether root - ½ < √square < root + ½. Each side is doubled and then squared.
pub spec fn is_nearest_root(root: Int, square: Int) -> Bool {
  (below, above) = (2 * root - 1, 2 * root + 1)
  root >= 0 and (root == 0 or below * below < 4 * square) and 4 * square < above * above
}

expect blend(0, 10, Fraction { part: 1, whole: 3 }) == 3
expect blend(-1, 0, Fraction { part: 1, whole: 2 }) == 0

expect blend(-1_000_000_000, 1_000_000_000, Fraction { part: 270_000_000, whole: 360_000_000 })
  == 500_000_000

expect magnitude(0, 0) == 0 and magnitude(each(3, -3), each(4, -4)) == 5
expect magnitude(1, 1) == 1 and magnitude(2, 3) == 4
expect magnitude(1_000_000_000, -1_000_000_000) == 1_414_213_562

// These roots are just under and just over a half, by less than a float can show.
expect magnitude(900_000_000, 30_000) == 900_000_000
expect magnitude(899_999_999, 30_000) == 900_000_000

expect parse("-1.5") == -1500 and parse("1000000") == 1_000_000_000
expect parse(each("", "nan", "0.0001", "1000000.001", "-1000000.001")) is none
expect [0, -500, 100_000, 1].map(format) == ["0", "-0.5", "100", "0.001"]
