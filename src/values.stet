// Forecast values, which are exact to three decimal places.

type Thousandths = Decimal(3)

// In thousandths of whatever unit the producer uses.
pub type Value = i32 where -1_000_000_000 <= it <= 1_000_000_000

// One field at one hour, over a whole grid. Rows go from south to north, and each from west to
// east.
pub type Piece = Frozen<List<Value>>

pub fn parse(text: Str) -> Value? { Value.of((try Thousandths.read(text)).units) }

expect parse("-1.5") == -1500 and parse("1000000") == 1_000_000_000
expect parse(each("", "nan", "0.0001", "1000000.001", "-1000000.001")) is none
