// The quantities that the program measures. All are exact, to a thousandth of their unit.

pub type Seconds = Decimal(3)
pub type Meters = Decimal(3)
pub type MetersPerSecond = Decimal(3)

// These ranges are far beyond any conveyor's, and keep a speed times a time within an Int. A time
// may be counted from any origin, including 1970.
pub type Time = Seconds where 0 <= it <= 10_000_000_000
pub type Speed = MetersPerSecond where 0 <= it <= 100
pub type Distance = Meters where 0 <= it <= 1_000_000
