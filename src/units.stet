// The quantities that both servers send, with the ranges that are checked as they're read.

// The measuring unit is 0.01 mm, so every height is a whole number of units.
pub type Millimeters = Decimal(2)

// The most that an option allows of a figure, ignoring its sign.
pub type Allowance = Millimeters where it >= 0

// A height, or a difference of two. No ground is 10 km from sea level.
pub type Height = Millimeters where -10_000_000 <= it <= 10_000_000

// The name of a pier, a marker or a loop. Names are compared exactly as they're spelled.
// U+FFFD stands for any character that was lost, and JSON's reader puts it for half a surrogate
// pair, so two different names that have it could read alike.
pub type Name = Text
  where not it.is_empty(), "can't be empty", not it.contains("\u{fffd}"), "has a garbled character"
