// What a sensor measures. Values are exact decimals, so a point has the very digits that its
// sensor sent, and no rounding can carry a line past a tolerance.

// Milliseconds since 1970 by the sensor's clock, up to the end of the year 9999.
pub type Time = Int where 0 <= it <= 253_402_300_799_999

pub type Number = Decimal(6)

// A measurement, in whatever unit its sensor uses.
pub type Value = Number where -1_000_000_000 <= it <= 1_000_000_000

pub data Reading { time: Time, value: Value }

// How far a line may pass above or below a reading, in the same unit.
pub type Tolerance = Value where it >= 0
