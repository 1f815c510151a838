// What a sensor measures. Values are exact decimals, so a point has just the value that its sensor
// sent, though it's printed without trailing zeros. No rounding can carry a line past a tolerance.

// Milliseconds since 1970 by the sensor's clock, up to the end of the year 9999.
pub type Time = Int where 0 <= it <= 253_402_300_799_999

pub type Number = Decimal(6)

// A measurement, in whatever unit its sensor uses.
pub type Value = Number where -1_000_000_000 <= it <= 1_000_000_000

pub data Reading { time: Time, value: Value }

// How far a line may pass above or below a reading, in the same unit.
pub type Tolerance = Value where it >= 0

// At the reading's time, the line from `from` to `to` is within `tolerance` of it. Both sides are
// multiplied by the line's duration, so that nothing is divided.
pub spec fn passes_near(
  from: Reading,
  to: Reading,
  reading: Reading,
  tolerance: Tolerance,
) -> Bool {
  duration = to.time - from.time
  drawn = from.value.units * (to.time - reading.time) + to.value.units * (reading.time - from.time)
  -tolerance.units * duration
    <= drawn - reading.value.units * duration
    <= tolerance.units * duration
}
