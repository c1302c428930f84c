// How boards warm up and cool down.

pub type Celsius = i16 where it >= -273

// A board drifts toward the temperature around it. This is the time, in milliseconds, in which it
// gets 63% of the way there, so a smaller lag is faster.
pub type Lag = u32 where it >= 1

// A flash dryer. It only comes on over a shirt.
pub data Heater { celsius: Celsius, on_ms: u32, lag_ms: Lag }

// Blows the room's air over a board, even while the press stands still.
pub data Fan { lag_ms: Lag }

pub data BoardHeat {
  // Boards begin at this temperature, and cool toward it.
  room: Celsius,
  // A stop for cooling lasts until every board is down to this. It has to be above `room`.
  resume_at: Celsius,
  // A board needs cooling once it's this hot, and the wet ink on it gains its `hot_tack`. It has to
  // be above `resume_at`.
  too_hot: Celsius,
  // In still air.
  lag_ms: Lag,
}

// Returns whether printing may resume on a board at this temperature.
pub fn BoardHeat.is_cool(self, celsius: F64) -> Bool { celsius <= F64(@resume_at) }

// Returns a board's temperature after it has spent some time in air at `around`.
pub fn drift(celsius: F64, around: Celsius, lag_ms: Lag, ms: Size) -> F64 {
  // Only hotter air warms a board.
  claim if result > F64(around) { result <= celsius }

  air = F64(around)
  drifted = air + (celsius - air) * (-F64(ms) / F64(lag_ms)).exp()

  // Rounding alone could otherwise take a board up to its limit.
  if celsius >= air { min(drifted, celsius) } else { min(drifted, air) }
}

// Any board has cooled by then. The hottest heater is 33,040 degrees above the coldest room, and
// `resume_at` is at least one degree above it. That's under 11 lags.
pub const longest_cooling_ms = 11 * Int(u32.max_value())

// The prover can't follow `exp`, so only tests show that this is never reached.
pub fn temperature_is_impossible() -> never { panic("a board is hotter than any heater") }
