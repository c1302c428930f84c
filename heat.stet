// Heaters, and what they do.

pub type Celsius = i16 where it >= -273

// A flash dryer. It only comes on over a shirt.
pub data Heater { celsius: Celsius, on_ms: u32 }
