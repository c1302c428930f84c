// Settings that the tests share.

import ./setup { Setup, Station }
import ./shirt { Color }

pub const white = Color { red: 255, green: 255, blue: 255 }

pub fn setup_of(stations: [Station]) -> Setup { Setup { stations, move_ms: 1000, load_ms: 5000 } }
