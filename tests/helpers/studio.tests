// The sunset, the screens and the order of hosts/c/studio.c.

import ../../heat { Heater }
import ../../ink { Color, Ink }
import ../../press { Press }
import ../../screen { Screen }
import ../../setup { Setup, Standard, Station }
import ../../shirtpress { Order, run }
import ./samples { studio_setup }

const side = 128

fn in_disc(x: Int, y: Int, center_x: Int, center_y: Int, radius: Int) -> Bool {
  (x - center_x).pow(2) + (y - center_y).pow(2) < radius.pow(2)
}

// Returns the letter of the ink that belongs at a pixel.
fn artwork(x: Int, y: Int) -> u8 {
  is_sail = y < 86 and ((x > 88 and x - 88 < (y - 50) / 2) or (x < 87 and 87 - x < (y - 60) / 2))
  is_hull = 88 <= y < 94 and (x - 89).abs() < 19 - (y - 88)
  if is_sail or is_hull { return 'W' }
  if not in_disc(x, y, 64, 60, 52) { return ' ' }
  if y >= 74 {
    return if (y + (x % 16 - 8).abs() / 3) % 9 < 5 { 'B' } else { ' ' }
  }

  if in_disc(x, y, 56, 58, 25) {
    return if y < 70 { 'Y' } else { ' ' }
  }

  if not in_disc(x, y, 56, 58, 29) and y % 12 < 7 and y < 70 { 'R' } else { ' ' }
}

table color_of(letter: u8) -> Color {
  'R'  => Color { red: 226, green: 62, blue: 54 }
  'Y'  => Color { red: 255, green: 205, blue: 60 }
  'B'  => Color { red: 30, green: 130, blue: 200 }
  'W'  => Color { red: 250, green: 248, blue: 240 }
  else => panic("that letter has no ink")
}

pub fn studio_screen(letter: u8, stencil: [u8]) -> Station {
  :screen(Screen {
    ink: Ink {
      color: color_of(letter),
      opacity: 100,
      tack: 14,
      dries_above: 110,
      heat_to_dry: 260,
    },
    stencil,
    coat: 100,
    stroke_ms: 3000,
    release: 9,
    smear: 45,
    clean_at: 10_000,
  })
}

fn station_for(letter: u8) -> Station {
  if letter == '.' { return :idle }
  if letter == 'h' {
    return :heater(Heater { celsius: 180, on_ms: 4000, lag_ms: 150_000 })
  }

  stencil = List.filled_by(side * side, at => {
    if artwork(at % side, at / side) == letter { u8(255) } else { u8(0) }
  })

  studio_screen(letter, stencil)
}

// A press that has a station for each letter.
pub fn sunset(letters: Str) -> Setup {
  setup = studio_setup(side, side, letters.bytes.map(station_for))
  Setup { ..setup, standard: Standard { tolerance: 64, flaws_allowed: 200 } }
}

pub const studio_order = Order {
  shirts: 120,
  fabric: Color { red: 24, green: 28, blue: 48 },
  stops_to_clean: true,
  stops_to_cool: true,
  spares: 60,
}

pub data Reject { number: Int, flaws: Int }

// A count for each of the four screens.
pub data ByScreen { red: Int = 0, yellow: Int = 0, blue: Int = 0, white: Int = 0 }

pub data Forecast {
  good_shirts: Int,
  blanks: Int,
  elapsed_ms: Int,
  // To the nearest shirt.
  good_shirts_per_hour: F64,
  first_reject: Reject? = none,
  blames: ByScreen = ByScreen {},
  cleanings: ByScreen = ByScreen {},
}

// Prints the studio's order. It keeps no shirts, since those of a fine picture are large.
pub fn forecast(setup: Setup) -> Forecast {
  var press = Press(setup), first_reject: Reject? = none, blamed = List<Size>()
  notices = run(edit press, studio_order, shirt => {
    if shirt.verdict.is_reject and first_reject is none {
      first_reject = Reject { number: shirt.number, flaws: shirt.verdict.flaws }
    }

    if shirt.verdict.blames is some(at) { blamed.push(at) }
  })

  var cleaned = List<Size>()
  for notice in notices {
    if notice.need is :cleaning(at) and notice.stop_ms is not none { cleaned.push(at) }
  }

  output = press.output()
  Forecast {
    good_shirts: output.good_shirts,
    blanks: output.shirts,
    elapsed_ms: output.elapsed_ms,
    good_shirts_per_hour: output.good_shirts_per_hour.round(),
    first_reject,
    blames: by_screen(setup, blamed),
    cleanings: by_screen(setup, cleaned),
  }
}

fn by_screen(setup: Setup, stations: [Size]) -> ByScreen {
  ByScreen {
    red: count_of('R', setup, stations),
    yellow: count_of('Y', setup, stations),
    blue: count_of('B', setup, stations),
    white: count_of('W', setup, stations),
  }
}

// How many of these stations have the screen with this letter.
fn count_of(letter: u8, setup: Setup, stations: [Size]) -> Int {
  stations.count(
    at => setup.stations[at] is :screen(screen) and screen.ink.color == color_of(letter)
  )
}
