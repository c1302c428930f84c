// The studio's screens and order, in more detail than its report gives. The sunset is that of
// hosts/c/studio.c.

import ../heat { Heater }
import ../ink { Color, Ink }
import ../press { Press }
import ./helpers/pictures { finer }
import ./helpers/samples { studio_setup }
import ../screen { Screen }
import ../setup { Setup, Standard, Station }
import ../shirtpress { Order, run }

const side = 128

fn in_disc(x: Int, y: Int, center_x: Int, center_y: Int, radius: Int) -> Bool {
  (x - center_x).pow(2) + (y - center_y).pow(2) < radius.pow(2)
}

// Returns the letter of the ink that belongs at a pixel.
fn artwork(x: Int, y: Int) -> u8 {
  is_sail = y < 86 and ((x > 88 and x - 88 < (y - 50) / 2) or (x < 87 and 87 - x < (y - 60) / 2))
  is_hull = 88 <= y < 94 and (x - 89).abs() < 19 - (y - 88)
  if is_sail or is_hull { return 'W' }
  if not in_disc(x, y, 64, 60, 52) { return ' ' }
  if y >= 74 {
    return if (y + (x % 16 - 8).abs() / 3) % 9 < 5 { 'B' } else { ' ' }
  }

  if in_disc(x, y, 56, 58, 25) {
    return if y < 70 { 'Y' } else { ' ' }
  }

  if not in_disc(x, y, 56, 58, 29) and y % 12 < 7 and y < 70 { 'R' } else { ' ' }
}

fn station_for(letter: u8) -> Station {
  color = match letter {
    'R' => Color { red: 226, green: 62, blue: 54 }
    'Y' => Color { red: 255, green: 205, blue: 60 }
    'B' => Color { red: 30, green: 130, blue: 200 }
    'W' => Color { red: 250, green: 248, blue: 240 }
    'h' => return :heater(Heater { celsius: 180, on_ms: 4000, lag_ms: 150_000 })
    else => return :idle
  }

  :screen(Screen {
    ink: Ink { color, opacity: 100, tack: 14, dries_above: 110, heat_to_dry: 260 },
    stencil: List.filled_by(side * side, at => {
      if artwork(at % side, at / side) == letter { u8(255) } else { u8(0) }
    }),
    coat: 100,
    stroke_ms: 3000,
    release: 9,
    smear: 45,
    clean_at: 10_000,
  })
}

// Returns how many there are of each screen's letter, as in "B48 R5 ".
fn tally(letters: [u8]) -> Text {
  var text = ""
  for letter in "BWYR".bytes {
    count = letters.count(other => other == letter)
    if count > 0 { text.add("{Char(letter)}{count} ") }
  }

  text
}

fn setup_for(letters: Str) -> Setup {
  setup = studio_setup(side, side, letters.bytes.map(station_for))
  Setup { ..setup, standard: Standard { tolerance: 64, flaws_allowed: 200 } }
}

const order = Order {
  shirts: 120,
  fabric: Color { red: 24, green: 28, blue: 48 },
  stops_to_clean: true,
  stops_to_cool: true,
  spares: 60,
}

fn sunset(letters: Str) -> Text { forecast(letters, setup_for(letters)) }

// Returns the good shirts, the blanks, the clock, the good shirts an hour, the first reject and its
// flaws, the rejects that blame each screen, and each screen's cleanings.
fn forecast(letters: Str, setup: Setup) -> Text {
  var press = Press(setup)
  var first_reject = "", blamed = List<u8>(), cleaned = List<u8>()
  notices = run(edit press, order, shirt => {
    if shirt.verdict.is_reject and first_reject.is_empty() {
      first_reject = "{shirt.number} with {shirt.verdict.flaws} "
    }

    if shirt.verdict.blames is some(at) { blamed.push(letters[at]) }
  })

  for notice in notices {
    if notice.need is :cleaning(at) and notice.stop_ms is not none { cleaned.push(letters[at]) }
  }

  output = press.output()
  totals = "{output.good_shirts} {output.shirts} {output.elapsed_ms}"
  rate = output.good_shirts_per_hour.to_fixed(0)
  "{totals} {rate} | {first_reject}| {tally(blamed)}| {tally(cleaned)}|"
}

expect sunset("RYBW...") == "55 180 2292000 86 | 7 with 248 | B61 W55 Y9 | B10 W11 Y5 |"
expect sunset("WYRB...") == "120 173 1779000 243 | 14 with 225 | B48 R5 | B10 R5 |"
expect sunset("RhYhBhW") == "120 120 1649959 262 | | | |"
expect sunset("BYRhW..") == "120 120 762000 567 | | | |"

test "finer art streaks just as much" {
  set_time_limit(120s)
  n = each(u32(2), u32(4))
  expect forecast("WYRB...", finer(setup_for("WYRB..."), n))
    == "120 173 1779000 243 | 14 with {225 * n * n} | B48 R5 | B10 R5 |"
}

test "finer art that's still dragged by one row hides its streaks" {
  setup = Setup { ..finer(setup_for("WYRB..."), 2), drag: 0 }
  expect forecast("WYRB...", setup) == "120 120 762000 567 | | | |"
}

// The studio's screen, fully open on the top 16 rows of a picture's left or right 16 columns.
fn block(letter: u8, half: Int, height: u32) -> Station {
  :screen(screen) = station_for(letter) else panic("that letter has no screen")
  stencil = List.filled_by(32 * Int(height), at => {
    if at / 32 < 16 and at % 32 / 16 == half { u8(255) } else { u8(0) }
  })

  :screen(Screen { ..screen, stencil })
}

// Returns the blanks and the clock for two blocks, with this many blank rows below them.
fn blocks(blank_rows: u32) -> (Int, Int) {
  height = 16 + blank_rows
  setup = studio_setup(32, height, [block('R', 0, height), block('B', 1, height)])
  var press = Press(Setup { ..setup, standard: Standard { tolerance: 40, flaws_allowed: 10 } })
  _ = run(edit press, order, _ => {})
  (press.output().shirts, press.output().elapsed_ms)
}

test "too few blank rows below the art can make the forecast better or worse" {
  expect blocks(0) == (120, 732_000)
  expect blocks(1) == (158, 1_815_000)
  expect blocks(each(u32(3), u32(4), u32(200))) == (140, 1_302_000)
}

// Returns the stops to clean and the clock, if the red stencil has this in place of every 0.
fn cleanings_with(background: u8) -> (Int, Int) {
  var setup = Setup { ..setup_for("RYBW..."), standard: none }
  for at, edit station in setup.stations {
    if edit station is :screen(screen) {
      screen.clean_at = 5000
      if at == 0 {
        screen.stencil = screen.stencil.map(opening => max(opening, background))
      }
    }
  }

  var press = Press(setup)
  notices = run(edit press, order, _ => {})
  stops = notices.count(notice => notice.need is :cleaning(_) and notice.stop_ms is not none)
  (stops, press.output().elapsed_ms)
}

test "a faint background puts the whole picture in the design, and so puts off cleaning" {
  expect cleanings_with(0) == (33, 2_247_000)
  expect cleanings_with(1) == (0, 762_000)
}
