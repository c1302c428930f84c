// Settings that the tests share.

import ../../heat { BoardHeat, Celsius, Heater }
import ../../ink { Color, Ink, Percent }
import ../../screen { Screen }
import ../../setup { Setup, Station }

pub const white = Color { red: 255, green: 255, blue: 255 }
pub const black = Color { red: 0, green: 0, blue: 0 }
pub const red = Color { red: 255, green: 0, blue: 0 }
pub const blue = Color { red: 0, green: 0, blue: 255 }

pub fn gray(level: u8) -> Color { Color { red: level, green: level, blue: level } }

// This is just enough to dry the inks below.
pub const flash = Heater { celsius: 160, on_ms: 4000, lag_ms: 60_000 }

pub fn ink_of(color: Color) -> Ink {
  Ink { color, opacity: 100, tack: 20, dries_above: 100, heat_to_dry: 240 }
}

pub fn screen_of(color: Color, stencil: [u8]) -> Screen {
  Screen {
    ink: ink_of(color),
    stencil,
    coat: 100,
    stroke_ms: 2000,
    release: 50,
    smear: 0,
    clean_at: 1500,
  }
}

pub const red_dot = Station.screen(screen_of(red, [255, 0, 0, 0]))
pub const blue_dot = Station.screen(screen_of(blue, [0, 255, 0, 0]))

pub const board_heat = BoardHeat { room: 20, resume_at: 40, too_hot: 60, lag_ms: 300_000 }

// The picture is two pixels by two, and a turn takes six seconds.
pub fn setup_of(stations: [Station]) -> Setup {
  Setup {
    width: 2,
    height: 2,
    stations,
    move_ms: 1000,
    load_ms: 5000,
    clean_ms: 30_000,
    board_heat,
  }
}

// This has the studio's times and heat.
pub fn studio_setup(width: u32, height: u32, stations: [Station]) -> Setup {
  Setup {
    width,
    height,
    stations,
    move_ms: 1500,
    load_ms: 4500,
    clean_ms: 45_000,
    board_heat: BoardHeat { room: 22, resume_at: 50, too_hot: 65, lag_ms: 400_000 },
  }
}

// A screen for that press, which is slow to reach its cleaning limit.
pub fn white_screen(
  stencil: [u8],
  tack: Percent = 10,
  hot_tack: Percent = 0,
  smear: Percent = 0,
) -> Screen {
  Screen {
    ink: Ink { color: white, opacity: 100, tack, dries_above: 110, heat_to_dry: 260, hot_tack },
    stencil,
    coat: 100,
    stroke_ms: 3000,
    release: 50,
    smear,
    clean_at: 10_000,
  }
}

// It leaves a board at exactly this temperature. On that press, 65 is too hot.
pub fn heater_at(celsius: Celsius) -> Station {
  :heater(Heater { celsius, on_ms: 4000, lag_ms: 1 })
}
