// Presses and orders for the tests that have generated inputs.

import random
import ../../heat { BoardHeat, Fan, Heater }
import ../../ink { Color, Ink }
import ../../screen { Screen }
import ../../setup { Setup, Standard, Station }
import ../../shirtpress { Order }

// Every one of these presses has a picture of this size.
pub const width = 2
pub const pixels = 6

pub fn any_color(edit rng: random.Rng) -> Color {
  Color { red: u8(rng.below(256)), green: u8(rng.below(256)), blue: u8(rng.below(256)) }
}

fn any_screen(edit rng: random.Rng) -> Screen {
  Screen {
    ink: Ink {
      color: any_color(edit rng),
      opacity: u8(rng.below(101)),
      tack: u8(rng.below(101)),
      dries_above: i16(80 + rng.below(60)),
      heat_to_dry: u32(1 + rng.below(400)),
      hot_tack: u8([0, rng.below(101)][rng.below(2)]),
    },
    stencil: List.filled_by(pixels, _ => u8([0, 255, rng.below(256)][rng.below(3)])),
    coat: u8(rng.below(101)),
    stroke_ms: u32(rng.below(6000)),
    release: u8(rng.below(101)),
    smear: u8(rng.below(101)),
    clean_at: u16(rng.below(3000)),
  }
}

fn any_standard(edit rng: random.Rng) -> Standard? {
  if rng.below(4) == 0 { return none }
  Standard { tolerance: u8(rng.below(40)), flaws_allowed: rng.below(4) }
}

// A press of up to seven stations, whose screens soon get dirty and whose boards soon get hot.
pub fn busy_setup(edit rng: random.Rng) -> Setup {
  var stations = List<Station>()
  for _ in 0..=rng.below(7) {
    stations.push(match rng.below(8) {
      0 => :idle
      1 => :fan(Fan { lag_ms: u32(1 + rng.below(60_000)) })
      2 | 3 => :heater(Heater { celsius: 160, on_ms: u32(rng.below(6000)), lag_ms: 20_000 })
      else => :screen(any_screen(edit rng))
    })
  }

  board_heat = BoardHeat { room: 20, resume_at: 35, too_hot: 50, lag_ms: 200_000 }
  setup_with(stations, board_heat, [1000, 3000, 20_000], any_standard(edit rng), u32(rng.below(4)))
}

pub fn any_order(edit rng: random.Rng) -> Order {
  Order {
    shirts: rng.below(10),
    fabric: any_color(edit rng),
    stops_to_clean: rng.below(3) > 0,
    stops_to_cool: rng.below(3) > 0,
    spares: rng.below(6),
  }
}

fn setup_with(
  stations: [Station],
  board_heat: BoardHeat,
  times: [u32; 3],
  standard: Standard?,
  drag: u32,
) -> Setup {
  Setup {
    width,
    height: pixels / width,
    stations,
    move_ms: times[0],
    load_ms: times[1],
    clean_ms: times[2],
    board_heat,
    standard,
    drag,
  }
}

// A press refuses a stencil of another size, unordered temperatures and a move that takes no time.
pub fn mended_setup(
  take stations: List<Station>,
  stencil: [u8; pixels],
  heat: BoardHeat,
  times: [u32; 3],
  standard: Standard?,
  drag: u32,
) -> Setup {
  for at in 0..stations.size {
    if edit stations[at] is :screen(screen) {
      screen.stencil = List.filled_by(pixels, pixel => stencil[(pixel + at) % pixels])
    }
  }

  marks = [heat.room, heat.resume_at, heat.too_hot].sorted()
  var board_heat = BoardHeat { ..heat, room: marks[0], resume_at: marks[1], too_hot: marks[2] }
  if not marks[0] < marks[1] < marks[2] {
    board_heat = BoardHeat { ..heat, room: -273, resume_at: -272, too_hot: 32_767 }
  }

  setup_with(stations, board_heat, [max(times[0], 1), times[1], times[2]], standard, drag)
}
