// Compares the press with a slow, plain one that shares none of its code. Here nothing moves: a
// board's place is worked out from the count of turns, and each pixel has its own pile of ink.

import random
import ../heat { BoardHeat, Fan, Heater }
import ../ink { Color, Film, Ink }
import ../press { Press }
import ../screen { Screen }
import ../setup { Setup, Station }
import ../shirt { Shirt, Smudge }

const width = 2
const pixels = 6

data Dab { source: Int, left_by: Int, amount: Int, heat: Int = 0 }
data ModelShirt { number: Int, fabric: Color, piles: List<List<Dab>> }

data Model {
  setup: Setup,
  temperatures: List<F64>,                     // By board.
  shirts: List<ModelShirt?>,                   // By board.
  carried: Map<(Int, Int, Int), Int> = Map(),  // By screen, source and pixel.
  turns: Int = 0,
  loaded: Int = 0,
  elapsed_ms: Int = 0,
}

fn Model.place_of(self, board: Int) -> Int { (board + @turns) % @shirts.size }

fn Model.station_of(self, board: Int) -> Station {
  @setup.stations.get(@place_of(board)) else :idle
}

fn Model.held(self, screen: Int, source: Int, pixel: Int) -> Int {
  @carried.get((screen, source, pixel)) else 0
}

fn Model.ink_from(self, source: Int) -> Ink {
  :screen(screen) = @setup.stations[source] else panic("ink came from a station with no screen")
  screen.ink
}

fn Model.advance(edit self, fabric: Color?) -> Shirt? {
  loading_place = @setup.stations.size
  var dwell = Int(@setup.load_ms), finished: Shirt? = none
  for station in @setup.stations {
    if station is :screen(screen) { dwell = max(dwell, screen.stroke_ms) }
    if station is :heater(heater) { dwell = max(dwell, heater.on_ms) }
  }

  for board in 0..@shirts.size {
    if @place_of(board) == loading_place and fabric is some(color) {
      @shirts[board] = ModelShirt { number: @loaded, fabric: color, piles: List.filled(pixels, []) }
      @loaded += 1
    }
  }

  @turns += 1
  @elapsed_ms += @setup.move_ms + dwell
  for board in 0..@shirts.size {
    @expose(board, @setup.board_heat.room, @setup.board_heat.lag_ms, @setup.move_ms)
    var shirt = @shirts[board].take() else {
      @air(board, dwell)
      continue
    }

    station = @station_of(board)
    if station is :screen(screen) { @stroke(@place_of(board), screen, edit shirt) }
    if station is :heater(heater) {
      @air(board, dwell - heater.on_ms)
      @expose(board, heater.celsius, heater.lag_ms, heater.on_ms)
      for edit pile in shirt.piles {
        for edit dab in pile {
          dab.heat += max(0, Int(heater.celsius) - @ink_from(dab.source).dries_above) * heater.on_ms
        }
      }
    } else {
      @air(board, dwell)
    }

    if @place_of(board) == loading_place {
      finished = @look_at(shirt)
    } else {
      @shirts[board] = shirt
    }
  }

  finished
}

fn Model.expose(edit self, board: Int, air: Int, lag: Int, ms: Int) {
  @temperatures[board] += (F64(air) - @temperatures[board])
    * (1.0 - 1.0 / (F64(ms) / F64(lag)).exp())
}

fn Model.air(edit self, board: Int, ms: Int) {
  lag = if @station_of(board) is :fan(fan) { fan.lag_ms } else { @setup.board_heat.lag_ms }
  @expose(board, @setup.board_heat.room, lag, ms)
}

fn Model.wait(edit self, ms: Int) {
  for board in 0..@shirts.size { @air(board, ms) }
  @elapsed_ms += ms
}

fn Model.heat_wanted(self, dab: Dab) -> Int {
  max(0, 1000 * Int(@ink_from(dab.source).heat_to_dry) - dab.heat)
}

fn Model.stroke(edit self, at: Int, screen: Screen, edit shirt: ModelShirt) {
  for pixel in 0..pixels {
    var added = List<Dab>()
    for source in 0..at {
      amount = @held(at, source, pixel) * screen.release / 100
      @carried.get_or_insert((at, source, pixel), 0) -= amount
      if amount > 0 { added.push(Dab { source, left_by: at, amount }) }
    }

    opening = Int(screen.stencil[pixel])
    var depth = 10_000 * (255 - opening) / 255
    for index in reverse 0..shirt.piles[pixel].size {
      dab = shirt.piles[pixel][index]
      ink = @ink_from(dab.source)
      grip = (ink.tack * @heat_wanted(dab)).ceil_div(1000 * Int(ink.heat_to_dry))
      room = 10_000 - @held(at, dab.source, pixel)
      lifted = min(dab.amount.clamp(0, max(depth, 0)) * grip / 100, room)
      depth -= dab.amount
      shirt.piles[pixel][index].amount -= lifted
      @carried.get_or_insert((at, dab.source, pixel), 0) += lifted
    }

    added.push(Dab { source: at, left_by: at, amount: 100 * opening * screen.coat / 255 })
    shirt.piles[pixel].append(added)
  }

  for source in 0..at {
    for pixel in reverse 0..pixels - width {
      room = 10_000 - @held(at, source, pixel + width)
      moved = min(@held(at, source, pixel) * screen.smear / 100, room)
      @carried.get_or_insert((at, source, pixel), 0) -= moved
      @carried.get_or_insert((at, source, pixel + width), 0) += moved
    }
  }
}

fn Model.look_at(self, shirt: ModelShirt) -> Shirt {
  colors = shirt.piles.map(pile => {
    var seen = shirt.fabric
    for dab in pile {
      ink = @ink_from(dab.source)
      cover = (10_000 - (10_000 - dab.amount).pow(3) / 100_000_000) * ink.opacity
      seen.red = blend(seen.red, ink.color.red, cover)
      seen.green = blend(seen.green, ink.color.green, cover)
      seen.blue = blend(seen.blue, ink.color.blue, cover)
    }

    seen
  })

  var smudges = List<Smudge>()
  for left_by in 0..@setup.stations.size {
    for source in 0..left_by {
      film = shirt.piles.map(pile => {
        Film(
          pile.filter(dab => dab.left_by == left_by and dab.source == source).sum(dab => dab.amount)
        )
      })

      if film.any(amount => amount > 0) {
        smudges.push(Smudge { left_by, printed_by: source, film })
      }
    }
  }

  is_dry = shirt.piles.all(pile => pile.all(dab => dab.amount == 0 or @heat_wanted(dab) == 0))
  Shirt { number: shirt.number, pixels: colors, smudges, is_dry }
}

fn blend(under: u8, over: u8, millionths: Int) -> u8 {
  u8(under + ((Int(over) - under) * millionths + 500_000).floor_div(1_000_000))
}

fn Model.dirty_screens(self) -> List<Int> {
  var dirty = List<Int>()
  for at, station in @setup.stations {
    :screen(screen) = station else continue
    var total = 0
    for (holder, _, _), amount in @carried {
      if holder == at { total += amount }
    }

    if total >= max(1, pixels * Int(screen.clean_at)) { dirty.push(at) }
  }

  dirty
}

type Step = load(Color) | skip | clean(u8) | cool

const tolerance = 0.000_001

fn compare(setup: Setup, steps: [Step]) {
  boards = setup.stations.size + 1
  var press = Press(setup)
  var model = Model {
    setup,
    temperatures: List.filled(boards, F64(setup.board_heat.room)),
    shirts: List.filled(boards, none),
  }

  for step in steps {
    match step {
      :load(fabric) => { expect press.advance(fabric) == model.advance(fabric) }
      :skip => { expect press.advance(none) == model.advance(none) }
      :clean(at) => {
        is_screen = setup.stations.get(at) is some(:screen(_))
        expect press.clean(at) == is_screen
        model.carried.retain((key, _) => key.0 != at)
        if is_screen { model.wait(setup.clean_ms) }
      }
      :cool => {
        // The stop is long enough, and a millisecond less wouldn't be.
        mark = F64(setup.board_heat.resume_at)
        ms = press.cool()
        if ms > 0 {
          model.wait(ms - 1)
          expect model.temperatures.any(celsius => celsius > mark - tolerance)
          model.wait(1)
        }

        expect model.temperatures.all(celsius => celsius < mark + tolerance)
      }
    }

    views = press.view_boards()
    expect views.size == boards
    for place, view in views {
      expect model.place_of(view.number) == place
        and view.shirt == model.shirts[view.number]?.number
      expect (view.celsius - model.temperatures[view.number]).abs() < tolerance
    }

    expect press.needs_cooling() == views.any(view => view.celsius >= F64(setup.board_heat.too_hot))
    expect press.dirty_screens().map(at => Int(at)) == model.dirty_screens()
    expect press.output().elapsed_ms == model.elapsed_ms
  }
}

fn setup_with(stations: [Station], board_heat: BoardHeat, times: [u32; 3]) -> Setup {
  Setup {
    width,
    height: pixels / width,
    stations,
    move_ms: times[0],
    load_ms: times[1],
    clean_ms: times[2],
    board_heat,
  }
}

fn any_color(edit rng: random.Rng) -> Color {
  Color { red: u8(rng.below(256)), green: u8(rng.below(256)), blue: u8(rng.below(256)) }
}

fn any_screen(edit rng: random.Rng) -> Screen {
  Screen {
    ink: Ink {
      color: any_color(edit rng),
      opacity: u8(rng.below(101)),
      tack: u8(rng.below(101)),
      dries_above: i16(80 + rng.below(60)),
      heat_to_dry: u32(1 + rng.below(400)),
    },
    stencil: List.filled_by(pixels, _ => u8([0, 255, rng.below(256)][rng.below(3)])),
    coat: u8(rng.below(101)),
    stroke_ms: u32(rng.below(6000)),
    release: u8(rng.below(101)),
    smear: u8(rng.below(101)),
    clean_at: u16(rng.below(3000)),
  }
}

test "a busy press agrees with the model" (seed: u64) {
  var rng = random.new(seed), stations = List<Station>(), steps = List<Step>()
  for _ in 0..=rng.below(7) {
    stations.push(match rng.below(8) {
      0 => :idle
      1 => :fan(Fan { lag_ms: u32(1 + rng.below(60_000)) })
      2 | 3 => :heater(Heater { celsius: 160, on_ms: u32(rng.below(6000)), lag_ms: 20_000 })
      else => :screen(any_screen(edit rng))
    })
  }

  for _ in 0..30 {
    steps.push(match rng.below(12) {
      0 => :skip
      1 => :clean(u8(rng.below(8)))
      2 => :cool
      else => :load(any_color(edit rng))
    })
  }

  board_heat = BoardHeat { room: 20, resume_at: 35, too_hot: 50, lag_ms: 200_000 }
  compare(setup_with(stations, board_heat, [1000, 3000, 20_000]), steps)
}

test "so does one with settings at the ends of their ranges" (
  first: Screen,
  others: List<Station>,
  stencil: [u8; pixels],
  heat: BoardHeat,
  times: [u32; 3],
  steps: List<Step>,
) {
  // A press refuses a stencil of another size, unordered temperatures and a move that takes no
  // time.
  var stations = [Station.screen(first)] + others
  for at in 0..stations.size {
    if edit stations[at] is :screen(screen) {
      screen.stencil = List.filled_by(pixels, pixel => stencil[(pixel + at) % pixels])
    }
  }

  marks = [heat.room, heat.resume_at, heat.too_hot].sorted()
  var board_heat = BoardHeat { ..heat, room: marks[0], resume_at: marks[1], too_hot: marks[2] }
  if not marks[0] < marks[1] < marks[2] {
    board_heat = BoardHeat { ..heat, room: -273, resume_at: -272, too_hot: 32_767 }
  }

  drain = List.filled(stations.size, Step.skip)
  compare(setup_with(stations, board_heat, [max(times[0], 1), times[1], times[2]]), steps + drain)
}
