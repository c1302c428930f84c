// A slow, plain press that shares none of the library's code, for comparison.tests. Here nothing
// moves: a board's place is worked out from the count of turns, and each pixel has its own pile of
// ink.

import ../ink { Color, Film, Ink }
import ../inspection { Verdict }
import ../screen { Screen }
import ../setup { Setup, Station }
import ../shirt { Shirt, Smudge }
import ./helpers/generated { pixels, width }

pub data Dab { source: Int, left_by: Int, amount: Int, heat: Int = 0 }
pub data ModelShirt { number: Int, fabric: Color, piles: List<List<Dab>> }

pub data Model {
  setup: Setup,
  temperatures: List<F64>,                     // By board.
  shirts: List<ModelShirt?>,                   // By board.
  carried: Map<(Int, Int, Int), Int> = Map(),  // By screen, source and pixel.
  printed: Set<(Int, Int)> = Set(),            // Each screen and shirt, since it was cleaned.
  blamed: Set<Int> = Set(),
  turns: Int = 0,
  loaded: Int = 0,
  finished: Int = 0,
  rejects: Int = 0,
  elapsed_ms: Int = 0,
}

pub fn Model.new(setup: Setup) -> Model {
  boards = setup.stations.size + 1
  Model {
    setup,
    temperatures: List.filled(boards, F64(setup.board_heat.room)),
    shirts: List.filled(boards, none),
  }
}

pub fn Model.place_of(self, board: Int) -> Int { (board + @turns) % @shirts.size }

fn Model.station_of(self, board: Int) -> Station {
  @setup.stations.get(@place_of(board)) else :idle
}

// How many shirts this station has worked on.
pub fn Model.count_past(self, at: Int) -> Int {
  var count = @finished
  for board, shirt in @shirts {
    if shirt is not none and @place_of(board) >= at { count += 1 }
  }

  count
}

// Whether every screen and heater has worked on this many shirts.
pub fn Model.has_worked_on(self, shirts: Int) -> Bool {
  for at, station in @setup.stations {
    if station is :idle | :fan(_) { continue }
    if @count_past(at) < shirts { return false }
  }

  true
}

fn Model.held(self, screen: Int, source: Int, pixel: Int) -> Int {
  @carried.get((screen, source, pixel)) else 0
}

fn Model.ink_from(self, source: Int) -> Ink {
  :screen(screen) = @setup.stations[source] else panic("ink came from a station with no screen")
  screen.ink
}

// `hot_boards` are those that are at or above the mark as the turn begins.
pub fn Model.advance(edit self, fabric: Color?, hot_boards: [Int]) -> Shirt? {
  loading_place = @setup.stations.size
  var dwell = Int(@setup.load_ms), finished: Shirt? = none
  for station in @setup.stations {
    if station is :screen(screen) { dwell = max(dwell, screen.stroke_ms) }
    if station is :heater(heater) { dwell = max(dwell, heater.on_ms) }
  }

  for board in 0..@shirts.size {
    if @place_of(board) == loading_place and fabric is some(color) {
      @shirts[board] = ModelShirt { number: @loaded, fabric: color, piles: List.filled(pixels, []) }
      @loaded += 1
    }
  }

  @turns += 1
  @elapsed_ms += @setup.move_ms + dwell
  for board in 0..@shirts.size {
    @expose(board, @setup.board_heat.room, @setup.board_heat.lag_ms, @setup.move_ms)
    var shirt = @shirts[board].take() else {
      @air(board, dwell)
      continue
    }

    station = @station_of(board)
    if station is :screen(screen) {
      @stroke(@place_of(board), screen, hot_boards.has(board), edit shirt)
    }

    if station is :heater(heater) {
      @air(board, dwell - heater.on_ms)
      @expose(board, heater.celsius, heater.lag_ms, heater.on_ms)
      for edit pile in shirt.piles {
        for edit dab in pile {
          dab.heat += max(0, Int(heater.celsius) - @ink_from(dab.source).dries_above) * heater.on_ms
        }
      }
    } else {
      @air(board, dwell)
    }

    if @place_of(board) == loading_place {
      done = @look_at(shirt)
      finished = done
      @finished += 1
      if done.verdict.is_reject { @rejects += 1 }
      if done.verdict.blames is some(at) and @printed.has((at, done.number)) { @blamed.add(at) }
    } else {
      @shirts[board] = shirt
    }
  }

  finished
}

fn Model.expose(edit self, board: Int, air: Int, lag: Int, ms: Int) {
  @temperatures[board] += (F64(air) - @temperatures[board])
    * (1.0 - 1.0 / (F64(ms) / F64(lag)).exp())
}

fn Model.air(edit self, board: Int, ms: Int) {
  lag = if @station_of(board) is :fan(fan) { fan.lag_ms } else { @setup.board_heat.lag_ms }
  @expose(board, @setup.board_heat.room, lag, ms)
}

pub fn Model.wait(edit self, ms: Int) {
  for board in 0..@shirts.size { @air(board, ms) }
  @elapsed_ms += ms
}

fn Model.heat_wanted(self, dab: Dab) -> Int {
  max(0, 1000 * Int(@ink_from(dab.source).heat_to_dry) - dab.heat)
}

fn Model.stroke(edit self, at: Int, screen: Screen, is_hot: Bool, edit shirt: ModelShirt) {
  @printed.add((at, shirt.number))
  for pixel in 0..pixels {
    var added = List<Dab>()
    for source in 0..at {
      amount = @held(at, source, pixel) * screen.release / 100
      @carried.get_or_insert((at, source, pixel), 0) -= amount
      if amount > 0 { added.push(Dab { source, left_by: at, amount }) }
    }

    opening = Int(screen.stencil[pixel])
    var depth = 10_000 * (255 - opening) / 255
    for index in reverse 0..shirt.piles[pixel].size {
      dab = shirt.piles[pixel][index]
      ink = @ink_from(dab.source)
      var grip = (ink.tack * @heat_wanted(dab)).ceil_div(1000 * Int(ink.heat_to_dry))
      if is_hot and @heat_wanted(dab) > 0 { grip += min(ink.hot_tack, 100 - grip) }
      room = 10_000 - @held(at, dab.source, pixel)
      lifted = min(dab.amount.clamp(0, max(depth, 0)) * grip / 100, room)
      depth -= dab.amount
      shirt.piles[pixel][index].amount -= lifted
      @carried.get_or_insert((at, dab.source, pixel), 0) += lifted
    }

    added.push(Dab { source: at, left_by: at, amount: 100 * opening * screen.coat / 255 })
    shirt.piles[pixel].append(added)
  }

  rows = if @setup.drag == 0 { 1 } else { Int(@setup.drag) }
  for source in 0..at {
    for pixel in reverse 0..pixels {
      rows_beneath = pixels / width - 1 - pixel / width
      if rows_beneath < rows { continue }
      below = pixel + rows * width
      room = 10_000 - @held(at, source, below)
      moved = min(@held(at, source, pixel) * screen.smear / 100, room)
      @carried.get_or_insert((at, source, pixel), 0) -= moved
      @carried.get_or_insert((at, source, below), 0) += moved
    }
  }
}

fn Model.colors_of(self, shirt: ModelShirt) -> List<Color> {
  shirt.piles.map(pile => {
    var seen = shirt.fabric
    for dab in pile {
      ink = @ink_from(dab.source)
      cover = (10_000 - (10_000 - dab.amount).pow(3) / 100_000_000) * ink.opacity
      seen.red = blend(seen.red, ink.color.red, cover)
      seen.green = blend(seen.green, ink.color.green, cover)
      seen.blue = blend(seen.blue, ink.color.blue, cover)
    }

    seen
  })
}

fn Model.look_at(self, shirt: ModelShirt) -> Shirt {
  var smudges = List<Smudge>()
  for left_by in 0..@setup.stations.size {
    for source in 0..left_by {
      film = shirt.piles.map(pile => {
        Film(
          pile.filter(dab => dab.left_by == left_by and dab.source == source).sum(dab => dab.amount)
        )
      })

      if film.any(amount => amount > 0) {
        smudges.push(Smudge { left_by, printed_by: source, film })
      }
    }
  }

  is_dry = shirt.piles.all(pile => pile.all(dab => dab.amount == 0 or @heat_wanted(dab) == 0))
  Shirt { number: shirt.number, pixels: @colors_of(shirt), smudges, is_dry, verdict: @judge(shirt) }
}

// How far each pixel is from that of a shirt that has nothing but whole prints.
fn Model.errors_of(self, shirt: ModelShirt) -> List<Int> {
  var perfect = ModelShirt { ..shirt, piles: List.filled(pixels, []) }
  for at, station in @setup.stations {
    :screen(screen) = station else continue
    for pixel, opening in screen.stencil {
      amount = 100 * Int(opening) * screen.coat / 255
      perfect.piles[pixel].push(Dab { source: at, left_by: at, amount })
    }
  }

  (seen, wanted) = (@colors_of(shirt), @colors_of(perfect))
  List.filled_by(pixels, pixel => {
    (a, b) = (seen[pixel], wanted[pixel])
    gaps = [Int(a.red) - b.red, Int(a.green) - b.green, Int(a.blue) - b.blue]
    gaps.map(gap => gap.abs()).sorted()[2]
  })
}

fn Model.judge(self, shirt: ModelShirt) -> Verdict {
  standard = @setup.standard else return Verdict { flaws: 0, is_reject: false, blames: none }
  var flawed = List<Int>()
  for pixel, error in @errors_of(shirt) {
    if error > standard.tolerance { flawed.push(pixel) }
  }

  verdict = Verdict {
    flaws: flawed.size,
    is_reject: flawed.size > standard.flaws_allowed,
    blames: none,
  }

  unsmudged = @errors_of(shirt.without(dab => dab.source != dab.left_by))
  is_too_thin = unsmudged.count(error => error > standard.tolerance) > standard.flaws_allowed
  if not verdict.is_reject or is_too_thin { return verdict }

  var suspects = Set<Int>()
  for pixel in flawed {
    for dab in shirt.piles[pixel] {
      if dab.source != dab.left_by and dab.amount > 0 { suspects.add(dab.left_by) }
    }
  }

  ranked = suspects.keys().map(screen => {
    errors = @errors_of(shirt.without(dab => dab.left_by == screen and dab.source != screen))
    (flawed.sum(pixel => errors[pixel]), -screen)
  })

  Verdict { ..verdict, blames: -ranked.sorted()[0].1 }
}

fn ModelShirt.without(self, is_left_out: fn(Dab) -> Bool) -> ModelShirt {
  ModelShirt { ..self, piles: @piles.map(pile => pile.filter(dab => not is_left_out(dab))) }
}

fn blend(under: u8, over: u8, millionths: Int) -> u8 {
  u8(under + ((Int(over) - under) * millionths + 500_000).floor_div(1_000_000))
}

// Returns whether there's a screen there.
pub fn Model.clean(edit self, at: Int) -> Bool {
  is_screen = @setup.stations.get(at) is some(:screen(_))
  @carried.retain((key, _) => key.0 != at)
  @printed.retain(((screen, _)) => screen != at)
  @blamed.retain(screen => screen != at)
  if is_screen { @wait(@setup.clean_ms) }
  is_screen
}

pub fn Model.dirty_screens(self) -> List<Int> {
  var design = Set<Int>()
  for station in @setup.stations {
    :screen(screen) = station else continue
    for pixel, opening in screen.stencil {
      if opening != 0 { design.add(pixel) }
    }
  }

  var dirty = List<Int>()
  for at, station in @setup.stations {
    :screen(screen) = station else continue
    var total = 0
    for (holder, _, _), amount in @carried {
      if holder == at { total += amount }
    }

    if total >= max(1, design.size * Int(screen.clean_at)) {
      dirty.push(at)
    } else if total != 0 and @blamed.has(at) {
      dirty.push(at)
    }
  }

  dirty
}
