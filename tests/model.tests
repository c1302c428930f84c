// Compares the press with a slow, plain one that shares none of its code. Here nothing moves: a
// board's place is worked out from the count of turns, and each pixel has its own pile of ink.

import random
import ../heat { BoardHeat }
import ../ink { Color, Film, Ink }
import ../inspection { Verdict }
import ../press { Press }
import ../screen { Screen }
import ../setup { Setup, Standard, Station }
import ../shirt { Shirt, Smudge }
import ../shirtpress { Need, Notice, Order }
import ./helpers/generated { any_color, any_order, busy_setup, mended_setup, pixels, width }
import ./helpers/jobs { print }

data Dab { source: Int, left_by: Int, amount: Int, heat: Int = 0 }
data ModelShirt { number: Int, fabric: Color, piles: List<List<Dab>> }

data Model {
  setup: Setup,
  temperatures: List<F64>,                     // By board.
  shirts: List<ModelShirt?>,                   // By board.
  carried: Map<(Int, Int, Int), Int> = Map(),  // By screen, source and pixel.
  printed: Set<(Int, Int)> = Set(),            // Each screen and shirt, since it was cleaned.
  blamed: Set<Int> = Set(),
  turns: Int = 0,
  loaded: Int = 0,
  finished: Int = 0,
  rejects: Int = 0,
  elapsed_ms: Int = 0,
}

fn Model.place_of(self, board: Int) -> Int { (board + @turns) % @shirts.size }

fn Model.station_of(self, board: Int) -> Station {
  @setup.stations.get(@place_of(board)) else :idle
}

// How many shirts this station has worked on.
fn Model.count_past(self, at: Int) -> Int {
  var count = @finished
  for board, shirt in @shirts {
    if shirt is not none and @place_of(board) >= at { count += 1 }
  }

  count
}

// Whether every screen and heater has worked on this many shirts.
fn Model.has_worked_on(self, shirts: Int) -> Bool {
  for at, station in @setup.stations {
    if station is :idle | :fan(_) { continue }
    if @count_past(at) < shirts { return false }
  }

  true
}

fn Model.held(self, screen: Int, source: Int, pixel: Int) -> Int {
  @carried.get((screen, source, pixel)) else 0
}

fn Model.ink_from(self, source: Int) -> Ink {
  :screen(screen) = @setup.stations[source] else panic("ink came from a station with no screen")
  screen.ink
}

// `hot_boards` are those that are at or above the mark as the turn begins.
fn Model.advance(edit self, fabric: Color?, hot_boards: [Int]) -> Shirt? {
  loading_place = @setup.stations.size
  var dwell = Int(@setup.load_ms), finished: Shirt? = none
  for station in @setup.stations {
    if station is :screen(screen) { dwell = max(dwell, screen.stroke_ms) }
    if station is :heater(heater) { dwell = max(dwell, heater.on_ms) }
  }

  for board in 0..@shirts.size {
    if @place_of(board) == loading_place and fabric is some(color) {
      @shirts[board] = ModelShirt { number: @loaded, fabric: color, piles: List.filled(pixels, []) }
      @loaded += 1
    }
  }

  @turns += 1
  @elapsed_ms += @setup.move_ms + dwell
  for board in 0..@shirts.size {
    @expose(board, @setup.board_heat.room, @setup.board_heat.lag_ms, @setup.move_ms)
    var shirt = @shirts[board].take() else {
      @air(board, dwell)
      continue
    }

    station = @station_of(board)
    if station is :screen(screen) {
      @stroke(@place_of(board), screen, hot_boards.has(board), edit shirt)
    }

    if station is :heater(heater) {
      @air(board, dwell - heater.on_ms)
      @expose(board, heater.celsius, heater.lag_ms, heater.on_ms)
      for edit pile in shirt.piles {
        for edit dab in pile {
          dab.heat += max(0, Int(heater.celsius) - @ink_from(dab.source).dries_above) * heater.on_ms
        }
      }
    } else {
      @air(board, dwell)
    }

    if @place_of(board) == loading_place {
      done = @look_at(shirt)
      finished = done
      @finished += 1
      if done.verdict.is_reject { @rejects += 1 }
      if done.verdict.blames is some(at) and @printed.has((at, done.number)) { @blamed.add(at) }
    } else {
      @shirts[board] = shirt
    }
  }

  finished
}

fn Model.expose(edit self, board: Int, air: Int, lag: Int, ms: Int) {
  @temperatures[board] += (F64(air) - @temperatures[board])
    * (1.0 - 1.0 / (F64(ms) / F64(lag)).exp())
}

fn Model.air(edit self, board: Int, ms: Int) {
  lag = if @station_of(board) is :fan(fan) { fan.lag_ms } else { @setup.board_heat.lag_ms }
  @expose(board, @setup.board_heat.room, lag, ms)
}

fn Model.wait(edit self, ms: Int) {
  for board in 0..@shirts.size { @air(board, ms) }
  @elapsed_ms += ms
}

fn Model.heat_wanted(self, dab: Dab) -> Int {
  max(0, 1000 * Int(@ink_from(dab.source).heat_to_dry) - dab.heat)
}

fn Model.stroke(edit self, at: Int, screen: Screen, is_hot: Bool, edit shirt: ModelShirt) {
  @printed.add((at, shirt.number))
  for pixel in 0..pixels {
    var added = List<Dab>()
    for source in 0..at {
      amount = @held(at, source, pixel) * screen.release / 100
      @carried.get_or_insert((at, source, pixel), 0) -= amount
      if amount > 0 { added.push(Dab { source, left_by: at, amount }) }
    }

    opening = Int(screen.stencil[pixel])
    var depth = 10_000 * (255 - opening) / 255
    for index in reverse 0..shirt.piles[pixel].size {
      dab = shirt.piles[pixel][index]
      ink = @ink_from(dab.source)
      var grip = (ink.tack * @heat_wanted(dab)).ceil_div(1000 * Int(ink.heat_to_dry))
      if is_hot and @heat_wanted(dab) > 0 { grip += min(ink.hot_tack, 100 - grip) }
      room = 10_000 - @held(at, dab.source, pixel)
      lifted = min(dab.amount.clamp(0, max(depth, 0)) * grip / 100, room)
      depth -= dab.amount
      shirt.piles[pixel][index].amount -= lifted
      @carried.get_or_insert((at, dab.source, pixel), 0) += lifted
    }

    added.push(Dab { source: at, left_by: at, amount: 100 * opening * screen.coat / 255 })
    shirt.piles[pixel].append(added)
  }

  rows = if @setup.drag == 0 { 1 } else { Int(@setup.drag) }
  for source in 0..at {
    for pixel in reverse 0..pixels {
      rows_beneath = pixels / width - 1 - pixel / width
      if rows_beneath < rows { continue }
      below = pixel + rows * width
      room = 10_000 - @held(at, source, below)
      moved = min(@held(at, source, pixel) * screen.smear / 100, room)
      @carried.get_or_insert((at, source, pixel), 0) -= moved
      @carried.get_or_insert((at, source, below), 0) += moved
    }
  }
}

fn Model.colors_of(self, shirt: ModelShirt) -> List<Color> {
  shirt.piles.map(pile => {
    var seen = shirt.fabric
    for dab in pile {
      ink = @ink_from(dab.source)
      cover = (10_000 - (10_000 - dab.amount).pow(3) / 100_000_000) * ink.opacity
      seen.red = blend(seen.red, ink.color.red, cover)
      seen.green = blend(seen.green, ink.color.green, cover)
      seen.blue = blend(seen.blue, ink.color.blue, cover)
    }

    seen
  })
}

fn Model.look_at(self, shirt: ModelShirt) -> Shirt {
  var smudges = List<Smudge>()
  for left_by in 0..@setup.stations.size {
    for source in 0..left_by {
      film = shirt.piles.map(pile => {
        Film(
          pile.filter(dab => dab.left_by == left_by and dab.source == source).sum(dab => dab.amount)
        )
      })

      if film.any(amount => amount > 0) {
        smudges.push(Smudge { left_by, printed_by: source, film })
      }
    }
  }

  is_dry = shirt.piles.all(pile => pile.all(dab => dab.amount == 0 or @heat_wanted(dab) == 0))
  Shirt { number: shirt.number, pixels: @colors_of(shirt), smudges, is_dry, verdict: @judge(shirt) }
}

// How far each pixel is from that of a shirt that has nothing but whole prints.
fn Model.errors_of(self, shirt: ModelShirt) -> List<Int> {
  var perfect = ModelShirt { ..shirt, piles: List.filled(pixels, []) }
  for at, station in @setup.stations {
    :screen(screen) = station else continue
    for pixel, opening in screen.stencil {
      amount = 100 * Int(opening) * screen.coat / 255
      perfect.piles[pixel].push(Dab { source: at, left_by: at, amount })
    }
  }

  (seen, wanted) = (@colors_of(shirt), @colors_of(perfect))
  List.filled_by(pixels, pixel => {
    (a, b) = (seen[pixel], wanted[pixel])
    gaps = [Int(a.red) - b.red, Int(a.green) - b.green, Int(a.blue) - b.blue]
    gaps.map(gap => gap.abs()).sorted()[2]
  })
}

fn Model.judge(self, shirt: ModelShirt) -> Verdict {
  standard = @setup.standard else return Verdict { flaws: 0, is_reject: false, blames: none }
  var flawed = List<Int>()
  for pixel, error in @errors_of(shirt) {
    if error > standard.tolerance { flawed.push(pixel) }
  }

  verdict = Verdict {
    flaws: flawed.size,
    is_reject: flawed.size > standard.flaws_allowed,
    blames: none,
  }

  unsmudged = @errors_of(shirt.without(dab => dab.source != dab.left_by))
  is_too_thin = unsmudged.count(error => error > standard.tolerance) > standard.flaws_allowed
  if not verdict.is_reject or is_too_thin { return verdict }

  var suspects = Set<Int>()
  for pixel in flawed {
    for dab in shirt.piles[pixel] {
      if dab.source != dab.left_by and dab.amount > 0 { suspects.add(dab.left_by) }
    }
  }

  ranked = suspects.keys().map(screen => {
    errors = @errors_of(shirt.without(dab => dab.left_by == screen and dab.source != screen))
    (flawed.sum(pixel => errors[pixel]), -screen)
  })

  Verdict { ..verdict, blames: -ranked.sorted()[0].1 }
}

fn ModelShirt.without(self, is_left_out: fn(Dab) -> Bool) -> ModelShirt {
  ModelShirt { ..self, piles: @piles.map(pile => pile.filter(dab => not is_left_out(dab))) }
}

fn blend(under: u8, over: u8, millionths: Int) -> u8 {
  u8(under + ((Int(over) - under) * millionths + 500_000).floor_div(1_000_000))
}

fn Model.dirty_screens(self) -> List<Int> {
  var design = Set<Int>()
  for station in @setup.stations {
    :screen(screen) = station else continue
    for pixel, opening in screen.stencil {
      if opening != 0 { design.add(pixel) }
    }
  }

  var dirty = List<Int>()
  for at, station in @setup.stations {
    :screen(screen) = station else continue
    var total = 0
    for (holder, _, _), amount in @carried {
      if holder == at { total += amount }
    }

    if total >= max(1, design.size * Int(screen.clean_at)) {
      dirty.push(at)
    } else if total != 0 and @blamed.has(at) {
      dirty.push(at)
    }
  }

  dirty
}

const tolerance = 0.000_001

// A press and its model, which are turned by hand together, and compared after every call.
data Pair { press: Press, model: Model }

fn Pair.new(setup: Setup) -> Pair {
  boards = setup.stations.size + 1
  model = Model {
    setup,
    temperatures: List.filled(boards, F64(setup.board_heat.room)),
    shirts: List.filled(boards, none),
  }

  Pair { press: Press(setup), model }
}

fn Pair.advance(edit self, fabric: Color?) -> Shirt? {
  shirt = @model.advance(fabric, @hot_boards())
  expect @press.advance(fabric) == shirt
  @compare()
  shirt
}

fn Pair.clean(edit self, at: Int) {
  is_screen = @model.setup.stations.get(at) is some(:screen(_))
  expect @press.clean(at) == is_screen
  @model.carried.retain((key, _) => key.0 != at)
  @model.printed.retain(((screen, _)) => screen != at)
  @model.blamed.retain(screen => screen != at)
  if is_screen { @model.wait(@model.setup.clean_ms) }
  @compare()
}

fn Pair.cool(edit self) {
  // The stop is long enough, and a millisecond less wouldn't be.
  mark = F64(@model.setup.board_heat.resume_at)
  ms = @press.cool()
  if ms > 0 {
    @model.wait(ms - 1)
    expect @model.temperatures.any(celsius => celsius > mark - tolerance)
    @model.wait(1)
  }

  expect @model.temperatures.all(celsius => celsius < mark + tolerance)
  expect @press.view_boards().all(view => view.celsius <= mark)
  @compare()
}

// This goes by the press's temperatures, since the model's may round to the other side of the
// limit.
fn Pair.hot_boards(self) -> List<Int> {
  mark = F64(@model.setup.board_heat.too_hot)
  @press.view_boards().filter(view => view.celsius >= mark).map(view => Int(view.number))
}

fn Pair.is_hot(self) -> Bool { not @hot_boards().is_empty() }

fn Pair.compare(self) {
  views = @press.view_boards()
  expect views.size == @model.shirts.size
  for place, view in views {
    expect @model.place_of(view.number) == place
      and view.shirt == @model.shirts[view.number]?.number
    expect (view.celsius - @model.temperatures[view.number]).abs() < tolerance
  }

  expect @press.needs_cooling() == @is_hot()
  expect @press.dirty_screens().map(at => Int(at)) == @model.dirty_screens()
  expect @press.is_empty() == (@model.finished == @model.loaded)

  output = @press.output()
  expect output.shirts == @model.finished and output.elapsed_ms == @model.elapsed_ms
  hours = F64(@model.elapsed_ms) / 1000.0 / 60.0 / 60.0
  expect (output.shirts_per_hour * hours - F64(@model.finished)).abs() < tolerance
  expect output.good_shirts == @model.finished - @model.rejects
  expect (output.good_shirts_per_hour * hours - F64(output.good_shirts)).abs() < tolerance
}

// Gives the order to `run` on a copy of the press, and then prints it by hand as NOTES.md says.
fn Pair.run(edit self, order: Order) {
  var automatic = copy @press
  job = print(edit automatic, order)

  var shirts = List<Shirt>(), notices = List<Notice>()
  first = @model.loaded
  var last = first + order.shirts
  @see_to_needs(order, last, edit notices)
  while @model.finished < last {
    fabric: Color? = if @model.loaded < last { order.fabric } else { none }
    if @advance(fabric) is some(shirt) { shirts.push(shirt) }
    rejects = shirts.count(shirt => shirt.number >= first and shirt.verdict.is_reject)
    last = first + order.shirts + min(rejects, order.spares)
    @see_to_needs(order, last, edit notices)
  }

  good = job.shirts.count(shirt => shirt.number >= first and not shirt.verdict.is_reject)
  blanks = automatic.loaded - first
  expect good == order.shirts or (good < order.shirts and blanks == order.shirts + order.spares)

  expect job.notices == notices
  expect job.shirts == shirts
  expect automatic.view_boards() == @press.view_boards()

  // What its screens carry shows on the shirts that follow.
  @press = automatic
  @compare()
}

fn Pair.see_to_needs(edit self, order: Order, last: Int, edit notices: List<Notice>) {
  after_shirts = @model.finished
  at_ms = @model.elapsed_ms
  var needs = @model.dirty_screens().map(at => Need.cleaning(at))
  if @is_hot() { needs.push(:cooling) }

  for need in needs {
    started_ms = @model.elapsed_ms
    match need {
      :cleaning(at) if order.stops_to_clean and @model.count_past(at) < last => @clean(at)
      :cooling if order.stops_to_cool and not @model.has_worked_on(last) => @cool()
      else => {
        if not notices.any(notice => notice.need == need and notice.stop_ms is none) {
          notices.push(Notice { need, after_shirts, at_ms, stop_ms: none })
        }

        continue
      }
    }

    notices.push(Notice { need, after_shirts, at_ms, stop_ms: @model.elapsed_ms - started_ms })
  }
}

type Step = load(Color) | skip | clean(u8) | cool

fn Pair.take_steps(edit self, steps: [Step]) {
  for step in steps {
    match step {
      :load(fabric) => { _ = @advance(fabric) }
      :skip => { _ = @advance(none) }
      :clean(at) => @clean(at)
      :cool => @cool()
    }
  }
}

test "a busy press agrees with the model" (seed: u64) {
  var rng = random.new(seed), steps = List<Step>()
  var pair = Pair(busy_setup(edit rng))
  for _ in 0..30 {
    steps.push(match rng.below(12) {
      0 => :skip
      1 => :clean(u8(rng.below(8)))
      2 => :cool
      else => :load(any_color(edit rng))
    })
  }

  pair.take_steps(steps)

  // The first order finds shirts on the press, and the others find what the last one left undone.
  for _ in 0..3 { pair.run(any_order(edit rng)) }
}

// More than a real press has. The model's time grows with the fourth power of this.
type ManyStations = List<Station> where it.size <= 24

test "so does one with settings at the ends of their ranges" (
  first: Screen,
  others: ManyStations,
  stencil: [u8; pixels],
  heat: BoardHeat,
  times: [u32; 3],
  standard: Standard?,
  drag: u32,
  steps: List<Step>,
) {
  var pair =
    Pair(mended_setup([Station.screen(first)] + others, stencil, heat, times, standard, drag))
  pair.take_steps(steps + List.filled(1 + others.size, Step.skip))
}

// An order takes many turns, and the model is slow.
type FewStations = List<Station> where it.size <= 8
type SmallOrder = Order where it.shirts <= 12 and it.spares <= 6

test "so does a whole order, with such settings" (
  first: Screen,
  others: FewStations,
  stencil: [u8; pixels],
  heat: BoardHeat,
  times: [u32; 3],
  standard: Standard?,
  drag: u32,
  steps: [Step; 4],
  orders: [SmallOrder; 2],
) {
  var pair =
    Pair(mended_setup([Station.screen(first)] + others, stencil, heat, times, standard, drag))
  pair.take_steps(steps)
  for order in orders { pair.run(order) }
}
