// Turns the press and the model in model.tests together, and expects them to agree.

import random
import ../heat { BoardHeat }
import ../ink { Color }
import ../press { Press }
import ../screen { Screen }
import ../setup { Setup, Standard, Station }
import ../shirt { Shirt }
import ../shirtpress { Need, Notice, Order }
import ./helpers/generated { any_color, any_order, busy_setup, mended_setup, pixels }
import ./helpers/jobs { print }
import ./model { Model }

// The two work out temperatures and rates by different steps, so those may differ by this much.
const rounding_error = 0.000_001

// A press and its model, which are turned by hand together, and compared after every call.
data Pair { press: Press, model: Model }

fn Pair.new(setup: Setup) -> Pair { Pair { press: Press(setup), model: Model(setup) } }

fn Pair.advance(edit self, fabric: Color?) -> Shirt? {
  shirt = @model.advance(fabric, @hot_boards())
  expect @press.advance(fabric) == shirt
  @compare()
  shirt
}

fn Pair.clean(edit self, at: Int) {
  expect @press.clean(at) == @model.clean(at)
  @compare()
}

fn Pair.cool(edit self) {
  // The stop is long enough, and a millisecond less wouldn't be.
  mark = F64(@model.setup.board_heat.resume_at)
  ms = @press.cool()
  if ms > 0 {
    @model.wait(ms - 1)
    expect @model.temperatures.any(celsius => celsius > mark - rounding_error)
    @model.wait(1)
  }

  expect @model.temperatures.all(celsius => celsius < mark + rounding_error)
  expect @press.view_boards().all(view => view.celsius <= mark)
  @compare()
}

// This goes by the press's temperatures, since the model's may round to the other side of the
// limit.
fn Pair.hot_boards(self) -> List<Int> {
  mark = F64(@model.setup.board_heat.too_hot)
  @press.view_boards().filter(view => view.celsius >= mark).map(view => Int(view.number))
}

fn Pair.is_hot(self) -> Bool { not @hot_boards().is_empty() }

fn Pair.compare(self) {
  views = @press.view_boards()
  expect views.size == @model.shirts.size
  for place, view in views {
    expect @model.place_of(view.number) == place
      and view.shirt == @model.shirts[view.number]?.number
    expect (view.celsius - @model.temperatures[view.number]).abs() < rounding_error
  }

  expect @press.needs_cooling() == @is_hot()
  expect @press.dirty_screens().map(at => Int(at)) == @model.dirty_screens()
  expect @press.is_empty() == (@model.finished == @model.loaded)

  output = @press.output()
  expect output.shirts == @model.finished and output.elapsed_ms == @model.elapsed_ms
  hours = F64(@model.elapsed_ms) / 1000.0 / 60.0 / 60.0
  expect (output.shirts_per_hour * hours - F64(@model.finished)).abs() < rounding_error
  expect output.good_shirts == @model.finished - @model.rejects
  expect (output.good_shirts_per_hour * hours - F64(output.good_shirts)).abs() < rounding_error
}

// Gives the order to `run` on a copy of the press, and then prints it by hand as the rules say.
fn Pair.run(edit self, order: Order) {
  var automatic = copy @press
  job = print(edit automatic, order)

  var shirts = List<Shirt>(), notices = List<Notice>()
  first = @model.loaded
  var last = first + order.shirts
  @see_to_needs(order, last, edit notices)
  while @model.finished < last {
    fabric: Color? = if @model.loaded < last { order.fabric } else { none }
    if @advance(fabric) is some(shirt) { shirts.push(shirt) }
    rejects = shirts.count(shirt => shirt.number >= first and shirt.verdict.is_reject)
    last = first + order.shirts + min(rejects, order.spares)
    @see_to_needs(order, last, edit notices)
  }

  good = job.shirts.count(shirt => shirt.number >= first and not shirt.verdict.is_reject)
  blanks = automatic.loaded - first
  expect good == order.shirts or (good < order.shirts and blanks == order.shirts + order.spares)

  expect job.notices == notices
  expect job.shirts == shirts
  expect automatic.view_boards() == @press.view_boards()

  // What its screens carry shows on the shirts that follow.
  @press = automatic
  @compare()
}

fn Pair.see_to_needs(edit self, order: Order, last: Int, edit notices: List<Notice>) {
  after_shirts = @model.finished
  at_ms = @model.elapsed_ms
  var needs = @model.dirty_screens().map(at => Need.cleaning(at))
  if @is_hot() { needs.push(:cooling) }

  for need in needs {
    started_ms = @model.elapsed_ms
    match need {
      :cleaning(at) if order.stops_to_clean and @model.count_past(at) < last => @clean(at)
      :cooling if order.stops_to_cool and not @model.has_worked_on(last) => @cool()
      else => {
        if not notices.any(notice => notice.need == need and notice.stop_ms is none) {
          notices.push(Notice { need, after_shirts, at_ms, stop_ms: none })
        }

        continue
      }
    }

    notices.push(Notice { need, after_shirts, at_ms, stop_ms: @model.elapsed_ms - started_ms })
  }
}

type Step = load(Color) | skip | clean(u8) | cool

fn Pair.take_steps(edit self, steps: [Step]) {
  for step in steps {
    match step {
      :load(fabric) => { _ = @advance(fabric) }
      :skip => { _ = @advance(none) }
      :clean(at) => @clean(at)
      :cool => @cool()
    }
  }
}

test "a busy press agrees with the model" (seed: u64) {
  var rng = random.new(seed), steps = List<Step>()
  var pair = Pair(busy_setup(edit rng))
  for _ in 0..30 {
    steps.push(match rng.below(12) {
      0 => :skip
      1 => :clean(u8(rng.below(8)))
      2 => :cool
      else => :load(any_color(edit rng))
    })
  }

  pair.take_steps(steps)

  // The first order finds shirts on the press, and the others find what the last one left undone.
  for _ in 0..3 { pair.run(any_order(edit rng)) }
}

// More than a real press has. The model's time grows with the fourth power of this.
type ManyStations = List<Station> where it.size <= 24

test "a press with settings at the ends of their ranges agrees with the model" (
  first: Screen,
  others: ManyStations,
  stencil: [u8; pixels],
  heat: BoardHeat,
  times: [u32; 3],
  standard: Standard?,
  drag: u32,
  steps: List<Step>,
) {
  var pair =
    Pair(mended_setup([Station.screen(first)] + others, stencil, heat, times, standard, drag))
  pair.take_steps(steps + List.filled(1 + others.size, Step.skip))
}

// An order takes many turns, and the model is slow.
type FewStations = List<Station> where it.size <= 8
type SmallOrder = Order where it.shirts <= 12 and it.spares <= 6

test "whole orders with settings at the ends of their ranges agree with the model" (
  first: Screen,
  others: FewStations,
  stencil: [u8; pixels],
  heat: BoardHeat,
  times: [u32; 3],
  standard: Standard?,
  drag: u32,
  steps: [Step; 4],
  orders: [SmallOrder; 2],
) {
  var pair =
    Pair(mended_setup([Station.screen(first)] + others, stencil, heat, times, standard, drag))
  pair.take_steps(steps)
  for order in orders { pair.run(order) }
}
