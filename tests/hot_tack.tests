// Ink on a board that's too hot, tried through the calls that a studio makes.

import random
import ../ink { Color, Percent }
import ../press { Press }
import ../setup { Setup, Standard, Station }
import ../shirtpress { Order }
import ./helpers/generated { any_order, busy_setup }
import ./helpers/jobs { Job, nonstop, order_of, print, print_on, totals }
import ./helpers/samples { black, gray, heater_at, studio_setup, white, white_screen }

// `closed` lifts ink from the top pixel, and leaves it on the bottom one of later shirts.
fn top(tack: Percent = 10, hot_tack: Percent = 30) -> Station {
  :screen(white_screen([255, 0], tack, hot_tack, smear: 100))
}

fn closed(hot_tack: Percent = 30) -> Station {
  :screen(white_screen([0, 0], hot_tack: hot_tack, smear: 100))
}

fn column(stations: [Station]) -> Setup { studio_setup(1, 2, stations) }

fn two_shirts(stations: [Station]) -> Job { print_on(column(stations), nonstop(2)) }

fn tops(job: Job) -> List<Color> { job.shirts.map(shirt => shirt.pixels[0]) }

// Each smudge's shirt, the screen that left it, and how thick it is at the bottom pixel.
fn smudges(job: Job) -> List<(Int, Int, Int)> {
  expect job.shirts.all(shirt => shirt.smudges.all(smudge => smudge.film[0] == 0))
  job.shirts.flat_map(shirt => {
    shirt.smudges.map(smudge => (shirt.number, Int(smudge.left_by), Int(smudge.film[1])))
  })
}

test "a board that's just at the mark adds the hot tack" {
  job = two_shirts([top(), heater_at(65), closed()])
  expect tops(job) == [gray(239); 2] and smudges(job) == [(1, 2, 2000)]
  expect job.shirts[1].pixels[1] == gray(124) and job.output.elapsed_ms == 30_000
}

test "ink with no hot tack, or on a board below the mark, sticks by its tack alone" {
  (hot_tack, celsius) = each((u8(0), i16(65)), (u8(30), i16(64)))
  job = two_shirts([top(10, hot_tack), heater_at(celsius), closed(hot_tack)])
  expect tops(job) == [white; 2] and smudges(job) == [(1, 2, 500)]
  expect job.shirts[1].pixels[1] == gray(36) and job.output.elapsed_ms == 30_000
}

test "stopping to cool keeps the ink firm" {
  order = Order { ..nonstop(2), stops_to_cool: true }
  job = print_on(column([top(), heater_at(65), closed()]), order)
  expect tops(job) == [white; 2] and smudges(job) == [(1, 2, 500)]
  expect job.stops().map(stop => stop.stop_ms) == [171_599, 171_599]
  expect job.output.elapsed_ms == 373_198
}

test "an order that stops to cool spares a shirt that it finds on a hot board" {
  stops_to_cool = each(false, true)
  var press = Press(column([top(), heater_at(65), closed()]))
  _ = press.advance(black)
  _ = press.advance(none)
  job = print(edit press, Order { ..nonstop(0), stops_to_cool })
  expect tops(job) == [gray(if stops_to_cool { 255 } else { 239 })]
}

test "only the shirt's own board counts" {
  job = two_shirts([top(), heater_at(65), :idle, closed()])
  expect tops(job) == [white; 2] and smudges(job) == [(1, 3, 500)]
}

test "a stroke is hot by hand too, unless a stop has cooled the board" {
  is_cleaned = each(false, true)
  var press = Press(column([top(), heater_at(65), closed()]))
  _ = press.advance(black)
  _ = press.advance(none)
  if is_cleaned { expect press.clean(0) }
  _ = press.advance(none)
  expect press.advance(none).map(shirt => shirt.pixels[0])
    == gray(if is_cleaned { 255 } else { 239 })
}

test "hot tack is added whole to the share that's left, up to 100 percent" {
  half_dry = two_shirts([top(), heater_at(145), closed()])
  expect tops(half_dry) == [gray(244); 2] and smudges(half_dry) == [(1, 2, 1750)]
  no_tack = two_shirts([top(tack: 0), heater_at(65), closed()])
  expect tops(no_tack) == [gray(248); 2] and smudges(no_tack) == [(1, 2, 1500)]
  sticky = two_shirts([top(hot_tack: 95), heater_at(65), closed()])
  expect tops(sticky) == [black; 2] and smudges(sticky) == [(1, 2, 5000)]
}

test "dry ink stays put on a hot board, though ink that's a degree short of dry doesn't" {
  dry = two_shirts([top(hot_tack: each(u8(30), u8(100))), heater_at(175), closed()])
  expect tops(dry) == [white; 2] and smudges(dry) == []
  expect smudges(two_shirts([top(), heater_at(174), closed()])) == [(1, 2, 1550)]
}

test "the hot tack is that of the ink being lifted, in a smudge too" {
  job = two_shirts([top(), heater_at(100), closed(hot_tack: 0), closed(hot_tack: 0)])
  expect tops(job) == [gray(188); 2] and smudges(job) == [(1, 2, 1200), (1, 3, 1200)]
  expect job.shirts[1].pixels[1] == gray(136)

  firm = two_shirts([top(hot_tack: 0), heater_at(65), closed(hot_tack: 100)])
  expect smudges(firm) == [(1, 2, 500)]
}

test "a board that got hot under an earlier shirt counts" {
  job = print_on(column([top(), closed(), heater_at(100)]), nonstop(6))
  expect tops(job) == [u8(255), 255, 255, 255, 239, 239].map(gray)
  expect smudges(job) == [(1, 1, 500), (2, 1, 750), (3, 1, 875), (4, 1, 937), (5, 1, 2469)]
}

test "skipping the cooling stops saves time, and costs rejects and cleanings" {
  standard = Standard { tolerance: 70, flaws_allowed: 0 }
  setup = Setup { ..column([top(), closed(), heater_at(100)]), standard }
  order = order_of(8, spares: 4)

  hot = print_on(setup, Order { ..order, stops_to_cool: false })
  rejects = hot.shirts.filter(shirt => shirt.verdict.is_reject)
  expect rejects.map(shirt => shirt.number) == [5, 6, 7, 9, 10]
  expect rejects.all(shirt => shirt.verdict.blames == 1)
  expect hot.stops().map(stop => stop.need) == [:cleaning(1), :cleaning(1)]
  expect hot.shirts.size == 12 and totals(hot.output) == (7, 12, 198_000)

  cooled = print_on(setup, order)
  expect cooled.stops().all(stop => stop.need == :cooling)
  expect cooled.shirts.size == 8 and totals(cooled.output) == (8, 8, 2_934_614)
}

test "hot tack, the drag and blame work together" {
  stations: List<Station> = [
    :screen(white_screen([255, 0, 0], hot_tack: 30)),
    heater_at(65),
    :screen(white_screen([0; 3], smear: 100)),
  ]

  standard = Standard { tolerance: 53, flaws_allowed: 0 }
  job = print_on(Setup { ..studio_setup(1, 3, stations), drag: 2, standard }, nonstop(2))
  expect job.shirts[1].smudges.map(smudge => smudge.film) == [[0, 0, 2000]]
  expect job.rejects() == [1] and job.flaws() == [0, 1] and job.blames() == [none, 2]
}

fn without_hot_tack(take setup: Setup) -> Setup {
  for edit station in setup.stations {
    if edit station is :screen(screen) { screen.ink.hot_tack = 0 }
  }

  setup
}

test "hot tack changes nothing in orders that stop to cool" (seed: u64) {
  var rng = random.new(seed)
  setup = busy_setup(edit rng)
  var soft = Press(setup), firm = Press(without_hot_tack(setup))
  for _ in 0..4 {
    order = Order { ..any_order(edit rng), stops_to_cool: true }
    expect print(edit soft, order) == print(edit firm, order)
  }
}

test "with no hot tack, skipping the cooling stops changes no shirt" (seed: u64) {
  var rng = random.new(seed)
  var cooled = Press(without_hot_tack(busy_setup(edit rng)))
  var hot = copy cooled
  for _ in 0..4 {
    order = any_order(edit rng)
    expect print(edit hot, Order { ..order, stops_to_cool: false }).shirts
      == print(edit cooled, Order { ..order, stops_to_cool: true }).shirts
  }
}
