import ./heat { BoardHeat, Fan, Heater }
import ./tests/helpers/jobs { cooling, nonstop, order_of, print_on }
import ./tests/helpers/samples {
  blue, blue_dot, flash, heater_at, red_dot, screen_of, setup_of, studio_setup, white, white_screen,
}
import ./screen { Screen }
import ./setup { Setup, Station }

test "an order delivers each shirt once, in order, and leaves the press empty" {
  var press = Press(setup_of([red_dot, :heater(flash), blue_dot])), numbers = List<Int>()
  _ = press.advance(white)
  count = each(0, 1, 3, 40)
  _ = run(edit press, each(order_of(count), nonstop(count)), shirt => numbers.push(shirt.number))
  expect numbers == List.filled_by(count + 1, number => number)
  expect press.is_empty() and press.output().shirts == count + 1
}

test "an order of no shirts takes no time" {
  var press = Press(setup_of([red_dot]))
  expect run(edit press, order_of(0), _ => {}) == []
  expect press.output().elapsed_ms == 0
}

test "a dirty screen is cleaned before the next shirt, but not after the last one" {
  var press = Press(setup_of([red_dot, blue_dot])), smudged = List<Int>()
  notices = run(edit press, order_of(4), shirt => {
    if not shirt.smudges.is_empty() { smudged.push(shirt.number) }
  })

  expect notices == [
    Notice { need: :cleaning(1), after_shirts: 1, at_ms: 18_000, stop_ms: 30_000 },
    Notice { need: :cleaning(1), after_shirts: 3, at_ms: 60_000, stop_ms: none },
  ]
  expect smudged == [1, 3]
  expect press.output().elapsed_ms == 6 * 6000 + 30_000
}

test "a need that's ignored is listed once, and costs no time" {
  var press = Press(setup_of([:heater(flash), red_dot, blue_dot]))
  notices = run(edit press, nonstop(100), _ => {})
  expect notices.map(notice => notice.need) == [:cleaning(2), :cooling]
  expect notices.all(notice => notice.stop_ms is none)
  expect press.output().elapsed_ms == 103 * 6000
}

test "the rate counts every stop" {
  var press = Press(setup_of([:heater(flash), red_dot, blue_dot]))
  order = Order { ..order_of(100), stops_to_clean: each(true, false) }
  notices = run(edit press, order, _ => {})
  expect notices.any(notice => notice.stop_ms is not none)

  elapsed_ms = 103 * 6000 + notices.sum(notice => notice.stop_ms else 0)
  expect press.output().elapsed_ms == elapsed_ms
  expect press.output().shirts_per_hour == 100.0 * 3_600_000.0 / F64(elapsed_ms)
}

test "a hot board is still reported when a screen is cleaned in the same turn" {
  var setup = setup_of([red_dot, blue_dot, :heater(flash)])
  (setup.board_heat.resume_at, setup.board_heat.too_hot) = (21, 29)
  var press = Press(setup)
  notices = run(edit press, order_of(3), _ => {})
  expect notices[..2].map(notice => (notice.need, notice.at_ms))
    == [(:cleaning(1), 18_000), (:cooling, 18_000)]
}

// Each need, the turn that it came up in, and whether the press stopped for it.
fn timeline(notices: [Notice]) -> List<(Need, Int, Bool)> {
  notices.map(notice => {
    stopped_ms =
      notices.sum(other => if other.at_ms < notice.at_ms { other.stop_ms else 0 } else { 0 })
    (notice.need, (notice.at_ms - stopped_ms) / 6000, notice.stop_ms is not none)
  })
}

// It needs cleaning after any wet shirt.
const fussy = Station.screen(Screen { ..screen_of(blue, [0, 255, 0, 0]), clean_at: 0 })

// One flash makes a board too hot, and it stays so for some turns.
fn hot_press(stations: [Station]) -> Press {
  var setup = setup_of(stations)
  (setup.board_heat.resume_at, setup.board_heat.too_hot) = (21, 25)
  Press(setup)
}

test "every shirt of an order has its fabric" (fabric: Color) {
  var press = Press(setup_of([:idle])), seen = List<Color>()
  _ = run(edit press, Order { ..order_of(3), fabric }, shirt => seen.extend(shirt.pixels))
  expect seen == List.filled(3 * 4, fabric)
}

test "two screens that reach their limits in one turn are both cleaned" {
  var press = Press(setup_of([red_dot, fussy, fussy]))
  notices = run(edit press, order_of(3), shirt => { expect shirt.smudges == [] })
  expect timeline(notices) == [
    (:cleaning(1), 2, true),
    (:cleaning(1), 3, true),
    (:cleaning(2), 3, true),
    (:cleaning(1), 4, false),
    (:cleaning(2), 4, true),
    (:cleaning(2), 5, false),
  ]
}

test "each kind of stop has its own setting" {
  var press = hot_press([red_dot, fussy, :heater(flash)])
  (stops_to_clean, stops_to_cool) = (each(true, false), each(true, false))
  notices = run(edit press, Order { ..order_of(5), stops_to_clean, stops_to_cool }, _ => {})
  expect timeline(notices)[0] == (:cleaning(1), 2, stops_to_clean)
  expect timeline(notices).has((:cooling, 3, stops_to_cool))
}

test "a screen is cleaned after the last shirt is loaded, if a shirt has yet to reach it" {
  var press = Press(setup_of([red_dot, :idle, :idle, fussy]))
  notices = run(edit press, order_of(2), shirt => { expect shirt.smudges == [] })
  expect timeline(notices) == [(:cleaning(3), 4, true), (:cleaning(3), 5, false)]
}

test "boards are cooled after the last shirt is loaded, but not once the press is empty" {
  var press = hot_press([:heater(flash), red_dot])
  expect timeline(run(edit press, order_of(1), _ => {})) == [(:cooling, 1, true)]

  _ = run(edit press, nonstop(1), _ => {})
  before = press.output()
  expect run(edit press, order_of(0), _ => {})
    == [Notice { need: :cooling, after_shirts: 2, at_ms: before.elapsed_ms, stop_ms: none }]
  expect press.output() == before
}

test "what the last order left undone is done before the next one's first shirt" {
  var press = hot_press([red_dot, fussy, :heater(flash)])
  _ = run(edit press, nonstop(1), _ => {})
  notices = run(edit press, order_of(1), shirt => { expect shirt.smudges == [] })
  expect timeline(notices)[..2] == [(:cleaning(1), 4, true), (:cooling, 4, true)]
}

fn studio_press(width: u32, height: u32, stations: [Station]) -> Press {
  Press(studio_setup(width, height, stations))
}

const open_screen = Station.screen(Screen { ..screen_of(blue, [255]), stroke_ms: 3000 })
const heater = Station.heater(Heater { celsius: 180, on_ms: 4000, lag_ms: 150_000 })
const quick_heater = Station.heater(Heater { celsius: 180, on_ms: 4000, lag_ms: 10_000 })

test "there's no stop to cool once the last shirt is under the last heater" {
  var press = studio_press(1, 1, [open_screen, heater, open_screen, heater, :idle, :idle, heater])
  expect run(edit press, order_of(33), _ => {}) == [cooling(32, 234_000, none)]
  expect press.output().elapsed_ms == 240_000 and press.output().shirts_per_hour == 495.0
}

test "a fan or an idle station is no reason to cool, so that's left to the next order" {
  var press = studio_press(1, 1, [open_screen, quick_heater, :fan(Fan { lag_ms: 40_000 }), :idle])
  expect run(edit press, order_of(1), _ => {}) == [cooling(0, 12_000, none)]
  expect press.output().elapsed_ms == 30_000 and press.needs_cooling()

  expect run(edit press, order_of(1), _ => {})
    == [cooling(1, 30_000, 189_804), cooling(1, 231_804, none)]
  expect press.output().elapsed_ms == 249_804
}

test "boards are cooled for a shirt that has yet to reach a screen" {
  var press = studio_press(1, 1, [quick_heater, :idle, open_screen])
  expect run(edit press, order_of(1), _ => {}) == [cooling(0, 6000, 248_304)]
  expect press.output().elapsed_ms == 272_304
}

test "boards are cooled for a shirt that has yet to reach a heater" {
  var press = studio_press(1, 1, [open_screen, quick_heater, quick_heater])
  expect run(edit press, order_of(1), _ => {})
    == [cooling(0, 12_000, 248_304), cooling(0, 266_304, none)]
  expect press.output().elapsed_ms == 272_304
}

test "boards are cooled for a shirt that's still to be loaded" {
  var press = hot_press([:heater(flash)])
  expect timeline(run(edit press, order_of(2), _ => {}))
    == [(:cooling, 1, true), (:cooling, 2, false)]
}

test "a shirt that was loaded by hand is waited for like any other" {
  var press = hot_press([:heater(flash), :idle, red_dot, :idle])
  turns = each(1..=4)
  _ = press.advance(white)
  for _ in 1..turns { _ = press.advance(none) }
  expect timeline(run(edit press, order_of(0), _ => {})) == [(:cooling, turns, turns < 3)]
}

test "a cooling stop is listed even if the cleaning left it nothing to do" {
  stations: List<Station> = [
    :screen(white_screen([255])),
    :screen(Screen { ..white_screen([0]), clean_at: 0 }),
    heater_at(70),
  ]

  job = print_on(Setup { ..studio_setup(1, 1, stations), clean_ms: 300_000 }, order_of(3))
  expect job.notices.map(notice => (notice.need, notice.at_ms, notice.stop_ms)) == [
    (:cleaning(1), 12_000, 300_000),
    (:cleaning(1), 318_000, 300_000),
    (:cooling, 318_000, 0),
    (:cleaning(1), 624_000, none),
    (:cooling, 624_000, 215_599),
    (:cooling, 845_599, none),
  ]
  expect job.output.elapsed_ms == 851_599
}
