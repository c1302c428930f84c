import ./samples { blue_dot, flash, red_dot, setup_of, white }

fn order_of(shirts: Size, stops: Bool) -> Order {
  Order { shirts, fabric: white, stops_to_clean: stops, stops_to_cool: stops }
}

test "an order delivers each shirt once, in order, and leaves the press empty" {
  var press = Press(setup_of([red_dot, :heater(flash), blue_dot])), numbers = List<Int>()
  _ = press.advance(white)
  count = each(0, 1, 3, 40)
  _ = run(edit press, order_of(count, each(true, false)), shirt => numbers.push(shirt.number))
  expect numbers == List.filled_by(count + 1, number => number)
  expect press.is_empty() and press.output().shirts == count + 1
}

test "an order of no shirts takes no time" {
  var press = Press(setup_of([red_dot]))
  expect run(edit press, order_of(0, true), _ => {}) == []
  expect press.output().elapsed_ms == 0
}

test "a dirty screen is cleaned before the next shirt, but not after the last one" {
  var press = Press(setup_of([red_dot, blue_dot])), smudged = List<Int>()
  notices = run(edit press, order_of(4, true), shirt => {
    if not shirt.smudges.is_empty() { smudged.push(shirt.number) }
  })

  expect notices == [
    Notice { need: :cleaning(1), after_shirts: 1, at_ms: 18_000, stop_ms: 30_000 },
    Notice { need: :cleaning(1), after_shirts: 3, at_ms: 60_000, stop_ms: none },
  ]
  expect smudged == [1, 3]
  expect press.output().elapsed_ms == 6 * 6000 + 30_000
}

test "a need that's ignored is listed once, and costs no time" {
  var press = Press(setup_of([:heater(flash), red_dot, blue_dot]))
  notices = run(edit press, order_of(100, false), _ => {})
  expect notices.map(notice => notice.need) == [:cleaning(2), :cooling]
  expect notices.all(notice => notice.stop_ms is none)
  expect press.output().elapsed_ms == 103 * 6000
}

test "the rate counts every stop" {
  var press = Press(setup_of([:heater(flash), red_dot, blue_dot]))
  order = Order { ..order_of(100, true), stops_to_clean: each(true, false) }
  notices = run(edit press, order, _ => {})
  expect notices.any(notice => notice.stop_ms is not none)

  elapsed_ms = 103 * 6000 + notices.sum(notice => notice.stop_ms else 0)
  expect press.output().elapsed_ms == elapsed_ms
  expect press.output().shirts_per_hour == 100.0 * 3_600_000.0 / F64(elapsed_ms)
}

test "a hot board is still reported when a screen is cleaned in the same turn" {
  var setup = setup_of([red_dot, blue_dot, :heater(flash)])
  (setup.board_heat.resume_at, setup.board_heat.too_hot) = (21, 29)
  var press = Press(setup)
  notices = run(edit press, order_of(3, true), _ => {})
  expect notices[..2].map(notice => (notice.need, notice.at_ms))
    == [(:cleaning(1), 18_000), (:cooling, 18_000)]
}
