// The studio's forecasts, in more detail than its report gives.

import ../setup { Setup }
import ./helpers/pictures { finer }
import ./helpers/studio { ByScreen, Forecast, Reject, forecast, sunset }

test "with white last and nothing dried, the order runs out of spares" {
  expect forecast(sunset("RYBW...")) == Forecast {
    good_shirts: 55,
    blanks: 180,
    elapsed_ms: 2_292_000,
    good_shirts_per_hour: 86.0,
    first_reject: Reject { number: 7, flaws: 248 },
    blames: ByScreen { blue: 61, white: 55, yellow: 9 },
    cleanings: ByScreen { blue: 10, white: 11, yellow: 5 },
  }
}

test "heaters between the colors leave no rejects, but the boards have to cool" {
  expect forecast(sunset("RhYhBhW")) == Forecast {
    good_shirts: 120,
    blanks: 120,
    elapsed_ms: 1_649_959,
    good_shirts_per_hour: 262.0,
  }
}

const no_rejects_or_stops = Forecast {
  good_shirts: 120,
  blanks: 120,
  elapsed_ms: 762_000,
  good_shirts_per_hour: 567.0,
}

test "one heater is enough, if it comes just before the white" {
  expect forecast(sunset("BYRhW..")) == no_rejects_or_stops
}

const streaked_boat = Forecast {
  good_shirts: 120,
  blanks: 173,
  elapsed_ms: 1_779_000,
  good_shirts_per_hour: 243.0,
  first_reject: Reject { number: 14, flaws: 225 },
  blames: ByScreen { blue: 48, red: 5 },
  cleanings: ByScreen { blue: 10, red: 5 },
}

test "with white first and nothing dried, the boat is streaked" {
  expect forecast(sunset("WYRB...")) == streaked_boat
}

test "finer art streaks just as much" {
  set_time_limit(120s)
  n = each(u32(2), u32(4))
  expect forecast(finer(sunset("WYRB..."), n))
    == Forecast { ..streaked_boat, first_reject: Reject { number: 14, flaws: 225 * n * n } }
}

test "finer art that's still dragged by one row hides its streaks" {
  expect forecast(Setup { ..finer(sunset("WYRB..."), 2), drag: 0 }) == no_rejects_or_stops
}
