// Presses that have a standard, tried through the calls that a studio makes.

import ../heat { Heater }
import ../ink { Color, Percent }
import ../press { Press }
import ../screen { Screen }
import ../setup { Setup, Standard, Station }
import ../shirtpress { Order }
import ./helpers/jobs { cleaning, nonstop, order_of, print, print_on, totals }
import ./helpers/samples { black, blue, gray, red, studio_setup, white, white_screen }

// `closed` lifts ink from the top pixel, and leaves it on the bottom one of later shirts.
const top = white_screen([255, 0], smear: 100)
const closed = white_screen([0, 0], smear: 100)
const smudging: List<Station> = [:screen(top), :screen(closed)]

fn judged_setup(stations: [Station], tolerance: u8 = 53, flaws_allowed: Size = 0) -> Setup {
  Setup { ..studio_setup(1, 2, stations), standard: Standard { tolerance, flaws_allowed } }
}

test "a pixel is a flaw once its error is above the tolerance" {
  var press = Press(judged_setup(smudging))
  job = print(edit press, nonstop(6))
  expect job.shirts.map(shirt => shirt.pixels[1]) == [u8(0), 36, 53, 61, 65, 67].map(gray)
  expect job.flaws() == [0, 0, 0, 1, 1, 1] and job.rejects() == [3, 4, 5]
  expect job.blames() == [none, none, none, 1, 1, 1]
  expect totals(press.output()) == (3, 6, 48_000)
  expect press.output().shirts_per_hour == 450.0 and press.output().good_shirts_per_hour == 225.0
}

test "a shirt with just the flaws allowed is good" {
  job = print_on(judged_setup(smudging, flaws_allowed: 1), nonstop(6))
  expect job.flaws() == [0, 0, 0, 1, 1, 1] and job.rejects() == [] and job.notices == []
  expect job.blames().all(blamed => blamed is none)
}

test "a shirt is judged on its own fabric, by hand too" {
  job = print_on(judged_setup(smudging), Order { ..nonstop(6), fabric: white })
  expect job.flaws() == [0; 6] and job.rejects() == [] and job.notices == []

  var press = Press(judged_setup(smudging))
  fabrics = [black, black, black, white, black, white, black, black]
  off = fabrics.filter_map(fabric => press.advance(fabric))
  expect off.map(shirt => shirt.verdict.is_reject) == [false, false, false, false, true, false]
  expect totals(press.output()) == (5, 6, 48_000)
}

test "a pixel's error is that of its worst channel" {
  var tinted = top
  tinted.ink.color = each(red, blue, Color { red: 200, green: 255, blue: 200 })
  job = print_on(judged_setup([:screen(tinted), :screen(closed)]), nonstop(4))
  expect job.flaws() == [0, 0, 0, 1]
}

test "with no standard, every shirt is good, and no spare is used" {
  var press = Press(studio_setup(1, 2, smudging))
  job = print(edit press, nonstop(6, spares: each(0, 5)))
  expect job.flaws() == [0; 6] and job.rejects() == [] and job.notices == []
  expect totals(press.output()) == (6, 6, 48_000) and press.output().good_shirts_per_hour == 450.0
}

test "ink that's lifted too thin is a flaw too, and no screen is blamed for it" {
  var sticky = top
  sticky.ink.tack = 70
  job = print_on(judged_setup([:screen(sticky), :screen(closed)]), nonstop(2))
  expect job.shirts[0].smudges == [] and job.shirts[0].pixels[0] == gray(168)
  expect job.shirts[1].pixels[1] == gray(185)
  expect job.flaws() == [1, 2] and job.rejects() == [0, 1]
  expect job.blames() == [none, none]
}

test "the smudge that shows is blamed, and not a thicker one that's hidden" {
  var cover = Screen { ..white_screen([0, 255], smear: 100), release: 0 }
  (cover.ink.color, cover.ink.tack) = (black, 0)
  stations: List<Station> = [
    :screen(top),
    :screen(Screen { ..closed, release: 100 }),
    :screen(cover),
    :screen(closed),
  ]
  shirt = print_on(judged_setup(stations, tolerance: 20), nonstop(2)).shirts[1]
  expect shirt.smudges.map(smudge => (smudge.left_by, smudge.film[1])) == [(1, 1000), (3, 405)]
  expect shirt.pixels[1] == gray(30)
  expect shirt.verdict.flaws == 1 and shirt.verdict.blames == 3
}

// Two screens that print nothing, and each smudge the bottom of the column that they're closed on.
fn two_smudgers(first_release: Percent, flaws_allowed: Size) -> Setup {
  stations: List<Station> = [
    :screen(white_screen([255, 255, 0, 0], smear: 100)),
    :screen(Screen {
      ..white_screen([255, 0, 255, 0], smear: 100),
      coat: 0,
      release: first_release,
    }),
    :screen(Screen { ..white_screen([0, 255, 0, 255], smear: 100), coat: 0 }),
  ]

  Setup { ..judged_setup(stations, 20, flaws_allowed), width: 2 }
}

test "in a tie, the latest station is blamed" {
  shirt = print_on(two_smudgers(50, 0), nonstop(2)).shirts[1]
  expect shirt.pixels[2..] == [gray(36), gray(36)]
  expect shirt.verdict.flaws == 2 and shirt.verdict.blames == 2
}

test "the error is added up over all the flaws, so the worse smudge is blamed" {
  shirt = print_on(two_smudgers(60, each(0, 1)), nonstop(2)).shirts[1]
  expect shirt.verdict.flaws == 2 and shirt.verdict.blames == 1
}

test "no screen is blamed if a smudge is only hiding another flaw" {
  // Half of what's lifted from the top pixel is dragged down, and half is put back there.
  var sticky = top
  sticky.ink.tack = 70
  stations: List<Station> = [:screen(sticky), :screen(Screen { ..closed, smear: 50 })]
  job = print_on(judged_setup(stations), nonstop(2))
  expect job.shirts[1].pixels == [gray(206), gray(112)]
  expect job.flaws() == [1, 1] and job.blames() == [none, none]
}

test "a blamed screen needs cleaning, even into the next order" {
  var press = Press(judged_setup(smudging))
  expect print(edit press, nonstop(6)).notices == [cleaning(1, 4, 36_000, none)]
  expect press.dirty_screens() == [1]

  job = print(edit press, order_of(1))
  expect job.notices == [cleaning(1, 6, 48_000, 45_000)] and job.rejects() == []
  expect press.dirty_screens() == []
}

test "a screen that's blamed once every shirt is past it isn't stopped for" {
  var press = Press(judged_setup(smudging + [Station.idle]))
  expect print(edit press, order_of(6)).notices == [cleaning(1, 4, 42_000, none)]
  expect totals(press.output()) == (3, 6, 54_000)
}

test "rejects that were past a screen at its cleaning don't call for another" {
  job = print_on(judged_setup(smudging + [Station.idle]), order_of(9))
  expect job.rejects() == [3, 4, 5] and job.blames()[3..6] == [1, 1, 1]
  expect job.notices == [cleaning(1, 4, 42_000, 45_000)]
}

test "a blamed screen needs no cleaning while it carries nothing, but is still blamed" {
  // Station 2 gives up all that it has on each shirt. Its only source is what station 1 smudges, as
  // station 1 lifts all of the print, so it gets nothing from the first shirt after that's cleaned.
  // The thin coat keeps it under its `clean_at`.
  var sticky = Screen { ..top, coat: 90 }
  sticky.ink.tack = 100
  stations: List<Station> = [
    :screen(sticky),
    :screen(Screen { ..closed, release: 100, smear: 0 }),
    :screen(Screen { ..closed, release: 100 }),
  ]

  var press = Press(judged_setup(stations, flaws_allowed: 1))
  expect print(edit press, nonstop(3)).blames() == [none, none, 2]
  expect press.dirty_screens().has(2)

  expect press.clean(1)
  _ = print(edit press, nonstop(1))
  expect not press.dirty_screens().has(2)

  expect print(edit press, nonstop(1)).blames() == [none]
  expect press.dirty_screens().has(2)
}

test "each reject is replaced while a spare remains, and the screen is cleaned for the replacement" {
  (spares, expected) = each(
    (10, (6, 9, 123_000)),
    (1 << 56, (6, 9, 123_000)),
    (3, (6, 9, 123_000)),
    (2, (5, 8, 117_000)),
  )
  var press = Press(judged_setup(smudging + [Station.idle]))
  job = print(edit press, order_of(6, spares))
  expect job.rejects() == [3, 4, 5] and job.blames()[3..6] == [1, 1, 1]
  expect job.notices == [cleaning(1, 4, 42_000, 45_000)]
  expect totals(press.output()) == expected and job.shirts.size == expected.1
}

test "a rejected spare is replaced too, until the spares run out" {
  var press = Press(judged_setup(smudging))
  job = print(edit press, nonstop(4, spares: 3))
  expect job.rejects() == [3, 4, 5, 6]

  // Each spare goes round alone, in three turns.
  expect totals(press.output()) == (3, 7, (6 + 3 * 3) * 6000)
}

test "shirts that were loaded by hand may blame a screen, but aren't replaced or counted" {
  var press = Press(judged_setup(smudging))
  for _ in 0..5 { _ = press.advance(black) }
  job = print(edit press, order_of(1, spares: 5))
  expect job.shirts.map(shirt => shirt.number) == [3, 4, 5] and job.rejects() == [3, 4]
  expect job.notices == [cleaning(1, 4, 36_000, 45_000)]
  expect totals(press.output()) == (4, 6, 93_000)
}

test "a replacement counts for nothing until its reject is off, and then is stopped for" {
  heater = Station.heater(Heater { celsius: 180, on_ms: 4000, lag_ms: 10_000 })
  var press = Press(judged_setup(smudging + [heater], tolerance: 0))
  job = print(edit press, order_of(2, spares: 1))
  expect job.rejects() == [1]
  expect job.notices.map(notice => (notice.need, notice.at_ms, notice.stop_ms)) == [
    (:cooling, 18_000, 248_304),
    (:cooling, 272_304, none),
    (:cleaning(1), 278_304, 45_000),
    (:cooling, 278_304, 197_304),
  ]
  expect totals(press.output()) == (2, 3, 544_608)
}
