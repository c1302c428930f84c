// A screen's `clean_at` is measured over the design, and not over the whole picture.

import ../ink { Percent }
import ../screen { Screen }
import ../setup { Setup, Station }
import ./helpers/jobs { cleaning, order_of, print_on }
import ./helpers/samples { blue, screen_of, studio_setup }
import ./helpers/studio { studio_order, sunset }

// It keeps all that it picks up. Its stencil has these openings from `first` on, and no others.
fn keeper(pixels: Size, first: Size, openings: [u8], smear: Percent = 0) -> Station {
  stencil = List.filled_by(pixels, pixel => openings.get(pixel - first) else 0)
  var screen = Screen { ..screen_of(blue, stencil), stroke_ms: 3000, release: 0, smear }
  (screen.ink.tack, screen.clean_at) = (10, 1500)
  :screen(screen)
}

fn expect_three_cleanings(setup: Setup) {
  job = print_on(setup, order_of(10))
  expect job.notices == [
    cleaning(1, 2, 24_000, 45_000),
    cleaning(1, 5, 87_000, 45_000),
    cleaning(1, 8, 150_000, 45_000),
  ]
  expect job.output.elapsed_ms == 207_000
}

test "with no smear, the same art is cleaned as often in a larger picture" {
  expect_three_cleanings(studio_setup(2, 1, [keeper(2, 0, [255]), keeper(2, 1, [255])]))
  at = each(0, 44, 98)
  expect_three_cleanings(studio_setup(10, 10, [keeper(100, at, [255]), keeper(100, at + 1, [255])]))
}

test "a pixel counts once, however many stencils are open there" {
  expect_three_cleanings(studio_setup(10, 10, [
    keeper(100, 44, [255, 255]),
    keeper(100, 45, [255]),
  ]))
}

test "ink that's dragged outside the design still counts" {
  stations = [keeper(100, 4, [255], smear: 100), keeper(100, 5, [255], smear: 100)]
  expect_three_cleanings(studio_setup(10, 10, stations))
}

test "the least opening puts a pixel in the design" {
  job = print_on(
    studio_setup(10, 10, [keeper(100, 44, [255]), keeper(100, 45, [255, 1])]),
    order_of(10),
  )
  expect job.notices == [cleaning(1, 4, 36_000, 45_000), cleaning(1, 9, 111_000, none)]
  expect job.output.elapsed_ms == 117_000
}

test "a press whose stencils are all closed is accepted, and never needs cleaning" {
  closed = Station.screen(Screen { ..screen_of(blue, [0; 4]), stroke_ms: 3000, clean_at: 0 })
  job = print_on(studio_setup(2, 2, [closed, closed]), order_of(10))
  expect job.notices == []
  expect job.output.elapsed_ms == 72_000
}

// Returns the sunset's stops to clean and its clock, if the red stencil has this in place of 0.
fn cleanings_with(background: u8) -> (Int, Int) {
  var setup = Setup { ..sunset("RYBW..."), standard: none }
  for at, edit station in setup.stations {
    if edit station is :screen(screen) {
      screen.clean_at = 5000
      if at == 0 {
        screen.stencil = screen.stencil.map(opening => max(opening, background))
      }
    }
  }

  job = print_on(setup, studio_order)
  (job.stops().count(stop => stop.need is :cleaning(_)), job.output.elapsed_ms)
}

test "a faint background puts the whole picture in the design, and so puts off cleaning" {
  expect cleanings_with(0) == (33, 2_247_000)
  expect cleanings_with(1) == (0, 762_000)
}
