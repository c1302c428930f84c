// How far a stroke drags ink, tried through the calls that a studio makes.

import ../ink { Film, Percent }
import ../press { Press }
import ../screen { Screen }
import ../setup { Setup, Station }
import ./helpers/jobs { nonstop, print_on, print_one }
import ./helpers/samples { blue, red, screen_of, setup_of, studio_setup, white_screen }

test "a smudge creeps down by one row for each stroke, and stops at the edge" {
  dot = screen_of(red, [0, 255, 0, 0, 0, 0, 0, 0])
  dragger = Screen { ..screen_of(blue, [0; 8]), smear: 100 }
  var press = Press(Setup { ..setup_of([:screen(dot), :screen(dragger)]), height: 4 })
  _ = print_one(edit press)
  expect print_one(edit press).smudges[0].film == [0, 0, 0, 1000, 0, 0, 0, 0]
  expect print_one(edit press).smudges[0].film == [0, 0, 0, 1000, 0, 500, 0, 0]
  expect print_one(edit press).smudges[0].film == [0, 0, 0, 1000, 0, 500, 0, 250]
  expect print_one(edit press).smudges[0].film == [0, 0, 0, 1000, 0, 500, 0, 375]
}

test "a smudge creeps straight down, however wide the picture is" {
  width = each(u32(1), u32(3), u32(5))
  pixels = 2 * Int(width)
  dot = screen_of(red, List.filled_by(pixels, at => if at == 0 { u8(255) } else { u8(0) }))
  dragger = Screen { ..screen_of(blue, List.filled(pixels, u8(0))), smear: 100 }
  var press = Press(Setup { ..setup_of([:screen(dot), :screen(dragger)]), width })
  _ = print_one(edit press)
  film = print_one(edit press).smudges[0].film
  expect film[width] == 1000 and film.count(amount => amount > 0) == 1
}

// Returns the smudges of four shirts, on a picture that's one pixel wide and has ink at its top.
fn smudges(drag: u32, smear: Percent) -> List<List<List<Film>>> {
  stations: List<Station> = [
    :screen(white_screen([255, 0, 0, 0, 0], smear: smear)),
    :screen(white_screen([0; 5], smear: smear)),
  ]

  job = print_on(Setup { ..studio_setup(1, 5, stations), drag }, nonstop(4))
  job.shirts.map(shirt => shirt.smudges.map(smudge => smudge.film))
}

test "a drag of 0 is one row" {
  expect smudges(each(u32(0), u32(1)), 100)[3] == [[0, 500, 250, 125, 0]]
}

test "ink moves by the whole drag, once in a stroke, and to no row in between" {
  expect smudges(2, 100)[3] == [[0, 0, 500, 0, 375]]
}

test "ink with fewer rows than the drag beneath it stays where it is" {
  expect smudges(3, 100)[3] == [[0, 0, 0, 875, 0]]
  expect smudges(4, 100)[3] == [[0, 0, 0, 0, 875]]
  expect smudges(each(u32(5), u32.max_value()), 100)[3] == [[875, 0, 0, 0, 0]]
}

test "only the smear's share is dragged" {
  expect smudges(2, 50)
    == [[], [[250, 0, 250, 0, 0]], [[312, 0, 375, 0, 62]], [[328, 0, 422, 0, 125]]]
}

test "ink is dragged only as far as there's room" {
  stations: List<Station> = [
    :screen(white_screen([255, 0, 255], tack: 60)),
    :screen(white_screen([0; 3], smear: 100)),
  ]

  job = print_on(Setup { ..studio_setup(1, 3, stations), drag: 2 }, nonstop(2))
  expect job.shirts[1].smudges.map(smudge => smudge.film) == [[1000, 0, 5000]]
}

test "the largest drag is accepted on the widest picture" {
  setup = Setup { ..studio_setup(u32.max_value(), 1 << 24, [:idle]), drag: u32.max_value() }
  expect Press(setup).setup.drag_distance() == setup.pixel_count()
}
