// Ink on a board that's too hot, tried through the calls that a studio makes.

import ../heat { Celsius, Heater }
import ../ink { Color, Ink, Percent }
import ../press { Press }
import ../samples { black, studio_setup, white }
import ../screen { Screen }
import ../setup { Setup, Standard, Station }
import ../shirt { Shirt }
import ../shirtpress { Notice, Order, run }

fn white_screen(stencil: [u8], tack: Percent, hot_tack: Percent) -> Station {
  :screen(Screen {
    ink: Ink { color: white, opacity: 100, tack, dries_above: 110, heat_to_dry: 260, hot_tack },
    stencil,
    coat: 100,
    stroke_ms: 3000,
    release: 50,
    smear: 100,
    clean_at: 10_000,
  })
}

// `closed` lifts ink from the top pixel, and leaves it on the bottom one of later shirts.
fn top(tack: Percent = 10, hot_tack: Percent = 30) -> Station {
  white_screen([255, 0], tack, hot_tack)
}

fn closed(hot_tack: Percent = 30) -> Station { white_screen([0, 0], 10, hot_tack) }

// It leaves a board at exactly this temperature. The mark is 65.
fn heater(celsius: Celsius) -> Station { :heater(Heater { celsius, on_ms: 4000, lag_ms: 1 }) }

const nonstop = Order { shirts: 2, fabric: black, stops_to_clean: false, stops_to_cool: false }

data Job { shirts: List<Shirt>, notices: List<Notice>, good: Int, elapsed_ms: Int }

fn print(stations: [Station], order: Order = nonstop, standard: Standard? = none) -> Job {
  var press = Press(Setup { ..studio_setup(1, 2, stations), standard }), shirts = List<Shirt>()
  notices = run(edit press, order, shirt => shirts.push(shirt))
  Job { shirts, notices, good: press.output().good_shirts, elapsed_ms: press.output().elapsed_ms }
}

fn gray(level: u8) -> Color { Color { red: level, green: level, blue: level } }

fn Job.tops(self) -> List<Color> { @shirts.map(shirt => shirt.pixels[0]) }

// Each smudge's shirt, the screen that left it, and how thick it is at the bottom pixel.
fn Job.smudges(self) -> List<(Int, Int, Int)> {
  expect @shirts.all(shirt => shirt.smudges.all(smudge => smudge.film[0] == 0))
  @shirts.flat_map(shirt => {
    shirt.smudges.map(smudge => (shirt.number, Int(smudge.left_by), Int(smudge.film[1])))
  })
}

fn Job.stops(self) -> List<Notice> { @notices.filter(notice => notice.stop_ms is not none) }

test "a board that's just at the mark adds the hot tack" {
  job = print([top(), heater(65), closed()])
  expect job.tops() == [gray(239); 2] and job.smudges() == [(1, 2, 2000)]
  expect job.shirts[1].pixels[1] == gray(124) and job.elapsed_ms == 30_000
}

test "ink with no hot tack, or on a board below the mark, sticks by its tack alone" {
  (hot_tack, celsius) = each((u8(0), i16(65)), (u8(30), i16(64)))
  job = print([top(10, hot_tack), heater(celsius), closed(hot_tack)])
  expect job.tops() == [white; 2] and job.smudges() == [(1, 2, 500)]
  expect job.shirts[1].pixels[1] == gray(36) and job.elapsed_ms == 30_000
}

test "stopping to cool keeps the ink firm" {
  job = print([top(), heater(65), closed()], Order { ..nonstop, stops_to_cool: true })
  expect job.tops() == [white; 2] and job.smudges() == [(1, 2, 500)]
  expect job.stops().map(stop => stop.stop_ms) == [171_599, 171_599] and job.elapsed_ms == 373_198
}

test "an order that stops to cool spares a shirt that it finds on a hot board" {
  stops_to_cool = each(false, true)
  var press = Press(studio_setup(1, 2, [top(), heater(65), closed()])), tops = List<Color>()
  _ = press.advance(black)
  _ = press.advance(none)
  order = Order { ..nonstop, shirts: 0, stops_to_cool }
  _ = run(edit press, order, shirt => tops.push(shirt.pixels[0]))
  expect tops == [gray(if stops_to_cool { 255 } else { 239 })]
}

test "only the shirt's own board counts" {
  job = print([top(), heater(65), :idle, closed()])
  expect job.tops() == [white; 2] and job.smudges() == [(1, 3, 500)]
}

test "a stroke is hot by hand too, unless a stop has cooled the board" {
  is_cleaned = each(false, true)
  var press = Press(studio_setup(1, 2, [top(), heater(65), closed()]))
  _ = press.advance(black)
  _ = press.advance(none)
  if is_cleaned { expect press.clean(0) }
  _ = press.advance(none)
  expect press.advance(none).map(shirt => shirt.pixels[0])
    == gray(if is_cleaned { 255 } else { 239 })
}

test "hot tack is added whole to the share that's left, up to 100 percent" {
  half_dry = print([top(), heater(145), closed()])
  expect half_dry.tops() == [gray(244); 2] and half_dry.smudges() == [(1, 2, 1750)]
  no_tack = print([top(tack: 0), heater(65), closed()])
  expect no_tack.tops() == [gray(248); 2] and no_tack.smudges() == [(1, 2, 1500)]
  sticky = print([top(hot_tack: 95), heater(65), closed()])
  expect sticky.tops() == [black; 2] and sticky.smudges() == [(1, 2, 5000)]
}

test "dry ink stays put on a hot board, though ink that's a degree short of dry doesn't" {
  dry = print([top(hot_tack: each(u8(30), u8(100))), heater(175), closed()])
  expect dry.tops() == [white; 2] and dry.smudges() == []
  expect print([top(), heater(174), closed()]).smudges() == [(1, 2, 1550)]
}

test "the hot tack is that of the ink being lifted, in a smudge too" {
  job = print([top(), heater(100), closed(hot_tack: 0), closed(hot_tack: 0)])
  expect job.tops() == [gray(188); 2] and job.smudges() == [(1, 2, 1200), (1, 3, 1200)]
  expect job.shirts[1].pixels[1] == gray(136)

  expect print([top(hot_tack: 0), heater(65), closed(hot_tack: 100)]).smudges() == [(1, 2, 500)]
}

test "a board that got hot under an earlier shirt counts" {
  job = print([top(), closed(), heater(100)], Order { ..nonstop, shirts: 6 })
  expect job.tops() == [u8(255), 255, 255, 255, 239, 239].map(gray)
  expect job.smudges() == [(1, 1, 500), (2, 1, 750), (3, 1, 875), (4, 1, 937), (5, 1, 2469)]
}

test "skipping the cooling stops saves time, and costs rejects and cleanings" {
  stations = [top(), closed(), heater(100)]
  standard = Standard { tolerance: 70, flaws_allowed: 0 }
  order = Order { ..nonstop, shirts: 8, spares: 4, stops_to_clean: true }

  hot = print(stations, order, standard)
  rejects = hot.shirts.filter(shirt => shirt.verdict.is_reject)
  expect rejects.map(shirt => shirt.number) == [5, 6, 7, 9, 10]
  expect rejects.all(shirt => shirt.verdict.blames == 1)
  expect hot.stops().map(stop => stop.need) == [:cleaning(1), :cleaning(1)]
  expect hot.shirts.size == 12 and hot.good == 7 and hot.elapsed_ms == 198_000

  cooled = print(stations, Order { ..order, stops_to_cool: true }, standard)
  expect cooled.stops().all(stop => stop.need == :cooling)
  expect cooled.shirts.size == 8 and cooled.good == 8 and cooled.elapsed_ms == 2_934_614
}
