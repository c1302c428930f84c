import ./screen { Screen }
import ./setup { Station, explain }
import ./shirt { Smudge }
import ./heat { BoardHeat, Fan, Heater }
import ./tests/helpers/jobs { nonstop, print, print_on, print_one }
import ./tests/helpers/samples {
  black, blue, blue_dot, board_heat, flash, heater_at, red, red_dot, screen_of, setup_of,
  studio_setup, white, white_screen,
}

test "a press needs a station, and time to turn" {
  expect Press(setup_of([])) fails :no_stations
  expect Press(Setup { ..setup_of([:idle]), move_ms: 0 }) fails :takes_no_time
}

test explain {
  :no_stations               => "the press has no stations"
  :takes_no_time             => "moving the boards has to take some time"
  :bad_picture_size          => "the picture has no pixels, or more than memory can hold"
  :wrong_stencil_size(3)     => "the stencil at station 3 isn't the size of the picture"
  :temperatures_out_of_order => "room, resume_at and too_hot must each be hotter than the last"
}

test "all boards advance together by one station" {
  var press = Press(setup_of([:idle, :idle]))
  expect press.view_boards().map(board => board.number) == [0, 1, 2]
  _ = press.advance(white)
  expect press.view_boards().map(board => board.number) == [2, 0, 1]
  _ = press.advance(none)
  expect press.view_boards().map(board => board.number) == [1, 2, 0]
  expect press.view_boards().map(board => board.shirt) == [none, 0, none]
}

test "each shirt comes off one revolution after it was loaded" (loads: List<Color?>) {
  var press = Press(setup_of([:idle, :idle, :idle])), finished = 0
  for turn, fabric in loads {
    shirt = press.advance(fabric)
    expect shirt.map(done => done.pixels[0]) == if turn < 3 { none } else { loads[turn - 3] }
    if shirt is some(done) {
      expect done.number == finished
      finished += 1
    }
  }
}

test "the rate counts the turns that fill the press" {
  var press = Press(setup_of([:idle, :idle]))
  expect press.output().shirts_per_hour == 0.0
  for _ in 0..4 { _ = press.advance(white) }
  expect press.output() == Output {
    shirts: 2,
    elapsed_ms: 24_000,
    shirts_per_hour: 300.0,
    peak_shirts_per_hour: 600.0,
    good_shirts: 2,
    good_shirts_per_hour: 300.0,
  }
}

fn first_shirt(stations: [Station]) -> Shirt {
  var press = Press(setup_of(stations))
  print_one(edit press)
}

test "a stencil has to fit the picture" {
  short = screen_of(red, [255, 255, 255])
  expect Press(setup_of([:idle, :screen(short)])) fails :wrong_stencil_size(1)
  expect Press(Setup { ..setup_of([:idle]), width: 0 }) fails :bad_picture_size
  huge = Setup { ..setup_of([:idle]), width: u32.max_value(), height: u32.max_value() }
  expect Press(huge) fails :bad_picture_size
}

test "ink goes through the open mesh, and the later color lies on top" {
  reds = Station.screen(screen_of(red, [255, 255, 0, 0]))
  blues = Station.screen(screen_of(blue, [0, 255, 255, 0]))
  expect first_shirt([reds, :heater(flash), blues]).pixels == [red, blue, blue, white]
  expect first_shirt([blues, :heater(flash), reds]).pixels == [red, red, blue, white]
}

test "a halftone, a thin coat and a clear ink each let the fabric show" {
  halftone = screen_of(red, [51, 0, 0, 0])
  thin = Screen { ..screen_of(red, [255, 0, 0, 0]), coat: 20 }
  expect first_shirt([:screen(each(halftone, thin))]).pixels[0]
    == Color { red: 255, green: 131, blue: 131 }  // 255 * 0.8^3

  var clear = screen_of(red, [255, 0, 0, 0])
  clear.ink.opacity = 20
  expect first_shirt([:screen(clear)]).pixels[0] == Color { red: 255, green: 204, blue: 204 }
}

test "the slowest station sets the pace" {
  var screen = screen_of(red, [0, 0, 0, 0])
  screen.stroke_ms = 9000
  expect Press(setup_of([:screen(screen), :idle])).output().peak_shirts_per_hour == 360.0
}

test "a shirt is dry once every layer has had enough heat" {
  reds = Station.screen(screen_of(red, [255, 0, 0, 0]))
  expect not first_shirt([reds, :idle]).is_dry
  expect first_shirt([reds, :heater(flash)]).is_dry
  expect not first_shirt([reds, :heater(Heater { ..flash, on_ms: 3999 })]).is_dry
  expect not first_shirt([reds, :heater(flash), reds]).is_dry
  expect first_shirt([:screen(screen_of(red, [0, 0, 0, 0]))]).is_dry
}

test "heat adds up, and a heater that's too cool neither gives nor takes any" {
  reds = Station.screen(screen_of(red, [255, 0, 0, 0]))
  half = Station.heater(Heater { ..flash, on_ms: 2000 })
  cool =
    Station.heater(Heater { ..flash, celsius: each(i16(100), i16(-273)), on_ms: u32.max_value() })
  expect first_shirt([reds, half, cool, half]).is_dry
  expect not first_shirt([reds, half, cool]).is_dry
}

fn second_shirt(stations: [Station]) -> Shirt {
  var press = Press(setup_of(stations))
  _ = print_one(edit press)
  print_one(edit press)
}

test "a screen lifts wet ink from one shirt, and leaves it on the next" {
  first = first_shirt([red_dot, :idle, blue_dot])
  expect first.smudges == []
  expect first.pixels[0] == Color { red: 255, green: 2, blue: 2 }  // 255 * 0.2^3
  expect second_shirt([red_dot, :idle, blue_dot]).smudges
    == [Smudge { left_by: 2, printed_by: 0, film: [1000, 0, 0, 0] }]
}

test "dry ink never transfers, and half-dry ink does by half" {
  dried = second_shirt([red_dot, :heater(flash), blue_dot])
  expect dried.smudges == [] and dried.pixels == [red, blue, white, white]

  half = Heater { ..flash, on_ms: 2000 }
  expect second_shirt([red_dot, :heater(half), blue_dot]).smudges[0].film[0] == 500
}

test "open mesh picks nothing up, and a full coat shields what's beneath it" {
  blue_over_red = Station.screen(screen_of(blue, [255, 0, 0, 0]))
  expect second_shirt([red_dot, blue_over_red, blue_dot]).smudges
    == [Smudge { left_by: 2, printed_by: 1, film: [1000, 0, 0, 0] }]
}

test "partly open mesh reaches less deep" {
  stations: List<Station> = [
    :screen(white_screen([255; 3])),
    :screen(Screen { ..white_screen([0, 102, 255]), coat: 0 }),
  ]

  job = print_on(studio_setup(3, 1, stations), nonstop(2))
  expect job.shirts[1].smudges.map(smudge => smudge.film) == [[500, 300, 0]]
}

test "a very thin trace stays on the screen" {
  stations: List<Station> = [
    :screen(Screen { ..white_screen([255], tack: 1), coat: 1 }),
    :screen(Screen { ..white_screen([0]), clean_at: 0 }),
  ]

  var press = Press(studio_setup(1, 1, stations))
  expect print(edit press, nonstop(2)).shirts.map(shirt => shirt.smudges.size) == [0, 0]
  expect press.dirty_screens() == [1]
}

test "a smudge is wet, so a later screen passes it on in its own name" {
  var press = Press(setup_of([red_dot, blue_dot, blue_dot]))
  _ = print_one(edit press)
  smudges = print_one(edit press).smudges
  expect smudges.map(smudge => (smudge.left_by, smudge.printed_by)) == [(1, 0), (2, 0)]
  expect smudges.map(smudge => smudge.film[0]) == [800, 800]
}

test "a screen holds at most a full coat of an ink, and the rest stays on the shirt" {
  var sticky = screen_of(red, [255, 0, 0, 0])
  sticky.ink.tack = 100
  keeper = Screen { ..screen_of(blue, [0, 0, 0, 0]), release: 0 }
  expect first_shirt([:screen(sticky), :screen(keeper)]).pixels[0] == white
  expect second_shirt([:screen(sticky), :screen(keeper)]).pixels[0] == red
}

test "a screen needs cleaning as soon as it reaches its limit" {
  // It carries 2,000 after one shirt and 3,000 after two, over a design of two pixels.
  var press = Press(setup_of([red_dot, blue_dot]))
  _ = print_one(edit press)
  expect press.dirty_screens() == []
  _ = print_one(edit press)
  expect press.dirty_screens() == [1]
}

test "a screen that carries nothing never needs cleaning" {
  fussy = Station.screen(Screen { ..screen_of(blue, [0, 255, 0, 0]), clean_at: 0 })
  var press = Press(setup_of([fussy, fussy, red_dot, fussy]))
  _ = print_one(edit press)
  expect press.dirty_screens() == [3]
}

test "a press with no screens is made at once, however large its picture is" {
  press = Press(Setup { ..setup_of([:heater(flash)]), width: 1 << 28, height: 1 << 28 })
  expect press.dirty_screens() == []
}

test "cleaning wipes one screen, and takes time" {
  var press = Press(setup_of([red_dot, blue_dot, blue_dot]))
  _ = print_one(edit press)
  expect press.clean(1)
  expect press.output().elapsed_ms == 4 * 6000 + 30_000
  expect print_one(edit press).smudges.map(smudge => smudge.left_by) == [2]
}

test "only a screen can be cleaned" {
  var press = Press(setup_of([:idle, :heater(flash)]))
  expect not press.clean(each(-1, 0, 1, 2))
  expect press.output().elapsed_ms == 0
}

fn Press.hottest(self) -> F64 {
  var hottest = -273.0
  for board in @view_boards() {
    if board.celsius > hottest { hottest = board.celsius }
  }

  hottest
}

test "the boards' temperatures have to be in order" {
  bad = BoardHeat { ..board_heat, resume_at: each(i16(19), i16(20), i16(60), i16(61)) }
  expect Press(Setup { ..setup_of([:idle]), board_heat: bad }) fails :temperatures_out_of_order
}

test "a heater warms a board only if there's a shirt on it" {
  var press = Press(setup_of([:heater(flash)]))
  _ = press.advance(none)
  expect press.hottest() == 20.0
  _ = press.advance(white)
  expect press.hottest().to_fixed(3) == "29.029"  // 160 - 140 * e^(-4/60)
}

test "boards overheat gradually, and cooling brings them just down to the mark" {
  var press = Press(setup_of([:heater(flash), :idle]))
  for _ in 0..15 {
    _ = press.advance(white)
    expect not press.needs_cooling() and press.hottest() < 60.0
  }

  for _ in 0..4 { _ = press.advance(white) }
  expect press.needs_cooling() and press.hottest() >= 60.0

  stop_ms = press.cool()
  expect 39.999 < press.hottest() <= 40.0
  expect press.output().elapsed_ms == 19 * 6000 + stop_ms
  expect not press.needs_cooling() and press.cool() == 0
}

test "cooling reaches the mark, even if that takes almost exactly a whole number of milliseconds" {
  heat = BoardHeat { ..board_heat, resume_at: 58, lag_ms: 12_251_203 }
  var press =
    Press(Setup { ..setup_of([:heater(Heater { ..flash, lag_ms: 1 })]), board_heat: heat })
  _ = press.advance(white)
  _ = press.cool()
  expect press.hottest() <= 58.0
  expect press.cool() == 0
}

test "a fan keeps the same press from overheating" {
  var press = Press(setup_of([:heater(flash), :fan(Fan { lag_ms: 10_000 })]))
  for _ in 0..500 {
    _ = press.advance(white)
    expect not press.needs_cooling()
  }
}

test "a fan works while the press stands still" {
  (station, stop_ms) = each((Station.fan(Fan { lag_ms: 40_000 }), 36_331), (Station.idle, 403_802))
  var press = Press(studio_setup(1, 1, [heater_at(100), station]))
  _ = press.advance(black)
  _ = press.advance(none)
  expect press.cool() == stop_ms
}

test "boards cool while a screen is cleaned" {
  var press = Press(setup_of([:heater(flash), red_dot]))
  _ = press.advance(white)
  expect press.clean(1)
  expect press.hottest().to_fixed(3) == "28.170"  // 20 + 9.029 * e^(-30/300)
}

test "cleaning doesn't tip a board over its limit, however close it was" {
  heater = Heater { celsius: 60, on_ms: 3650, lag_ms: 100 }
  heat = BoardHeat { ..board_heat, room: -10 }
  var press = Press(Setup { ..setup_of([:heater(heater), red_dot]), clean_ms: 0, board_heat: heat })
  _ = press.advance(white)
  expect 59.999_999 < press.hottest() < 60.0
  expect press.clean(1)
  expect not press.needs_cooling()
}

test "a board cools from the hottest heater, at the ends of every range" {
  (room, resume_at) =
    each((i16(-273), i16(-272)), (i16(-273), i16(32_765)), (i16(32_764), i16(32_765)))
  lag_ms = each(u32(1), u32.max_value())
  furnace = Heater { celsius: 32_767, on_ms: u32.max_value(), lag_ms: 1 }
  heat = BoardHeat { room, resume_at, too_hot: 32_767, lag_ms }
  var press = Press(Setup { ..setup_of([:heater(furnace)]), board_heat: heat })
  _ = press.advance(white)
  expect press.hottest() == 32_767.0 and press.needs_cooling()
  expect press.cool() > 0
  expect F64(room) <= press.hottest() <= F64(resume_at) and not press.needs_cooling()
}

test "the clock runs to its last millisecond" {
  var press = Press(setup_of([red_dot]))
  press.elapsed_ms = Int.max_value() - 6000
  _ = press.advance(white)
  expect press.output().elapsed_ms == Int.max_value()
}
