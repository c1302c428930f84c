// What the caller says about a press before it turns.

import ./heat { BoardHeat, Fan, Heater, Lag }
import ./ink { Ink }
import ./screen { Screen }

pub type Station = idle | screen(Screen) | heater(Heater) | fan(Fan)

// What a shirt has to meet to be sold. It's compared with its intended print, which is how it would
// look if no screen lifted or smudged any ink. A pixel's error is the largest of its differences
// from that in red, green and blue.
pub data Standard {
  // A pixel whose error is above this is a flaw.
  tolerance: u8,
  // A shirt with more flaws than this is a reject.
  flaws_allowed: Size,
}

pub data Setup {
  // The size of every stencil and of every finished picture, in pixels.
  //
  // **Leave blank rows below the art.** Streaks run down, and ink never leaves the picture, so too
  // few rows there can make the forecast better or worse than on a real shirt. Leave as much room
  // as the real shirt has below the art. If you don't know how much that is, it's always enough to
  // leave `drag` rows, or one at a drag of 0, for each shirt that the press will print, counting
  // spares and all its orders.
  width: u32,
  height: u32,
  // In the order that a shirt visits them. The press also has a loading place between the last and
  // the first, so it has one more board than this.
  stations: List<Station>,
  // The time that it takes to move the boards on by one station.
  move_ms: u32,
  // The time that it takes to pull a shirt off and put the next one on.
  load_ms: u32,
  // The time that the press stands still while one screen is cleaned.
  clean_ms: u32,
  board_heat: BoardHeat,
  // With none, every shirt is good.
  standard: Standard? = none,
  // How many rows down each stroke moves a screen's `smear` share of its traces. At 0, it's one
  // row. It goes with the picture's fineness: if you make each pixel n by n, drag n times as many
  // rows, and allow n squared times the flaws.
  drag: u32 = 0,
}

// `wrong_stencil_size` holds the screen's station.
pub type BadSetup =
  | no_stations
  | takes_no_time
  | bad_picture_size
  | wrong_stencil_size(Size)
  | temperatures_out_of_order

BadSetup is Shown {
  fn text(self) -> Text {
    match self {
      :no_stations => "the press has no stations"
      :takes_no_time => "moving the boards has to take some time"
      :bad_picture_size => "the picture has no pixels, or more than memory can hold"
      :wrong_stencil_size(at) => "the stencil at station {at} isn't the size of the picture"
      :temperatures_out_of_order => "room, resume_at and too_hot must each be hotter than the last"
    }
  }
}

// Returns a sentence that says what's wrong, for a person to read.
export fn explain(problem: BadSetup) -> Text { "{problem}" }

pub spec fn Setup.is_valid(self) -> Bool {
  @stations.size > 0
    and @move_ms > 0
    and @board_heat.room < @board_heat.resume_at < @board_heat.too_hot
    and 0 < @width * @height <= 1 << 56
    and every station in @stations {
      if station is :screen(screen) { screen.stencil.size == @width * @height }
    }
}

pub fn Setup.check(self) fails BadSetup {
  claim succeeds == @is_valid()

  if @stations.is_empty() { fail :no_stations }
  if @move_ms == 0 { fail :takes_no_time }

  // Otherwise a stop for cooling would never end, or would end with the boards still too hot.
  if not @board_heat.room < @board_heat.resume_at < @board_heat.too_hot {
    fail :temperatures_out_of_order
  }

  pixels = Size.of(i128(@width) * @height) else fail :bad_picture_size
  if pixels == 0 { fail :bad_picture_size }
  for at, station in @stations {
    if station is :screen(screen) and screen.stencil.size != pixels { fail :wrong_stencil_size(at) }
  }
}

pub spec fn Setup.ink_at(self, at: Int) -> Ink? {
  if @stations.get(at) is some(:screen(screen)) { screen.ink } else { none }
}

pub fn Setup.pixel_count(self) -> Size {
  proved require @is_valid()

  Int(@width) * @height
}

// Returns how far a stroke drags ink, in pixels counted row by row. A drag of the whole height
// already moves nothing, and a longer one might not fit in a Size.
pub fn Setup.drag_distance(self) -> Size {
  proved require @is_valid()

  Int(min(max(@drag, 1), @height)) * @width
}

// Returns how many pixels the design has. Those are the ones at which any stencil is open at all.
pub fn Setup.design_size(self) -> Size {
  proved require @is_valid()
  claim result == @design_size_spec()

  // These two guard the spec function above, since they count each stencil's openings without it.
  // Blank space never puts cleaning off, and no stencil's art is left out, even if it and this code
  // share a slip.
  claim result <= @stations.sum(station => station.openings_before(@width * @height))
  claim every station in @stations { result >= station.openings_before(@width * @height) }

  // With no stencil to fill it, the picture may be far too large to go through.
  if not @stations.any(station => station is :screen(_)) { return 0 }

  var size = 0
  for pixel in 0..@pixel_count() {
    invariant size <= @stations.sum(station => station.openings_before(pixel))

    proof openings_grow(@stations, pixel)
    if @stations.any(station => station is :screen(screen) and screen.stencil[pixel] > 0) {
      size += 1
    }
  }

  size
}

pub spec fn Setup.design_size_spec(self) -> Int {
  range_list(0, @width * @height).count(pixel => @is_in_design(pixel))
}

spec fn Setup.is_in_design(self, pixel: Int) -> Bool {
  any station in @stations {
    station is :screen(screen) and screen.stencil.get(pixel) is some(opening) and opening > 0
  }
}

// At how many of the pixels before this one its stencil is open, if it has one. The bounds on
// `design_size` are stated in these, and not in `is_in_design`, which they check.
spec fn Station.openings_before(self, pixel: Int) -> Int {
  if self is :screen(screen) {
    screen.stencil.first_items(pixel).count(opening => opening > 0)
  } else {
    0
  }
}

// A pixel of the design adds an opening to at least one stencil. This carries the proof of the
// upper bound on `design_size`.
proof fn openings_grow(stations: [Station], pixel: Size) {
  spec is_open = any station in stations {
    station is :screen(screen) and screen.stencil.get(pixel) is some(opening) and opening > 0
  }

  claim stations.sum(station => station.openings_before(pixel + 1))
    >= stations.sum(station => station.openings_before(pixel)) + if is_open { 1 } else { 0 }

  if stations.size > 0 { openings_grow(stations[..stations.size - 1], pixel) }
}

// How long the boards stand at their stations in each turn. All the stations work at once, so the
// slowest one sets the pace, even when its board is bare.
pub fn Setup.dwell_ms(self) -> u32 {
  claim @is_dwell(result)

  var slowest = @load_ms
  for station in @stations { slowest = max(slowest, station.work_ms()) }
  slowest
}

pub fn Setup.turn_ms(self) -> Int {
  claim @is_dwell(result - @move_ms)

  Int(@move_ms) + @dwell_ms()
}

// It's long enough for the loading and for every station, and no longer.
spec fn Setup.is_dwell(self, ms: Int) -> Bool {
  ms >= @load_ms
    and every station in @stations { ms >= station.work_ms_spec() }
    and (ms == @load_ms or any station in @stations { ms == station.work_ms_spec() })
}

spec fn Station.work_ms_spec(self) -> Int {
  if self is :screen(screen) { return screen.stroke_ms }
  if self is :heater(heater) { heater.on_ms } else { 0 }
}

// How fast a board cools at a station, or at the loading place, while no heater is on.
pub fn Setup.cooling_lag(self, at: Size) -> Lag {
  if @stations.get(at) is some(:fan(fan)) { fan.lag_ms } else { @board_heat.lag_ms }
}

// Returns the station of the last screen or heater, if there is one.
pub fn Setup.last_screen_or_heater(self) -> Size? {
  @stations.find_last_where(station => station is :screen(_) | :heater(_))
}

fn Station.work_ms(self) -> u32 {
  match self {
    :idle | :fan(_) => 0
    :screen(screen) => screen.stroke_ms
    :heater(heater) => heater.on_ms
  }
}
