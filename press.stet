// A press, which its caller turns one station at a time.

import ./board { Board }
import ./ink { Color }
import ./setup { BadSetup, Setup }
import ./shirt { Shirt, Workpiece }
import ./underside { Underside }

pub type Press {
  setup: Setup,
  // boards[i] is at station i, and the last board is at the loading place.
  boards: List<Board>,
  // One for each station. It stays clean if there's no screen there.
  undersides: List<Underside>,
  loaded: Int = 0,
  finished: Int = 0,
  elapsed_ms: Int = 0,
} where boards.size == setup.stations.size + 1 and undersides.size == setup.stations.size

// Makes an empty press, with a copy of the setup. Board i begins at station i.
export fn Press.new(setup: Setup) -> Press fails BadSetup {
  setup.check()
  Press {
    setup,
    boards: List.filled_by(setup.stations.size + 1, number => Board(number, setup)),
    undersides: List.filled(setup.stations.size, Underside()),
  }
}

// Loads a shirt of this fabric, or leaves the board bare if there's none. Then moves every board on
// by one station, and lets the stations work. Returns the shirt that came back to the loading
// place, if one did.
export fn Press.advance(edit self, fabric: Color?) -> Shirt? {
  if fabric is some(color) { @load(color) }
  rotate(edit @boards)
  for at in 0..@setup.stations.size { @boards[at].work(@setup, at, edit @undersides[at]) }
  for at in 0..@boards.size { @boards[at].spend_turn(@setup, at) }
  @elapsed_ms += @setup.turn_ms()
  @unload()
}

fn Press.load(edit self, fabric: Color) {
  @boards[@setup.stations.size].shirt = Workpiece { number: @loaded, fabric }
  @loaded += 1
}

fn rotate(edit boards: [Board]) {
  for at in reverse 1..boards.size { boards.swap(at - 1, at) }
}

fn Press.unload(edit self) -> Shirt? {
  shirt = try @boards[@setup.stations.size].shirt.take()
  @finished += 1
  shirt.finish(@setup.pixel_count())
}

// Returns whether every board is bare.
export fn Press.is_empty(self) -> Bool { @boards.all(board => board.shirt is none) }

pub fn Press.has_shirt_before(self, station: Size) -> Bool {
  @boards.first_items(station).any(board => board.shirt is not none)
}

// Returns the stations whose screens need cleaning, in order.
export fn Press.dirty_screens(self) -> List<Size> {
  var dirty = List<Size>()
  for at, station in @setup.stations {
    if station is :screen(screen) and screen.needs_cleaning(@undersides[at]) { dirty.push(at) }
  }

  dirty
}

// Stops the press, and wipes the screen at this station, whether or not it needed it. Returns
// false, and does nothing, if there's no screen there.
export fn Press.clean(edit self, station: Int) -> Bool {
  if @setup.stations.get(station) is not some(:screen(_)) { return false }
  @undersides[station] = Underside()
  @stand_still(@setup.clean_ms)
  true
}

// Returns whether any board is too hot.
export fn Press.needs_cooling(self) -> Bool { @boards.any(board => board.is_too_hot(@setup)) }

// Stops the press until every board is down to `resume_at`, and returns how many milliseconds that
// took.
export fn Press.cool(edit self) -> Size {
  var longest: Size = 0
  for at, board in @boards { longest = max(longest, board.cooling_ms(@setup, at)) }
  @stand_still(longest)
  longest
}

fn Press.stand_still(edit self, ms: Size) {
  for at in 0..@boards.size { @boards[at].rest(@setup, at, ms) }
  @elapsed_ms += ms
}

pub data BoardView {
  number: Size,
  // The number of the shirt that's on it.
  shirt: Int?,
  celsius: F64,
}

// Returns the board at each station, and then the one at the loading place.
export fn Press.view_boards(self) -> List<BoardView> {
  @boards.map(board => BoardView {
    number: board.number,
    shirt: board.shirt?.number,
    celsius: board.celsius,
  })
}

pub data Output {
  shirts: Int,
  elapsed_ms: Int,
  // Over all the time so far, which includes filling the press and every stop.
  shirts_per_hour: F64,
  // What a full press would make if it never stopped.
  peak_shirts_per_hour: F64,
}

const hour_ms = 3_600_000.0

// Returns how many shirts have come off the press, and how fast.
export fn Press.output(self) -> Output {
  Output {
    shirts: @finished,
    elapsed_ms: @elapsed_ms,
    shirts_per_hour: if @finished == 0 { 0.0 } else { F64(@finished) * hour_ms / F64(@elapsed_ms) },
    peak_shirts_per_hour: hour_ms / F64(@setup.turn_ms()),
  }
}
