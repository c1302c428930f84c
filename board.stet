// One board, and what happens to it and its shirt at a station.

import ./heat { drift }
import ./ink { dry }
import ./setup { Setup }
import ./shirt { Workpiece }
import ./underside { Underside }

pub data Board { number: Size, celsius: F64, shirt: Workpiece? = none }

pub fn Board.new(number: Size, setup: Setup) -> Board {
  Board { number, celsius: F64(setup.board_heat.room) }
}

// What a station may do in one turn. Only a screen moves ink, and only a heater dries it.
pub spec fn is_work(
  setup: Setup,
  at: Int,
  before: Workpiece?,
  after: Workpiece?,
  underside_before: Underside,
  underside_after: Underside,
) -> Bool {
  station = setup.stations.get(at) else return false
  is_underside_kept = identical(underside_after, underside_before)
  came = before else return after is none and is_underside_kept
  left = after else return false
  drag_distance = setup.width * if setup.drag == 0 { 1 } else { setup.drag }
  left.number == came.number and left.fabric == came.fabric and match station {
    :idle | :fan(_) => left.layers == came.layers and is_underside_kept
    :screen(screen) => screen.is_stroke(
      at, drag_distance, came.layers, left.layers, underside_before, underside_after,
    )
    :heater(heater) => is_underside_kept
      and left.layers.size == came.layers.size
      and every i in 0..left.layers.size { left.layers[i].is_heated_from(came.layers[i], heater) }
  }
}

// Each layer has the ink of the screen that it's said to be printed by, and was left by that screen
// or a later one, among the first `visited` stations.
pub spec fn is_sound_shirt(shirt: Workpiece?, setup: Setup, visited: Int) -> Bool {
  piece = shirt else return true
  every layer in piece.layers {
    layer.printed_by <= layer.left_by < visited
      and setup.ink_at(layer.printed_by) == layer.ink
      and setup.ink_at(layer.left_by) is not none
      and layer.film.size == setup.width * setup.height
  }
}

// Only a screen carries ink, and only that of earlier screens, each filed under its own station.
pub spec fn is_sound_underside(underside: Underside, setup: Setup, at: Int) -> Bool {
  underside.has_size(setup.width * setup.height) and every source: Int {
    if underside.filed_ink(source) is some(ink) {
      source < at and setup.ink_at(source) == ink and setup.ink_at(at) is not none
    }
  }
}

// Lets the station at `at` work on this board's shirt. This comes before `spend_turn`, since a
// stroke is hot if the board was too hot as the turn began.
pub fn Board.work(edit self, setup: Setup, at: Size, edit underside: Underside) {
  require at < setup.stations.size
  proved require setup.is_valid()
  proved require is_sound_shirt(@shirt, setup, at), is_sound_underside(underside, setup, at)
  claim is_sound_shirt(@shirt, setup, at + 1) and is_sound_underside(underside, setup, at)
  claim is_work(setup, at, old @shirt, @shirt, old underside, underside)
  claim @number == old @number

  is_hot = @is_too_hot(setup)
  edit shirt = @shirt else return
  match setup.stations[at] {
    :idle | :fan(_) => {}
    :screen(screen) =>
      screen.stroke(at, setup.drag_distance(), is_hot, edit underside, edit shirt.layers)
    :heater(heater) => dry(edit shirt.layers, heater)
  }
}

// Warms or cools the board by one turn, in which it moves to `at` and then stands there.
pub fn Board.spend_turn(edit self, setup: Setup, at: Size) {
  @celsius = drift(@celsius, setup.board_heat.room, setup.board_heat.lag_ms, setup.move_ms)
  if @shirt is not none and setup.stations.get(at) is some(:heater(heater)) {
    // The heater is on for the last part of the turn, so the caller sees the board at its hottest.
    @rest(setup, at, setup.dwell_ms() - heater.on_ms)
    @celsius = drift(@celsius, heater.celsius, heater.lag_ms, heater.on_ms)
  } else {
    @rest(setup, at, setup.dwell_ms())
  }
}

// Lets the board stand at `at`, with no heater on.
pub fn Board.rest(edit self, setup: Setup, at: Size, ms: Size) {
  @celsius = @celsius_after_rest(setup, at, ms)
}

pub fn Board.celsius_after_rest(self, setup: Setup, at: Size, ms: Size) -> F64 {
  drift(@celsius, setup.board_heat.room, setup.cooling_lag(at), ms)
}

pub fn Board.is_too_hot(self, setup: Setup) -> Bool { @celsius >= F64(setup.board_heat.too_hot) }
