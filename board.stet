// One board, and what happens to it and its shirt at a station.

import ./heat { drift }
import ./setup { Setup }
import ./shirt { Workpiece }
import ./underside { Underside }

pub data Board { number: Size, celsius: F64, shirt: Workpiece? = none }

pub fn Board.new(number: Size, setup: Setup) -> Board {
  Board { number, celsius: F64(setup.board_heat.room) }
}

// Lets the station at `at` work on this board's shirt.
pub fn Board.work(edit self, setup: Setup, at: Size, edit underside: Underside) {
  edit shirt = @shirt else return
  match setup.stations[at] {
    :idle | :fan(_) => {}
    :screen(screen) => screen.stroke(at, setup.width, edit underside, edit shirt.layers)
    :heater(heater) => {
      for edit layer in shirt.layers { layer.dry_under(heater) }
    }
  }
}

// Warms or cools the board by one turn, in which it moves to `at` and then stands there.
pub fn Board.spend_turn(edit self, setup: Setup, at: Size) {
  @celsius = drift(@celsius, setup.board_heat.room, setup.board_heat.lag_ms, setup.move_ms)
  if @shirt is not none and setup.stations.get(at) is some(:heater(heater)) {
    // The heater is on for the last part of the turn, so the caller sees the board at its hottest.
    @rest(setup, at, setup.dwell_ms() - heater.on_ms)
    @celsius = drift(@celsius, heater.celsius, heater.lag_ms, heater.on_ms)
  } else {
    @rest(setup, at, setup.dwell_ms())
  }
}

// Lets the board stand at `at`, with no heater on.
pub fn Board.rest(edit self, setup: Setup, at: Size, ms: Size) {
  @celsius = drift(@celsius, setup.board_heat.room, setup.cooling_lag(at), ms)
}

pub fn Board.is_too_hot(self, setup: Setup) -> Bool { @celsius >= F64(setup.board_heat.too_hot) }

pub fn Board.cooling_ms(self, setup: Setup, at: Size) -> Size {
  setup.board_heat.cooling_ms(@celsius, setup.cooling_lag(at))
}
