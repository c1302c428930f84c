// When the boards need cooling, and how they cool while the press stands still.

part of press

// Returns whether any board is too hot.
export fn Press.needs_cooling(self) -> Bool {
  claim result == @is_hot()

  @boards.any(board => board.is_too_hot(@setup))
}

// Stops the press until every board is down to `resume_at`, and returns how many milliseconds that
// took.
export fn Press.cool(edit self) -> Size {
  claim never panics except [clock_is_full, temperature_is_impossible]
  claim terminates
  claim @has_shirts_of(old self)
  claim identical(@buildups, old @buildups)
  claim @elapsed_ms == old @elapsed_ms + result
  claim if result == 0 { identical(self, old self) } else { @has_rested(old self, result) }

  // Printing never resumes on a board that's above the mark.
  claim @is_cool()

  // It stops just if a board is above the mark, and a millisecond less wouldn't do.
  claim (result == 0) == (old self).is_cool()
  claim if result > 1 { not (old self).cools_within_spec(result - 1) }

  if @boards.all(board => @setup.board_heat.is_cool(board.celsius)) { return 0 }
  ms = @cooling_ms()
  @stand_still(ms)
  ms
}

// Searches by halves. Solving for the time with `ln` would round differently from the cooling
// itself, and could stop short.
fn Press.cooling_ms(self) -> Size {
  claim result > 0 and @cools_within_spec(result)
  claim if result > 1 { not @cools_within_spec(result - 1) }

  if not @cools_within(longest_cooling_ms) { temperature_is_impossible() }
  var too_short: Size = 0, enough: Size = longest_cooling_ms
  while too_short + 1 < enough {
    middle = (too_short + enough) / 2
    if @cools_within(middle) { enough = middle } else { too_short = middle }
  }

  enough
}

fn Press.cools_within(self, ms: Size) -> Bool {
  claim result == @cools_within_spec(ms)

  for at, board in @boards {
    if not @setup.board_heat.is_cool(board.celsius_after_rest(@setup, at, ms)) { return false }
  }

  true
}

fn Press.stand_still(edit self, ms: Size) {
  for at in 0..@boards.size { @boards[at].rest(@setup, at, ms) }
  @elapsed_ms = later_by(@elapsed_ms, ms)
}

// The rest of this file is the terms that the claims use.

pub spec fn Press.is_hot(self) -> Bool {
  any board in @boards { board.celsius >= F64(@setup.board_heat.too_hot) }
}

pub spec fn Press.is_cool(self) -> Bool {
  every board in @boards { board.celsius <= F64(@setup.board_heat.resume_at) }
}

// How hot the board at `at` would be, once it had stood in that station's air for this long.
spec fn Press.celsius_after_rest_spec(self, at: Int, board: Board, ms: Size) -> F64 {
  lag_ms = if @setup.stations.get(at) is some(:fan(fan)) {
    fan.lag_ms
  } else {
    @setup.board_heat.lag_ms
  }

  drift(board.celsius, @setup.board_heat.room, lag_ms, ms)
}

spec fn Press.has_rested(self, before: Press, ms: Size) -> Bool {
  @boards.size == before.boards.size and every at, board in before.boards {
    identical(@boards[at].celsius, before.celsius_after_rest_spec(at, board, ms))
  }
}

spec fn Press.cools_within_spec(self, ms: Size) -> Bool {
  every at, board in @boards {
    @celsius_after_rest_spec(at, board, ms) <= F64(@setup.board_heat.resume_at)
  }
}
