// One turn of the press.

part of press

// Loads a shirt of this fabric, or leaves the board bare if there's none. Then moves every board on
// by one station, and lets the stations work. Returns the shirt that came back to the loading
// place, if one did, with its verdict.
export fn Press.advance(edit self, fabric: Color?) -> Shirt? {
  spec before = old self

  claim never panics except [clock_is_full]

  // **One station at a time.** Each board takes the next one's place, and carries its shirt there.
  claim every at in 0..@boards.size {
    @boards[if at + 1 == @boards.size { 0 } else { at + 1 }].number == before.boards[at].number
  }

  claim every at in 0..@setup.stations.size {
    is_work(
      @setup,
      at,
      before.arriving_at(at, fabric),
      @boards[at].shirt,
      before.buildups[at].underside,
      @buildups[at].underside,
    )
  }

  // A stroke is hot just if the shirt's own board was at or above the mark as the turn began.
  claim before Screen.stroke(station: at, is_hot: is_hot) {
    board = before.boards[if at == 0 { before.boards.size - 1 } else { at - 1 }]
    is_hot == (board.celsius >= F64(before.setup.board_heat.too_hot))
  }

  claim if before.arriving_at(@setup.stations.size, fabric) is some(piece) {
    result is some(shirt)
      and shirt.shows(piece)
      and shirt.is_judged_fairly(piece, @setup)
      and shirt.has_evidence(piece.fabric, @setup)
      and shirt.pixels.size == @setup.width * @setup.height
  } else {
    result is none
  }

  // A screen is blamed just by the shirts that it printed since it was cleaned, and stays so.
  claim every at, earlier in before.buildups {
    is_blamed_now =
      result is some(shirt) and shirt.verdict.blames == at and shirt.number >= earlier.first_shirt
    @buildups[at].first_shirt == earlier.first_shirt
      and @buildups[at].is_blamed == (earlier.is_blamed or is_blamed_now)
  }

  claim if result is some(shirt) { shirt.number == before.finished }
  claim identical(@setup, before.setup)
  claim @loaded == before.loaded + if fabric is none { 0 } else { 1 }
  claim @finished == before.finished + if result is none { 0 } else { 1 }
  claim @tally.good
    == before.tally.good + if result is some(shirt) and not shirt.verdict.is_reject { 1 } else { 0 }
  claim every first: Int {
    is_counted = result is some(shirt) and shirt.verdict.is_reject and shirt.number >= first
    @rejects_from(first) == before.rejects_from(first) + if is_counted { 1 } else { 0 }
  }

  claim @elapsed_ms == before.elapsed_ms + @setup.turn_ms()

  @elapsed_ms = later_by(@elapsed_ms, @setup.turn_ms())
  if fabric is some(color) { load(edit @boards, edit @loaded, color) }
  rotate(edit @boards)
  work_stations(edit @boards, edit @buildups, @setup)
  proof turn_keeps_queue(before.boards, @boards, @finished, before.loaded, @loaded)
  shirt = try unload(edit @boards, edit @finished, @setup)
  @tally.add(shirt)
  note_blame(edit @buildups, shirt)
  shirt
}

// The steps of a turn take just the fields that they need, since a Press's claims don't hold in the
// middle of one. They're inline, so that they're proved with all that `advance` knows.

inline fn load(edit boards: [Board], edit loaded: Int, fabric: Color) {
  boards[boards.size - 1].shirt = Workpiece { number: loaded, fabric }
  loaded += 1
}

fn rotate(edit boards: [Board]) {
  claim every at in 0..boards.size {
    identical(boards[at], (old boards)[if at == 0 { boards.size - 1 } else { at - 1 }])
  }

  for at in reverse 1..boards.size {
    // The last board is on its way to the front, and the ones that it has passed are in place.
    invariant every i in 0..boards.size {
      from = if i < at - 1 { i } else if i == at - 1 { boards.size - 1 } else { i - 1 }
      identical(boards[i], (old boards)[from])
    }

    boards.swap(at - 1, at)
  }
}

// Lets each station work on the shirt that it has, and each board warm or cool for the turn.
inline fn work_stations(edit boards: [Board], edit buildups: [Buildup], setup: Setup) {
  for at in 0..setup.stations.size { boards[at].work(setup, at, edit buildups[at].underside) }
  for at in 0..boards.size { boards[at].spend_turn(setup, at) }
}

// Takes off the shirt that's at the loading place, if there is one, and judges it.
inline fn unload(edit boards: [Board], edit finished: Int, setup: Setup) -> Shirt? {
  piece = try boards[boards.size - 1].shirt.take()
  finished += 1
  piece.finish(setup)
}

// The rest of this file is the terms that the claims use.

// The shirt that the next turn brings to this place.
pub spec fn Press.arriving_at(self, at: Int, fabric: Color?) -> Workpiece? {
  if 0 < at <= @boards.size { return @boards[at - 1].shirt }
  Workpiece { number: @loaded, fabric: try fabric }
}
