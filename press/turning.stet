// One turn of the press.

part of press

// Loads a shirt of this fabric, or leaves the board bare if there's none. Then moves every board on
// by one station, and lets the stations work. Returns the shirt that came back to the loading
// place, if one did, with its verdict.
export fn Press.advance(edit self, fabric: Color?) -> Shirt? {
  spec before = old self

  claim never panics except [clock_is_full]

  // **One station at a time.** Each board takes the next one's place, and carries its shirt there.
  claim every at in 0..@boards.size {
    @boards[if at + 1 == @boards.size { 0 } else { at + 1 }].number == before.boards[at].number
  }

  claim every at in 0..@setup.stations.size {
    is_work(
      @setup,
      at,
      before.arriving_at(at, fabric),
      @boards[at].shirt,
      before.buildups[at].underside,
      @buildups[at].underside,
    )
  }

  // A stroke is hot just if the shirt's own board was at or above the mark as the turn began.
  claim before Screen.stroke(station: at, is_hot: is_hot) {
    board = before.boards[if at == 0 { before.boards.size - 1 } else { at - 1 }]
    is_hot == (board.celsius >= F64(before.setup.board_heat.too_hot))
  }

  claim if before.arriving_at(@setup.stations.size, fabric) is some(piece) {
    result is some(shirt)
      and shirt.shows(piece)
      and shirt.is_judged_fairly(piece, @setup)
      and shirt.has_evidence(piece.fabric, @setup)
      and shirt.pixels.size == @setup.width * @setup.height
  } else {
    result is none
  }

  // A screen is blamed just by the shirts that it printed since it was cleaned, and stays so.
  claim every at, earlier in before.buildups {
    is_blamed_now =
      result is some(shirt) and shirt.verdict.blames == at and shirt.number >= earlier.first_shirt
    @buildups[at].first_shirt == earlier.first_shirt
      and @buildups[at].is_blamed == (earlier.is_blamed or is_blamed_now)
  }

  claim if result is some(shirt) { shirt.number == before.finished }
  claim identical(@setup, before.setup)
  claim @loaded == before.loaded + if fabric is none { 0 } else { 1 }
  claim @finished == before.finished + if result is none { 0 } else { 1 }
  claim @good
    == before.good + if result is some(shirt) and not shirt.verdict.is_reject { 1 } else { 0 }
  claim every first: Int {
    is_counted = result is some(shirt) and shirt.verdict.is_reject and shirt.number >= first
    @rejects_from(first) == before.rejects_from(first) + if is_counted { 1 } else { 0 }
  }

  claim @elapsed_ms == before.elapsed_ms + @setup.turn_ms()

  @elapsed_ms = later_by(@elapsed_ms, @setup.turn_ms())
  loading_place = @setup.stations.size
  if fabric is some(color) {
    @boards[loading_place].shirt = Workpiece { number: @loaded, fabric: color }
    @loaded += 1
  }

  // The queue is followed through the turn in steps, since the whole is too much for one search.
  prove is_queue(@boards[..loading_place], @finished, before.loaded)
  rotate(edit @boards)
  prove every at in 1..@boards.size { identical(@boards[at], before.boards[at - 1]) }
  spec moved = @boards
  prove every number in @finished..@loaded { holds(moved, number) }
  prove is_queue(moved, @finished, @loaded)
  for at in 0..@setup.stations.size { @boards[at].work(@setup, at, edit @buildups[at].underside) }
  for at in 0..@boards.size { @boards[at].spend_turn(@setup, at) }
  prove every at in 0..@boards.size { @boards[at].shirt?.number == moved[at].shirt?.number }
  prove is_queue(@boards, @finished, @loaded)
  prove if @boards[loading_place].shirt is some(last) { last.number == @finished }

  piece = try @boards[loading_place].shirt.take()
  shirt = piece.finish(@setup)
  @finished += 1
  if shirt.verdict.is_reject {
    @rejects = proof_only(@rejects + [shirt.number])
  } else {
    @good += 1
  }

  if shirt.verdict.blames is some(at) and shirt.number >= @buildups[at].first_shirt {
    @buildups[at].is_blamed = true
  }

  shirt
}

fn rotate(edit boards: [Board]) {
  claim every at in 0..boards.size {
    identical(boards[at], (old boards)[if at == 0 { boards.size - 1 } else { at - 1 }])
  }

  for at in reverse 1..boards.size {
    // The last board is on its way to the front, and the ones that it has passed are in place.
    invariant every i in 0..boards.size {
      from = if i < at - 1 { i } else if i == at - 1 { boards.size - 1 } else { i - 1 }
      identical(boards[i], (old boards)[from])
    }

    boards.swap(at - 1, at)
  }
}

// The rest of this file is the terms that the claims use.

// The shirt that the next turn brings to this place.
pub spec fn Press.arriving_at(self, at: Int, fabric: Color?) -> Workpiece? {
  if 0 < at <= @boards.size { return @boards[at - 1].shirt }
  Workpiece { number: @loaded, fabric: try fabric }
}

// How many rejects have come off, among the shirts from this number on.
pub spec fn Press.rejects_from(self, first: Int) -> Int {
  @rejects.count(number => number >= first)
}
