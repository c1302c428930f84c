// A press, which its caller turns one station at a time.

import ./board { Board, is_sound_shirt, is_sound_underside, is_work }
import ./heat { drift, longest_cooling_ms, temperature_is_impossible }
import ./ink { Color }
import ./screen { Screen }
import ./setup { BadSetup, Setup }
import ./shirt { Shirt, Workpiece }
import ./underside { Underside }

// What a screen has done since it was last cleaned.
data Spell {
  // The number of the first shirt that it printed, or will print.
  first_shirt: Int = 0,
  // Whether that shirt or a later one has blamed it.
  is_blamed: Bool = false,
}

pub type Press {
  pub readonly setup: Setup,
  first_setup: ProofOnly<Setup>,
  design_size: Size,
  // boards[i] is at station i, and the last board is at the loading place.
  boards: List<Board>,
  // One for each station. It stays clean if there's no screen there.
  undersides: List<Underside>,
  spells: List<Spell>,
  pub readonly loaded: Int = 0,
  pub readonly finished: Int = 0,
  pub readonly good: Int = 0,
  // The number of each reject that has come off.
  rejects: ProofOnly<List<Int>> = proof_only([]),
  pub readonly elapsed_ms: Int = 0,
}
  where boards.size == setup.stations.size + 1
    and undersides.size == setup.stations.size
    and spells.size == setup.stations.size
  claim @setup.is_valid()
  // The setup never changes.
  claim identical(@setup, @first_setup)
  claim @design_size == @setup.pixels_in_design()
  // A turn takes time, so the counts can't overflow before the clock does.
  claim 0 <= @loaded <= @elapsed_ms and 0 <= @good <= @finished <= @elapsed_ms
  claim every number in @rejects { number < @finished }
  // With no standard, no shirt is a reject and no screen is blamed.
  claim if @setup.standard is none {
    @good == @finished and @rejects.size == 0 and every spell in @spells { not spell.is_blamed }
  }
  // A new shirt is never put on top of another.
  claim @boards[@setup.stations.size].shirt is none
  // No shirt is lost or overtaken.
  claim is_queue(@boards, @finished, @loaded)
  // All the ink on the shirts and the screens is filed under the screen that printed it.
  claim every at in 0..@boards.size { is_sound_shirt(@boards[at].shirt, @setup, at + 1) }
  claim every at in 0..@undersides.size { is_sound_underside(@undersides[at], @setup, at) }

// The boards hold each shirt from `first` up to `end`, once, and the oldest is farthest along.
spec fn is_queue(boards: [Board], first: Int, end: Int) -> Bool {
  are_in_order = every at, board in boards {
    if board.shirt is some(shirt) {
      first <= shirt.number < end and every behind in 0..at {
        if boards[behind].shirt is some(later) { later.number > shirt.number }
      }
    }
  }

  first <= end and are_in_order and every number in first..end { holds(boards, number) }
}

spec fn holds(boards: [Board], number: Int) -> Bool {
  any board in boards { board.shirt?.number == number }
}

// Makes an empty press, with a copy of the setup. Board i begins at station i.
//
// **Whatever a call returns keeps to that call's heap.** Every call that you pass it to has to use
// the same heap, even one that only reads it or frees it. So if you make a press inside
// `shirtpress_TRY` with a heap, put every call on it, and on each shirt, list or text that comes of
// it, inside `shirtpress_TRY` with that heap. If you make it with no heap, give them all none.
// Breaking this rule corrupts memory, and nothing checks it.
//
// **What's lost stays lost.** Freeing a heap frees all that was made with it, and so does any call
// that stops with that heap, as one does for a number out of range. With no heap, a call that stops
// loses the press that it was changing. Never use or drop what's lost. Use a heap on one thread at
// a time, and don't move it.
export fn Press.new(setup: Setup) -> Press fails BadSetup {
  claim succeeds == setup.is_valid()
  claim if succeeds { identical(result.setup, setup) }
  claim if succeeds {
    result.is_empty() and every underside in result.undersides {
      every source: Int { underside.carried(source) == 0 }
    }
  }

  claim if succeeds {
    result.elapsed_ms == 0 and every at, board in result.boards {
      board.number == at and board.celsius == F64(setup.board_heat.room)
    }
  }

  claim if succeeds {
    every spell in result.spells { spell.first_shirt == 0 and not spell.is_blamed }
  }

  setup.check()
  Press {
    setup,
    first_setup: proof_only(setup),
    design_size: setup.design_size(),
    boards: List.filled_by(setup.stations.size + 1, number => Board(number, setup)),
    undersides: List.filled(setup.stations.size, Underside()),
    spells: List.filled(setup.stations.size, Spell {}),
  }
}

// The shirt that the next turn brings to this place.
pub spec fn Press.arriving_at(self, at: Int, fabric: Color?) -> Workpiece? {
  if 0 < at <= @boards.size { return @boards[at - 1].shirt }
  Workpiece { number: @loaded, fabric: try fabric }
}

// Loads a shirt of this fabric, or leaves the board bare if there's none. Then moves every board on
// by one station, and lets the stations work. Returns the shirt that came back to the loading
// place, if one did, with its verdict.
export fn Press.advance(edit self, fabric: Color?) -> Shirt? {
  spec before = old self

  claim never panics except [clock_is_full]

  // **One station at a time.** Each board takes the next one's place, and carries its shirt there.
  claim every at in 0..@boards.size {
    @boards[if at + 1 == @boards.size { 0 } else { at + 1 }].number == before.boards[at].number
  }

  claim every at in 0..@setup.stations.size {
    is_work(
      @setup,
      at,
      before.arriving_at(at, fabric),
      @boards[at].shirt,
      before.undersides[at],
      @undersides[at],
    )
  }

  // A stroke is hot just if the shirt's own board was at or above the mark as the turn began.
  claim before Screen.stroke(station: at, is_hot: is_hot) {
    board = before.boards[if at == 0 { before.boards.size - 1 } else { at - 1 }]
    is_hot == (board.celsius >= F64(before.setup.board_heat.too_hot))
  }

  claim if before.arriving_at(@setup.stations.size, fabric) is some(piece) {
    result is some(shirt)
      and shirt.shows(piece)
      and shirt.is_judged_fairly(piece, @setup)
      and shirt.has_evidence(piece.fabric, @setup)
      and shirt.pixels.size == @setup.width * @setup.height
  } else {
    result is none
  }

  // A screen is blamed just by the shirts that it printed since it was cleaned, and stays so.
  claim every at, spell in before.spells {
    is_blamed_now =
      result is some(shirt) and shirt.verdict.blames == at and shirt.number >= spell.first_shirt
    @spells[at] == Spell { ..spell, is_blamed: spell.is_blamed or is_blamed_now }
  }

  claim if result is some(shirt) { shirt.number == before.finished }
  claim identical(@setup, before.setup)
  claim @loaded == before.loaded + if fabric is none { 0 } else { 1 }
  claim @finished == before.finished + if result is none { 0 } else { 1 }
  claim @good
    == before.good + if result is some(shirt) and not shirt.verdict.is_reject { 1 } else { 0 }
  claim every first: Int {
    is_counted = result is some(shirt) and shirt.verdict.is_reject and shirt.number >= first
    @rejects_from(first) == before.rejects_from(first) + if is_counted { 1 } else { 0 }
  }

  claim @elapsed_ms == before.elapsed_ms + @setup.turn_ms()

  @elapsed_ms = later_by(@elapsed_ms, @setup.turn_ms())
  loading_place = @setup.stations.size
  if fabric is some(color) {
    @boards[loading_place].shirt = Workpiece { number: @loaded, fabric: color }
    @loaded += 1
  }

  // The queue is followed through the turn in steps, since the whole is too much for one search.
  prove is_queue(@boards[..loading_place], @finished, before.loaded)
  rotate(edit @boards)
  prove every at in 1..@boards.size { identical(@boards[at], before.boards[at - 1]) }
  spec moved = @boards
  prove every number in @finished..@loaded { holds(moved, number) }
  prove is_queue(moved, @finished, @loaded)
  for at in 0..@setup.stations.size { @boards[at].work(@setup, at, edit @undersides[at]) }
  for at in 0..@boards.size { @boards[at].spend_turn(@setup, at) }
  prove every at in 0..@boards.size { @boards[at].shirt?.number == moved[at].shirt?.number }
  prove is_queue(@boards, @finished, @loaded)
  prove if @boards[loading_place].shirt is some(last) { last.number == @finished }

  piece = try @boards[loading_place].shirt.take()
  shirt = piece.finish(@setup)
  @finished += 1
  if shirt.verdict.is_reject {
    @rejects = proof_only(@rejects + [shirt.number])
  } else {
    @good += 1
  }

  if shirt.verdict.blames is some(at) and shirt.number >= @spells[at].first_shirt {
    @spells[at].is_blamed = true
  }

  shirt
}

fn rotate(edit boards: [Board]) {
  claim every at in 0..boards.size {
    identical(boards[at], (old boards)[if at == 0 { boards.size - 1 } else { at - 1 }])
  }

  for at in reverse 1..boards.size {
    // The last board is on its way to the front, and the ones that it has passed are in place.
    invariant every i in 0..boards.size {
      from = if i < at - 1 { i } else if i == at - 1 { boards.size - 1 } else { i - 1 }
      identical(boards[i], (old boards)[from])
    }

    boards.swap(at - 1, at)
  }
}

// Returns whether every board is bare.
export fn Press.is_empty(self) -> Bool {
  claim result == (@finished == @loaded)

  @boards.all(board => board.shirt is none)
}

pub fn Press.has_shirt_before(self, station: Size) -> Bool {
  claim result == @is_awaiting_shirt(station)

  @boards.first_items(station).any(board => board.shirt is not none)
}

// A shirt on the press has yet to reach this station.
pub spec fn Press.is_awaiting_shirt(self, station: Int) -> Bool {
  any at, board in @boards { at < station and board.shirt is not none }
}

// How many rejects have come off, among the shirts from this number on.
pub spec fn Press.rejects_from(self, first: Int) -> Int {
  @rejects.count(number => number >= first)
}

pub spec fn Press.is_dirty(self, at: Int) -> Bool {
  some(:screen(screen)) = @setup.stations.get(at) else return false
  limit = if @spells[at].is_blamed { 0 } else { screen.clean_at * @setup.pixels_in_design() }
  @undersides[at].all_carried() >= max(1, limit)
}

pub spec fn Press.is_hot(self) -> Bool {
  any board in @boards { board.celsius >= F64(@setup.board_heat.too_hot) }
}

pub spec fn Press.is_cool(self) -> Bool {
  every board in @boards { board.celsius <= F64(@setup.board_heat.resume_at) }
}

// How hot the board at `at` would be, once it had stood in that station's air for this long.
spec fn Press.rested_celsius(self, at: Int, board: Board, ms: Size) -> F64 {
  lag_ms = if @setup.stations.get(at) is some(:fan(fan)) {
    fan.lag_ms
  } else {
    @setup.board_heat.lag_ms
  }

  drift(board.celsius, @setup.board_heat.room, lag_ms, ms)
}

spec fn Press.has_rested(self, before: Press, ms: Size) -> Bool {
  @boards.size == before.boards.size and every at, board in before.boards {
    identical(@boards[at].celsius, before.rested_celsius(at, board, ms))
  }
}

spec fn Press.would_be_cool(self, ms: Size) -> Bool {
  every at, board in @boards {
    @rested_celsius(at, board, ms) <= F64(@setup.board_heat.resume_at)
  }
}

// It has the same setup and counts, and every board is where it was, with its shirt as it was.
pub spec fn Press.has_shirts_of(self, before: Press) -> Bool {
  identical(@setup, before.setup)
    and @loaded == before.loaded
    and @finished == before.finished
    and @good == before.good
    and @rejects == before.rejects
    and @boards.size == before.boards.size
    and every at in 0..@boards.size {
      @boards[at].number == before.boards[at].number
        and @boards[at].shirt == before.boards[at].shirt
    }
}

// Returns the stations whose screens need cleaning, in order. Those are the ones that carry some
// ink, and have either reached `clean_at`, or been blamed by a shirt that they printed since they
// were last cleaned.
export fn Press.dirty_screens(self) -> List<Size> {
  claim every i in 0..result.size {
    every j in 0..i { result[j] < result[i] }
  }

  claim every at in result { at < @setup.stations.size and @is_dirty(at) }
  claim every at in 0..@setup.stations.size {
    if @is_dirty(at) { result.has(at) }
  }

  var dirty = List<Size>()
  for at, station in @setup.stations {
    :screen(screen) = station else continue
    if screen.needs_cleaning(@undersides[at], @design_size, @spells[at].is_blamed) {
      dirty.push(at)
    }
  }

  dirty
}

// Stops the press, and wipes the screen at this station, whether or not it needed it. Returns
// false, and does nothing, if there's no screen there.
export fn Press.clean(edit self, station: Int) -> Bool {
  claim never panics except [clock_is_full]
  claim result == (@setup.stations.get(station) is some(:screen(_)))
  claim identical(@setup, old @setup) and @has_shirts_of(old self)
  claim @elapsed_ms == old @elapsed_ms + if result { @setup.clean_ms } else { 0 }
  claim if result {
    @has_rested(old self, @setup.clean_ms)
      and every source: Int { @undersides[station].carried(source) == 0 }
  } else {
    identical(self, old self)
  }

  claim not @is_dirty(station)
  claim if @is_hot() { (old self).is_hot() }
  claim every at in 0..@undersides.size {
    if at != station {
      identical(@undersides[at], (old @undersides)[at]) and @spells[at] == (old @spells)[at]
    }
  }

  // It's no longer blamed, and only the shirts that have yet to reach it can blame it again.
  claim if result {
    not @spells[station].is_blamed and @is_next_shirt_for(station, @spells[station].first_shirt)
  }

  if @setup.stations.get(station) is not some(:screen(_)) { return false }
  @spells[station] = Spell { first_shirt: @next_shirt_for(station) }
  @undersides[station] = Underside()
  @stand_still(@setup.clean_ms)
  true
}

// Returns the number of the next shirt that will reach this station.
fn Press.next_shirt_for(self, station: Size) -> Int {
  claim @is_next_shirt_for(station, result)

  for board in reverse @boards.first_items(station) {
    if board.shirt is some(shirt) { return shirt.number }
  }

  @loaded
}

// The shirts from this number on, loaded or not, are just those that have yet to reach the station.
spec fn Press.is_next_shirt_for(self, station: Int, number: Int) -> Bool {
  @finished <= number <= @loaded and every at, board in @boards {
    if board.shirt is some(shirt) { (shirt.number >= number) == (at < station) }
  }
}

// Returns whether any board is too hot.
export fn Press.needs_cooling(self) -> Bool {
  claim result == @is_hot()

  @boards.any(board => board.is_too_hot(@setup))
}

// Stops the press until every board is down to `resume_at`, and returns how many milliseconds that
// took.
export fn Press.cool(edit self) -> Size {
  claim never panics except [clock_is_full, temperature_is_impossible]
  claim terminates
  claim identical(@setup, old @setup) and @has_shirts_of(old self)
  claim identical(@undersides, old @undersides) and @spells == old @spells
  claim @elapsed_ms == old @elapsed_ms + result
  claim if result == 0 { identical(self, old self) } else { @has_rested(old self, result) }

  // Printing never resumes on a board that's above the mark.
  claim @is_cool()

  // It stops just if a board is above the mark, and a millisecond less wouldn't do.
  claim (result == 0) == (old self).is_cool()
  claim if result > 1 { not (old self).would_be_cool(result - 1) }

  if @boards.all(board => board.celsius <= F64(@setup.board_heat.resume_at)) { return 0 }
  ms = @cooling_ms()
  @stand_still(ms)
  ms
}

// Searches by halves. Solving for the time with `ln` would round differently from the cooling
// itself, and could stop short.
fn Press.cooling_ms(self) -> Size {
  claim result > 0 and @would_be_cool(result)
  claim if result > 1 { not @would_be_cool(result - 1) }

  if not @cools_within(longest_cooling_ms) { temperature_is_impossible() }
  var too_short: Size = 0, enough: Size = longest_cooling_ms
  while too_short + 1 < enough {
    middle = (too_short + enough) / 2
    if @cools_within(middle) { enough = middle } else { too_short = middle }
  }

  enough
}

fn Press.cools_within(self, ms: Size) -> Bool {
  claim result == @would_be_cool(ms)

  for at, board in @boards {
    is_cool = board.celsius_after_rest(@setup, at, ms) <= F64(@setup.board_heat.resume_at)
    if not is_cool { return false }
  }

  true
}

fn Press.stand_still(edit self, ms: Size) {
  for at in 0..@boards.size { @boards[at].rest(@setup, at, ms) }
  @elapsed_ms = later_by(@elapsed_ms, ms)
}

fn later_by(now_ms: Int, ms: Int) -> Int { now_ms.checked_add(ms) else clock_is_full() }

pub fn clock_is_full() -> never { panic("the press has run for 292 million years") }

pub data BoardView {
  number: Size,
  // The number of the shirt that's on it.
  shirt: Int?,
  celsius: F64,
}

// Returns the board at each station, and then the one at the loading place.
export fn Press.view_boards(self) -> List<BoardView> {
  claim result.size == @boards.size and every at, board in @boards {
    result[at].number == board.number
      and result[at].shirt == board.shirt?.number
      and identical(result[at].celsius, board.celsius)
  }

  @boards.map(board => BoardView {
    number: board.number,
    shirt: board.shirt?.number,
    celsius: board.celsius,
  })
}

pub data Output {
  // This and its rate include rejects.
  shirts: Int,
  elapsed_ms: Int,
  // Over all the time so far, which includes filling the press and every stop.
  shirts_per_hour: F64,
  // What a full press would make if it never stopped.
  peak_shirts_per_hour: F64,
  good_shirts: Int,
  good_shirts_per_hour: F64,
}

const hour_ms = 3_600_000.0

// At this rate, that time gives that many shirts, to one part in a trillion.
spec fn is_rate(per_hour: F64, shirts: Int, ms: Int) -> Bool {
  (per_hour * F64(ms) / 1000.0 / 3600.0 - F64(shirts)).abs() <= F64(shirts) * 1e-12
}

// Returns how many shirts have come off the press, and how fast.
export fn Press.output(self) -> Output {
  claim result.shirts == @finished
    and result.good_shirts == @good
    and result.elapsed_ms == @elapsed_ms

  // **The rate is honest.** It's the shirts over the time, apart from rounding.
  claim if @finished == 0 {
    result.shirts_per_hour == 0.0
  } else {
    is_rate(result.shirts_per_hour, @finished, @elapsed_ms)
  }

  claim if @good == 0 {
    result.good_shirts_per_hour == 0.0
  } else {
    is_rate(result.good_shirts_per_hour, @good, @elapsed_ms)
  }

  claim is_rate(result.peak_shirts_per_hour, 1, @setup.turn_ms())

  Output {
    shirts: @finished,
    elapsed_ms: @elapsed_ms,
    shirts_per_hour: hourly_rate(@finished, @elapsed_ms),
    peak_shirts_per_hour: hour_ms / F64(@setup.turn_ms()),
    good_shirts: @good,
    good_shirts_per_hour: hourly_rate(@good, @elapsed_ms),
  }
}

fn hourly_rate(shirts: Int, ms: Int) -> F64 {
  if shirts == 0 { 0.0 } else { F64(shirts) * hour_ms / F64(ms) }
}
