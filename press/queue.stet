// Where the boards and their shirts are.

part of press

// Returns whether every board is bare.
export fn Press.is_empty(self) -> Bool {
  claim result == (@finished == @loaded)

  @boards.all(board => board.shirt is none)
}

pub fn Press.has_shirt_before(self, station: Size) -> Bool {
  claim result == @has_shirt_before_spec(station)

  @boards.first_items(station).any(board => board.shirt is not none)
}

// Returns the number of the next shirt that will reach this station.
fn Press.next_shirt_for(self, station: Size) -> Int {
  claim @is_next_shirt_for(station, result)

  for board in reverse @boards.first_items(station) {
    if board.shirt is some(shirt) { return shirt.number }
  }

  @loaded
}

pub data BoardView {
  number: Size,
  // The number of the shirt that's on it.
  shirt: Int?,
  celsius: F64,
}

// Returns the board at each station, and then the one at the loading place.
export fn Press.view_boards(self) -> List<BoardView> {
  claim result.size == @boards.size and every at, board in @boards {
    result[at].number == board.number
      and result[at].shirt == board.shirt?.number
      and identical(result[at].celsius, board.celsius)
  }

  @boards.map(board => BoardView {
    number: board.number,
    shirt: board.shirt?.number,
    celsius: board.celsius,
  })
}

// The rest of this file is the terms that the claims use.

// The boards hold each shirt from `first` up to `end`, once, and the oldest is farthest along.
spec fn is_queue(boards: [Board], first: Int, end: Int) -> Bool {
  are_in_order = every at, board in boards {
    if board.shirt is some(shirt) {
      first <= shirt.number < end and every behind in 0..at {
        if boards[behind].shirt is some(later) { later.number > shirt.number }
      }
    }
  }

  first <= end and are_in_order and every number in first..end { holds(boards, number) }
}

spec fn holds(boards: [Board], number: Int) -> Bool {
  any board in boards { board.shirt?.number == number }
}

// If each shirt moves on by one board, and any new one goes on the first, it's still a queue. So a
// shirt that has come round to the loading place is the oldest.
proof fn turn_keeps_queue(before: [Board], after: [Board], first: Int, end: Int, new_end: Int) {
  require before.size > 0, after.size == before.size
  require is_queue(before, first, end), before[before.size - 1].shirt is none
  require if new_end == end + 1 {
    after[0].shirt?.number == end
  } else {
    new_end == end and after[0].shirt is none
  }

  require every at in 1..after.size { after[at].shirt?.number == before[at - 1].shirt?.number }
  claim is_queue(after, first, new_end)
  claim if after[after.size - 1].shirt is some(oldest) { oldest.number == first }
}

// A shirt on the press has yet to reach this station.
pub spec fn Press.has_shirt_before_spec(self, station: Int) -> Bool {
  any at, board in @boards { at < station and board.shirt is not none }
}

// The shirts from this number on, loaded or not, are just those that have yet to reach the station.
spec fn Press.is_next_shirt_for(self, station: Int, number: Int) -> Bool {
  @finished <= number <= @loaded and every at, board in @boards {
    if board.shirt is some(shirt) { (shirt.number >= number) == (at < station) }
  }
}

// It has the same setup and counts, and every board is where it was, with its shirt as it was.
pub spec fn Press.has_shirts_of(self, before: Press) -> Bool {
  identical(@setup, before.setup)
    and @loaded == before.loaded
    and @finished == before.finished
    and @tally.good == before.tally.good
    and @tally.rejects == before.tally.rejects
    and @boards.size == before.boards.size
    and every at in 0..@boards.size {
      @boards[at].number == before.boards[at].number
        and @boards[at].shirt == before.boards[at].shirt
    }
}
