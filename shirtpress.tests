import ./samples { setup_of, white }

test "a press needs a station, and time to turn" {
  expect Press(setup_of([])) fails :no_stations
  expect Press(Setup { ..setup_of([:idle]), move_ms: 0 }) fails :takes_no_time
}

test "all boards advance together by one station" {
  var press = Press(setup_of([:idle, :idle]))
  expect press.view_boards().map(board => board.number) == [0, 1, 2]
  _ = press.advance(white)
  expect press.view_boards().map(board => board.number) == [2, 0, 1]
  _ = press.advance(none)
  expect press.view_boards().map(board => board.number) == [1, 2, 0]
  expect press.view_boards().map(board => board.shirt) == [none, 0, none]
}

test "each shirt comes off one revolution after it was loaded" (loads: List<Color?>) {
  var press = Press(setup_of([:idle, :idle, :idle])), finished = 0
  for turn, fabric in loads {
    shirt = press.advance(fabric)
    expect shirt?.fabric == if turn < 3 { none } else { loads[turn - 3] }
    if shirt is some(done) {
      expect done.number == finished
      finished += 1
    }
  }
}

test "the rate counts the turns that fill the press" {
  var press = Press(setup_of([:idle, :idle]))
  expect press.output().shirts_per_hour == 0.0
  for _ in 0..4 { _ = press.advance(white) }
  expect press.output()
    == Output { shirts: 2, elapsed_ms: 24_000, shirts_per_hour: 300.0, peak_shirts_per_hour: 600.0 }
}
