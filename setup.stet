// What the caller says about a press before it turns.

pub type Milliseconds = u32

pub type Station = idle

pub data Setup {
  // In the order that a shirt visits them. The press also has a loading place between the last and
  // the first, so it has one more board than this.
  stations: List<Station>,
  // The time that it takes to move the boards on by one station.
  move_ms: Milliseconds,
  // The time that it takes to pull a shirt off and put the next one on.
  load_ms: Milliseconds,
}

pub type BadSetup = no_stations | takes_no_time

BadSetup is Shown {
  fn text(self) -> Text {
    match self {
      :no_stations => "the press has no stations"
      :takes_no_time => "moving the boards has to take some time"
    }
  }
}

pub fn Setup.check(self) fails BadSetup {
  if @stations.is_empty() { fail :no_stations }
  if @move_ms == 0 { fail :takes_no_time }
}

// All the stations work at once, so the slowest one sets the pace.
pub fn Setup.turn_ms(self) -> Int { Int(@move_ms) + @load_ms }
