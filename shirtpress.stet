// Turns a rotating shirt press through its ink and drying stations. `run` prints a whole order, and
// press.stet has the calls for turning the press by hand.

// A failed guard would end the studio's process. This covers every module of the library.
must only panic explicitly

import ./ink { Color }
import ./press { Press }
import ./shirt { Shirt }

pub data Order {
  shirts: Size,
  fabric: Color,
  // Whether the press stops when it needs to, or carries on regardless.
  stops_to_clean: Bool,
  stops_to_cool: Bool,
}

// `cleaning` holds the screen's station.
pub type Need = cleaning(Size) | cooling

pub data Notice {
  need: Need,
  // The press's output at the end of the turn in which the need came up.
  after_shirts: Int,
  at_ms: Int,
  // How long the press stood still for it, or none if it carried on.
  stop_ms: Int?,
}

// Loads a shirt on every turn until the order is all loaded, and then turns the press until it's
// empty. Each shirt is lent to `deliver` as it comes off, including any that were already on the
// press. Returns when cleaning or cooling was needed, in order. A need that the press doesn't stop
// for is only listed the first time.
export fn run(edit press: Press, order: Order, deliver: fn(Shirt)) -> List<Notice> {
  var notices = List<Notice>(), passed_over = List<Need>(), to_load = order.shirts
  loop {
    output = press.output()
    for need in needs_of(press) {
      var stop_ms: Int? = none
      if order.stops_for(need) and is_worth_a_stop(press, need, to_load) {
        stop_ms = attend_to(edit press, need)
      } else {
        if passed_over.has(need) { continue }
        passed_over.push(need)
      }

      notices.push(Notice { need, after_shirts: output.shirts, at_ms: output.elapsed_ms, stop_ms })
    }

    if to_load == 0 and press.is_empty() { return notices }

    fabric: Color? = if to_load > 0 { order.fabric } else { none }
    if to_load > 0 { to_load -= 1 }
    if press.advance(fabric) is some(shirt) { deliver(shirt) }
  }
}

// Cooling comes last, since the boards also cool while screens are cleaned.
fn needs_of(press: Press) -> List<Need> {
  var needs = press.dirty_screens().map(station => Need.cleaning(station))
  if press.needs_cooling() { needs.push(:cooling) }
  needs
}

fn Order.stops_for(self, need: Need) -> Bool {
  match need {
    :cleaning(_) => @stops_to_clean
    :cooling => @stops_to_cool
  }
}

// A stop that no shirt would gain from would only lower the rate.
fn is_worth_a_stop(press: Press, need: Need, to_load: Size) -> Bool {
  to_load > 0 or match need {
    :cleaning(station) => press.has_shirt_before(station)
    :cooling => not press.is_empty()
  }
}

// Returns how long it took.
fn attend_to(edit press: Press, need: Need) -> Int {
  started_ms = press.output().elapsed_ms
  match need {
    :cleaning(station) => {
      if not press.clean(station) { panic("only a screen gets dirty") }
    }
    :cooling => { _ = press.cool() }
  }

  press.output().elapsed_ms - started_ms
}
