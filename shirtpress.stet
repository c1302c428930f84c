// Turns a rotating shirt press through its ink and drying stations. `run` prints a whole order, and
// press/ has the calls for turning the press by hand.

// A failed guard would end the studio's process. This covers every module of the library.
must only panic explicitly

import ./heat { temperature_is_impossible }
import ./ink { Color, Layer }
import ./press { Press, clock_is_full }
import ./shirt { Shirt }

pub data Order {
  // How many good shirts it wants.
  shirts: Size,
  fabric: Color,
  // Whether the press makes the stops that its shirts need, or carries on regardless.
  stops_to_clean: Bool,
  stops_to_cool: Bool,
  // How many more blanks it may use, each to replace one of its own rejects.
  spares: Size = 0,
}

// `cleaning` holds the screen's station.
pub type Need = cleaning(Size) | cooling

pub data Notice {
  need: Need,
  // The press's output at the end of the turn in which the need came up.
  after_shirts: Int,
  at_ms: Int,
  // How long the press stood still for it, or none if it carried on.
  stop_ms: Int?,
}

// Loads a shirt on every turn while any is still to be loaded, and ends when none is and the press
// is empty. When a shirt that it loaded comes off as a reject, and a spare remains, one more is to
// be loaded from that moment. Each shirt is lent to `deliver` as it comes off, including rejects,
// and any that were already on the press. Those don't count toward the order, and aren't replaced.
//
// Returns when cleaning or cooling was needed, in order. It only stops to clean a screen that a
// shirt has yet to reach, and only stops to cool while a shirt has yet to reach a screen or a
// heater. So it may leave a screen dirty or the boards too hot, which the next order sees to first.
// A need that the press doesn't stop for is only listed the first time.
export fn run(edit press: Press, order: Order, deliver: fn(Shirt)) -> List<Notice> {
  spec before = old press

  claim never panics except [clock_is_full, temperature_is_impossible]
  claim identical(press.setup, before.setup)

  // **The order is filled.** It makes no more good shirts than it asked for, and makes fewer only
  // when it has used all its spares.
  claim good_from(before.loaded, press) <= order.shirts
  claim press.loaded - before.loaded <= order.shirts + order.spares
  claim if good_from(before.loaded, press) < order.shirts {
    press.loaded - before.loaded == order.shirts + order.spares
  }

  // With no standard, no spare is used.
  claim if before.setup.standard is none { press.loaded == before.loaded + order.shirts }

  // It loads just the order's shirts and their replacements, on every turn while one is to be
  // loaded, and turns until the last one is off.
  claim press.loaded == end_of(order, before, press) and press.finished == press.loaded
  claim before Press.advance(now, fabric) {
    end = end_of(order, before, now)
    now.finished < end and fabric == if now.loaded < end { order.fabric } else { none }
  }

  // The caller gets every shirt just as it came off, once and in order.
  claim hand_over.calls.size == press.finished - before.finished
  claim before hand_over(shirt, _) {
    shirt.number == before.finished + hand_over.calls.size
      and last Press.advance returned some(off)
      and identical(off, shirt)
  }

  // **Stops are for the shirts.** It never turns while a screen that it should have cleaned is
  // dirty.
  claim before Press.advance(now, _) {
    every station: Size {
      not (now.is_dirty(station)
        and is_due(now, :cleaning(station), order, end_of(order, before, now)))
    }
  }

  // Nor does it turn a hot press that it should have cooled.
  claim before Press.advance(now, _) {
    not (now.is_hot() and is_due(now, :cooling, order, end_of(order, before, now)))
  }

  // If a turn leaves such a press hot, then every board is down to `resume_at` before the next.
  claim before Press.advance(now, _) {
    if was_left_hot(before) and is_due(now, :cooling, order, end_of(order, before, now)) {
      now.is_cool()
    }
  }

  // So if the order stops to cool, no shirt is printed or heated in a turn that begins too hot.
  claim before Press.advance(now, fabric) {
    if order.stops_to_cool and now.is_hot() {
      every at, station in now.setup.stations {
        if now.arriving_at(at, fabric) is not none { station is :idle | :fan(_) }
      }
    }
  }

  // **Cooling keeps ink firm.** So none of its strokes adds any hot tack.
  claim before Layer.grip(_, is_hot) { not (order.stops_to_cool and is_hot) }

  // It makes no stop that the order didn't ask for, or that no shirt is left to wait for.
  claim before Press.clean(now, station) {
    station >= 0
      and now.is_dirty(station)
      and is_due(now, :cleaning(station), order, end_of(order, before, now))
  }

  claim before Press.cool(now) {
    was_left_hot(before) and is_due(now, :cooling, order, end_of(order, before, now))
  }

  // **I'm told in time,** of what the press needs at the start and after each turn, and of nothing
  // else.
  claim tells_all(result, before, order)
  claim tells_only(result, before, order)

  // **The rate is honest.** The clock counts every turn, and every stop that's listed.
  claim press.elapsed_ms
    == before.elapsed_ms + Press.advance.calls.size * before.setup.turn_ms() + stopped_ms(result)

  var notices = List<Notice>(), passed_over = List<Need>(), to_load = order.shirts
  var spares = order.spares
  first_shirt = press.loaded
  spec var bare_stations = 0
  loop {
    // Once the order is loaded, each turn leaves one more station bare, until a spare is used.
    decreases (spares, to_load, press.setup.stations.size - bare_stations)
    invariant 0 <= bare_stations <= press.setup.stations.size
      and not press.has_shirt_before_spec(bare_stations)

    // `to_load` and `spares` are what's left of the order, given its rejects so far.
    invariant press.loaded + to_load == end_of(order, before, press)
      and identical(press.setup, before.setup)
    invariant spares == max(0, order.spares - press.rejects_from(first_shirt))

    // Each shirt that has come off has been handed over.
    invariant hand_over.calls.size == press.finished - before.finished

    // Nothing has cooled the press since its latest turn.
    invariant was_left_hot(before) == press.is_hot()

    // Every notice so far is true.
    invariant tells_only(notices, before, order)

    // Before the first turn, the press is as it came. After that, its needs at the start have been
    // told, and it's as a turn left it.
    invariant if Press.advance called {
      tells_needs(notices, before, order, end_of(order, before, before))
        and any Press.advance(turned, _) returned _ { identical(turned, press) }
    } else {
      identical(press, before)
    }

    // The needs after each turn have been told, apart from the latest turn's, which come next.
    invariant every Press.advance(turned, _) returned _ {
      identical(turned, press) or tells_needs(notices, turned, order, end_of(order, before, turned))
    }

    // The clock has moved on by just the turns and the listed stops.
    invariant press.elapsed_ms
      == before.elapsed_ms + Press.advance.calls.size * before.setup.turn_ms() + stopped_ms(notices)

    see_to_needs(edit press, order, to_load, edit notices, edit passed_over)
    if to_load == 0 and press.is_empty() { return notices }

    fabric: Color? = if to_load > 0 { order.fabric } else { none }
    spec bare_stations = if to_load > 0 { 0 } else { bare_stations + 1 }
    if to_load > 0 { to_load -= 1 }
    shirt = press.advance(fabric) else continue
    if shirt.verdict.is_reject and shirt.number >= first_shirt and spares > 0 {
      spares -= 1
      to_load += 1
    }

    hand_over(shirt, deliver)
  }
}

// A claim can't name the calls of a callback, so they all go through here.
fn hand_over(shirt: Shirt, deliver: fn(Shirt)) { deliver(shirt) }

// Lists what the press needs at the end of a turn, and makes the stops that are due.
fn see_to_needs(
  edit press: Press,
  order: Order,
  to_load: Size,
  edit notices: List<Notice>,
  edit passed_over: List<Need>,
) {
  spec before = old press
  spec end = before.loaded + to_load

  proved require are_passed_over(passed_over, notices, press)
  claim press.has_shirts_of(before)
  claim before Press.clean(now, _) { now.has_shirts_of(before) }
  claim before Press.cool(now) { now.has_shirts_of(before) }
  claim every station: Size {
    not (press.is_dirty(station) and is_due(press, :cleaning(station), order, end))
  }

  claim before Press.clean(now, station) {
    station >= 0 and now.is_dirty(station) and is_due(now, :cleaning(station), order, end)
  }

  claim if press.is_hot() { before.is_hot() and not is_due(before, :cooling, order, end) }
  claim if before.is_hot() and is_due(before, :cooling, order, end) { press.is_cool() }
  claim before Press.cool(now) { before.is_hot() and is_due(now, :cooling, order, end) }

  claim are_passed_over(passed_over, notices, press)
  claim extends(notices, old notices, before, order, end)
    and tells_needs(notices, before, order, end)
  claim press.elapsed_ms - before.elapsed_ms == stopped_ms(notices) - stopped_ms(old notices)

  output = press.output()
  needs = needs_of(press)
  for at, need in needs {
    invariant press.has_shirts_of(before) and press.elapsed_ms >= before.elapsed_ms
    invariant are_passed_over(passed_over, notices, before)
    invariant extends(notices, old notices, before, order, end)
    invariant every i in 0..at { tells(notices, needs[i], before, order, end) }

    // The clock has moved on by just the stops that were listed.
    invariant press.elapsed_ms - before.elapsed_ms == stopped_ms(notices) - stopped_ms(old notices)
    invariant if at > 0 and needs[at - 1] is :cooling and is_due(before, :cooling, order, end) {
      press.is_cool()
    }

    invariant every station: Size {
      press.is_dirty(station)
        == (before.is_dirty(station)
          and not (is_due(before, :cleaning(station), order, end)
            and any i in 0..at { needs[i] == :cleaning(station) }))
    }

    var stop_ms: Int? = none
    if order.stops_for(need) and is_worth_a_stop(press, need, to_load) {
      stop_ms = attend_to(edit press, need)
    } else {
      if passed_over.has(need) { continue }
      passed_over.push(need)
    }

    notices.push(Notice { need, after_shirts: output.shirts, at_ms: output.elapsed_ms, stop_ms })
  }
}

// Cooling comes last, since the boards also cool while screens are cleaned.
fn needs_of(press: Press) -> List<Need> {
  claim every need: Need { result.has(need) == has_need(press, need) }
  claim every i in 0..result.size {
    every j in 0..i { result[j] != result[i] and result[j] != :cooling }
  }

  var needs = press.dirty_screens().map(station => Need.cleaning(station))
  if press.needs_cooling() { needs.push(:cooling) }
  needs
}

fn Order.stops_for(self, need: Need) -> Bool {
  match need {
    :cleaning(_) => @stops_to_clean
    :cooling => @stops_to_cool
  }
}

// Cleaning is worth it while a shirt has yet to reach the screen, and cooling while one has yet to
// reach any screen or heater.
fn is_worth_a_stop(press: Press, need: Need, to_load: Size) -> Bool {
  station = match need {
    :cleaning(at) => at
    :cooling => press.setup.last_screen_or_heater() else return false
  }

  to_load > 0 or press.has_shirt_before(station)
}

// Returns how long it took.
fn attend_to(edit press: Press, need: Need) -> Int {
  proved require if need is :cleaning(station) { press.is_dirty(station) }
  claim press.has_shirts_of(old press)
    and press.elapsed_ms == old press.elapsed_ms + result
    and result >= 0
  claim every station: Size {
    press.is_dirty(station) == ((old press).is_dirty(station) and need != :cleaning(station))
  }

  claim if need is :cooling { press.is_cool() }
  claim if press.is_hot() { (old press).is_hot() and need is not :cooling }

  started_ms = press.output().elapsed_ms
  match need {
    :cleaning(station) => {
      if not press.clean(station) { never }
    }
    :cooling => { _ = press.cool() }
  }

  press.output().elapsed_ms - started_ms
}

// The rest of this file is the terms that the claims above use. In them, `end` is the count of
// shirts that the press will have finished when the order is done, if it has no more rejects.

// Each of the order's own rejects adds a shirt as it comes off, until the spares run out.
spec fn end_of(order: Order, at_start: Press, now: Press) -> Int {
  at_start.loaded + order.shirts + min(order.spares, now.rejects_from(at_start.loaded))
}

// How many good shirts have come off, from this number on, once all the earlier ones are off.
spec fn good_from(first: Int, press: Press) -> Int {
  press.finished - first - press.rejects_from(first)
}

spec fn has_need(press: Press, need: Need) -> Bool {
  match need {
    :cleaning(station) => press.is_dirty(station)
    :cooling => press.is_hot()
  }
}

// The order asks for such stops, and some shirt has yet to reach this screen, or for cooling, any
// screen or heater.
spec fn is_due(press: Press, need: Need, order: Order, end: Int) -> Bool {
  match need {
    :cleaning(station) =>
      order.stops_to_clean and (press.loaded < end or press.has_shirt_before_spec(station))
    :cooling => order.stops_to_cool and any at, station in press.setup.stations {
      station is :screen(_) | :heater(_) and (press.loaded < end or press.has_shirt_before_spec(at))
    }
  }
}

// The latest turn left a board hot. If there hasn't been one, the press came that way.
spec fn was_left_hot(at_start: Press) -> Bool {
  if Press.advance called {
    last Press.advance(turned, _) returned _ and turned.is_hot()
  } else {
    at_start.is_hot()
  }
}

// The press had this need at this time, and the notice has a stop just if one was due.
spec fn is_about(notice: Notice, press: Press, order: Order, end: Int) -> Bool {
  has_need(press, notice.need)
    and notice.after_shirts == press.finished
    and notice.at_ms == press.elapsed_ms
    and (notice.stop_ms is not none) == is_due(press, notice.need, order, end)
}

// A stop has a notice of its own. A need that's passed over may have been listed earlier.
spec fn tells(notices: [Notice], need: Need, press: Press, order: Order, end: Int) -> Bool {
  if is_due(press, need, order, end) {
    any notice in notices { notice.need == need and is_about(notice, press, order, end) }
  } else {
    is_passed_over(notices, need, press.elapsed_ms)
  }
}

spec fn is_passed_over(notices: [Notice], need: Need, by_ms: Int) -> Bool {
  any notice in notices {
    notice.need == need and notice.stop_ms is none and notice.at_ms <= by_ms
  }
}

spec fn are_passed_over(needs: [Need], notices: [Notice], press: Press) -> Bool {
  every need in needs { is_passed_over(notices, need, press.elapsed_ms) }
}

spec fn tells_needs(notices: [Notice], press: Press, order: Order, end: Int) -> Bool {
  every need: Need {
    if has_need(press, need) { tells(notices, need, press, order, end) }
  }
}

spec fn tells_all(notices: [Notice], at_start: Press, order: Order) -> Bool {
  tells_needs(notices, at_start, order, end_of(order, at_start, at_start))
    and every Press.advance(turned, _) returned _ {
      tells_needs(notices, turned, order, end_of(order, at_start, turned))
    }
}

spec fn tells_only(notices: [Notice], at_start: Press, order: Order) -> Bool {
  every notice in notices {
    is_about(notice, at_start, order, end_of(order, at_start, at_start))
      or any Press.advance(turned, _) returned _ {
        is_about(notice, turned, order, end_of(order, at_start, turned))
      }
  }
}

// The earlier notices are kept, and the new ones are about this press.
spec fn extends(
  notices: [Notice],
  earlier: [Notice],
  press: Press,
  order: Order,
  end: Int,
) -> Bool {
  notices.size >= earlier.size
    and notices[..earlier.size] == earlier
    and every at in earlier.size..notices.size { is_about(notices[at], press, order, end) }
}

spec fn stopped_ms(notices: [Notice]) -> Int { notices.sum(notice => notice.stop_ms else 0) }
