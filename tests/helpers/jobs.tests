// Orders, and all that comes of printing one.

import ../../press { Output, Press }
import ../../setup { Setup }
import ../../shirt { Shirt }
import ../../shirtpress { Notice, Order, run }
import ./samples { black, white }

// An order of black shirts that stops to clean and to cool.
pub fn order_of(shirts: Size, spares: Size = 0) -> Order {
  Order { shirts, fabric: black, stops_to_clean: true, stops_to_cool: true, spares }
}

// The same, with no stops.
pub fn nonstop(shirts: Size, spares: Size = 0) -> Order {
  Order { ..order_of(shirts, spares), stops_to_clean: false, stops_to_cool: false }
}

// `output` is the press's, once the order is done.
pub data Job { shirts: List<Shirt>, notices: List<Notice>, output: Output }

pub fn print(edit press: Press, order: Order) -> Job {
  var shirts = List<Shirt>()
  notices = run(edit press, order, shirt => shirts.push(shirt))
  Job { shirts, notices, output: press.output() }
}

// Prints the order on a new press.
pub fn print_on(setup: Setup, order: Order) -> Job {
  var press = Press(setup)
  print(edit press, order)
}

// Sends one white shirt round by itself, by hand.
pub fn print_one(edit press: Press) -> Shirt {
  var shirt = press.advance(white)
  for _ in press.setup.stations { shirt = press.advance(none) }
  shirt else panic("the shirt is still on the press")
}

pub fn Job.flaws(self) -> List<Int> { @shirts.map(shirt => Int(shirt.verdict.flaws)) }

pub fn Job.rejects(self) -> List<Int> {
  @shirts.filter(shirt => shirt.verdict.is_reject).map(shirt => shirt.number)
}

pub fn Job.blames(self) -> List<Size?> { @shirts.map(shirt => shirt.verdict.blames) }

pub fn Job.stops(self) -> List<Notice> { @notices.filter(notice => notice.stop_ms is not none) }

// The good shirts, all the shirts and the clock.
pub fn totals(output: Output) -> (Int, Int, Int) {
  (output.good_shirts, output.shirts, output.elapsed_ms)
}

pub fn cleaning(station: Size, after_shirts: Int, at_ms: Int, stop_ms: Int?) -> Notice {
  Notice { need: :cleaning(station), after_shirts, at_ms, stop_ms }
}

pub fn cooling(after_shirts: Int, at_ms: Int, stop_ms: Int?) -> Notice {
  Notice { need: :cooling, after_shirts, at_ms, stop_ms }
}
