// Blank space round the art. Only the rows below it can change a forecast.

import random
import ../press { Press }
import ../setup { Setup, Standard, Station }
import ./helpers/generated { any_order, busy_setup }
import ./helpers/jobs { print }
import ./helpers/pictures { with_margins }
import ./helpers/samples { studio_setup }
import ./helpers/studio { forecast, studio_screen }

test "blank rows above the art, or columns beside it, change no notice and no rate" (seed: u64) {
  var rng = random.new(seed)
  setup = busy_setup(edit rng)
  var cropped = Press(setup)
  var padded =
    Press(with_margins(setup, above: rng.below(4), left: rng.below(4), right: rng.below(4)))
  for _ in 0..3 {
    order = any_order(edit rng)
    expect print(edit padded, order).notices == print(edit cropped, order).notices
    expect padded.output() == cropped.output()
  }
}

test "below the art, a drag's worth of blank rows for each shirt is as good as more" (seed: u64) {
  var rng = random.new(seed)
  setup = busy_setup(edit rng)
  orders = [any_order(edit rng), any_order(edit rng)]
  enough = max(setup.drag, 1) * orders.sum(order => order.shirts + order.spares)
  var cropped = Press(with_margins(setup, below: enough))
  var roomy = Press(with_margins(setup, below: enough + 1 + rng.below(20)))
  for order in orders {
    (job, roomy_job) = (print(edit cropped, order), print(edit roomy, order))
    expect roomy_job.shirts.map(shirt => shirt.verdict) == job.shirts.map(shirt => shirt.verdict)
    expect roomy_job.notices == job.notices and roomy_job.output == job.output
  }
}

// The studio's screen, fully open on the left or right half of a picture that's 32 by 16.
fn block(letter: u8, half: Int) -> Station {
  stencil = List.filled_by(32 * 16, at => if at % 32 / 16 == half { u8(255) } else { u8(0) })
  studio_screen(letter, stencil)
}

// Returns the blanks and the clock for two blocks, with this many blank rows below them.
fn blocks(blank_rows: Size) -> (Int, Int) {
  standard = Standard { tolerance: 40, flaws_allowed: 10 }
  cropped = Setup { ..studio_setup(32, 16, [block('R', 0), block('B', 1)]), standard }
  outcome = forecast(with_margins(cropped, below: blank_rows))
  (outcome.blanks, outcome.elapsed_ms)
}

test "too few blank rows below the art can make the forecast better or worse" {
  expect blocks(0) == (120, 732_000)
  expect blocks(1) == (158, 1_815_000)
  expect blocks(each(3, 4, 200)) == (140, 1_302_000)
}
