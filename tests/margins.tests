// Blank space round the art. Only the rows below it can change a forecast.

import random
import ../press { Press }
import ./helpers/generated { any_order, busy_setup }
import ./helpers/jobs { print }
import ./helpers/pictures { with_margins }

test "blank rows above the art, or columns beside it, change no notice and no rate" (seed: u64) {
  var rng = random.new(seed)
  setup = busy_setup(edit rng)
  var cropped = Press(setup)
  var padded =
    Press(with_margins(setup, above: rng.below(4), left: rng.below(4), right: rng.below(4)))
  for _ in 0..3 {
    order = any_order(edit rng)
    expect print(edit padded, order).notices == print(edit cropped, order).notices
    expect padded.output() == cropped.output()
  }
}

test "below the art, a drag's worth of blank rows for each shirt is as good as more" (seed: u64) {
  var rng = random.new(seed)
  setup = busy_setup(edit rng)
  orders = [any_order(edit rng), any_order(edit rng)]
  enough = max(setup.drag, 1) * orders.sum(order => order.shirts + order.spares)
  var cropped = Press(with_margins(setup, below: enough))
  var roomy = Press(with_margins(setup, below: enough + 1 + rng.below(20)))
  for order in orders {
    (job, roomy_job) = (print(edit cropped, order), print(edit roomy, order))
    expect roomy_job.shirts.map(shirt => shirt.verdict) == job.shirts.map(shirt => shirt.verdict)
    expect roomy_job.notices == job.notices and roomy_job.output == job.output
  }
}
