// The same art in smaller pixels. sunset.tests has examples.

import random
import ../inspection { Verdict }
import ../press { Press }
import ./helpers/generated { any_order, busy_setup }
import ./helpers/jobs { print }
import ./helpers/pictures { finer }

test "making each pixel n by n changes no reject, blame, notice or rate" (seed: u64) {
  var rng = random.new(seed)
  (setup, n) = (busy_setup(edit rng), u32(2 + rng.below(4)))
  var coarse = Press(setup), fine = Press(finer(setup, n))
  for _ in 0..3 {
    order = any_order(edit rng)
    (job, fine_job) = (print(edit coarse, order), print(edit fine, order))
    expect fine_job.shirts.map(shirt => shirt.verdict)
      == job.shirts.map(shirt => Verdict { ..shirt.verdict, flaws: shirt.verdict.flaws * n * n })
    expect fine_job.notices == job.notices and fine_job.output == job.output
  }
}
