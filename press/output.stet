// The count of good shirts, the clock, and the rates that come of them.

part of press

// How the shirts that have come off were judged.
data Tally {
  good: Int = 0,
  // The number of each reject.
  rejects: ProofOnly<List<Int>> = proof_only([]),
}

inline fn Tally.add(edit self, shirt: Shirt) {
  if shirt.verdict.is_reject {
    @rejects = proof_only(@rejects + [shirt.number])
  } else {
    @good += 1
  }
}

pub data Output {
  // This and its rate include rejects.
  shirts: Int,
  elapsed_ms: Int,
  // Over all the time so far, which includes filling the press and every stop.
  shirts_per_hour: F64,
  // What a full press would make if it never stopped.
  peak_shirts_per_hour: F64,
  good_shirts: Int,
  good_shirts_per_hour: F64,
}

const hour_ms = 3_600_000.0

// Returns how many shirts have come off the press, and how fast.
export fn Press.output(self) -> Output {
  claim result.shirts == @finished
    and result.good_shirts == @tally.good
    and result.elapsed_ms == @elapsed_ms

  // **The rate is honest.** It's the shirts over the time, apart from rounding.
  claim if @finished == 0 {
    result.shirts_per_hour == 0.0
  } else {
    is_rate(result.shirts_per_hour, @finished, @elapsed_ms)
  }

  claim if @tally.good == 0 {
    result.good_shirts_per_hour == 0.0
  } else {
    is_rate(result.good_shirts_per_hour, @tally.good, @elapsed_ms)
  }

  claim is_rate(result.peak_shirts_per_hour, 1, @setup.turn_ms())

  Output {
    shirts: @finished,
    elapsed_ms: @elapsed_ms,
    shirts_per_hour: hourly_rate(@finished, @elapsed_ms),
    peak_shirts_per_hour: hour_ms / F64(@setup.turn_ms()),
    good_shirts: @tally.good,
    good_shirts_per_hour: hourly_rate(@tally.good, @elapsed_ms),
  }
}

fn hourly_rate(shirts: Int, ms: Int) -> F64 {
  if shirts == 0 { 0.0 } else { F64(shirts) * hour_ms / F64(ms) }
}

fn later_by(now_ms: Int, ms: Int) -> Int { now_ms.checked_add(ms) else clock_is_full() }

pub fn clock_is_full() -> never { panic("the press has run for 292 million years") }

// The rest of this file is the terms that the claims use.

// At this rate, that time gives that many shirts, to one part in a trillion.
spec fn is_rate(per_hour: F64, shirts: Int, ms: Int) -> Bool {
  (per_hour * F64(ms) / 1000.0 / 3600.0 - F64(shirts)).abs() <= F64(shirts) * 1e-12
}

// How many rejects have come off, among the shirts from this number on.
pub spec fn Press.rejects_from(self, first: Int) -> Int {
  @tally.rejects.count(number => number >= first)
}
