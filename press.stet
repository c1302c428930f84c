// A press, which its caller turns one station at a time. This file has its state, and the parts in
// press/ have its calls.

part press/turning, press/queue, press/cleaning, press/cooling, press/output

import ./board { Board, is_sound_shirt, is_sound_underside, is_work }
import ./heat { drift, longest_cooling_ms, temperature_is_impossible }
import ./ink { Color }
import ./screen { Screen }
import ./setup { BadSetup, Setup }
import ./shirt { Shirt, Workpiece }
import ./underside { Underside }

pub type Press {
  pub readonly setup: Setup,
  first_setup: ProofOnly<Setup>,
  design_size: Size,
  // boards[i] is at station i, and the last board is at the loading place.
  boards: List<Board>,
  // One for each station. It stays clean if there's no screen there.
  buildups: List<Buildup>,
  pub readonly loaded: Int = 0,
  pub readonly finished: Int = 0,
  tally: Tally = Tally {},
  pub readonly elapsed_ms: Int = 0,
} where boards.size == setup.stations.size + 1 and buildups.size == setup.stations.size
  claim @setup.is_valid()
  // The setup never changes.
  claim identical(@setup, @first_setup)
  claim @design_size == @setup.design_size_spec()
  // A turn takes time, so the counts can't overflow before the clock does.
  claim 0 <= @loaded <= @elapsed_ms and 0 <= @tally.good <= @finished <= @elapsed_ms
  claim every number in @tally.rejects { number < @finished }
  // With no standard, no shirt is a reject and no screen is blamed.
  claim if @setup.standard is none {
    @tally.good == @finished
      and @tally.rejects.size == 0
      and every buildup in @buildups { not buildup.is_blamed }
  }
  // A new shirt is never put on top of another.
  claim @boards[@setup.stations.size].shirt is none
  // No shirt is lost or overtaken.
  claim is_queue(@boards, @finished, @loaded)
  // All the ink on the shirts and the screens is filed under the screen that printed it.
  claim every at in 0..@boards.size { is_sound_shirt(@boards[at].shirt, @setup, at + 1) }
  claim every at in 0..@buildups.size { is_sound_underside(@buildups[at].underside, @setup, at) }

// Makes an empty press, with a copy of the setup. Board i begins at station i.
//
// **Whatever a call returns keeps to that call's heap.** Every call that you pass it to has to use
// the same heap, even one that only reads it or frees it. So if you make a press inside
// `shirtpress_TRY` with a heap, put every call on it, and on each shirt, list or text that comes of
// it, inside `shirtpress_TRY` with that heap. If you make it with no heap, give them all none.
// Breaking this rule corrupts memory, and nothing checks it.
//
// **What's lost stays lost.** Freeing a heap frees all that was made with it, and so does any call
// that stops with that heap, as one does for a number out of range. With no heap, a call that stops
// loses the press that it was changing. Never use or drop what's lost. Use a heap on one thread at
// a time, and don't move it.
export fn Press.new(setup: Setup) -> Press fails BadSetup {
  claim succeeds == setup.is_valid()
  claim if succeeds { identical(result.setup, setup) }
  claim if succeeds {
    result.is_empty() and every buildup in result.buildups {
      every source: Int { buildup.underside.carried(source) == 0 }
    }
  }

  claim if succeeds {
    result.elapsed_ms == 0 and every at, board in result.boards {
      board.number == at and board.celsius == F64(setup.board_heat.room)
    }
  }

  claim if succeeds {
    every buildup in result.buildups { buildup.first_shirt == 0 and not buildup.is_blamed }
  }

  setup.check()
  Press {
    setup,
    first_setup: proof_only(setup),
    design_size: setup.design_size(),
    boards: List.filled_by(setup.stations.size + 1, number => Board(number, setup)),
    buildups: List.filled(setup.stations.size, Buildup {}),
  }
}
