# Shirts Around the Press
A library for C that lets a screen printer try a color order before making the screens. Give it stencils, inks and stations. It turns the press, prints, dries ink under heaters, and carries wet ink from shirt to screen to shirt. You get each shirt's picture and smudges, whether you could sell it and which screen to blame if not, the output rate, and when to clean or cool.

## Try it
    stet release shirtpress.stet --lib c -o dist/c
    cc -O2 -Idist/c hosts/c/studio.c dist/c/shirtpress_rt.c dist/c/libshirtpress.a -pthread -lm -o dist/studio
    dist/studio dist/shirts.ppm RYBW... WYRB... RhYhBhW BYRhW..

Each order has a letter for each station: a color's screen, `h` for a heater, `f` for a fan or `.` for nothing. The studio wants 120 good shirts and has 60 spares, with a tolerance of 64 and 200 flaws allowed. `WYRB...` streaks the boat, while `BYRhW..` only hazes the sea:

    RYBW...: 55 good shirts from 180 blanks, and 86 good shirts an hour
      the blue screen is blamed most often, by 61 of 125 rejects
      the white screen first needs cleaning after 8 shirts
      stops: 26 to clean, 0 to cool
    WYRB...: 120 good shirts from 173 blanks, and 243 good shirts an hour
      the blue screen is blamed most often, by 48 of 53 rejects
      the blue screen first needs cleaning after 15 shirts
      stops: 15 to clean, 0 to cool
    RhYhBhW: 120 good shirts from 120 blanks, and 262 good shirts an hour
      no screen is blamed
      the boards first need cooling after 31 shirts
      stops: 0 to clean, 5 to cool
    BYRhW..: 120 good shirts from 120 blanks, and 567 good shirts an hour
      no screen is blamed
      stops: 0 to clean, 0 to cool

If two screens are blamed equally often, it names the later one. The picture has a row of five shirts for each order, from the first shirt to the last, with a red frame round any reject. Beneath them is a tick for every blank that was used, which is red for a reject. If any of the report can't be written, the studio says so on standard error and exits with 1. It still writes the picture if it can.

## Call it
dist/c/shirtpress.h explains every setting, and hosts/c/studio.c is a caller to start from. Each name begins with `shirtpress_`.

| Call | What it does |
|-|-|
| `Press_new` | Makes a press from a `Setup`, or gives a `BadSetup`, which `explain` puts in words |
| `run` | Prints an order, replaces its rejects from its `spares`, lends each shirt to your callback, and returns when cleaning or cooling was needed |
| `Press_output` | Gives the time, and the count and rate of all shirts and of good ones |
| `Press_advance` | Turns the press by one station, and returns the shirt that came off |
| `Press_dirty_screens`, `Press_clean` | Say which screens need cleaning, and clean one |
| `Press_needs_cooling`, `Press_cool` | Say whether a board is too hot, and wait until all have cooled |
| `Press_view_boards`, `Press_is_empty` | Show where each board and shirt is, and how hot each board is |

A `Setup` gives the picture's `width` and `height`, and each screen has a stencil of that size, with one byte for each pixel, row by row from the top left. 0 is closed mesh, and 255 is fully open.

**Closed mesh must be exactly 0.** Any other value, even 1, is open, so it prints a faint film and puts its pixel in the design. A faint background in just one stencil makes the whole picture the design. Every screen's `clean_at` is then measured over all of it, so the screens reach that limit late or never, and the forecast can be far too good.

**Leave blank rows below the art.** Streaks run down, and ink never leaves the picture, so too few rows there can make the forecast better or worse than on a real shirt. Leave as much room as the real shirt has below the art. If you don't know how much that is, it's always enough to leave `drag` rows, or one at a drag of 0, for each shirt that the press will print, counting spares and all its orders.

Each stroke moves a screen's `smear` share of the ink that it carries down the picture, by the `Setup`'s `drag` in rows, and to no row in between. Ink with fewer rows than that beneath it stays where it is. Left at 0, the drag is one row. **The drag goes with your picture's fineness,** since only you know how large a pixel is. If you make each pixel n by n, drag n times as many rows and allow n squared times the flaws, and no reject, blame, notice or rate changes. Otherwise finer art hides streaks: at 256 by 256 with 800 flaws allowed, `WYRB...` gives its 243 good shirts an hour with a drag of 2, but 567 with a drag of 1.

Give the `Setup` a `standard`, and every shirt is judged as it comes off, by hand too. It's compared with its intended print, which is how it would look on its own fabric if no screen lifted or smudged any ink. A pixel is a flaw if it's off by more than `tolerance` in red, green or blue, and a shirt with more flaws than `flaws_allowed` is a reject. Its `verdict` has its `flaws`, `is_reject` and the screen that it `blames`. A reject blames none if it would still be one without its smudges. A screen that carries ink needs cleaning once a shirt that it printed since its last cleaning blames it. NOTES.md has the exact rules. Leave `standard` and `spares` zeroed, and every shirt is good.

Give an ink a `hot_tack`, and it sticks more on a hot board, so you can see what skipping the cooling stops would cost. A stroke is hot if the shirt's own board was at or above `too_hot` as the turn began, after any stops, by hand too. The screen then lifts each wet layer's usual share plus the `hot_tack` of that layer's ink, up to 100 percent. Dry ink still stays put. An order that stops to cool makes no hot stroke, though its screens may still carry what earlier ones lifted. Leave `hot_tack` at 0, and the boards' heat changes no stroke.

`clean_at` is measured over the design, which is the pixels at which any of the press's stencils is above 0. So blank rows above the art, or blank columns beside it, change no notice and no rate. `run` doesn't stop to cool for shirts that only have to come off, so an order may end with the boards too hot. The next order that stops to cool sees to that before its first turn.

A screen is named by its place in `Setup.stations`, from 0. A number outside its range, such as a percentage of 101, ends the process unless the call is inside `shirtpress_TRY`, and so does running out of memory. There it stops the call, which loses the press. Free what a call returns, once, with its `shirtpress_drop_` function. Use a press on one thread at a time, and don't call it from `run`'s callback, whose shirt is only lent.

**Whatever a call returns keeps to that call's heap.** Every call that you pass it to has to use the same heap, even one that only reads it or frees it. So if you make a press inside `shirtpress_TRY` with a heap, put every call on it, and on each shirt, list or text that comes of it, inside `shirtpress_TRY` with that heap. If you make it with no heap, give them all none. Breaking this rule corrupts memory, and nothing checks it.

**What's lost stays lost.** Freeing a heap frees all that was made with it, and so does any call that stops with that heap, as one does for a number out of range. With no heap, a call that stops loses the press that it was changing. Never use or drop what's lost. Use a heap on one thread at a time, and don't move it.

Four screens of 128 by 128 pixels take under a millisecond a shirt. Sixteen of 256 by 256, with nothing dried, take about 55 ms a shirt and 150 MB. A standard adds little for a good shirt. Finding the screen to blame takes time for each flaw, screen and layer: about 1 ms a shirt on the smaller press if most pixels are flaws, and up to 750 ms on the larger. If nothing is dried, memory grows with up to the cube of the number of screens, and a heap's `limit` caps it.

## What's proved
The proofs are about the Stet source, and calls that return. They assume that memory doesn't run out, that your C code follows the rule on heaps, and that `run`'s callback returns and leaves the press alone.

How fast a board warms and cools is only tested. So the rules on hot boards say what the press does at a given temperature, and not that the temperature is right.

**A press**
- `Press_new` refuses exactly the setups that have no stations, a move that takes no time, temperatures out of order, a picture with no pixels or more than 2^56, or a stencil that isn't the picture's size.
- A new press is bare, clean and at the room's temperature, with its boards numbered in order and its clock at 0. Its setup never changes.
- All boards advance together by one station, and take their shirts with them. Shirts come off once each, in the order that they were loaded.

**Ink**
- A shirt only gains ink at a screen. That's either the stencil's print, or no more, at any pixel, than the screen was already carrying.
- A screen carries only the inks of earlier screens. It lifts nothing where its mesh is fully open. What it carries at a pixel was there before the stroke, was lifted there, or was dragged from exactly `drag` rows above, where 0 counts as 1. Ink with fewer rows than that beneath it isn't dragged.
- Each color adds up: the ink that a screen carries changes by exactly what it took from the shirt, less what it left there.
- All ink lands fully wet, and only a heater dries it. Each heater gives a layer its degrees above the ink's `dries_above`, times its seconds. The layer is dry just when those add up to `heat_to_dry`.
- A layer that's dry never loses ink, however hot its board is, and never becomes wet again.
- Every smudge names the screen that left it. A finished shirt lists exactly its own smudges, from the fabric up.
- A finished shirt is called dry just if all of its ink is, and shows plain fabric wherever it has no ink.

**Hot tack**
- A stroke is hot just if the shirt's own board was at or above `too_hot` as the turn began.
- When a screen lifts from a wet layer, it takes a share of the ink that it touches, rounded down, as far as it has room. The share is that ink's `tack`, which falls as it dries. A hot stroke adds that same ink's `hot_tack`, up to 100 percent in all.
- No hot tack is added in any stroke of an order that stops to cool.

A screen that picked nothing up would keep all the rules on ink and hot tack. It's only tested that a screen lifts once from each wet layer, how deep it touches, how much it drags and releases, and that no ink moves twice in a stroke.

**The standard**
- A shirt's `flaws` counts exactly the pixels that are off its intended print by more than `tolerance`. It's a reject just if that's more than `flaws_allowed`.
- A shirt blames a screen just if it's a reject, and would be good with all its smudges left out of the picture.
- The blamed screen left one of the shirt's listed smudges on a flaw. Of the screens that did, it's the one whose smudges do the most harm: leaving out just those would leave the least error in total on the flaws. In a tie, it's the latest station.
- With no standard, every shirt is good and has no flaws, no screen is blamed and no spare is used.

These rely on the formula for how a film of ink looks over a color, which is only tested.

**Limits and time**
- `Press_dirty_screens` lists exactly the screens that carry some ink, and either carry enough to be `clean_at` thick over the design, or are blamed. The design is exactly the pixels at which any stencil is above 0.
- A screen counts as blamed just if a shirt that it printed since its last cleaning has blamed it.
- `Press_needs_cooling` is true just when a board has reached `too_hot`.
- `Press_clean` empties just that screen, and never makes a board too hot.
- `Press_cool` waits until every board is down to `resume_at`, and not a millisecond longer. Neither it nor cleaning moves a board or changes a shirt.
- The clock counts every turn and every stop. A turn takes the move, plus the loading or the slowest station, whichever is longer.
- The rate is the finished shirts over that clock, and the good rate leaves out the rejects. Both cover the press's whole life, and are right to one part in a trillion.

**`run`**
- An order never makes more good shirts than it asked for, and makes fewer only when it has used all its spares. Shirts that were already on the press don't count.
- It loads just the order's shirts, and one more for each of its own rejects while a spare remains, all in the order's fabric.
- It loads on every turn while a shirt is still to be loaded, and ends as soon as none is and the press is empty. A replacement only counts as a shirt to come once its reject is off.
- Every shirt is handed over just as it came off, once and in order. The last step, which calls your callback, is only tested.
- If the order stops to clean, the press never turns while a dirty screen has a shirt still to come.
- If the order stops to cool, no shirt is printed or heated in a turn that begins too hot. When a board is too hot and a shirt has yet to reach a screen or a heater, the press waits until all boards are down to `resume_at`.
- It makes no stop without one of those two needs. So it never stops to cool for shirts that only have to come off.
- Every stop is listed, and so is each need the first time that the order carries on without stopping for it. A notice gives a time and a count of shirts at which the press really had that need.
- The clock moves on by just the turns and the listed stops.

**Crashes.** No index, sum, division or conversion in the library can fail. The library has two panics of its own, which end the process as a number out of range does. One is for a clock that passes 2^63 ms, which is 292 million years. The other is for a board that would never cool, as it's hotter than any heater can be. `Press_cool` checks for that on every call, and that it never happens is only tested.

## What's only tested
The prover can't follow the formula for heat, which uses `exp`. So the boards' temperatures are compared, to a millionth of a degree, with a separate, plain model in tests/model.tests. The model also checks the amounts of ink on each shirt, the colors in the picture, the order of one screen's smudges, the order of notices, that no notice is repeated, and the length that each notice gives for its stop. Generated presses test that making each pixel n by n, with the drag and the flaws allowed to match, changes no reject, blame, notice or rate, that blank rows above the art, or columns beside it, change no notice and no rate, that rows below it change none once there's a drag's worth for each shirt, that hot tack changes no answer while every order stops to cool, and that with no hot tack, skipping those stops changes no shirt. Which reason a bad setup is given has example tests, and the scripts in test/ run the C callers, and check the studio's report, the marks in its picture, and what it does when the report can't be written.

The rule on heaps is tested with drawn callers, who make every call in the header, on two heaps and on none.

The ranges of the numbers that you pass are checked on every call. The formulas are simple and uncalibrated: nothing has been measured against a real press.

Read the proofs' verdicts in the header that `stet release` writes. `stet build` proves nothing, so its header lists every claim as not proved.
