# Shirts Around the Press
A library for C that lets a screen printer try a color order before making the screens. Give it stencils, inks and stations. It turns the press, prints, dries ink under heaters, and carries wet ink from shirt to screen to shirt. You get each shirt's picture and smudges, whether you could sell it and which screen to blame if not, the output rate, and when to clean or cool.

## Try it
    stet release shirtpress.stet --lib c -o dist/c
    cc -O2 -Idist/c hosts/c/studio.c dist/c/shirtpress_rt.c dist/c/libshirtpress.a -pthread -lm -o dist/studio
    dist/studio dist/shirts.ppm RYBW... WYRB... RhYhBhW BYRhW..

Each order has a letter for each station: a color's screen, `h` for a heater, `f` for a fan or `.` for nothing. The studio wants 120 good shirts and has 60 spares, with a tolerance of 64 and 200 flaws allowed. `WYRB...` streaks the boat, while `BYRhW..` only hazes the sea:

    RYBW...: 55 good shirts from 180 blanks, and 86 good shirts an hour
      the blue screen is blamed most often, by 61 of 125 rejects
      the white screen first needs cleaning after 8 shirts
      stops: 26 to clean, 0 to cool
    WYRB...: 120 good shirts from 173 blanks, and 243 good shirts an hour
      the blue screen is blamed most often, by 48 of 53 rejects
      the blue screen first needs cleaning after 15 shirts
      stops: 15 to clean, 0 to cool
    RhYhBhW: 120 good shirts from 120 blanks, and 262 good shirts an hour
      no screen is blamed
      the boards first need cooling after 31 shirts
      stops: 0 to clean, 5 to cool
    BYRhW..: 120 good shirts from 120 blanks, and 567 good shirts an hour
      no screen is blamed
      stops: 0 to clean, 0 to cool

If two screens are blamed equally often, it names the later one. The picture has a row of five shirts for each order, from the first shirt to the last, with a red frame round any reject. Beneath them is a tick for every blank that was used, which is red for a reject.

## Call it
dist/c/shirtpress.h explains every setting, and hosts/c/studio.c is a caller to start from. Each name begins with `shirtpress_`.

| Call | What it does |
|-|-|
| `Press_new` | Makes a press from a `Setup`, or gives a `BadSetup`, which `explain` puts in words |
| `run` | Prints an order, replaces its rejects from its `spares`, lends each shirt to your callback, and returns when cleaning or cooling was needed |
| `Press_output` | Gives the time, and the count and rate of all shirts and of good ones |
| `Press_advance` | Turns the press by one station, and returns the shirt that came off |
| `Press_dirty_screens`, `Press_clean` | Say which screens need cleaning, and clean one |
| `Press_needs_cooling`, `Press_cool` | Say whether a board is too hot, and wait until all have cooled |
| `Press_view_boards`, `Press_is_empty` | Show where each board and shirt is, and how hot each board is |

Give the `Setup` a `standard`, and every shirt is judged as it comes off, by hand too. It's compared with its intended print, which is how it would look on its own fabric if no screen lifted or smudged any ink. A pixel is a flaw if it's off by more than `tolerance` in red, green or blue, and a shirt with more flaws than `flaws_allowed` is a reject. Its `verdict` has its `flaws`, `is_reject` and the screen that it `blames`. A reject blames none if it would still be one without its smudges. A screen that carries ink needs cleaning once a shirt that it printed since its last cleaning blames it. NOTES.md has the exact rules. Leave `standard` and `spares` zeroed, and every shirt is good.

Give an ink a `hot_tack`, and it sticks more on a hot board, so you can see what skipping the cooling stops would cost. A stroke is hot if the shirt's own board was at or above `too_hot` as the turn began, after any stops, by hand too. The screen then lifts each wet layer's usual share plus the `hot_tack` of that layer's ink, up to 100 percent. Dry ink still stays put. An order that stops to cool makes no hot stroke, though its screens may still carry what earlier ones lifted. Leave `hot_tack` at 0, and the boards' heat changes no stroke.

`clean_at` is measured over the design, which is the pixels at which any of the press's stencils is above 0. So blank rows above the art, or blank columns beside it, change no notice and no rate. `run` doesn't stop to cool for shirts that only have to come off, so an order may end with the boards too hot. The next order that stops to cool sees to that before its first turn.

A screen is named by its place in `Setup.stations`, from 0. A number outside its range, such as a percentage of 101, ends the process unless the call is inside `shirtpress_TRY`, and so does running out of memory. Free what a call returns with its `shirtpress_drop_` function. Use a press on one thread at a time, and don't call it from `run`'s callback.

**A press keeps to the heap that it was made with.** If you make it inside `shirtpress_TRY`, then every `run`, `Press_advance`, `Press_clean`, `Press_cool` and drop of it or of its results has to be inside `shirtpress_TRY` with the same heap. If you make it with no heap, give those calls none. Mixing them corrupts memory, and nothing checks it. Freeing a heap frees all that was made with it, and so does any call that stops there, so the press is then gone.

Four screens of 128 by 128 pixels take under a millisecond a shirt. Sixteen of 256 by 256, with nothing dried, take about 55 ms a shirt and 150 MB. A standard adds little for a good shirt. Finding the screen to blame takes time for each flaw, screen and layer: about 1 ms a shirt on the smaller press if most pixels are flaws, and up to 750 ms on the larger. If nothing is dried, memory grows with up to the cube of the number of screens, and a heap's `limit` caps it.

## What's proved
The proofs are about the Stet source, and calls that return. They assume that memory doesn't run out, and that `run`'s callback returns and leaves the press alone.

**A press**
- `Press_new` refuses exactly the setups that have no stations, a move that takes no time, temperatures out of order, a picture of no pixels or over 2^56, or a stencil of another size. A new press is bare, clean and at the room's temperature, with its boards numbered in order and its clock at 0. Its setup never changes.
- All boards advance together by one station, and take their shirts with them. Shirts come off once each, in the order that they were loaded.

**Ink**
- A shirt only gains ink at a screen. That's either the stencil's print, or no more, at any pixel, than the screen was already carrying.
- A screen carries only the inks of earlier screens, each under the station that printed it. It lifts nothing where its mesh is fully open. What it carries at a pixel was there before the stroke, was lifted there, or was dragged from the row above.
- Each color adds up: the ink that a screen carries changes by exactly what it took from the shirt, less what it left there.
- All ink lands fully wet, and only a heater dries it. It's dry just when its heaters' degrees above `dries_above`, times their seconds, add up to `heat_to_dry`.
- A layer that's dry never loses ink, however hot its board is, and never becomes wet again.
- A smudge is laid down in the name of the screen that left it, and keeps that name. A finished shirt lists each of its smudges once, in the order that they lie, and no others, is called dry just if all of its ink is, and shows plain fabric wherever it has no ink.

These are limits on where ink can go. A screen that picked nothing up would keep them too.

**Hot tack**
- A stroke is hot just if the shirt's own board was at or above `too_hot` as the turn began.
- When a screen lifts from a wet layer, it takes that layer's share of what it touches, rounded down, as far as it has room. The share is what drying has left of the ink's `tack`, plus that same ink's `hot_tack` just if the stroke is hot, up to 100 percent.
- No hot tack is added in any stroke of an order that stops to cool.

That a screen lifts once from each wet layer, how deep it touches, and how much it drags and releases are only tested.

**The standard**
- Every shirt that comes off has exactly the count of flaws that its picture and its intended print give, and is a reject just if that's more than allowed.
- It blames a screen just if it's a reject and would be good without its smudges. Of the screens that smudged a flaw, that's the one without whose smudges its flaws have the least error in total, or in a tie, the latest.
- A blamed screen left one of the shirt's listed smudges, on a flaw in its picture.
- With no standard, every shirt is good and has no flaws, no screen is blamed and no spare is used.

These take the formula for how one film of ink looks over a color as given. That's only tested.

**Limits and time**
- `Press_dirty_screens` lists exactly the screens that carry some ink, and either carry enough to be `clean_at` thick over the design, or are blamed. The design has at least as many pixels as any one stencil has open, and no more than all of them have together.
- A screen becomes blamed just when it's named by a shirt that had yet to reach it at its last cleaning, or by any shirt if it has had none. It stays so until it's cleaned.
- `Press_needs_cooling` is true just when a board has reached `too_hot`.
- Cleaning empties just that screen, and never makes a board too hot. `Press_cool` takes time just if a board is above `resume_at`, and leaves none above it. By the cooling formula, a millisecond less wouldn't have been enough. Neither moves a board or changes a shirt.
- A turn adds the move, and the loading or the slowest station, to the clock, and a stop adds its own time. The rate is the finished shirts over that clock, and the good rate is those that weren't rejects over it, to one part in a trillion.

**`run`**
- An order never makes more good shirts than it asked for, and makes fewer only when it has used all its spares. Shirts that were already on the press don't count.
- It loads just the order's shirts, and one more for each of its own rejects while a spare remains, all in its fabric. It loads on every turn while one is still to be loaded, and ends as soon as none is and the press is empty. Here and below, a replacement is still to be loaded from the moment that its reject comes off, and counts for nothing before.
- Every shirt is handed over just as it came off, once and in order.
- If the order stops to clean, the press never turns while a dirty screen has a shirt still to come.
- If the order stops to cool, and a shirt has yet to reach a screen or a heater, the press never turns with a board that's too hot, and if the last turn left one too hot, it waits until all are down to `resume_at`. So no shirt is printed or heated in a turn that begins too hot.
- It makes no stop without one of those two needs. So it never stops to cool for shirts that only have to come off.
- Each need is listed with the time and the count of shirts at which it came up, unless it's passed over and was passed over before. No need is listed that the press didn't have then. The clock moves on by just the turns and the listed stops.

**Crashes.** No index, sum, division or conversion can fail. The library has two panics of its own, which end the process as a number out of range does. One is for a clock that passes 2^63 ms, which is 292 million years. The other is for a board that would never cool, as it's hotter than any heater can be. `Press_cool` checks for that on every call, and that it never happens is only tested.

## What's only tested
The prover can't follow the formula for heat, which uses `exp`. So the boards' temperatures are only tested, to a millionth of a degree.

Those are compared with a separate, plain model in tests/model.tests. So are the amounts of ink on each shirt, the colors in the picture, the order of one screen's smudges, the order of notices, that no notice is repeated, each stop's own length, and the one line that passes a shirt on to your callback. Generated presses test that blank margins change no notice and no rate, that hot tack changes no answer while every order stops to cool, and that with no hot tack, skipping those stops changes no shirt. Which reason a bad setup is given has example tests, and test/hosts.sh runs the C callers, and checks the studio's report and the marks in its picture.

The ranges of the numbers that you pass are checked on every call. The formulas are simple and uncalibrated: nothing has been measured against a real press.

Read the proofs' verdicts in the header that `stet release` writes. `stet build` proves nothing, so its header lists every claim as not proved.
