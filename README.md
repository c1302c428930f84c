# Shirts Around the Press
This is a library for C that lets a screen printer try a color order before making the screens. You give it stencils, inks and stations. It turns the press, prints, dries ink under heaters, and carries wet ink from shirt to screen to shirt. You get each shirt's picture and smudges, whether you could sell it and which screen to blame if not, the output rate, and when to clean or cool.

The formulas are simple and uncalibrated. You set their numbers, and nothing has been measured against a real press.

## How a press works
A press is a ring of *boards*, which each hold one shirt. A shirt goes on at the loading place, moves on by one *station* in each turn, and comes off when it has been round once. A station has a screen, a heater, a fan or nothing.

A *screen* prints one ink through its *stencil*, which is a picture of where its mesh is open. The *design* is all the pixels at which any of the press's stencils is open.

Where its mesh is closed, a screen lifts some of the wet ink that's already on the shirt. The share that sticks is that ink's *tack*. The screen drags what it has lifted down the picture, and leaves it on later shirts as *smudges*, until the press stops to clean it.

A heater dries the ink, so that none is lifted. But it also warms the board, and once a board is too hot the press has to stop and cool. A fan cools the board that's beneath it.

## Try it
The studio is a small C program that prints a sunset in each color order that you give it. These commands build the library and the studio, and try four orders.

    stet release shirtpress.stet --lib c -o dist/c
    cc -O2 -Idist/c hosts/c/studio.c dist/c/shirtpress_rt.c dist/c/libshirtpress.a -pthread -lm -o dist/studio
    dist/studio dist/shirts.ppm RYBW... WYRB... RhYhBhW BYRhW..

Each order has a letter for each station: `R`, `Y`, `B` or `W` for the red, yellow, blue or white screen, `h` for a heater, `f` for a fan or `.` for nothing. The studio wants 120 good shirts, and has 60 spare blank ones to replace rejects. It rejects a shirt if more than 200 of its pixels are off by more than 64, out of 255. `WYRB...` streaks the boat, while `BYRhW..` only hazes the sea:

    RYBW...: 55 good shirts from 180 blanks, and 86 good shirts an hour
      the blue screen is blamed most often, by 61 of 125 rejects
      the white screen first needs cleaning after 8 shirts
      stops: 26 to clean, 0 to cool
    WYRB...: 120 good shirts from 173 blanks, and 243 good shirts an hour
      the blue screen is blamed most often, by 48 of 53 rejects
      the blue screen first needs cleaning after 15 shirts
      stops: 15 to clean, 0 to cool
    RhYhBhW: 120 good shirts from 120 blanks, and 262 good shirts an hour
      no screen is blamed
      the boards first need cooling after 31 shirts
      stops: 0 to clean, 5 to cool
    BYRhW..: 120 good shirts from 120 blanks, and 567 good shirts an hour
      no screen is blamed
      stops: 0 to clean, 0 to cool

If two screens are blamed equally often, it names the later one. The picture has a row of five shirts for each order, from the first shirt to the last, with a red frame round any reject. Beneath them is a tick for every blank that was used, which is red for a reject. If any of the report can't be written, the studio says so on standard error and exits with 1. It still writes the picture if it can.

## Call it
`Press_new` makes a press from a `Setup`, `run` prints an order on it, and `Press_output` says how fast that went. In C, each name begins with `shirtpress_`. This is hosts/c/example.c:

```c
// Prints six good shirts, each with a red dot and then a blue one beside it.
#include <stdio.h>
#include "shirtpress.h"

// The art is the top row. The rest is room for streaks: a row for each shirt that may be printed.
enum { SHIRTS = 6, SPARES = 4, WIDTH = 2, HEIGHT = 1 + SHIRTS + SPARES };

static shirtpress_Station screen(shirtpress_Color color, uint8_t *stencil) {
  return (shirtpress_Station){.kind = shirtpress_Station_screen, .screen = {
    .ink = {.color = color, .opacity = 100, .tack = 10, .dries_above = 110, .heat_to_dry = 260},
    .stencil = {stencil, WIDTH * HEIGHT, 0},
    .coat = 100, .stroke_ms = 3000, .release = 20, .smear = 50, .clean_at = 10000,
  }};
}

static void show(void *context, const shirtpress_Shirt *shirt) {
  (void)context;
  printf("shirt %d: %s", (int)shirt->number, shirt->verdict.is_reject ? "reject" : "good");
  if (shirt->verdict.blames.is_some) printf(", blames station %d", (int)shirt->verdict.blames.value);
  puts("");
}

int main(void) {
  uint8_t left[WIDTH * HEIGHT] = {255, 0}, right[WIDTH * HEIGHT] = {0, 255};
  shirtpress_Color red = {255, 0, 0}, blue = {0, 0, 255}, white = {255, 255, 255};
  shirtpress_Station stations[] = {screen(red, left), screen(blue, right)};
  shirtpress_Setup setup = {
    .width = WIDTH, .height = HEIGHT, .stations = {stations, 2, 0},
    .move_ms = 1500, .load_ms = 4500, .clean_ms = 45000,
    .board_heat = {.room = 22, .resume_at = 50, .too_hot = 65, .lag_ms = 400000},
    .standard = {.is_some = true, .value = {.tolerance = 15, .flaws_allowed = 0}},
  };
  shirtpress_PressOrBadSetup made = shirtpress_Press_new(&setup);
  if (made.kind != shirtpress_PressOrBadSetup_ok) return 1;  // shirtpress_explain says why.

  shirtpress_Order order = {
    .shirts = SHIRTS, .spares = SPARES, .fabric = white, .stops_to_clean = true, .stops_to_cool = true,
  };
  shirtpress_NoticeList notices = shirtpress_run(&made.ok, &order, show, NULL);
  for (size_t i = 0; i < notices.size; i++) {
    const char *need = notices.data[i].need.kind == shirtpress_Need_cleaning ? "cleaning" : "cooling";
    printf("%s is needed after %d shirts\n", need, (int)notices.data[i].after_shirts);
  }
  printf("%.0f good shirts an hour\n", shirtpress_Press_output(&made.ok).good_shirts_per_hour);

  shirtpress_drop_NoticeList(&notices);
  shirtpress_drop_Press(&made.ok);
}
```

Once you've built the library as above, compile and run it:

    cc -O2 -Idist/c hosts/c/example.c dist/c/shirtpress_rt.c dist/c/libshirtpress.a -pthread -lm -o dist/example
    dist/example

The blue screen picks up wet red ink, and spoils two shirts before it's cleaned. Two spares replace them. Shirts are numbered from 0, and so are stations, by their places in `Setup.stations`.

    shirt 0: good
    shirt 1: good
    shirt 2: good
    shirt 3: reject, blames station 1
    shirt 4: reject, blames station 1
    shirt 5: good
    shirt 6: good
    shirt 7: good
    cleaning is needed after 4 shirts
    206 good shirts an hour

dist/c/shirtpress.h explains every setting, and hosts/c/studio.c is a fuller caller to start from. You can also turn the press by hand, with `Press_advance` and the calls below it in this table.

| Call | What it does |
|-|-|
| `Press_new` | Makes a press from a `Setup`, or gives a `BadSetup`, which `explain` puts in words |
| `run` | Prints an order, replaces its rejects from its `spares`, lends each shirt to your callback, and returns notices that say when cleaning or cooling was needed |
| `Press_output` | Gives the time, and the count and rate of all shirts and of good ones |
| `Press_advance` | Turns the press by one station, and returns the shirt that came off |
| `Press_dirty_screens`, `Press_clean` | Say which screens need cleaning, and clean one |
| `Press_needs_cooling`, `Press_cool` | Say whether a board is too hot, and wait until all have cooled |
| `Press_view_boards`, `Press_is_empty` | Show where each board and shirt is, and how hot each board is |

### Your art
A `Setup` gives the picture's `width` and `height`, and each screen has a stencil of that size, with one byte for each pixel, row by row from the top left. 0 is closed mesh, and 255 is fully open.

A screen needs cleaning once the ink that it carries would be `clean_at` thick if it were spread over the design. So blank rows above the art, or blank columns beside it, change no notice and no rate.

**Closed mesh must be exactly 0.** Any other value, even 1, is open, so it prints a faint film and puts its pixel in the design. A faint background in just one stencil makes the whole picture the design. Every screen's `clean_at` is then measured over all of it, so the screens reach that limit late or never, and the forecast can be far too good.

Each stroke moves a screen's `smear` share of the ink that it carries down the picture, by the `Setup`'s `drag` in rows, and to no row in between. Ink with fewer rows than that beneath it stays where it is. Left at 0, the drag is one row.

**Leave blank rows below the art.** Streaks run down, and ink never leaves the picture, so too few rows there can make the forecast better or worse than on a real shirt. Leave as much room as the real shirt has below the art. If you don't know how much that is, it's always enough to leave `drag` rows, or one at a drag of 0, for each shirt that the press will print, counting spares and all its orders.

**The drag goes with your picture's fineness,** since only you know how large a pixel is. If you make each pixel n by n, drag n times as many rows and allow n squared times the flaws, and no reject, blame, notice or rate changes. Otherwise finer art hides streaks: at 256 by 256 with 800 flaws allowed, `WYRB...` gives its 243 good shirts an hour with a drag of 2, but 567 with a drag of 1.

### Rejects and blame
Give the `Setup` a `standard`, and every shirt is judged as it comes off, even if you turn the press by hand. It's compared with its intended print, which is how it would look on its own fabric if no screen lifted or smudged any ink. A pixel's error is the most that it's off by in red, green or blue. A pixel whose error is above `tolerance` is a flaw, and a shirt with more flaws than `flaws_allowed` is a reject. Leave `standard` and the order's `spares` zeroed, and every shirt is good.

A shirt's `verdict` has its `flaws`, `is_reject` and the screen that it `blames`, which is the one whose smudges did the most harm. A reject blames none if it would still be one without its smudges. A screen that carries ink also needs cleaning once a shirt that it printed since its last cleaning blames it.

### Hot boards
A board needs cooling once it reaches `too_hot`, and a stop to cool lasts until every board is down to `resume_at`. `run` doesn't stop to cool for shirts that only have to come off, so an order may end with the boards too hot. The next order that stops to cool sees to that before its first turn.

Give an ink a `hot_tack`, and it sticks more on a hot board, so you can see what skipping the cooling stops would cost. A stroke is hot if the shirt's own board was at or above `too_hot` as the turn began, after any stops, even if you turn the press by hand. The screen then lifts each wet layer's usual share plus the `hot_tack` of that layer's ink, up to 100 percent. Dry ink still stays put. An order that stops to cool makes no hot stroke, though its screens may still carry what earlier ones lifted. Leave `hot_tack` at 0, and the boards' heat changes no stroke.

### Errors and memory
A number outside its range, such as a percentage of 101, ends the process, and so does running out of memory. To carry on instead, make the call inside `shirtpress_TRY`, as the studio does. Then only the call stops, though that loses the press. `shirtpress_TRY` takes a *heap*, which keeps track of the memory that its calls allocate.

Free what a call returns, once, with its `shirtpress_drop_` function. Use a press on one thread at a time, and don't call it from `run`'s callback, whose shirt is only lent.

**Whatever a call returns keeps to that call's heap.** Every call that you pass it to has to use the same heap, even one that only reads it or frees it. So if you make a press inside `shirtpress_TRY` with a heap, put every call on it, and on each shirt, list or text that comes of it, inside `shirtpress_TRY` with that heap. If you make it with no heap, give them all none. Breaking this rule corrupts memory, and nothing checks it.

**What's lost stays lost.** Freeing a heap frees all that was made with it, and so does any call that stops with that heap, as one does for a number out of range. With no heap, a call that stops loses the press that it was changing. Never use or drop what's lost. Use a heap on one thread at a time, and don't move it.

### Speed
Four screens of 128 by 128 pixels take under a millisecond a shirt. Sixteen of 256 by 256, with nothing dried, take about 55 ms a shirt and 150 MB. If nothing is dried, memory grows with up to the cube of the number of screens, and a heap's `limit` caps it.

A standard adds little for a good shirt, but finding the screen to blame takes time for each flaw, screen and layer of ink. On faint halftones, a shirt takes about 3 ms in all on the smaller press, and 820 ms on the larger.

## What's proved
The proofs are about the Stet source, and calls that return. They assume that memory doesn't run out, that your C code follows the rule on heaps, and that `run`'s callback returns and leaves the press alone. The ranges of the numbers that you pass are checked on every call.

How fast a board warms and cools is only tested. So the rules on hot boards say what the press does at a given temperature, and not that the temperature is right.

**A press**
- `Press_new` refuses exactly the setups that have no stations, a move that takes no time, temperatures out of order, a picture with no pixels or more than 2^56, or a stencil that isn't the picture's size.
- A new press is bare, clean and at the room's temperature, with its boards numbered in order and its clock at 0. Its setup never changes.
- All boards advance together by one station, and take their shirts with them. Shirts come off once each, in the order that they were loaded.

**Ink**
- A shirt only gains ink at a screen. That's either the stencil's print, or no more, at any pixel, than the screen was already carrying.
- A screen carries only the inks of earlier screens. It lifts nothing where its mesh is fully open. What it carries at a pixel was there before the stroke, was lifted there, or was dragged from exactly `drag` rows above, where 0 counts as 1. Ink with fewer rows than that beneath it isn't dragged.
- Each color adds up: the ink that a screen carries changes by exactly what it took from the shirt, less what it left there.
- All ink lands fully wet, and only a heater dries it. Each heater gives a layer its degrees above the ink's `dries_above`, times its seconds. The layer is dry just when those add up to `heat_to_dry`.
- A layer that's dry never loses ink, however hot its board is, and never becomes wet again.
- Every smudge names the screen that left it. A finished shirt lists exactly its own smudges, from the fabric up.
- A finished shirt is called dry just if all of its ink is, and shows plain fabric wherever it has no ink.

**Hot tack**
- A stroke is hot just if the shirt's own board was at or above `too_hot` as the turn began.
- When a screen lifts from a wet layer, it takes a share of the ink that it touches, rounded down, as far as it has room. The share is that ink's `tack`, which falls as it dries. A hot stroke adds that same ink's `hot_tack`, up to 100 percent in all.
- No hot tack is added in any stroke of an order that stops to cool.

A screen that picked nothing up would keep all the rules on ink and hot tack. It's only tested that a screen lifts once from each wet layer, how deep it touches, how much it drags and releases, and that no ink moves twice in a stroke.

**The standard**
- A shirt's `flaws` counts exactly the pixels that are off its intended print by more than `tolerance`. It's a reject just if that's more than `flaws_allowed`.
- A shirt blames a screen just if it's a reject, and would be good with all its smudges left out of the picture.
- The blamed screen left one of the shirt's listed smudges on a flaw. Of the screens that did, it's the one whose smudges do the most harm: leaving out just those would leave the least error in total on the flaws. In a tie, it's the latest station.
- With no standard, every shirt is good and has no flaws, no screen is blamed and no spare is used.

These rely on the formula for how a film of ink looks over a color, which is only tested.

**Limits and time**
- `Press_dirty_screens` lists exactly the screens that carry some ink, and either carry enough to be `clean_at` thick over the design, or are blamed. The design is exactly the pixels at which any stencil is above 0.
- A screen counts as blamed just if a shirt that it printed since its last cleaning has blamed it.
- `Press_needs_cooling` is true just when a board has reached `too_hot`.
- `Press_clean` empties just that screen, and never makes a board too hot.
- `Press_cool` waits until every board is down to `resume_at`, and not a millisecond longer. Neither it nor cleaning moves a board or changes a shirt.
- The clock counts every turn and every stop. A turn takes the move, plus the loading or the slowest station, whichever is longer.
- The rate is the finished shirts over that clock, and the good rate leaves out the rejects. Both cover the press's whole life, and are right to one part in a trillion.

**`run`**
- An order never makes more good shirts than it asked for, and makes fewer only when it has used all its spares. Shirts that were already on the press don't count.
- It loads just the order's shirts, and one more for each of its own rejects while a spare remains, all in the order's fabric.
- It loads on every turn while a shirt is still to be loaded, and ends as soon as none is and the press is empty. A replacement only counts as a shirt to come once its reject is off.
- Every shirt is handed over just as it came off, once and in order. The last step, which calls your callback, is only tested.
- If the order stops to clean, the press never turns while a dirty screen has a shirt still to come.
- If the order stops to cool, no shirt is printed or heated in a turn that begins too hot. When a board is too hot and a shirt has yet to reach a screen or a heater, the press waits until all boards are down to `resume_at`.
- It makes no stop without one of those two needs. So it never stops to cool for shirts that only have to come off.
- Every stop is listed, and so is each need the first time that the order carries on without stopping for it. A notice gives a time and a count of shirts at which the press really had that need.
- The clock moves on by just the turns and the listed stops.

**Crashes.** No index, sum, division or conversion in the library can fail. The library has two panics of its own, which end the process as a number out of range does. One is for a clock that passes 2^63 ms, which is 292 million years. The other is for a board that would never cool, as it's hotter than any heater can be. `Press_cool` checks for that on every call, and that it never happens is only tested.

## What's only tested
**Against a model.** tests/model.tests has a separate, plain press, which is compared with the library on generated setups and orders. That checks:
- the boards' temperatures, to a millionth of a degree. The prover can't follow the formula for heat, which uses `exp`.
- the amounts of ink on each shirt, the colors in its picture, and the order of one screen's smudges.
- the order of notices, that no notice is repeated, and the length that each notice gives for its stop.

**Against another press.** These are tested on pairs of generated presses:
- Making each pixel n by n, with the drag and the flaws allowed to match, changes no reject, blame, notice or rate.
- Blank rows above the art, or columns beside it, change no notice and no rate. Nor do more rows below it, once there's a drag's worth for each shirt.
- Hot tack changes no answer while every order stops to cool.
- With no hot tack, skipping those stops changes no shirt.

**By examples.** Which reason a bad setup is given has example tests. The scripts in test/ check this page's C example, the studio's report, the marks in its picture, and what it does when the report can't be written.

**By random callers.** The rule on heaps is tested with C callers that are drawn at random, and make every call in the header, on two heaps and on none.

## Check it yourself
`stet prove --thorough` proves the claims, and `stet test --thorough --scripts` runs all the tests. You can also read the proofs' verdicts in the header that `stet release` writes. `stet build` proves nothing, so its header lists every claim as not proved.
