# Shirts Around the Press
A library for C that lets a screen printer try a color order before making the screens. Give it stencils, inks and stations. It turns the press, prints, dries ink under heaters, and carries wet ink from shirt to screen to shirt. You get each shirt's picture and smudges, the output rate, and when to clean or cool.

## Try it
    stet release shirtpress.stet --lib c -o dist/c
    cc -O2 -Idist/c hosts/c/studio.c dist/c/shirtpress_rt.c dist/c/libshirtpress.a -pthread -lm -o dist/studio
    dist/studio dist/shirts.ppm RYBW... WYRB... RhYhBhW

Each order has a letter for each station: a color's screen, `h` for a heater, `f` for a fan or `.` for nothing. The picture has a row of shirts for each order, from the first shirt to the last. Putting the small white boat first saves five stops, but streaks it:

    RYBW...: 438 shirts an hour, and 119 of 120 smudged
      the worst smudge is red ink, left by the white screen
      the white screen first needs cleaning after 20 shirts
      stops: 5 to clean, 0 to cool
    WYRB...: 567 shirts an hour, and 119 of 120 smudged
      the worst smudge is red ink, left by the blue screen
      stops: 0 to clean, 0 to cool
    RhYhBhW: 262 shirts an hour, and 0 of 120 smudged
      the boards first need cooling after 31 shirts
      stops: 0 to clean, 5 to cool

## Call it
dist/c/shirtpress.h explains every setting, and hosts/c/studio.c is a caller to start from. Each name begins with `shirtpress_`.

| Call | What it does |
|-|-|
| `Press_new` | Makes a press from a `Setup`, or gives a `BadSetup`, which `explain` puts in words |
| `run` | Prints an order, lends each shirt to your callback, and returns when cleaning or cooling was needed |
| `Press_output` | Gives the count of shirts, the time and the rate |
| `Press_advance` | Turns the press by one station, and returns the shirt that came off |
| `Press_dirty_screens`, `Press_clean` | Say which screens need cleaning, and clean one |
| `Press_needs_cooling`, `Press_cool` | Say whether a board is too hot, and wait until all have cooled |
| `Press_view_boards`, `Press_is_empty` | Show where each board and shirt is, and how hot each board is |

A screen is named by its place in `Setup.stations`, from 0. A number outside its range, such as a percentage of 101, ends the process unless the call is inside `shirtpress_TRY`, and so does running out of memory. Free what a call returns with its `shirtpress_drop_` function, or free the heap that you gave `shirtpress_TRY`. Use a press on one thread at a time, and don't call it from `run`'s callback.

Four screens of 128 by 128 pixels take under a millisecond a shirt. Sixteen of 256 by 256, with nothing dried, take about 55 ms a shirt and 150 MB.

## What's proved
These hold for every `Press_advance` that returns, including those that `run` makes.
- All boards advance together by one station, and take their shirts with them. The shirt from the last station is the one that you get.
- A new press is bare and clean. A shirt only gains ink at a screen. That's either the stencil's print, or no more, at any pixel, than the screen was already carrying.
- Each color adds up: the ink that a screen carries changes by exactly what it took from the shirt, less what it left there.
- A layer that's dry never loses ink, and never becomes wet again.
- A smudge is laid down in the name of the screen that left it, and keeps that name. A finished shirt lists all of its smudges and no others, and shows plain fabric wherever it has no ink.

It's also proved that `Press_dirty_screens` lists exactly the screens that have reached their limit, that cleaning empties just that screen, and that neither cleaning nor cooling moves a board or changes a shirt. Each adds its time to the clock.

## What's only tested
How much ink moves and where it streaks, how fast it dries, the colors in the picture, a shirt's `is_dry`, the boards' temperatures, when they need cooling and for how long, and the length of a turn are compared with a separate, plain model in tests/model.tests. `run`'s stops and notices, the rate and the refusal of bad setups have example tests, and test/hosts.sh runs the C callers. Number ranges are checked on every call. It isn't proved that no call panics, and nothing has been measured against a real press.
