# Notes

## Open questions about the spec
None.

## Rules that must always hold
1. **No ink from nowhere.** Ink reaches a shirt only through a stencil, or from a screen that picked it up earlier.
2. **Dry ink stays put.** Dry ink never transfers.
3. **One station at a time.** All boards advance together by one station, so no shirt is lost, skipped or overtaken.
4. **Every smudge is signed.** A smudge names the screen that left it.
5. **No ink goes missing.** What a shirt loses, the screen gains, and the other way round, until the screen is cleaned.
6. **I'm told in time.** I hear of a dirty screen or a hot board as soon as it reaches my limit, and not before.
7. **The rate is honest.** It counts every turn and every stop.
8. **Cooling is for the shirts.** An order that stops to cool never turns a hot press while a shirt has yet to reach a screen or a heater, and makes no cooling stop once none has.
9. **Cropping doesn't matter.** Blank rows above the art, or blank columns beside it, change no notice and no rate.

## Other rules
- The formulas stay simple and uncalibrated, and README.md has to say so. The caller sets their numbers.
- A shirt goes round once, so a second coat needs a second screen.
- Only a heater dries ink, so a trace on a screen stays wet until it's cleaned off.
- A closed part of a screen touches only the top full coat of ink on the shirt, wet or dry. A partly open part reaches less deep, and open mesh picks nothing up.
- A screen lifts the ink's `tack` share of what it touches. That share falls to nothing as the ink dries, in whole percents that are rounded up.
- A screen holds at most a full coat of each earlier screen's ink at each pixel. The rest stays on the shirt.
- In a stroke, a screen gives up some of its old traces, picks up new ones, drags them down a row, and prints. So the first shirt has no smudges, and a screen's print lies over its own smudges.
- Ink that's dragged to the bottom row stays there.
- A smudge is fully wet when it lands, so a later screen can pass it on, in that screen's name.
- Every smudge is listed, however faint, even if it lies on its own color or under another.
- Amounts are rounded down, so a very thin trace stays on a screen until it's cleaned.
- A film that's a share f of a full coat hides 1 - (1 - f)^3 of what a full coat would. Colors are mixed as their bytes stand, with no gamma.
- A heater dries every layer on the shirt alike, whatever its thickness. A hot board doesn't dry ink or change a print.
- A wet shirt may come off the press, since curing comes afterward. It's marked as not dry.
- Every turn takes the same time, which is the move plus the slowest station or the loading.
- A station does nothing to a bare board, except that a fan cools it.
- The design is the pixels at which at least one of the press's stencils is above 0. Each counts once. A press whose stencils are all closed is accepted.
- A screen needs cleaning once all the ink that it carries, even outside the design, would be `clean_at` thick if it were spread over the design. A screen that carries nothing is never dirty, and at a `clean_at` of 0 any ink is too much.
- A press that's turned by hand never stops by itself, however dirty or hot it is.
- Screens are cleaned one after another, and the boards cool meanwhile. If cooling is due in the same turn, it follows the cleaning, and is listed as a stop even if it then takes no time.
- `run` first sees to what the press already needs, such as a screen that the last order left dirty, or boards that it left too hot.
- `run` stops to clean a screen only while a shirt has yet to reach it, and to cool only while a shirt has yet to reach a screen or a heater. That shirt may be on the press, or still to be loaded. A shirt that's standing at a station has reached it.
- A need that's passed over is listed with no stop, and once in an order, even if it goes away and comes back.
