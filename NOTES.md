# Notes

## Open questions about the spec
There are none.

## Rules that must always hold
1. **No ink from nowhere.** Ink reaches a shirt only through a stencil, or from a screen that picked it up earlier.
2. **Dry ink stays put.** Dry ink never transfers, however hot its board is.
3. **One station at a time.** All boards advance together by one station, so no shirt is lost, skipped or overtaken.
4. **Every smudge is signed.** A smudge names the screen that left it.
5. **No ink goes missing.** What a shirt loses, the screen gains, and the other way round, until the screen is cleaned.
6. **I'm told in time.** I hear of a dirty screen or a hot board as soon as it reaches my limit, and not before. A screen's limits are its `clean_at` and, through blame, my standard.
7. **The rate is honest.** It counts every turn and every stop.
8. **Cooling is for the shirts.** An order that stops to cool never turns a hot press while a shirt has yet to reach a screen or a heater, and makes no cooling stop once none has.
9. **Margins above and beside the art don't matter.** Blank rows above the art, or blank columns beside it, change no notice and no rate.
10. **The order is filled.** An order never makes more good shirts than it asked for, and makes fewer only when it has used all its spares.
11. **Blame has evidence.** A blamed screen left a smudge on a flaw of that shirt.
12. **The standard is optional.** With none, every shirt is good and has no flaws, so no screen is blamed and no spare is used.
13. **Cooling keeps ink firm.** Hot tack changes no stroke that's made during an order that stops to cool.
14. **Hot tack is optional.** With every hot tack at 0, the boards' heat changes no stroke.
15. **The rule on heaps is enough.** A caller that follows README.md's rule on heaps never corrupts memory, whichever calls it makes. The header gives the same rule, and the studio follows it.
16. **Fineness changes no forecast.** Making each pixel n by n, with n times the rows dragged and n squared times the flaws allowed, changes no reject, blame, notice or rate.
17. **The drag is optional.** A drag of 0 is one row, so every answer is the same as with a drag of 1.

## Other rules
- The formulas stay simple and uncalibrated, and README.md has to say so. The caller sets their numbers.
- A shirt goes round once, so a second coat needs a second screen.
- Only a heater dries ink, so a trace on a screen stays wet until it's cleaned off.
- A closed part of a screen touches only the top full coat of ink on the shirt, wet or dry. A partly open part reaches less deep, and open mesh picks nothing up.
- A screen lifts the ink's `tack` share of what it touches. That share falls to nothing as the ink dries, in whole percents that are rounded up.
- A stroke is hot if the shirt's own board was at or above `too_hot` as that turn began, after any stops and before the boards moved. That goes by hand too, and whichever shirt the board got hot under.
- A hot stroke adds each wet layer's `hot_tack` to that layer's share, up to 100 percent. The hot tack is that of the ink being lifted, in a smudge too, and never that of the lifting screen's own ink. It doesn't fall as the ink dries, so a layer that's all but dry gets the whole of it, and a dry one gets none.
- A screen holds at most a full coat of each earlier screen's ink at each pixel. The rest stays on the shirt.
- In a stroke, a screen gives up some of its old traces, picks up new ones, drags them down, and prints. So the first shirt has no smudges, and a screen's print lies over its own smudges.
- Each stroke moves the `smear` share of a trace down by the press's `drag` in rows, as far as there's room there, and to no row in between. The ink below moves first, and no ink moves twice in a stroke.
- Ink with fewer rows than the drag beneath it stays where it is, so it never leaves the picture. Too few blank rows below the art can then change the forecast either way. README.md and the header have to warn of that, and say how to leave enough.
- A smudge is fully wet when it lands, so a later screen can pass it on, in that screen's name.
- Every smudge is listed, however faint, even if it lies on its own color or under another.
- Amounts are rounded down, so a very thin trace stays on a screen until it's cleaned.
- A film that's a share f of a full coat hides 1 - (1 - f)^3 of what a full coat would. Colors are mixed as their bytes stand, with no gamma.
- A heater dries every layer on the shirt alike, whatever its thickness. A hot board doesn't dry ink, or change what a stencil lays down.
- A wet shirt may come off the press, since curing comes afterward. It's marked as not dry.
- Every turn takes the same time, which is the move plus the slowest station or the loading.
- A station does nothing to a bare board, except that a fan cools it.
- The design is the pixels at which at least one of the press's stencils is above 0. Each counts once. A press whose stencils are all closed is accepted. README.md and the header have to warn that closed mesh must be exactly 0, and say what happens otherwise.
- A screen needs cleaning once all the ink that it carries, even outside the design, would be `clean_at` thick if it were spread over the design. A screen that carries nothing is never dirty, and at a `clean_at` of 0 any ink is too much.
- A screen that carries any ink also needs cleaning once it's been blamed by a shirt that it printed since it was last cleaned. A shirt that's standing at the screen when it's cleaned was printed before that.
- Only cleaning clears blame, so it lasts into the next order. A blamed screen that has given up all its ink needs no cleaning until it picks up more.
- A press that's turned by hand never stops by itself, however dirty or hot it is.
- Screens are cleaned one after another, and the boards cool meanwhile. If cooling is due in the same turn, it follows the cleaning, and is listed as a stop even if it then takes no time.
- `run` first sees to what the press already needs, such as a screen that the last order left dirty, or boards that it left too hot.
- `run` stops to clean a screen only while a shirt has yet to reach it, and to cool only while a shirt has yet to reach a screen or a heater. That shirt may be on the press, or still to be loaded. A shirt that's standing at a station has reached it.
- A need that's passed over is listed with no stop, and once in an order, even if it goes away and comes back. If a replacement then makes it worth a stop, that stop is listed too.
- Every shirt is judged as it comes off, by hand too, against how it would look on its own fabric if each screen printed in turn and none lifted or smudged any ink.
- A pixel's error is the largest of its differences from that in red, green and blue. A flaw is a pixel whose error is above the tolerance, inside the design or out. A shirt with more flaws than allowed is a reject, and any other is good, wet or dry.
- A good shirt blames no screen. Nor does a reject that would still be one with all its smudges left out of the picture.
- Any other reject blames one of the screens that left a smudge on one of its flaws, even a hidden smudge. It's the one whose smudges, if they alone were left out, would leave the least error in total over all of the shirt's flaws. In a tie, it's the latest station.
- The output's count and rate of shirts include rejects. Its good shirts are those of the press's whole life, over the same clock.
- When a shirt that an order loaded comes off as a reject, and a spare remains, one more is to be loaded, in the order's fabric. That goes for a rejected spare too. Shirts that were already on the press may blame a screen, but aren't replaced and don't count toward the order.
- A replacement is still to be loaded from the moment that its reject comes off, so that turn's stops are made for it. Until then it counts for nothing.
- `run` loads a shirt on every turn while any is still to be loaded, and ends when none is and the press is empty. It hands over rejects too.
- A number out of range may lose the press, and breaking the rule on heaps may crash. README.md has to warn of both.
- The studio's report lists only the stops that were made.
