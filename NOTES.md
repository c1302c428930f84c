# Notes

## Open questions about the spec
There are none.

## Rules that must always hold
1. **No ink from nowhere.** Ink reaches a shirt only through a stencil, or from a screen that picked it up earlier.
2. **Dry ink stays put.** Dry ink never transfers, however hot its board is.
3. **One station at a time.** All boards advance together by one station, so no shirt is lost, skipped or overtaken.
4. **Every smudge is signed.** A smudge names the screen that left it.
5. **No ink goes missing.** What a shirt loses, the screen gains, and the other way round, until the screen is cleaned.
6. **I'm told in time.** I hear of a dirty screen or a hot board as soon as it reaches my limit, and not before. A screen's limits are its `clean_at` and, through blame, my standard.
7. **The rate is honest.** It counts every turn and every stop.
8. **Stops are for the shirts.** An order that stops to clean never turns while a shirt has yet to reach a dirty screen. One that stops to cool never turns a hot press while a shirt has yet to reach a screen or a heater. That goes for its first turn too, and it makes no other stop. The shirt may be on the press or still to be loaded, and one that's standing at a station has reached it.
9. **Cooling keeps ink firm.** Hot tack changes no stroke that's made during an order that stops to cool.
10. **The order is filled.** An order never makes more good shirts than it asked for, and makes fewer only when it has used all its spares.
11. **Blame has evidence.** A blamed screen left a smudge on a flaw of that shirt.
12. **Margins above and beside the art don't matter.** Blank rows above the art, or blank columns beside it, change no notice and no rate.
13. **Fineness changes no forecast.** Making each pixel n by n, with n times the rows dragged and n squared times the flaws allowed, changes no reject, blame, notice or rate.
14. **The rule on heaps is enough.** A caller that follows README.md's rule on heaps never corrupts memory, whichever calls it makes. The header gives the same rule, and the studio follows it.

## Other rules
These are the ones that neither SPEC.md nor README.md gives.

**Ink**
- In a stroke, a screen gives up some of its old traces, picks up new ones, drags them down, and prints. So the first shirt has no smudges, and a screen's print lies over its own smudges.
- A closed part of a screen touches only the top full coat of ink on the shirt, wet or dry. A partly open part reaches less deep.
- The `tack` share falls steadily to nothing as the ink dries, in whole percents that are rounded up. Hot tack doesn't fall, so a layer that's all but dry gets the whole of it.
- A screen holds at most a full coat of each earlier screen's ink at each pixel. Ink is lifted or dragged only as far as there's room, and the rest stays where it is. The ink below is dragged first.
- A trace on a screen never dries. Amounts are rounded down, so a very thin one stays there until the screen is cleaned.
- A later screen can lift a smudge, which keeps its own ink's tack and hot tack, and pass it on in that screen's name.
- Every smudge is listed, however faint, even if it lies on its own color or under another.
- A film that's a share f of a full coat hides 1 - (1 - f)^3 of what a full coat would. Colors are mixed as their bytes stand, with no gamma.

**Heat**
- A heater dries every layer on the shirt alike, whatever its thickness. A wet shirt may come off the press, since curing comes afterward.
- A hot board makes a stroke hot whichever shirt it got hot under. It doesn't change what a stencil lays down.
- A station does nothing to a bare board, except that a fan cools it. A fan also works while the press stands still.

**Verdicts and cleaning**
- A flaw counts inside the design or out, and a shirt is judged alike wet or dry. A screen can be blamed for a smudge that's hidden.
- Ink that a screen carries outside the design counts toward its `clean_at` too.
- Any shirt can blame a screen, even one that was on the press before the order. One that's standing at a screen when it's cleaned was printed before that.
- Only cleaning clears blame. So it lasts into the next order, and while the screen carries no ink.

**Stops and notices**
- A press that's turned by hand never stops by itself, however dirty or hot it is.
- Screens are cleaned one after another, and the boards cool meanwhile. If cooling is due in the same turn, it follows the cleaning, and is listed as a stop even if it then takes no time.
- A need that's passed over is listed once in an order, even if it goes away and comes back. If a replacement then makes it worth a stop, that stop is listed too.
- The studio's report lists only the stops that were made.

**The documents**
- README.md has to say that the formulas are simple and uncalibrated, that a number out of range may lose the press, and that breaking the rule on heaps may crash.
- README.md and the header both have to warn that closed mesh must be exactly 0, and what happens otherwise, and that too few blank rows below the art mislead, and how to leave enough.
