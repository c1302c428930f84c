# Notes

## Open questions about the spec
- SPEC.md gives no physics and no units. The formulas here are simple ones that behave as a press does, and the caller sets their numbers. Nobody has measured them against a real press.
- Does a shirt ever go round twice, as in print, flash, print? Here it goes round once, so a second coat needs a second screen.
- Does ink dry in the air, as water-based ink does? Here only a heater dries it, as with plastisol, so a trace on a screen stays wet until it's cleaned off.
- Should `run` stop to cool once the last shirt has passed the last heater? Here it does, until the press is empty. That stop changes no shirt, and can lower a short order's rate a lot. The alternative is to list the need and carry on.
- Should a small, thick patch of ink make a screen dirty? Here `clean_at` is an average over the whole picture, so a wider blank margin puts cleaning off, and a small design may smudge every shirt with no notice. The alternative is a limit on the thickest pixel.
- If an order doesn't stop for a need, and the need goes away and comes back, should it be listed again? Here it's listed once for each order. The alternative is a notice each time, which for boards near their limit could be every few turns.

## Rules that must always hold
1. **No ink from nowhere.** Ink reaches a shirt only through a stencil, or from a screen that picked it up earlier.
2. **Dry ink stays put.** Dry ink never transfers.
3. **One station at a time.** All boards advance together by one station, so no shirt is lost, skipped or overtaken.
4. **Every smudge is signed.** A smudge names the screen that left it.
5. **No ink goes missing.** What a shirt loses, the screen gains, and the other way round, until the screen is cleaned.
6. **I'm told in time.** I hear of a dirty screen or a hot board as soon as it reaches my limit, and not before.
7. **The rate is honest.** It counts every turn and every stop.

## Other rules
- A closed part of a screen touches only the top full coat of ink on the shirt, wet or dry. A partly open part reaches less deep, and open mesh picks nothing up.
- A screen lifts the ink's `tack` share of what it touches. That share falls to nothing as the ink dries, in whole percents that are rounded up.
- A screen holds at most a full coat of each earlier screen's ink at each pixel. The rest stays on the shirt.
- In a stroke, a screen gives up some of its old traces, picks up new ones, drags them down a row, and prints. So the first shirt has no smudges, and a screen's print lies over its own smudges.
- Ink that's dragged to the bottom row stays there.
- A smudge is fully wet when it lands, so a later screen can pass it on, in that screen's name.
- Every smudge is listed, however faint, even if it lies on its own color or under another.
- Amounts are rounded down, so a very thin trace stays on a screen until it's cleaned.
- A film that's a share f of a full coat hides 1 - (1 - f)^3 of what a full coat would. Colors are mixed as their bytes stand, with no gamma.
- A heater dries every layer on the shirt alike, whatever its thickness. A hot board doesn't dry ink or change a print.
- A wet shirt may come off the press, since curing comes afterward. It's marked as not dry.
- Every turn takes the same time, which is the move plus the slowest station or the loading.
- A station does nothing to a bare board, except that a fan cools it.
- A press that's turned by hand never stops by itself, however dirty or hot it is.
- Screens are cleaned one after another, and the boards cool meanwhile. If cooling is due in the same turn, it follows the cleaning, and is listed as a stop even if it then takes no time.
- `run` first sees to what the press already needs, such as a screen that the last order left dirty.
- `run` doesn't stop to clean a screen that no more shirts will reach, or to cool an empty press. It still lists the need.
