# Notes

## Open questions about the spec
- SPEC.md gives no physics and no units. The formulas here are simple ones that behave as a press does, and the caller sets their numbers. Nobody has measured them against a real press.
- Does a shirt ever go round twice, as in print, flash, print? Here it goes round once, so a second coat needs a second screen.
- Does ink dry in the air, as water-based ink does? Here only a heater dries it, as with plastisol, so a trace on a screen stays wet until it's cleaned off.

## Rules that must always hold
1. **No ink from nowhere.** Ink reaches a shirt only through a stencil, or from a screen that picked it up earlier.
2. **Dry ink stays put.** Dry ink never transfers.
3. **One station at a time.** All boards advance together by one station, so no shirt is lost, skipped or overtaken.
4. **Every smudge is signed.** A smudge names the screen that left it.
5. **No ink goes missing.** What a shirt loses, the screen gains, and the other way round, until the screen is cleaned.
6. **I'm told in time.** I hear of a dirty screen or a hot board as soon as it reaches my limit, and not before.
7. **The rate is honest.** It counts every turn and every stop.
