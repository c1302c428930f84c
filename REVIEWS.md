# Reviews

## 2027-01-09, at 6244ca5
One bug, in calling the library as README.md says to. I found no wrong shirt, verdict, notice or rate.

### Bug: a caller that follows the README's rule on heaps crashes
README.md says that for a press made inside `shirtpress_TRY`, "every `run`, `Press_advance`, `Press_clean`, `Press_cool` and drop of it or of its results" has to be inside `shirtpress_TRY` with the same heap. The comment on `Press_new` says "every call that edits or frees it". Neither asks that of `Press_dirty_screens` or `Press_view_boards`, and studio.c calls `Press_output` outside.

**Input.** The ticket's times, heat and white screens, with `clean_at` 0. The picture is 1 by 2, and the two stations have the stencils `{255, 0}` and `{0, 0}`.

    shirtpress_Heap heap = {0};
    shirtpress_PressOrBadSetup made;
    shirtpress_TRY(&heap, made = shirtpress_Press_new(&setup));
    for (int turn = 0; turn < 120; turn++) {
      shirtpress_ShirtOrNone off;
      shirtpress_TRY(&heap, off = shirtpress_Press_advance(&made.ok, (shirtpress_ColorOrNone){true, {0, 0, 0}}));
      shirtpress_TRY(&heap, shirtpress_drop_ShirtOrNone(&off));
      shirtpress_IntList dirty = shirtpress_Press_dirty_screens(&made.ok);
      for (size_t i = 0; i < dirty.size; i++) shirtpress_TRY(&heap, shirtpress_Press_clean(&made.ok, dirty.data[i]));
      shirtpress_TRY(&heap, shirtpress_drop_IntList(&dirty));
    }

**Right answer.** 118 shirts come off, since the caller does just what the README asks. That's what happens if `Press_dirty_screens` and its drop are both inside `shirtpress_TRY`, or both outside.

**What it did.** The process died of a segmentation fault after about 12 turns, every time, with both `stet release` and `stet build`. `Press_view_boards` and its drop do the same, after about 14. A run of 10 turns ends normally, so a short test misses it.

### For the owner to decide
- **Should blank rows below the art change the forecast?** Rule 9, "Cropping doesn't matter", covers only rows above and columns beside. Take two 16 by 16 blocks side by side, with the studio's red and blue screens, fabric and order, a tolerance of 40 and 10 flaws allowed. Cropped to the art, that takes 120 blanks, for 590 good shirts an hour. With one blank row below, it takes 158, for 238 an hour, and with four it takes 140, for 332. So a tight crop hides streaks that a real shirt would have, with no warning.
- **Should ink that has only just dried be safe on a hot board?** This is the open question in NOTES.md, and I saw the same step. On the ticket's first press, a heater at 174 leaves a smudge of 1,550, and one at 175 leaves none.
- **Is it acceptable that a slip with heaps crashes, and that a bad number loses the press?** README.md warns of both. A list made inside `shirtpress_TRY` and dropped outside it aborted the process. An order of -1 shirts inside `shirtpress_TRY` lost the press, with its clock and counts.

### What I tried
- A new model in Python, written from NOTES.md, against the release build through its C calls, with AddressSanitizer on the C side. On 8,000 random presses (125,000 shirts, 30,000 hot strokes), every pixel, smudge, verdict, notice, rate and temperature agreed. They mixed orders with turns by hand, and had settings at the ends of their ranges, heaters just at the mark or colder than the room, and fans slower than still air.
- Bad setups from C, a heap that reaches its limit, and four presses on four threads. Each gave the right answer or refusal.
- Four million shirts in one order, 100 screens, eight screens of 1024 by 1024, and sixteen of 256 by 256 with faint halftones. Nothing took unduly long. Blame on faint halftones was a little slower than README.md says: about 800 ms a shirt on its larger press, and 3 ms a shirt in all on its smaller.
- The studio, with the README's orders, 1,200 random ones, orders with no screen or a screen twice, and a picture that can't be written.
