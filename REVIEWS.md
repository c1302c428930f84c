# Reviews

## 2027-01-09, at 6244ca5
One bug, in calling the library as README.md says to. I found no wrong shirt, verdict, notice or rate.

### Bug: a caller that follows the README's rule on heaps crashes
README.md says that for a press made inside `shirtpress_TRY`, "every `run`, `Press_advance`, `Press_clean`, `Press_cool` and drop of it or of its results" has to be inside `shirtpress_TRY` with the same heap. The comment on `Press_new` says "every call that edits or frees it". Neither asks that of `Press_dirty_screens` or `Press_view_boards`, and studio.c calls `Press_output` outside.

**Input.** The ticket's times, heat and white screens, with `clean_at` 0. The picture is 1 by 2, and the two stations have the stencils `{255, 0}` and `{0, 0}`.

    shirtpress_Heap heap = {0};
    shirtpress_PressOrBadSetup made;
    shirtpress_TRY(&heap, made = shirtpress_Press_new(&setup));
    for (int turn = 0; turn < 120; turn++) {
      shirtpress_ShirtOrNone off;
      shirtpress_TRY(&heap, off = shirtpress_Press_advance(&made.ok, (shirtpress_ColorOrNone){true, {0, 0, 0}}));
      shirtpress_TRY(&heap, shirtpress_drop_ShirtOrNone(&off));
      shirtpress_IntList dirty = shirtpress_Press_dirty_screens(&made.ok);
      for (size_t i = 0; i < dirty.size; i++) shirtpress_TRY(&heap, shirtpress_Press_clean(&made.ok, dirty.data[i]));
      shirtpress_TRY(&heap, shirtpress_drop_IntList(&dirty));
    }

**Right answer.** 118 shirts come off, since the caller does just what the README asks. That's what happens if `Press_dirty_screens` and its drop are both inside `shirtpress_TRY`, or both outside.

**What it did.** The process died of a segmentation fault after about 12 turns, every time, with both `stet release` and `stet build`. `Press_view_boards` and its drop do the same, after about 14. A run of 10 turns ends normally, so a short test misses it.

### For the owner to decide
- **Should blank rows below the art change the forecast?** Rule 9, "Cropping doesn't matter", covers only rows above and columns beside. Take two 16 by 16 blocks side by side, with the studio's red and blue screens, fabric and order, a tolerance of 40 and 10 flaws allowed. Cropped to the art, that takes 120 blanks, for 590 good shirts an hour. With one blank row below, it takes 158, for 238 an hour, and with four it takes 140, for 332. So a tight crop hides streaks that a real shirt would have, with no warning.
- **Should ink that has only just dried be safe on a hot board?** This is the open question in NOTES.md, and I saw the same step. On the ticket's first press, a heater at 174 leaves a smudge of 1,550, and one at 175 leaves none.
- **Is it acceptable that a slip with heaps crashes, and that a bad number loses the press?** README.md warns of both. A list made inside `shirtpress_TRY` and dropped outside it aborted the process. An order of -1 shirts inside `shirtpress_TRY` lost the press, with its clock and counts.

### What I tried
- A new model in Python, written from NOTES.md, against the release build through its C calls, with AddressSanitizer on the C side. On 8,000 random presses (125,000 shirts, 30,000 hot strokes), every pixel, smudge, verdict, notice, rate and temperature agreed. They mixed orders with turns by hand, and had settings at the ends of their ranges, heaters just at the mark or colder than the room, and fans slower than still air.
- Bad setups from C, a heap that reaches its limit, and four presses on four threads. Each gave the right answer or refusal.
- Four million shirts in one order, 100 screens, eight screens of 1024 by 1024, and sixteen of 256 by 256 with faint halftones. Nothing took unduly long. Blame on faint halftones was a little slower than README.md says: about 800 ms a shirt on its larger press, and 3 ms a shirt in all on its smaller.
- The studio, with the README's orders, 1,200 random ones, orders with no screen or a screen twice, and a picture that can't be written.

## 2027-01-09, second review, at dbd72d8
I found no new bug. The one above is still open, since neither the code nor README.md's rule on heaps has changed.

### For the owner to decide
- **Should the size of the pixels change the forecast?** `smear` drags ink one row, however fine the picture is. Take the studio's sunset at 256 by 256, with each pixel made 2 by 2 and `flaws_allowed` made 800 to match. `WYRB...` goes from 173 blanks, 15 cleanings and 243 good shirts an hour to 120 blanks, no cleaning and 567. That ties with `BYRhW..`, so the heater seems to buy nothing. Doubling `smear` to 90 about makes up for it (232 an hour), but at 512 by 512 even 100 doesn't (567). The header says what `smear` does, but nothing warns that it has to go with the picture's size.
- **Should an all but closed background count as design?** The rule is "above 0", so a stencil that was saved with a background of 1 makes the whole picture the design. On `RYBW...` with no standard and a `clean_at` of 5,000, doing that to the red stencil alone takes 33 cleanings to none, and 192 shirts an hour to 567, with no warning.
- **Should the studio say when its report can't be written?** `studio shirts.ppm RYBW > /dev/full` loses the report, says nothing and exits with 0. A picture that can't be written gives a message and 1.
- **Should the studio mention a need that it didn't stop for?** With `.hBW..RYhh` the boards get too hot after 174 shirts, and the report only says "0 to cool". That was 2 of some 18,000 orders, both on the last shirts. In the rest, "first needs cleaning" and "first need cooling" gave the first need.

### What I tried
All of it was on the release build, from C or C++.
- The two earlier tickets that changed the rules, against NOTES.md, since the last review's model took NOTES.md as given. They agree.
- A new model of the ink, verdicts and dirty screens on wider pictures, up to 257 by 259, with stencils at odd addresses. On 3,000 presses (30,000 shirts) it agreed with both the library's plain and its wide vector code.
- Turning one press from another's callback, each with a heap of its own or none, moving a press to a new thread on each turn, moving its struct, and keeping shirts after their press is dropped. The answers were the same, and Valgrind found nothing in those that I ran under it.
- Junk in a setup's unused bytes, lists with a nonzero `capacity`, and a caller with other rounding modes or floating-point traps. None changed an answer or crashed.
- An allocator that fails at each of an order's 1,082 allocations in turn, and pictures of 2^48 to 2^56 pixels. Each gave `OUT_OF_MEMORY`, and the allocator got all its blocks back. A heap didn't grow over 300,000 turns.
- README.md's example, and its times and memory with no standard, which are about right. Mirroring the sunset left to right changed no count or rate.
