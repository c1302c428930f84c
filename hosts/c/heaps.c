// Tests that a caller who follows README.md's rule on heaps never corrupts memory.
#include <stdio.h>
#include <stdlib.h>
#include "shirtpress.h"

#define CHECK(condition) \
  ((condition) ? (void)0 : (fprintf(stderr, "heaps.c:%d: failed: %s\n", __LINE__, #condition), exit(1)))

// A call that stops ends the test, so no local is read after shirtpress_TRY's longjmp.
#ifndef __clang__
#pragma GCC diagnostic ignored "-Wclobbered"
#endif

// Makes a call that has to return. If the heap is NULL, it's a plain call, outside shirtpress_TRY.
#define WITH(heap, ...) ((heap) ? CHECK(shirtpress_TRY(heap, __VA_ARGS__) == shirtpress_RETURNED) : (void)(__VA_ARGS__))

static const shirtpress_ColorOrNone BLACK_SHIRT = {true, {0, 0, 0}};

#define WHITE_SCREEN(top_pixel) {                                                                                \
  .kind = shirtpress_Station_screen,                                                                             \
  .screen = {                                                                                                    \
    .ink = {.color = {255, 255, 255}, .opacity = 100, .tack = 10, .dries_above = 110, .heat_to_dry = 260},       \
    .stencil = {(uint8_t[]){top_pixel, 0}, 2, 0}, .coat = 100, .stroke_ms = 3000, .release = 50, .smear = 100,   \
  },                                                                                                             \
}

// The second screen lifts ink from every shirt, and then needs cleaning.
static const shirtpress_Setup SETUP = {
  .width = 1,
  .height = 2,
  .stations = {(shirtpress_Station[]){WHITE_SCREEN(255), WHITE_SCREEN(0)}, 2, 0},
  .move_ms = 1500,
  .load_ms = 4500,
  .clean_ms = 45000,
  .board_heat = {.room = 22, .resume_at = 50, .too_hot = 65, .lag_ms = 400000},
};

// The rule lets a caller ask for a list with any heap, and has it free the list with the press's.
static void turns_by_hand(shirtpress_Heap *heap, shirtpress_Heap *asking_heap) {
  shirtpress_PressOrBadSetup made;
  WITH(heap, made = shirtpress_Press_new(&SETUP));
  CHECK(made.kind == shirtpress_PressOrBadSetup_ok);

  int shirts = 0, cleanings = 0;
  for (int turn = 0; turn < 120; turn++) {
    shirtpress_ShirtOrNone off;
    WITH(heap, off = shirtpress_Press_advance(&made.ok, BLACK_SHIRT));
    shirts += off.is_some;
    WITH(heap, shirtpress_drop_ShirtOrNone(&off));

    shirtpress_IntList dirty;
    WITH(asking_heap, dirty = shirtpress_Press_dirty_screens(&made.ok));
    for (size_t i = 0; i < dirty.size; i++) WITH(heap, cleanings += shirtpress_Press_clean(&made.ok, dirty.data[i]));
    WITH(heap, shirtpress_drop_IntList(&dirty));

    shirtpress_BoardViewList boards;
    WITH(asking_heap, boards = shirtpress_Press_view_boards(&made.ok));
    WITH(heap, shirtpress_drop_BoardViewList(&boards));
  }

  shirtpress_Output output;
  WITH(asking_heap, output = shirtpress_Press_output(&made.ok));
  CHECK(shirts == 118 && cleanings == 119 && output.elapsed_ms == 6075000);
  WITH(heap, shirtpress_drop_Press(&made.ok));
  if (heap) shirtpress_free_heap(heap);
}

int main(void) {
  shirtpress_Heap first = {0}, second = {0};
  turns_by_hand(NULL, NULL);
  turns_by_hand(&first, &first);
  turns_by_hand(&second, NULL);
}
