// Tests that a caller who follows README.md's rule on heaps never corrupts memory.
#include <stdlib.h>
#include "check.h"
#include "shirtpress.h"

// No test reads a local that it changed inside a call that stopped, so shirtpress_TRY's longjmp is safe.
#ifndef __clang__
#pragma GCC diagnostic ignored "-Wclobbered"
#endif

// Makes a call that has to return. If the heap is NULL, it's a plain call, outside shirtpress_TRY.
#define WITH(heap, ...) ((heap) ? CHECK(shirtpress_TRY(heap, __VA_ARGS__) == shirtpress_RETURNED) : (void)(__VA_ARGS__))

static const shirtpress_ColorOrNone BLACK_SHIRT = {true, {0, 0, 0}};

#define WHITE_SCREEN(top_pixel) {                                                                                \
  .kind = shirtpress_Station_screen,                                                                             \
  .screen = {                                                                                                    \
    .ink = {.color = {255, 255, 255}, .opacity = 100, .tack = 10, .dries_above = 110, .heat_to_dry = 260},       \
    .stencil = {(uint8_t[]){top_pixel, 0}, 2, 0}, .coat = 100, .stroke_ms = 3000, .release = 50, .smear = 100,   \
  },                                                                                                             \
}

// The second screen lifts ink from every shirt, and then needs cleaning.
static const shirtpress_Setup SETUP = {
  .width = 1,
  .height = 2,
  .stations = {(shirtpress_Station[]){WHITE_SCREEN(255), WHITE_SCREEN(0)}, 2, 0},
  .move_ms = 1500,
  .load_ms = 4500,
  .clean_ms = 45000,
  .board_heat = {.room = 22, .resume_at = 50, .too_hot = 65, .lag_ms = 400000},
};

static void turns_by_hand(shirtpress_Heap *heap) {
  shirtpress_PressOrBadSetup made;
  WITH(heap, made = shirtpress_Press_new(&SETUP));
  CHECK(made.kind == shirtpress_PressOrBadSetup_ok);

  int shirts = 0, cleanings = 0;
  for (int turn = 0; turn < 120; turn++) {
    shirtpress_ShirtOrNone off;
    WITH(heap, off = shirtpress_Press_advance(&made.ok, BLACK_SHIRT));
    shirts += off.is_some;
    WITH(heap, shirtpress_drop_ShirtOrNone(&off));

    shirtpress_IntList dirty;
    WITH(heap, dirty = shirtpress_Press_dirty_screens(&made.ok));
    for (size_t i = 0; i < dirty.size; i++) WITH(heap, cleanings += shirtpress_Press_clean(&made.ok, dirty.data[i]));
    WITH(heap, shirtpress_drop_IntList(&dirty));

    shirtpress_BoardViewList boards;
    WITH(heap, boards = shirtpress_Press_view_boards(&made.ok));
    WITH(heap, shirtpress_drop_BoardViewList(&boards));
  }

  shirtpress_Output output;
  WITH(heap, output = shirtpress_Press_output(&made.ok));
  CHECK(shirts == 118 && cleanings == 119 && output.elapsed_ms == 6075000);
  WITH(heap, shirtpress_drop_Press(&made.ok));
  if (heap) shirtpress_free_heap(heap);
}

static void ignore_shirt(void *context, const shirtpress_Shirt *shirt) { (void)context, (void)shirt; }

// A press that's made with a heap is run and freed with it. Its notices go when the heap does.
static void runs_on_one_heap(shirtpress_Heap *heap) {
  shirtpress_Order order = {.shirts = 3};
  shirtpress_PressOrBadSetup made;
  shirtpress_Output output;
  WITH(heap, made = shirtpress_Press_new(&SETUP));
  WITH(heap, shirtpress_run(&made.ok, &order, ignore_shirt, NULL));
  WITH(heap, output = shirtpress_Press_output(&made.ok));
  CHECK(output.shirts == 3);
  WITH(heap, shirtpress_drop_Press(&made.ok));
}

// An order with a number out of range stops the call, which loses the heap, even one that was in good use.
static void loses_the_heap(shirtpress_Order bad_order) {
  shirtpress_Heap own = {0}, *heap = &own;
  runs_on_one_heap(heap);

  shirtpress_PressOrBadSetup made;
  WITH(heap, made = shirtpress_Press_new(&SETUP));
  CHECK(shirtpress_TRY(heap, shirtpress_run(&made.ok, &bad_order, ignore_shirt, NULL)) != shirtpress_RETURNED);
  CHECK(shirtpress_TRY(heap, shirtpress_Press_cool(&made.ok)) == shirtpress_HEAP_LOST);
  shirtpress_free_heap(heap);
}

// The rest draws callers, who keep several presses and their results on two heaps and on none.

// Each block begins with its owner, so one that's given back to another, or never given back, is noticed.
typedef struct { shirtpress_Heap *heap; int blocks; bool is_running; } Owner;
typedef union { Owner *owner; max_align_t alignment; } Label;

enum { OWNERS = 3, VALUES = 24 };
static shirtpress_Heap heaps[OWNERS - 1];
static Owner owners[OWNERS] = {{.heap = NULL}, {.heap = &heaps[0]}, {.heap = &heaps[1]}};

static void *allocate(void *owner, size_t size) {
  Label *label = calloc(1, sizeof *label + size);
  CHECK(label);
  label->owner = owner;
  label->owner->blocks++;
  return label + 1;
}

static Label *label_of(void *owner, void *block) {
  Label *label = (Label *)block - 1;
  CHECK(label->owner == owner);
  return label;
}

static void release(void *owner, void *block) {
  free(label_of(owner, block));
  ((Owner *)owner)->blocks--;
}

static void *allocate_plain(size_t size) { return allocate(&owners[0], size); }
static void release_plain(void *block) { release(&owners[0], block); }

static void *resize_plain(void *block, size_t size) {
  Label *label = realloc(label_of(&owners[0], block), sizeof *label + size);
  CHECK(label);
  return label + 1;
}

typedef enum { NOTHING, PRESS, BAD_SETUP, TEXT, SHIRT, NOTICES, SCREENS, BOARDS } Kind;

// Something that a call returned, and whose heap that was made with.
typedef struct {
  Kind kind;
  Owner *owner;
  union {
    shirtpress_PressOrBadSetup made;
    shirtpress_Text text;
    shirtpress_ShirtOrNone shirt;
    shirtpress_NoticeList notices;
    shirtpress_IntList screens;
    shirtpress_BoardViewList boards;
  };
} Value;

static Value values[VALUES];

static int below(int limit) { return rand() % limit; }

static void drop_shirt(shirtpress_Heap *heap, shirtpress_ShirtOrNone *off) {
  shirtpress_SmudgeList *smudges = &off->value.smudges;
  if (!off->is_some || below(2)) {
    WITH(heap, shirtpress_drop_ShirtOrNone(off));
  } else if (below(2)) {
    WITH(heap, shirtpress_drop_Shirt(&off->value));
  } else {
    if (smudges->size > 0 && below(2)) WITH(heap, shirtpress_drop_Smudge(&smudges->data[--smudges->size]));
    if (smudges->size > 0 && below(2)) WITH(heap, shirtpress_drop_U16List(&smudges->data[--smudges->size].film));
    WITH(heap, shirtpress_drop_SmudgeList(smudges));
    WITH(heap, shirtpress_drop_ColorList(&off->value.pixels));
  }
}

static void drop(Value *value) {
  shirtpress_Heap *heap = value->owner->heap;
  switch (value->kind) {
    case NOTHING: case BAD_SETUP: break;
    case PRESS: WITH(heap, shirtpress_drop_Press(&value->made.ok)); break;
    case TEXT: WITH(heap, shirtpress_drop_Text(&value->text)); break;
    case SHIRT: drop_shirt(heap, &value->shirt); break;
    case NOTICES: WITH(heap, shirtpress_drop_NoticeList(&value->notices)); break;
    case SCREENS: WITH(heap, shirtpress_drop_IntList(&value->screens)); break;
    case BOARDS: WITH(heap, shirtpress_drop_BoardViewList(&value->boards)); break;
  }
  value->kind = NOTHING;
}

// Frees all that an owner has, and gives it a new heap.
static void start_afresh(Owner *owner) {
  for (Value *value = values; value < values + VALUES; value++) {
    if (value->owner != owner) continue;
    if (!owner->heap) drop(value);
    value->kind = NOTHING;
  }

  if (owner->heap) {
    shirtpress_free_heap(owner->heap);
    *owner->heap = (shirtpress_Heap){.allocate = allocate, .release = release, .context = owner};
  }
  CHECK(owner->blocks == 0);
}

static void take_a_step(void);

static void step_meanwhile(void *context, const shirtpress_Shirt *shirt) {
  (void)context, (void)shirt;
  take_a_step();
}

// Makes any call on a press, and keeps what it returns in `result`.
static void call(shirtpress_Press *press, Value *result) {
  Owner *owner = result->owner;
  shirtpress_Heap *heap = owner->heap;
  shirtpress_Order order = {.shirts = below(4), .stops_to_clean = below(2)};
  switch (below(20)) {
    case 0: WITH(heap, shirtpress_Press_output(press)); break;
    case 1: WITH(heap, shirtpress_Press_is_empty(press)); break;
    case 2: WITH(heap, shirtpress_Press_needs_cooling(press)); break;
    case 3: WITH(heap, shirtpress_Press_cool(press)); break;
    case 4: WITH(heap, shirtpress_Press_clean(press, below(3))); break;
    case 5: result->kind = SCREENS, WITH(heap, result->screens = shirtpress_Press_dirty_screens(press)); break;
    case 6: result->kind = BOARDS, WITH(heap, result->boards = shirtpress_Press_view_boards(press)); break;
    case 7:
      result->kind = NOTICES, owner->is_running = true;
      WITH(heap, result->notices = shirtpress_run(press, &order, step_meanwhile, NULL));
      owner->is_running = false;
      break;
    case 8:
      // A number that's out of range loses all that was made with the heap.
      if (!heap || below(10)) break;
      order.shirts = -1;
      CHECK(shirtpress_TRY(heap, shirtpress_run(press, &order, step_meanwhile, NULL)) == shirtpress_PANICKED);
      CHECK(shirtpress_TRY(heap, shirtpress_drop_Press(press)) == shirtpress_HEAP_LOST);
      start_afresh(owner);
      break;
    default: result->kind = SHIRT, WITH(heap, result->shirt = shirtpress_Press_advance(press, BLACK_SHIRT));
  }
}

// Frees one value, and makes another in its place. A callback leaves the running press's heap alone.
static void take_a_step(void) {
  Value *result = &values[below(VALUES)], *source = &values[below(VALUES)];
  if (result->owner->is_running || source->owner->is_running || (result->kind == PRESS && below(16))) return;
  drop(result);
  result->owner = source->owner;
  if (source->kind == PRESS) {
    call(&source->made.ok, result);
  } else if (source->kind == BAD_SETUP) {
    result->kind = TEXT, WITH(source->owner->heap, result->text = shirtpress_explain(&source->made.failed));
  } else if (below(4) == 0) {
    shirtpress_Setup setup = SETUP;
    setup.width += below(4) == 0;
    result->owner = &owners[below(OWNERS)];
    if (result->owner->is_running) return;
    WITH(result->owner->heap, result->made = shirtpress_Press_new(&setup));
    result->kind = result->made.kind == shirtpress_PressOrBadSetup_ok ? PRESS : BAD_SETUP;
  }
}

static void makes_any_calls(void) {
  for (Owner *owner = owners; owner < owners + OWNERS; owner++) start_afresh(owner);
  for (int at = 0; at < VALUES; at++) values[at].owner = &owners[0];
  for (int caller = 0; caller < 500; caller++) {
    for (int step = 0; step < 2000; step++) take_a_step();
    for (Owner *owner = owners; owner < owners + OWNERS; owner++) start_afresh(owner);
  }
}

int main(void) {
  static const shirtpress_Allocator allocator = {allocate_plain, allocate_plain, resize_plain, release_plain};
  shirtpress_use_allocator(&allocator);
  makes_any_calls();

  shirtpress_Heap heap = {0};
  turns_by_hand(&heap);
  turns_by_hand(NULL);
  loses_the_heap((shirtpress_Order){.shirts = -1});
  loses_the_heap((shirtpress_Order){.shirts = 3, .spares = -1});
}
