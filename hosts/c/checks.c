// Tests the calls that studio.c doesn't make, and a large press.
#include <string.h>
#include "check.h"
#include "shirtpress.h"

static const shirtpress_Color WHITE = {255, 255, 255};

static shirtpress_Station red_screen(uint8_t *stencil, size_t size) {
  shirtpress_Screen screen = {
    .ink = {.color = {255, 0, 0}, .opacity = 100, .tack = 20, .dries_above = 100, .heat_to_dry = 240},
    .stencil = {stencil, size, 0},
    .coat = 100,
    .stroke_ms = 2000,
    .release = 50,
    .smear = 25,
    .clean_at = 1000,
  };
  return (shirtpress_Station){.kind = shirtpress_Station_screen, .screen = screen};
}

static shirtpress_Setup setup_of(uint32_t width, uint32_t height, shirtpress_Station *stations, size_t count) {
  return (shirtpress_Setup){
    .width = width,
    .height = height,
    .stations = {stations, count, 0},
    .move_ms = 1000,
    .load_ms = 5000,
    .clean_ms = 30000,
    .board_heat = {.room = 20, .resume_at = 22, .too_hot = 25, .lag_ms = 300000},
  };
}

static shirtpress_Press new_press(shirtpress_Setup setup) {
  shirtpress_PressOrBadSetup made = shirtpress_Press_new(&setup);
  CHECK(made.kind == shirtpress_PressOrBadSetup_ok);
  return made.ok;
}

// Prints an order on a new press, and returns that press's output.
static shirtpress_Output print_on(shirtpress_Setup setup, shirtpress_Order order, shirtpress_run_deliver deliver,
                                  void *context) {
  shirtpress_Press press = new_press(setup);
  shirtpress_NoticeList notices = shirtpress_run(&press, &order, deliver, context);
  shirtpress_Output output = shirtpress_Press_output(&press);
  shirtpress_drop_NoticeList(&notices);
  shirtpress_drop_Press(&press);
  return output;
}

static void turns_by_hand(void) {
  uint8_t left[] = {255, 0}, right[] = {0, 255};
  shirtpress_Station stations[] = {
    red_screen(left, 2),
    red_screen(right, 2),
    {.kind = shirtpress_Station_heater, .heater = {.celsius = 160, .on_ms = 4000, .lag_ms = 60000}},
  };
  shirtpress_Press made = new_press(setup_of(2, 1, stations, 3)), *press = &made;
  left[0] = 0;  // The press has its own copy.

  for (int turn = 0; turn < 5; turn++) {
    shirtpress_ShirtOrNone off = shirtpress_Press_advance(press, (shirtpress_ColorOrNone){turn < 2, WHITE});
    CHECK(off.is_some == (turn >= 3));
    if (off.is_some) CHECK(off.value.number == turn - 3 && off.value.is_dry && off.value.pixels.size == 2);
    if (off.is_some) CHECK(off.value.verdict.flaws == 0 && !off.value.verdict.is_reject && !off.value.verdict.blames.is_some);
    if (turn == 3) CHECK(off.value.smudges.size == 0);
    if (turn == 4) {
      CHECK(off.value.smudges.size == 1);
      shirtpress_Smudge smudge = off.value.smudges.data[0];
      CHECK(smudge.left_by == 1 && smudge.printed_by == 0 && smudge.film.data[0] == 1000 && smudge.film.data[1] == 0);
    }
    shirtpress_drop_ShirtOrNone(&off);
  }
  CHECK(shirtpress_Press_is_empty(press));

  shirtpress_IntList dirty = shirtpress_Press_dirty_screens(press);
  CHECK(dirty.size == 1 && dirty.data[0] == 1);
  shirtpress_drop_IntList(&dirty);
  CHECK(shirtpress_Press_clean(press, 1) && !shirtpress_Press_clean(press, 2) && !shirtpress_Press_clean(press, -1));

  CHECK(shirtpress_Press_needs_cooling(press));
  int64_t cooling_ms = shirtpress_Press_cool(press);
  shirtpress_BoardViewList boards = shirtpress_Press_view_boards(press);
  CHECK(boards.size == 4);
  for (size_t at = 0; at < 4; at++) CHECK(boards.data[at].number == (int64_t)(at + 3) % 4 && boards.data[at].celsius <= 22);
  shirtpress_drop_BoardViewList(&boards);

  shirtpress_Output output = shirtpress_Press_output(press);
  CHECK(output.shirts == 2 && output.good_shirts == 2 && output.elapsed_ms == 5 * 6000 + 30000 + cooling_ms);
  shirtpress_drop_Press(press);
}

static void note_smudge(void *context, const shirtpress_Shirt *shirt) {
  if (shirt->smudges.size > 0) *(int *)context = shirt->smudges.data[0].film.data[0];
}

// Returns how thick the second shirt's smudge is. The heater makes each board too hot, and dries nothing.
static int smudge_with(uint8_t hot_tack, bool stops_to_cool) {
  uint8_t left[] = {255, 0}, right[] = {0, 255};
  shirtpress_Station stations[] = {
    red_screen(left, 2),
    {.kind = shirtpress_Station_heater, .heater = {.celsius = 100, .on_ms = 4000, .lag_ms = 60000}},
    red_screen(right, 2),
  };
  stations[0].screen.ink.hot_tack = hot_tack;

  shirtpress_Order order = {.shirts = 2, .fabric = WHITE, .stops_to_cool = stops_to_cool};
  int film = 0;
  print_on(setup_of(2, 1, stations, 3), order, note_smudge, &film);
  return film;
}

static void lifts_more_from_a_hot_board(void) {
  CHECK(smudge_with(30, false) == 2500);
  CHECK(smudge_with(30, true) == 1000 && smudge_with(0, false) == 1000);
}

static void note_lowest_row(void *context, const shirtpress_Shirt *shirt) {
  for (int row = 0; row < 3 && shirt->smudges.size > 0; row++) {
    if (shirt->smudges.data[0].film.data[row] > 0) *(int *)context = row;
  }
}

// Returns how far down the second shirt's smudge reaches, from ink at the top of three rows.
static int lowest_row_with(uint32_t drag) {
  uint8_t top[] = {255, 0, 0}, closed[] = {0, 0, 0};
  shirtpress_Station stations[] = {red_screen(top, 3), red_screen(closed, 3)};
  shirtpress_Setup setup = setup_of(1, 3, stations, 2);
  setup.drag = drag;

  shirtpress_Order order = {.shirts = 2, .fabric = WHITE};
  int row = -1;
  print_on(setup, order, note_lowest_row, &row);
  return row;
}

static void drags_by_the_setting(void) {
  CHECK(lowest_row_with(0) == 1 && lowest_row_with(2) == 2 && lowest_row_with(UINT32_MAX) == 0);
}

static void refuses_bad_setups(void) {
  uint8_t stencil[] = {255, 0};
  shirtpress_Station station = red_screen(stencil, 2);
  shirtpress_Setup setup = setup_of(3, 1, &station, 1);
  shirtpress_PressOrBadSetup made = shirtpress_Press_new(&setup);
  CHECK(made.kind == shirtpress_PressOrBadSetup_failed && made.failed.kind == shirtpress_BadSetup_wrong_stencil_size);

  const char *expected = "the stencil at station 0 isn't the size of the picture";
  shirtpress_Text why = shirtpress_explain(&made.failed);
  CHECK(why.size == strlen(expected) && memcmp(why.data, expected, why.size) == 0);
  shirtpress_drop_Text(&why);
}

static bool stops_making(shirtpress_Setup setup) {
  shirtpress_Heap heap = {0};
  bool stopped = shirtpress_TRY(&heap, shirtpress_Press_new(&setup)) != shirtpress_RETURNED;
  shirtpress_free_heap(&heap);
  return stopped;
}

#define CHECK_RANGE(field, last_good, first_bad) \
  (field = first_bad, CHECK(stops_making(setup)), field = last_good, CHECK(!stops_making(setup)))

static void checks_each_range(void) {
  uint8_t stencil[] = {255, 0};
  shirtpress_Station stations[] = {
    red_screen(stencil, 2),
    {.kind = shirtpress_Station_heater, .heater = {.celsius = 160, .on_ms = 4000, .lag_ms = 60000}},
    {.kind = shirtpress_Station_fan, .fan = {.lag_ms = 60000}},
  };
  shirtpress_Setup setup = setup_of(2, 1, stations, 3);
  shirtpress_Screen *screen = &stations[0].screen;
  CHECK_RANGE(screen->ink.opacity, 100, 101);
  CHECK_RANGE(screen->ink.tack, 100, 101);
  CHECK_RANGE(screen->ink.hot_tack, 100, 101);
  CHECK_RANGE(screen->ink.dries_above, -273, -274);
  CHECK_RANGE(screen->ink.heat_to_dry, 1, 0);
  CHECK_RANGE(screen->coat, 100, 101);
  CHECK_RANGE(screen->release, 100, 101);
  CHECK_RANGE(screen->smear, 100, 101);
  CHECK_RANGE(screen->clean_at, shirtpress_full_coat, shirtpress_full_coat + 1);
  CHECK_RANGE(stations[1].heater.celsius, -273, -274);
  CHECK_RANGE(stations[1].heater.lag_ms, 1, 0);
  CHECK_RANGE(stations[2].fan.lag_ms, 1, 0);
  CHECK_RANGE(setup.board_heat.room, -273, -274);
  CHECK_RANGE(setup.board_heat.lag_ms, 1, 0);
  setup.standard.is_some = true;
  CHECK_RANGE(setup.standard.value.flaws_allowed, 0, -1);
}

enum { SIDE = 256, SCREENS = 16, SHIRTS = 100 };

static void check_large_shirt(void *context, const shirtpress_Shirt *shirt) {
  int64_t *count = context;
  CHECK(shirt->number == (*count)++ && shirt->pixels.size == SIDE * SIDE);
  if (shirt->number == SHIRTS - 1) CHECK(shirt->smudges.size == SCREENS * (SCREENS - 1) / 2);
}

static void count_blames(void *context, const shirtpress_Shirt *shirt) {
  CHECK(shirt->verdict.is_reject || !shirt->verdict.blames.is_some);
  *(int64_t *)context += shirt->verdict.blames.is_some;
}

// Nothing is dried, and every screen comes to carry every earlier ink. That's the most work for its size.
static shirtpress_Setup large_setup(int row_step) {
  static uint8_t stencils[SCREENS][SIDE * SIDE];
  static shirtpress_Station stations[SCREENS];
  for (int at = 0; at < SCREENS; at++) {
    for (int pixel = at; pixel < SIDE * SIDE; pixel += SCREENS) stencils[at][pixel] = pixel / SIDE % row_step ? 0 : 255;
    stations[at] = red_screen(stencils[at], SIDE * SIDE);
  }

  return setup_of(SIDE, SIDE, stations, SCREENS);
}

static void runs_a_large_press(void) {
  shirtpress_Order order = {.shirts = SHIRTS, .fabric = WHITE, .stops_to_clean = false, .stops_to_cool = false};
  int64_t count = 0;
  print_on(large_setup(1), order, check_large_shirt, &count);
  CHECK(count == SHIRTS);
}

// The art is on every other row, and may be as flawed as it likes. From the second shirt on, every screen smudges
// the rows between, so nearly every pixel is a flaw, and finding the screen to blame is the most work too.
static void inspects_a_large_press(void) {
  shirtpress_Setup setup = large_setup(2);
  setup.standard = (shirtpress_StandardOrNone){true, {.tolerance = 0, .flaws_allowed = SIDE * SIDE / 2}};
  shirtpress_Order order = {.shirts = 10, .fabric = WHITE, .spares = 5};
  int64_t blames = 0;
  shirtpress_Output output = print_on(setup, order, count_blames, &blames);
  CHECK(output.shirts == 15 && output.good_shirts == 1 && blames == 14);
}

int main(void) {
  turns_by_hand();
  lifts_more_from_a_hot_board();
  drags_by_the_setting();
  refuses_bad_setups();
  checks_each_range();
  runs_a_large_press();
  inspects_a_large_press();
}
