// Prints six good shirts, each with a red dot and then a blue one beside it.
#include <stdio.h>
#include "shirtpress.h"

// The art is the top row. The rest is room for streaks: a row for each shirt that may be printed.
enum { SHIRTS = 6, SPARES = 4, WIDTH = 2, HEIGHT = 1 + SHIRTS + SPARES };

static shirtpress_Station screen(shirtpress_Color color, uint8_t *stencil) {
  return (shirtpress_Station){.kind = shirtpress_Station_screen, .screen = {
    .ink = {.color = color, .opacity = 100, .tack = 10, .dries_above = 110, .heat_to_dry = 260},
    .stencil = {stencil, WIDTH * HEIGHT, 0},
    .coat = 100, .stroke_ms = 3000, .release = 20, .smear = 50, .clean_at = 10000,
  }};
}

static void show(void *context, const shirtpress_Shirt *shirt) {
  (void)context;
  printf("shirt %d: %s", (int)shirt->number, shirt->verdict.is_reject ? "reject" : "good");
  if (shirt->verdict.blames.is_some) printf(", blames station %d", (int)shirt->verdict.blames.value);
  puts("");
}

int main(void) {
  uint8_t left[WIDTH * HEIGHT] = {255, 0}, right[WIDTH * HEIGHT] = {0, 255};
  shirtpress_Color red = {255, 0, 0}, blue = {0, 0, 255}, white = {255, 255, 255};
  shirtpress_Station stations[] = {screen(red, left), screen(blue, right)};
  shirtpress_Setup setup = {
    .width = WIDTH, .height = HEIGHT, .stations = {stations, 2, 0},
    .move_ms = 1500, .load_ms = 4500, .clean_ms = 45000,
    .board_heat = {.room = 22, .resume_at = 50, .too_hot = 65, .lag_ms = 400000},
    .standard = {.is_some = true, .value = {.tolerance = 15, .flaws_allowed = 0}},
  };
  shirtpress_PressOrBadSetup made = shirtpress_Press_new(&setup);
  if (made.kind != shirtpress_PressOrBadSetup_ok) return 1;  // shirtpress_explain says why.

  shirtpress_Order order = {
    .shirts = SHIRTS, .spares = SPARES, .fabric = white, .stops_to_clean = true, .stops_to_cool = true,
  };
  shirtpress_NoticeList notices = shirtpress_run(&made.ok, &order, show, NULL);
  for (size_t i = 0; i < notices.size; i++) {
    const char *need = notices.data[i].need.kind == shirtpress_Need_cleaning ? "cleaning" : "cooling";
    printf("%s is needed after %d shirts\n", need, (int)notices.data[i].after_shirts);
  }
  printf("%.0f good shirts an hour\n", shirtpress_Press_output(&made.ok).good_shirts_per_hour);

  shirtpress_drop_NoticeList(&notices);
  shirtpress_drop_Press(&made.ok);
}
