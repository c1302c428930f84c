// A small studio program. It prints a sunset in each color order that it's given, says how each run
// went, and draws some of the shirts side by side, with the rejects marked in red.
// Start at try_order, which makes the three calls that matter.
#include <signal.h>
#include <stdio.h>
#include <stdlib.h>
#include <string.h>
#include "shirtpress.h"

enum { SIDE = 128, PIXELS = SIDE * SIDE, SHIRTS = 120, SPARES = 60 };

// The shirts that go in the picture, counting from 0. The order's last shirt follows them.
static const int SHOWN[] = {0, 4, 12, 40};
enum { COLUMNS = sizeof SHOWN / sizeof *SHOWN + 1, GAP = 4, TILE = SIDE + GAP, SHEET_WIDTH = COLUMNS * TILE };

// Few of the rejects are among those, so beneath them is a tick for each blank that was used.
enum { TICK = (SHEET_WIDTH - GAP) / (SHIRTS + SPARES), TICK_HEIGHT = 8, ROW_HEIGHT = TILE + TICK_HEIGHT + GAP };
static const shirtpress_Color PAPER = {255, 255, 255}, GOOD = {190, 190, 190}, REJECT = {255, 0, 0};

static const char USAGE[] =
  "usage: studio PICTURE.ppm ORDER...\n"
  "An order has a letter for each station: R, Y, B or W for the red, yellow, blue or white screen,\n"
  "h for a heater, f for a fan, and . for nothing.\n";

static const struct { char letter; const char *name; shirtpress_Color color; } INKS[] = {
  {'R', "red", {226, 62, 54}},
  {'Y', "yellow", {255, 205, 60}},
  {'B', "blue", {30, 130, 200}},
  {'W', "white", {250, 248, 240}},
};
enum { INK_COUNT = sizeof INKS / sizeof *INKS };

static uint8_t stencils[INK_COUNT][PIXELS];

static bool in_disc(int x, int y, int center_x, int center_y, int radius) {
  return (x - center_x) * (x - center_x) + (y - center_y) * (y - center_y) < radius * radius;
}

// Returns the letter of the ink that belongs at a pixel, or 0 for bare fabric.
static char artwork(int x, int y) {
  bool is_sail = y < 86 && ((x > 88 && x - 88 < (y - 50) / 2) || (x < 87 && 87 - x < (y - 60) / 2));
  bool is_hull = y >= 88 && y < 94 && abs(x - 89) < 19 - (y - 88);
  if (is_sail || is_hull) return 'W';
  if (!in_disc(x, y, 64, 60, 52)) return 0;
  if (y >= 74) return (y + abs(x % 16 - 8) / 3) % 9 < 5 ? 'B' : 0;
  if (in_disc(x, y, 56, 58, 25)) return y < 70 ? 'Y' : 0;
  return !in_disc(x, y, 56, 58, 29) && y % 12 < 7 && y < 70 ? 'R' : 0;
}

static int find_ink(char letter) {
  for (int ink = 0; ink < INK_COUNT; ink++) {
    if (INKS[ink].letter == letter) return ink;
  }
  return -1;
}

static shirtpress_Station station_for(char letter) {
  if (letter == '.') return (shirtpress_Station){.kind = shirtpress_Station_idle};
  if (letter == 'f') return (shirtpress_Station){.kind = shirtpress_Station_fan, .fan = {.lag_ms = 40000}};
  if (letter == 'h') {
    shirtpress_Heater heater = {.celsius = 180, .on_ms = 4000, .lag_ms = 150000};
    return (shirtpress_Station){.kind = shirtpress_Station_heater, .heater = heater};
  }

  int ink = find_ink(letter);
  shirtpress_Screen screen = {
    .ink = {.color = INKS[ink].color, .opacity = 100, .tack = 14, .dries_above = 110, .heat_to_dry = 260},
    .stencil = {stencils[ink], PIXELS, 0},
    .coat = 100,
    .stroke_ms = 3000,
    .release = 9,
    .smear = 45,
    .clean_at = 10000,
  };
  return (shirtpress_Station){.kind = shirtpress_Station_screen, .screen = screen};
}

typedef struct {
  shirtpress_Color *row;  // This order's row of the picture.
  int *blames;            // How many rejects blame each station.
} Tally;

static void fill(shirtpress_Color *row, int left, int top, int width, int height, shirtpress_Color color) {
  for (int y = top; y < top + height; y++) {
    for (int x = left; x < left + width; x++) row[y * SHEET_WIDTH + x] = color;
  }
}

// The shirt is only lent, so this copies what it wants to keep.
static void take_shirt(void *context, const shirtpress_Shirt *shirt) {
  Tally *tally = context;
  bool is_reject = shirt->verdict.is_reject;
  if (shirt->verdict.blames.is_some) tally->blames[shirt->verdict.blames.value]++;

  fill(tally->row, GAP / 2 + (int)shirt->number * TICK, TILE, TICK - 1, TICK_HEIGHT, is_reject ? REJECT : GOOD);
  for (int column = 0; column < COLUMNS; column++) {
    // Any shirt may turn out to be the last, so each is drawn there over the one before.
    if (column < COLUMNS - 1 && SHOWN[column] != shirt->number) continue;
    fill(tally->row, column * TILE, 0, TILE, TILE, is_reject ? REJECT : PAPER);
    for (int y = 0; y < SIDE; y++) {
      shirtpress_Color *line = tally->row + (y + GAP / 2) * SHEET_WIDTH + column * TILE + GAP / 2;
      memcpy(line, shirt->pixels.data + y * SIDE, SIDE * sizeof *line);
    }
  }
}

static void report(const char *letters, shirtpress_Output output, const Tally *tally, shirtpress_NoticeList notices) {
  printf("%s: %d good shirts from %d blanks, and %.0f good shirts an hour\n", letters, (int)output.good_shirts,
         (int)output.shirts, output.good_shirts_per_hour);

  size_t worst = 0;
  for (size_t at = 0; letters[at]; at++) {
    if (tally->blames[at] >= tally->blames[worst]) worst = at;
  }
  if (tally->blames[worst] > 0) {
    printf("  the %s screen is blamed most often, by %d of %d rejects\n", INKS[find_ink(letters[worst])].name,
           tally->blames[worst], (int)(output.shirts - output.good_shirts));
  } else {
    puts("  no screen is blamed");
  }

  int cleanings = 0, coolings = 0;
  for (size_t i = 0; i < notices.size; i++) {
    shirtpress_Notice notice = notices.data[i];
    if (!notice.stop_ms.is_some) continue;
    if (notice.need.kind == shirtpress_Need_cooling) {
      if (coolings++ == 0) printf("  the boards first need cooling after %d shirts\n", (int)notice.after_shirts);
    } else if (cleanings++ == 0) {
      printf("  the %s screen first needs cleaning after %d shirts\n", INKS[find_ink(letters[notice.need.cleaning])].name,
             (int)notice.after_shirts);
    }
  }
  printf("  stops: %d to clean, %d to cool\n", cleanings, coolings);
}

// Every run that may have begun its report ends here. A write that failed earlier has left its mark in ferror.
_Noreturn static void finish(int status) {
  bool is_lost = ferror(stdout) || fclose(stdout) != 0;
  if (is_lost) fputs("studio: the report: can't be written\n", stderr);
  exit(is_lost ? 1 : status);
}

_Noreturn static void die(const char *what, const char *why) {
  fprintf(stderr, "studio: %s: %s\n", what, why);
  finish(1);
}

// Without shirtpress_TRY, a number that's out of its range would end the process. A press that's made inside it needs
// the same heap for every call, on the press or on anything that comes of it.
#define TRY(heap, what, ...) (shirtpress_TRY(heap, __VA_ARGS__) == shirtpress_RETURNED ? (void)0 : die(what, shirtpress_stopped()))

// Returns zeroed memory, with an item for each station.
static void *allocate_per_station(const char *letters, size_t item_size) {
  void *items = calloc(strlen(letters), item_size);
  if (!items) die(letters, "out of memory");
  return items;
}

// The caller frees its stations.
static shirtpress_Setup setup_for(const char *letters) {
  size_t count = strlen(letters);
  shirtpress_Station *stations = allocate_per_station(letters, sizeof *stations);
  for (size_t at = 0; at < count; at++) stations[at] = station_for(letters[at]);

  return (shirtpress_Setup){
    .width = SIDE,
    .height = SIDE,
    .stations = {stations, count, 0},
    .move_ms = 1500,
    .load_ms = 4500,
    .clean_ms = 45000,
    .board_heat = {.room = 22, .resume_at = 50, .too_hot = 65, .lag_ms = 400000},
    .standard = {.is_some = true, .value = {.tolerance = 64, .flaws_allowed = 200}},
    .drag = 1,  // This and the flaws allowed go with SIDE, so finer art needs more of both.
  };
}

static const shirtpress_Order ORDER = {
  .shirts = SHIRTS,
  .fabric = {24, 28, 48},
  .stops_to_clean = true,
  .stops_to_cool = true,
  .spares = SPARES,
};

_Noreturn static void die_of_bad_setup(shirtpress_Heap *heap, const char *letters, const shirtpress_BadSetup *problem) {
  shirtpress_Text why;
  TRY(heap, letters, why = shirtpress_explain(problem));
  fprintf(stderr, "studio: %s: %.*s\n", letters, (int)why.size, why.data);
  finish(1);
}

// Makes a press, prints the order on it, and reads its output.
static void try_order(const char *letters, shirtpress_Color *row) {
  shirtpress_Setup setup = setup_for(letters);
  Tally tally = {.row = row, .blames = allocate_per_station(letters, sizeof *tally.blames)};
  shirtpress_Heap heap = {0};
  shirtpress_PressOrBadSetup made;
  shirtpress_NoticeList notices;
  shirtpress_Output output;

  TRY(&heap, letters, made = shirtpress_Press_new(&setup));
  if (made.kind == shirtpress_PressOrBadSetup_failed) die_of_bad_setup(&heap, letters, &made.failed);
  TRY(&heap, letters, notices = shirtpress_run(&made.ok, &ORDER, take_shirt, &tally));
  TRY(&heap, letters, output = shirtpress_Press_output(&made.ok));

  report(letters, output, &tally, notices);
  shirtpress_free_heap(&heap);  // This frees the press and the notices.
  free(tally.blames);
  free(setup.stations.data);
}

int main(int argc, char **argv) {
  bool is_valid = argc > 2;
  for (int i = 2; i < argc; i++) is_valid &= argv[i][0] && strspn(argv[i], "RYBWhf.") == strlen(argv[i]);
  if (!is_valid) {
    fputs(USAGE, stderr);
    return 2;
  }

  // These would end the studio in the middle of a write, with no message and no picture. Now the write just fails.
  signal(SIGPIPE, SIG_IGN);
  signal(SIGXFSZ, SIG_IGN);

  for (int pixel = 0; pixel < PIXELS; pixel++) {
    int ink = find_ink(artwork(pixel % SIDE, pixel / SIDE));
    if (ink >= 0) stencils[ink][pixel] = 255;
  }

  size_t rows = (size_t)argc - 2, row_size = SHEET_WIDTH * ROW_HEIGHT;
  shirtpress_Color *sheet = malloc(rows * row_size * sizeof *sheet);
  if (!sheet) die(argv[1], "out of memory");
  memset(sheet, 255, rows * row_size * sizeof *sheet);
  for (size_t row = 0; row < rows; row++) try_order(argv[row + 2], sheet + row * row_size);

  // If the output is closed, this file takes its place. So it's closed again before any more of the report is written.
  FILE *file = fopen(argv[1], "wb");
  if (!file) die(argv[1], "can't be opened");
  fprintf(file, "P6\n%d %zu\n255\n", SHEET_WIDTH, rows * ROW_HEIGHT);
  bool is_whole = fwrite(sheet, row_size * sizeof *sheet, rows, file) == rows;
  if (fclose(file) != 0 || !is_whole) die(argv[1], "can't be written");
  free(sheet);
  finish(0);
}
