// Pushes a monsoon's worth of readings for a large network, and checks that every tip comes out in
// a storm, though the network is saved and restored each week and at the end. The first argument is
// the number of stations, and the second the number of days.
#include <stdio.h>
#include <stdlib.h>
#include <time.h>

#include "raingauge.h"

enum { STEP = 300, WEEK = 7 * 86400, COUNTER_SIZE = 65536 };

static int64_t thresholds[] = {10000, 50000};
static raingauge_Period periods[] = {
  {.length = 900, .thresholds = {.data = thresholds, .size = 2}},
  {.length = 3600, .thresholds = {.data = thresholds, .size = 2}},
  {.length = 3 * 3600, .counts_outages = true},
  {.length = 72 * 3600, .counts_outages = true},
};

static const raingauge_Settings settings = {
  .gauge = {.counter_size = COUNTER_SIZE, .rollover_margin = COUNTER_SIZE,
            .max_tips_per_minute = 20, .micrometers_per_tip = 200, .max_silence = 2 * STEP},
  .dry_spell = 6 * 3600,
  .periods = {.data = periods, .size = 4},
};

typedef struct { int64_t counter, fallen, unreported, in_storms; bool is_raining; } Site;

static void check(bool is_true, const char *what) {
  if (is_true) return;
  fprintf(stderr, "failed: %s\n", what);
  exit(1);
}

// Moves a site's weather on by one step.
static void rain_on(Site *site) {
  if (rand() % 100 == 0) site->is_raining = !site->is_raining;
  int64_t tips = site->is_raining ? rand() % 30 : 0;
  site->counter = (site->counter + tips) % COUNTER_SIZE;
  site->unreported += tips;
}

static void report(raingauge_Network *network, uint64_t id, Site *site, int64_t time) {
  raingauge_Reading reading = {.station = id, .time = time, .counter = site->counter};
  raingauge_UpdateOrRefusal result = raingauge_Network_push(network, &reading, time);
  check(result.kind == raingauge_UpdateOrRefusal_ok, "a true reading is accepted");
  if (result.ok.closed.is_some) site->in_storms += result.ok.closed.value.tips;
  raingauge_drop_Update(&result.ok);

  site->fallen += site->unreported;
  site->unreported = 0;
}

static double seconds_since(clock_t start) { return (double)(clock() - start) / CLOCKS_PER_SEC; }

static void restart(raingauge_Network *network, uint64_t stations) {
  clock_t start = clock();
  raingauge_U8List save = raingauge_Network_save(network);
  double saving = seconds_since(start);
  raingauge_drop_Network(network);
  raingauge_Network_new(network);

  start = clock();
  raingauge_U64ListOrBadSave ids =
    raingauge_Network_restore(network, (raingauge_Bytes){save.data, save.size});
  double restoring = seconds_since(start);
  check(ids.kind == raingauge_U64ListOrBadSave_ok && ids.ok.size == stations, "a save restores");

  printf("%zu bytes, saved in %.2f s and restored in %.2f s\n", save.size, saving, restoring);
  check(saving < 5 && restoring < 5, "each takes a few seconds at most");
  raingauge_drop_U64List(&ids.ok);
  raingauge_drop_U8List(&save);
}

int main(int argc, char **argv) {
  check(argc == 3, "usage: test_load STATIONS DAYS");
  uint64_t stations = strtoull(argv[1], NULL, 10);
  int64_t end = strtoll(argv[2], NULL, 10) * 86400;
  Site *sites = calloc(stations, sizeof *sites);
  check(sites != NULL, "there's memory for the sites");

  raingauge_Network network;
  raingauge_Network_new(&network);
  for (uint64_t id = 0; id < stations; id++) {
    raingauge_NothingOrBadStation added = raingauge_Network_add_station(&network, id, &settings);
    check(added.kind == raingauge_NothingOrBadStation_ok, "a station is added");
    sites[id].counter = rand() % COUNTER_SIZE;
    report(&network, id, &sites[id], 0);
  }

  // A tenth of the reports are lost, and a tenth are sent twice.
  for (int64_t time = STEP; time <= end; time += STEP) {
    for (uint64_t id = 0; id < stations; id++) {
      rain_on(&sites[id]);
      int luck = rand() % 10;
      if (luck != 0) report(&network, id, &sites[id], time);
      if (luck == 1) report(&network, id, &sites[id], time);
    }
    if (time % WEEK == 0 || time == end) restart(&network, stations);
  }

  for (uint64_t id = 0; id < stations; id++) {
    raingauge_StormOrNoneOrUnknownStation last = raingauge_Network_remove_station(&network, id);
    check(last.kind == raingauge_StormOrNoneOrUnknownStation_ok, "a station is removed");
    if (last.ok.is_some) sites[id].in_storms += last.ok.value.tips;
    raingauge_drop_StormOrNone(&last.ok);
    check(sites[id].in_storms == sites[id].fallen, "every tip is in exactly one storm");
  }

  raingauge_drop_Network(&network);
  free(sites);
}
