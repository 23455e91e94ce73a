// Checks that each call works from C, and that what it returns can be read and freed.
#include <stdio.h>
#include <stdlib.h>

#include "raingauge.h"

#define EXPECT(condition)                                            \
  do {                                                               \
    if (!(condition)) {                                              \
      fprintf(stderr, "line %d: failed: %s\n", __LINE__, #condition); \
      exit(1);                                                       \
    }                                                                \
  } while (0)

enum { STATION = 7 };

static int64_t thresholds[] = {5000};
static raingauge_Period periods[] = {
  {.length = 900, .thresholds = {.data = thresholds, .size = 1}},
  {.length = 86400, .counts_outages = true},
};

static const raingauge_Settings settings = {
  .gauge = {.counter_size = 65536, .rollover_margin = 200, .max_tips_per_minute = 20,
            .micrometers_per_tip = 200, .max_silence = 600, .max_clock_lead = 60},
  .dry_spell = 3600,
  .periods = {.data = periods, .size = 2},
};

static void start(raingauge_Network *network) {
  raingauge_Network_new(network);
  EXPECT(raingauge_Network_add_station(network, STATION, &settings).kind ==
         raingauge_NothingOrBadStation_ok);
}

static raingauge_Update report(raingauge_Network *network, int64_t time, int64_t counter) {
  raingauge_Reading reading = {.station = STATION, .time = time, .counter = counter};
  raingauge_UpdateOrRefusal result = raingauge_Network_push(network, &reading, time);
  EXPECT(result.kind == raingauge_UpdateOrRefusal_ok);
  return result.ok;
}

static void test_counter(void) {
  raingauge_Network network;
  start(&network);
  EXPECT(report(&network, 0, 65535).verdict == raingauge_Verdict_first);

  raingauge_Update update = report(&network, 60, 2);
  EXPECT(update.interval.is_some && update.interval.value.change == raingauge_Change_rolled_over);
  EXPECT(update.interval.value.tips == 3 && !raingauge_Interval_is_gap(&update.interval.value));
  EXPECT(report(&network, 60, 2).verdict == raingauge_Verdict_repeated);
  raingauge_drop_Network(&network);
}

static void test_storm(void) {
  raingauge_Network network;
  start(&network);
  report(&network, 0, 100);

  raingauge_Update burst = report(&network, 300, 130);
  EXPECT(burst.crossings.size == 1 && burst.crossings.data[0].length == 900);
  EXPECT(burst.crossings.data[0].threshold == 5000);
  EXPECT(burst.crossings.data[0].rain.micrometers == 6000);
  raingauge_drop_Update(&burst);

  raingauge_SilenceList silent = raingauge_Network_silent_stations(&network, 2000);
  EXPECT(silent.size == 1 && silent.data[0].station == STATION && silent.data[0].since.value == 300);
  raingauge_drop_SilenceList(&silent);

  raingauge_Update outage = report(&network, 3000, 330);
  EXPECT(outage.interval.value.is_outage && outage.crossings.size == 0 && !outage.closed.is_some);
  raingauge_drop_Update(&outage);

  raingauge_StormOrNoneOrUnknownStation open = raingauge_Network_open_storm(&network, STATION);
  EXPECT(open.kind == raingauge_StormOrNoneOrUnknownStation_ok && open.ok.value.tips == 230);
  raingauge_drop_StormOrNone(&open.ok);

  raingauge_Update dry = report(&network, 6600, 330);
  const raingauge_Storm *storm = &dry.closed.value;
  EXPECT(dry.closed.is_some && storm->micrometers == 46000 && storm->gaps.size == 2);
  EXPECT(storm->peaks.data[0].wettest.value.micrometers == 6000);
  EXPECT(storm->peaks.data[0].micrometers_left_out == 40000);
  EXPECT(storm->peaks.data[1].wettest.value.micrometers == 46000);
  raingauge_drop_Update(&dry);

  report(&network, 6660, 331);
  raingauge_StormOrNoneOrUnknownStation last = raingauge_Network_remove_station(&network, STATION);
  EXPECT(last.kind == raingauge_StormOrNoneOrUnknownStation_ok && last.ok.is_some);
  EXPECT(last.ok.value.tips == 1 && last.ok.value.ending == raingauge_Ending_cut_short);
  raingauge_drop_StormOrNone(&last.ok);
  raingauge_drop_Network(&network);
}

// None of these calls is inside raingauge_TRY, so one that stopped would abort the test.
static void test_bad_input(void) {
  raingauge_Network network;
  start(&network);

  raingauge_Settings blank = {0};
  raingauge_NothingOrBadStation added = raingauge_Network_add_station(&network, 8, &blank);
  EXPECT(added.kind == raingauge_NothingOrBadStation_failed);
  EXPECT(added.failed.kind == raingauge_BadStation_gauge);
  EXPECT(added.failed.gauge == raingauge_BadGauge_counter_size);

  raingauge_Settings negative = settings;
  negative.gauge.max_tips_per_day = -1;
  added = raingauge_Network_add_station(&network, 8, &negative);
  EXPECT(added.kind == raingauge_NothingOrBadStation_failed);
  EXPECT(added.failed.gauge == raingauge_BadGauge_max_tips_per_day);

  raingauge_Reading garbled = {.station = STATION, .time = INT64_MIN, .counter = INT64_MAX};
  raingauge_UpdateOrRefusal result = raingauge_Network_push(&network, &garbled, INT64_MIN);
  EXPECT(result.kind == raingauge_UpdateOrRefusal_failed);
  EXPECT(result.failed == raingauge_Refusal_time_out_of_range);
  raingauge_drop_Network(&network);
}

static raingauge_BadSave refusal(raingauge_Network *network, const uint8_t *data, size_t size) {
  raingauge_U64ListOrBadSave ids = raingauge_Network_restore(network, (raingauge_Bytes){data, size});
  EXPECT(ids.kind == raingauge_U64ListOrBadSave_failed);
  return ids.failed;
}

static void test_save(void) {
  raingauge_Network network;
  start(&network);
  report(&network, 0, 100);
  report(&network, 300, 103);

  raingauge_U8ListOrUnknownStation one = raingauge_Network_save_station(&network, 8);
  EXPECT(one.kind == raingauge_U8ListOrUnknownStation_failed && one.failed.id == 8);
  one = raingauge_Network_save_station(&network, STATION);
  EXPECT(one.kind == raingauge_U8ListOrUnknownStation_ok);
  raingauge_BadSave twice = refusal(&network, one.ok.data, one.ok.size);
  EXPECT(twice.kind == raingauge_BadSave_already_added && twice.already_added == STATION);

  EXPECT(refusal(&network, NULL, 0).kind == raingauge_BadSave_damaged);
  EXPECT(refusal(&network, one.ok.data, one.ok.size - 1).kind == raingauge_BadSave_damaged);
  one.ok.data[8] = 200;
  raingauge_BadSave newer = refusal(&network, one.ok.data, one.ok.size);
  EXPECT(newer.kind == raingauge_BadSave_unknown_version && newer.unknown_version == 200);
  raingauge_drop_U8List(&one.ok);

  raingauge_U8List save = raingauge_Network_save(&network);
  raingauge_drop_Network(&network);
  raingauge_Network_new(&network);
  raingauge_U64ListOrBadSave ids =
    raingauge_Network_restore(&network, (raingauge_Bytes){save.data, save.size});
  raingauge_drop_U8List(&save);
  EXPECT(ids.kind == raingauge_U64ListOrBadSave_ok && ids.ok.size == 1 && ids.ok.data[0] == STATION);
  raingauge_drop_U64List(&ids.ok);

  report(&network, 600, 105);
  raingauge_Update dry = report(&network, 4200, 105);
  EXPECT(dry.closed.is_some && dry.closed.value.tips == 5);
  raingauge_drop_Update(&dry);
  raingauge_drop_Network(&network);
}

static raingauge_IntListOrBadThresholds set_thresholds(raingauge_Network *network, uint64_t id,
                                                       int64_t position, int64_t *list,
                                                       size_t size) {
  return raingauge_Network_set_thresholds(network, id, position, (raingauge_IntSlice){list, size});
}

static void test_thresholds(void) {
  raingauge_Network network;
  start(&network);
  report(&network, 0, 100);
  report(&network, 300, 110);

  int64_t list[] = {3000, 2000, 0};
  raingauge_IntListOrBadThresholds set = set_thresholds(&network, 8, -1, list, 3);
  EXPECT(set.kind == raingauge_IntListOrBadThresholds_failed);
  EXPECT(set.failed.kind == raingauge_BadThresholds_unknown_station);
  set = set_thresholds(&network, STATION, -1, list, 3);
  EXPECT(set.kind == raingauge_IntListOrBadThresholds_failed);
  EXPECT(set.failed.kind == raingauge_BadThresholds_unknown_period);
  set = set_thresholds(&network, STATION, 1, list, 3);
  EXPECT(set.kind == raingauge_IntListOrBadThresholds_failed);
  EXPECT(set.failed.kind == raingauge_BadThresholds_threshold && set.failed.threshold == 2);

  set = set_thresholds(&network, STATION, 0, NULL, 0);
  EXPECT(set.kind == raingauge_IntListOrBadThresholds_ok && set.ok.size == 0);
  raingauge_drop_IntList(&set.ok);
  set = set_thresholds(&network, STATION, 1, list, 2);
  EXPECT(set.kind == raingauge_IntListOrBadThresholds_ok);
  EXPECT(set.ok.size == 1 && set.ok.data[0] == 2000);
  raingauge_drop_IntList(&set.ok);

  list[0] = 9000;  // The library has its own copy.
  raingauge_Update burst = report(&network, 600, 130);
  EXPECT(burst.crossings.size == 1 && burst.crossings.data[0].length == 86400);
  EXPECT(burst.crossings.data[0].threshold == 3000);
  raingauge_drop_Update(&burst);
  raingauge_drop_Network(&network);
}

int main(void) {
  test_counter();
  test_storm();
  test_bad_input();
  test_save();
  test_thresholds();
}
