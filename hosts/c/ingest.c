// A small stand-in for the ingest daemon. It reads lines of "STATION TIME COUNTER" from standard
// input, and prints what the library makes of them. Lines that begin with # are skipped.
//
// Its optional argument is the path of a state file, which carries its storms from run to run.
// Every call of the library is here, and state_file.h looks after that file.
#include <errno.h>
#include <inttypes.h>
#include <stdio.h>
#include <stdlib.h>
#include <string.h>
#include <time.h>

#include "raingauge.h"
#include "state_file.h"

enum { MINUTE = 60, HOUR = 3600, MM = 1000, STATIONS = 3 };

static int64_t quarter_hour_alarms[] = {15 * MM};
static int64_t hour_alarms[] = {30 * MM, 50 * MM};
static int64_t day_alarms[] = {100 * MM};

static raingauge_Period periods[] = {
  {.length = 15 * MINUTE, .thresholds = {.data = quarter_hour_alarms, .size = 1}},
  {.length = HOUR, .thresholds = {.data = hour_alarms, .size = 2}},
  {.length = 24 * HOUR, .counts_outages = true, .thresholds = {.data = day_alarms, .size = 1}},
};

// A 0.5 mm bucket with a 16-bit counter, which reports every 15 minutes.
static const raingauge_Settings settings = {
  .gauge = {.counter_size = 65536, .rollover_margin = 150, .max_tips_per_minute = 10,
            .micrometers_per_tip = 500, .max_silence = 20 * MINUTE, .max_clock_lead = MINUTE,
            .max_tips_per_day = 2000},
  .dry_spell = 6 * HOUR,
  .periods = {.data = periods, .size = 3},
};

static const char *const changes[] = {
  [raingauge_Change_unchanged] = "the counter shows it was dry",
  [raingauge_Change_advanced] = "reports went missing",
  [raingauge_Change_rolled_over] = "reports went missing, and the counter rolled over",
  [raingauge_Change_restarted] = "the gauge restarted",
  [raingauge_Change_rolled_over_or_restarted] = "the counter rolled over or restarted",
  [raingauge_Change_unchanged_or_restarted] = "the gauge may have restarted",
  [raingauge_Change_jumped] = "the counter jumped",
};

static const char *const refusals[] = {
  [raingauge_Refusal_unknown_station] = "unknown station",
  [raingauge_Refusal_time_out_of_range] = "time out of range",
  [raingauge_Refusal_time_in_future] = "time in the future",
  [raingauge_Refusal_counter_out_of_range] = "counter out of range",
};

static void print_rain(int64_t micrometers, int64_t start, int64_t end) {
  char from[32], to[32];
  strftime(from, sizeof from, "%b %d %H:%M", gmtime(&(time_t){start}));
  strftime(to, sizeof to, "%b %d %H:%M", gmtime(&(time_t){end}));
  printf("%.1f mm from %s to %s", (double)micrometers / MM, from, to);
}

static void print_gap(const raingauge_Interval *gap) {
  printf("gap: %s", raingauge_Interval_may_miss_rain(gap) ? "at least " : "");
  print_rain(gap->micrometers, gap->start, gap->end);
  printf(" (%s)\n", changes[gap->change]);
}

static void print_peak(const raingauge_Peak *peak) {
  const raingauge_Stretch *rain = &peak->wettest.value;
  printf("wettest %" PRId64 " min: ", peak->length / MINUTE);
  if (peak->wettest.is_some) print_rain(rain->micrometers, rain->start, rain->end);
  else printf("unknown");

  if (peak->micrometers_left_out > 0) {
    printf(" (%.1f mm left out)", (double)peak->micrometers_left_out / MM);
  }
  printf("\n");
}

static void print_storm(uint64_t station, const raingauge_Storm *storm) {
  printf("%" PRIu64 " STORM: ", station);
  print_rain(storm->micrometers, storm->start, storm->end);
  if (storm->may_have_begun_earlier) printf(", may have begun earlier");
  if (storm->may_be_several) printf(", may be several");
  if (storm->ending == raingauge_Ending_cut_short) printf(", cut short");
  printf("\n");

  for (size_t i = 0; i < storm->peaks.size; i++) {
    printf("    ");
    print_peak(&storm->peaks.data[i]);
  }
  for (size_t i = 0; i < storm->gaps.size; i++) {
    printf("    ");
    print_gap(&storm->gaps.data[i]);
  }
}

static void print_update(uint64_t station, const raingauge_Update *update) {
  if (update->verdict == raingauge_Verdict_held) {
    printf("%" PRIu64 " held: no rain explains the count\n", station);
  }
  if (update->verdict == raingauge_Verdict_conflicting) {
    printf("%" PRIu64 " ignored: a second count for the same time\n", station);
  }
  if (update->verdict == raingauge_Verdict_late) {
    printf("%" PRIu64 " ignored: older than the newest reading\n", station);
  }
  if (update->interval.is_some && raingauge_Interval_is_gap(&update->interval.value)) {
    printf("%" PRIu64 " ", station);
    print_gap(&update->interval.value);
  }
  for (size_t i = 0; i < update->crossings.size; i++) {
    const raingauge_Crossing *crossing = &update->crossings.data[i];
    printf("%" PRIu64 " ALARM: %.1f mm in %" PRId64 " min reached, with ", station,
           (double)crossing->threshold / MM, crossing->length / MINUTE);
    print_rain(crossing->rain.micrometers, crossing->rain.start, crossing->rain.end);
    printf("\n");
  }
  if (update->closed.is_some) print_storm(station, &update->closed.value);
}

// Part of a count would pass for a restart and a downpour, so this takes only digits and blanks, and
// only a line that reaches its newline.
static bool parse_reading(char *line, raingauge_Reading *reading) {
  int64_t fields[3];
  for (int i = 0; i < 3; i++) {
    line += strspn(line, " \t");
    if (*line < '0' || *line > '9') return false;

    errno = 0;
    fields[i] = strtoll(line, &line, 10);
    if (errno != 0) return false;
  }
  if (line[strspn(line, " \t\r")] != '\n') return false;

  *reading = (raingauge_Reading){.station = fields[0], .time = fields[1], .counter = fields[2]};
  return true;
}

// A restored station is already there, and keeps its saved settings.
static bool add_stations(raingauge_Network *network) {
  for (uint64_t id = 1; id <= STATIONS; id++) {
    raingauge_NothingOrBadStation added = raingauge_Network_add_station(network, id, &settings);
    if (added.kind != raingauge_NothingOrBadStation_ok &&
        added.failed.kind != raingauge_BadStation_already_added) {
      fprintf(stderr, "can't add station %" PRIu64 "\n", id);
      return false;
    }
  }
  return true;
}

// Goes on until the input ends, or the output fails.
static void push_readings(raingauge_Network *network) {
  char *line = NULL;
  size_t capacity = 0;
  for (long number = 1; !ferror(stdout) && getline(&line, &capacity, stdin) >= 0; number++) {
    if (line[0] == '#' || line[0] == '\n') continue;

    raingauge_Reading reading;
    if (!parse_reading(line, &reading)) {
      printf("line %ld refused: not STATION TIME COUNTER\n", number);
      continue;
    }

    raingauge_UpdateOrRefusal result = raingauge_Network_push(network, &reading, time(NULL));
    if (result.kind == raingauge_UpdateOrRefusal_failed) {
      printf("line %ld refused: %s\n", number, refusals[result.failed]);
      continue;
    }

    print_update(reading.station, &result.ok);
    raingauge_drop_Update(&result.ok);
  }
  free(line);
}

// Without a state file, storms that are still open would otherwise never be reported.
static void cut_storms_short(raingauge_Network *network) {
  for (uint64_t id = 1; id <= STATIONS; id++) {
    raingauge_StormOrNoneOrUnknownStation last = raingauge_Network_remove_station(network, id);
    if (last.kind != raingauge_StormOrNoneOrUnknownStation_ok) abort();
    if (last.ok.is_some) print_storm(id, &last.ok.value);
    raingauge_drop_StormOrNone(&last.ok);
  }
}

static bool restore_network(raingauge_Network *network) {
  uint8_t *data;
  size_t size;
  if (!read_state(&data, &size)) return false;
  if (data == NULL) return true;

  raingauge_U64ListOrBadSave ids = raingauge_Network_restore(network, (raingauge_Bytes){data, size});
  free(data);
  if (ids.kind == raingauge_U64ListOrBadSave_ok) {
    raingauge_drop_U64List(&ids.ok);
    return true;
  }

  // The network is empty, so it can't already have a station.
  if (ids.failed.kind == raingauge_BadSave_unknown_version) {
    fprintf(stderr, "can't restore %s: unknown version %" PRIu32 "\n", state_path,
            ids.failed.unknown_version);
  } else {
    fprintf(stderr, "can't restore %s: it's damaged, or isn't a save\n", state_path);
  }
  return false;
}

static bool save_network(const raingauge_Network *network) {
  raingauge_U8List save = raingauge_Network_save(network);
  bool is_saved = write_state(save.data, save.size);
  raingauge_drop_U8List(&save);
  return is_saved;
}

// Returns whether all of the input was read and all of the output written, and says so if not.
static bool check_streams(bool is_unread) {
  if (is_unread) perror("can't read the readings");
  if (ferror(stdout)) fputs("can't write the output\n", stderr);
  return !is_unread && !ferror(stdout);
}

static bool run_without_state(raingauge_Network *network) {
  if (!add_stations(network)) return false;

  push_readings(network);
  cut_storms_short(network);
  return check_streams(ferror(stdin));
}

// After a failure the old file stands, so that the same readings can be run again.
static bool run_with_state(raingauge_Network *network, const char *path) {
  if (!open_state(path) || !restore_network(network) || !add_stations(network)) return false;

  push_readings(network);

  // A line that's too long for memory ends the input early, but may set no error.
  bool is_unread = ferror(stdin) || (!ferror(stdout) && !feof(stdin));
  return check_streams(is_unread) && sync_output() && save_network(network);
}

int main(int argc, char **argv) {
  if (argc > 2) {
    fputs("usage: ingest [STATE_FILE]\n", stderr);
    return 1;
  }
  setvbuf(stdout, NULL, _IOLBF, 0);  // An alarm mustn't wait in a pipe's buffer.

  raingauge_Network network;
  raingauge_Network_new(&network);
  bool is_done = argc == 2 ? run_with_state(&network, argv[1]) : run_without_state(&network);
  raingauge_drop_Network(&network);
  return is_done ? 0 : 1;
}
