// A small stand-in for the ingest daemon. It reads lines of "STATION TIME COUNTER" from standard
// input, and prints what the library makes of them. Lines that begin with # are skipped.
//
// Its optional argument is the path of a state file, which carries its storms from run to run.
#include <errno.h>
#include <fcntl.h>
#include <inttypes.h>
#include <libgen.h>
#include <limits.h>
#include <signal.h>
#include <stdio.h>
#include <stdlib.h>
#include <string.h>
#include <sys/file.h>
#include <sys/stat.h>
#include <time.h>
#include <unistd.h>

#include "raingauge.h"

enum { MINUTE = 60, HOUR = 3600, MM = 1000, STATIONS = 3 };
enum { MOST_LINKS = 40 };  // As many as Linux follows before it gives up on a loop.

static int64_t quarter_hour_alarms[] = {15 * MM};
static int64_t hour_alarms[] = {30 * MM, 50 * MM};
static int64_t day_alarms[] = {100 * MM};

static raingauge_Period periods[] = {
  {.length = 15 * MINUTE, .thresholds = {.data = quarter_hour_alarms, .size = 1}},
  {.length = HOUR, .thresholds = {.data = hour_alarms, .size = 2}},
  {.length = 24 * HOUR, .counts_outages = true, .thresholds = {.data = day_alarms, .size = 1}},
};

// A 0.5 mm bucket with a 16-bit counter, which reports every 15 minutes.
static const raingauge_Settings settings = {
  .gauge = {.counter_size = 65536, .rollover_margin = 150, .max_tips_per_minute = 10,
            .micrometers_per_tip = 500, .max_silence = 20 * MINUTE, .max_clock_lead = MINUTE,
            .max_tips_per_day = 2000},
  .dry_spell = 6 * HOUR,
  .periods = {.data = periods, .size = 3},
};

static const char *const changes[] = {
  [raingauge_Change_unchanged] = "the counter shows it was dry",
  [raingauge_Change_advanced] = "reports went missing",
  [raingauge_Change_rolled_over] = "reports went missing, and the counter rolled over",
  [raingauge_Change_restarted] = "the gauge restarted",
  [raingauge_Change_rolled_over_or_restarted] = "the counter rolled over or restarted",
  [raingauge_Change_unchanged_or_restarted] = "the gauge may have restarted",
  [raingauge_Change_jumped] = "the counter jumped",
};

static const char *const refusals[] = {
  [raingauge_Refusal_unknown_station] = "unknown station",
  [raingauge_Refusal_time_out_of_range] = "time out of range",
  [raingauge_Refusal_time_in_future] = "time in the future",
  [raingauge_Refusal_counter_out_of_range] = "counter out of range",
};

static void print_rain(int64_t micrometers, int64_t start, int64_t end) {
  char from[32], to[32];
  strftime(from, sizeof from, "%b %d %H:%M", gmtime(&(time_t){start}));
  strftime(to, sizeof to, "%b %d %H:%M", gmtime(&(time_t){end}));
  printf("%.1f mm from %s to %s", (double)micrometers / MM, from, to);
}

static void print_gap(const raingauge_Interval *gap) {
  printf("gap: %s", raingauge_Interval_may_miss_rain(gap) ? "at least " : "");
  print_rain(gap->micrometers, gap->start, gap->end);
  printf(" (%s)\n", changes[gap->change]);
}

static void print_peak(const raingauge_Peak *peak) {
  const raingauge_Stretch *rain = &peak->wettest.value;
  printf("wettest %" PRId64 " min: ", peak->length / MINUTE);
  if (peak->wettest.is_some) print_rain(rain->micrometers, rain->start, rain->end);
  else printf("unknown");

  if (peak->micrometers_left_out > 0) {
    printf(" (%.1f mm left out)", (double)peak->micrometers_left_out / MM);
  }
  printf("\n");
}

static void print_storm(uint64_t station, const raingauge_Storm *storm) {
  printf("%" PRIu64 " STORM: ", station);
  print_rain(storm->micrometers, storm->start, storm->end);
  if (storm->may_have_begun_earlier) printf(", may have begun earlier");
  if (storm->may_be_several) printf(", may be several");
  if (storm->ending == raingauge_Ending_cut_short) printf(", cut short");
  printf("\n");

  for (size_t i = 0; i < storm->peaks.size; i++) {
    printf("    ");
    print_peak(&storm->peaks.data[i]);
  }
  for (size_t i = 0; i < storm->gaps.size; i++) {
    printf("    ");
    print_gap(&storm->gaps.data[i]);
  }
}

static void print_update(uint64_t station, const raingauge_Update *update) {
  if (update->verdict == raingauge_Verdict_held) {
    printf("%" PRIu64 " held: no rain explains the count\n", station);
  }
  if (update->verdict == raingauge_Verdict_conflicting) {
    printf("%" PRIu64 " ignored: a second count for the same time\n", station);
  }
  if (update->verdict == raingauge_Verdict_late) {
    printf("%" PRIu64 " ignored: older than the newest reading\n", station);
  }
  if (update->interval.is_some && raingauge_Interval_is_gap(&update->interval.value)) {
    printf("%" PRIu64 " ", station);
    print_gap(&update->interval.value);
  }
  for (size_t i = 0; i < update->crossings.size; i++) {
    const raingauge_Crossing *crossing = &update->crossings.data[i];
    printf("%" PRIu64 " ALARM: %.1f mm in %" PRId64 " min reached, with ", station,
           (double)crossing->threshold / MM, crossing->length / MINUTE);
    print_rain(crossing->rain.micrometers, crossing->rain.start, crossing->rain.end);
    printf("\n");
  }
  if (update->closed.is_some) print_storm(station, &update->closed.value);
}

// Part of a count would pass for a restart and a downpour, so this takes only digits and blanks, and
// only a line that reaches its newline.
static bool parse_reading(char *line, raingauge_Reading *reading) {
  int64_t fields[3];
  for (int i = 0; i < 3; i++) {
    line += strspn(line, " \t");
    if (*line < '0' || *line > '9') return false;

    errno = 0;
    fields[i] = strtoll(line, &line, 10);
    if (errno != 0) return false;
  }
  if (line[strspn(line, " \t\r")] != '\n') return false;

  *reading = (raingauge_Reading){.station = fields[0], .time = fields[1], .counter = fields[2]};
  return true;
}

// Says why the last call failed, and returns false.
static bool complain(const char *action, const char *path) {
  fprintf(stderr, "can't %s %s: %s\n", action, path, strerror(errno));
  return false;
}

// Writes FOLDER/NAME, or just the name if that begins at the root. Returns false if it doesn't fit.
static bool join(char path[PATH_MAX], const char *folder, const char *name) {
  int size = name[0] == '/' ? snprintf(path, PATH_MAX, "%s", name)
                            : snprintf(path, PATH_MAX, "%s/%s", folder, name);
  if (size >= PATH_MAX) errno = ENAMETOOLONG;
  return size < PATH_MAX;
}

// Finds a path with no links in it for the file that `given` leads to. Unlike realpath, it only
// needs that file's folder to exist.
static bool follow_links(const char *given, char path[PATH_MAX]) {
  char next[PATH_MAX], folder[PATH_MAX], target[PATH_MAX];
  if (!join(next, ".", given)) return false;

  for (int links = 0; links <= MOST_LINKS; links++) {
    char *slash = strrchr(next, '/');
    *slash = '\0';
    if (realpath(slash == next ? "/" : next, folder) == NULL) return false;
    if (!join(path, folder, slash + 1)) return false;

    ssize_t size = readlink(path, target, sizeof target - 1);
    if (size < 0) return errno == EINVAL || errno == ENOENT;
    target[size] = '\0';
    if (!join(next, folder, target)) return false;
  }
  errno = ELOOP;
  return false;
}

// Without its folder, as when a disk isn't mounted, a state file could never be saved.
static bool find_state(const char *given, char path[PATH_MAX]) {
  return follow_links(given, path) || complain(errno == ENOENT ? "save" : "read", given);
}

// The state file may not exist, and each save replaces it, so a run locks an empty file beside it.
// The system lets go of that lock however the run ends.
static struct { char path[PATH_MAX + sizeof ".lock"]; struct stat status; } lock;

// A lock only keeps other runs out while its file is the one that they would open.
static bool is_lock_in_place(void) {
  struct stat status;
  return lstat(lock.path, &status) == 0 && status.st_dev == lock.status.st_dev &&
         status.st_ino == lock.status.st_ino;
}

// This has to come while the lock is still held. A file that isn't empty wasn't made for a lock.
static void remove_lock(void) {
  if (lock.status.st_size == 0 && is_lock_in_place()) unlink(lock.path);
}

static int open_lock(void) {
  // NFS only locks a file that's open for writing, but another user's killed run may have left it.
  int flags = O_CREAT | O_NOFOLLOW, opened = open(lock.path, O_RDWR | flags, 0666);
  if (opened < 0 && errno == EACCES) opened = open(lock.path, O_RDONLY | flags, 0666);
  if (opened < 0) return -1;

  // If a standard stream is closed, this file mustn't stand in for it and swallow the alarms.
  int file = fcntl(opened, F_DUPFD, STDERR_FILENO + 1);
  close(opened);
  return file;
}

// Keeps other runs off the state file until this one exits.
static bool lock_state(const char *path) {
  snprintf(lock.path, sizeof lock.path, "%s.lock", path);
  for (;;) {
    int file = open_lock();
    if (file < 0 || fstat(file, &lock.status) != 0) return complain("open", lock.path);
    if (flock(file, LOCK_EX | LOCK_NB) != 0) {
      if (errno != EWOULDBLOCK) return complain("lock", lock.path);
      fprintf(stderr, "can't use %s: another run has it\n", path);
      return false;
    }
    if (is_lock_in_place()) return atexit(remove_lock) == 0;

    close(file);  // A run that was ending has just removed this one.
  }
}

static bool restore_bytes(raingauge_Network *network, const char *path, raingauge_Bytes save) {
  raingauge_U64ListOrBadSave ids = raingauge_Network_restore(network, save);
  if (ids.kind == raingauge_U64ListOrBadSave_ok) {
    raingauge_drop_U64List(&ids.ok);
    return true;
  }

  // The network is empty, so it can't already have a station.
  if (ids.failed.kind == raingauge_BadSave_unknown_version) {
    fprintf(stderr, "can't restore %s: unknown version %" PRIu32 "\n", path,
            ids.failed.unknown_version);
  } else {
    fprintf(stderr, "can't restore %s: it's damaged, or isn't a save\n", path);
  }
  return false;
}

// Only a file that doesn't exist means a fresh start. Any other would be overwritten at the end.
static bool restore_state(raingauge_Network *network, const char *path) {
  FILE *file = fopen(path, "rb");
  if (file == NULL) return errno == ENOENT || complain("read", path);

  // Asking for one byte more than the file has shows an error even if its size is 0.
  struct stat status;
  uint8_t *data = fstat(fileno(file), &status) == 0 ? malloc(status.st_size + 1) : NULL;
  size_t size = data != NULL ? fread(data, 1, status.st_size + 1, file) : 0;
  bool is_restored = data != NULL && !ferror(file)
    ? restore_bytes(network, path, (raingauge_Bytes){data, size})
    : complain("read", path);

  free(data);
  fclose(file);
  return is_restored;
}

// The permissions of the file that's there, or else the usual ones for a new file.
static mode_t mode_for(const char *path) {
  struct stat status;
  if (stat(path, &status) == 0) return status.st_mode & 0777;

  mode_t mask = umask(0);
  umask(mask);
  return 0666 & ~mask;
}

// Writes all of the bytes to the disk, and closes the file.
static bool write_whole(int file, mode_t mode, raingauge_U8List save) {
  bool is_written = fchmod(file, mode) == 0;
  for (size_t done = 0; is_written && done < save.size;) {
    ssize_t count = write(file, save.data + done, save.size - done);
    is_written = count > 0;
    if (is_written) done += count;
  }
  is_written = is_written && fsync(file) == 0;
  return close(file) == 0 && is_written;
}

// Writes a new file beside the old one and renames it, so that the path always has a whole save.
static bool save_state(const raingauge_Network *network, const char *path) {
  if (!is_lock_in_place()) {
    fprintf(stderr, "can't save %s: its lock is gone, so another run may have it\n", path);
    return false;
  }

  struct stat status;
  if (lstat(path, &status) == 0 && S_ISLNK(status.st_mode)) {
    fprintf(stderr, "can't save %s: a link has taken its place\n", path);
    return false;
  }

  char temporary[PATH_MAX + sizeof ".XXXXXX"];
  snprintf(temporary, sizeof temporary, "%s.XXXXXX", path);
  int file = mkstemp(temporary);
  if (file < 0) return complain("save", path);

  raingauge_U8List save = raingauge_Network_save(network);
  bool is_saved = (write_whole(file, mode_for(path), save) && rename(temporary, path) == 0) ||
                  complain("save", path);
  raingauge_drop_U8List(&save);
  if (!is_saved) {
    unlink(temporary);
    return false;
  }

  // The old file is gone by now, so this can only warn. A power cut would at worst bring it back.
  int folder = open(dirname(temporary), O_RDONLY);
  if (folder < 0 || fsync(folder) != 0) complain("sync the folder of", path);
  if (folder >= 0) close(folder);
  return true;
}

// If the output is a file, its alarms have to reach the disk before a save says that they're done.
static bool sync_output(void) {
  struct stat status;
  bool is_file = fstat(STDOUT_FILENO, &status) == 0 && S_ISREG(status.st_mode);
  return (fflush(stdout) == 0 && (!is_file || fsync(STDOUT_FILENO) == 0)) ||
         complain("write", "the output");
}

// Without a state file, storms that are still open would otherwise never be reported.
static void cut_storms_short(raingauge_Network *network) {
  for (uint64_t id = 1; id <= STATIONS; id++) {
    raingauge_StormOrNoneOrUnknownStation last = raingauge_Network_remove_station(network, id);
    if (last.kind != raingauge_StormOrNoneOrUnknownStation_ok) abort();
    if (last.ok.is_some) print_storm(id, &last.ok.value);
    raingauge_drop_StormOrNone(&last.ok);
  }
}

int main(int argc, char **argv) {
  if (argc > 2) {
    fputs("usage: ingest [STATE_FILE]\n", stderr);
    return 1;
  }

  // Links are followed just once, so that the file that's saved is the one that was read.
  char found[PATH_MAX];
  if (argc == 2 && !find_state(argv[1], found)) return 1;

  const char *state_path = argc == 2 ? found : NULL;
  setvbuf(stdout, NULL, _IOLBF, 0);  // An alarm mustn't wait in a pipe's buffer.

  raingauge_Network network;
  raingauge_Network_new(&network);
  if (state_path != NULL) {
    // A closed pipe or a file that's too large is then a failed write, and not a kill.
    signal(SIGPIPE, SIG_IGN);
    signal(SIGXFSZ, SIG_IGN);
    if (!lock_state(state_path) || !restore_state(&network, state_path)) return 1;
  }

  for (uint64_t id = 1; id <= STATIONS; id++) {
    raingauge_NothingOrBadStation added = raingauge_Network_add_station(&network, id, &settings);
    if (added.kind != raingauge_NothingOrBadStation_ok &&
        added.failed.kind != raingauge_BadStation_already_added) {
      fprintf(stderr, "can't add station %" PRIu64 "\n", id);
      return 1;
    }
  }

  char *line = NULL;
  size_t capacity = 0;
  for (long number = 1; !ferror(stdout) && getline(&line, &capacity, stdin) >= 0; number++) {
    if (line[0] == '#' || line[0] == '\n') continue;

    raingauge_Reading reading;
    if (!parse_reading(line, &reading)) {
      printf("line %ld refused: not STATION TIME COUNTER\n", number);
      continue;
    }

    raingauge_UpdateOrRefusal result = raingauge_Network_push(&network, &reading, time(NULL));
    if (result.kind == raingauge_UpdateOrRefusal_failed) {
      printf("line %ld refused: %s\n", number, refusals[result.failed]);
      continue;
    }

    print_update(reading.station, &result.ok);
    raingauge_drop_Update(&result.ok);
  }
  free(line);
  if (state_path == NULL) cut_storms_short(&network);

  // A line that's too long for memory ends the input early, but may set no error.
  bool is_unread = ferror(stdin) || (state_path != NULL && !ferror(stdout) && !feof(stdin));
  if (is_unread) perror("can't read the readings");
  if (ferror(stdout)) fputs("can't write the output\n", stderr);

  // After a failure the old file stands, so that the same readings can be run again.
  bool is_done = !is_unread && !ferror(stdout);
  if (is_done && state_path != NULL) is_done = sync_output() && save_state(&network, state_path);
  raingauge_drop_Network(&network);
  return is_done ? 0 : 1;
}
