// Keeps one file of bytes safe from run to run, and knows nothing of the library. Call `open_state`
// once, then `read_state`, and at the end `sync_output` and `write_state`. If one of those fails, it
// says why on standard error and returns false.
//
// The definitions are here too, so that a program that includes this is still one file to compile.
#ifndef STATE_FILE_H
#define STATE_FILE_H

#include <errno.h>
#include <fcntl.h>
#include <libgen.h>
#include <limits.h>
#include <signal.h>
#include <stdbool.h>
#include <stdint.h>
#include <stdio.h>
#include <stdlib.h>
#include <string.h>
#include <sys/file.h>
#include <sys/stat.h>
#include <unistd.h>

enum { MOST_LINKS = 40 };  // As many as Linux follows before it gives up on a loop.

// Where the file is. Links are followed just once, so the one that's saved is the one that was read.
static char state_path[PATH_MAX];

// Says why the last call failed, and returns false.
static bool complain(const char *action, const char *path) {
  fprintf(stderr, "can't %s %s: %s\n", action, path, strerror(errno));
  return false;
}

// Writes FOLDER/NAME, or just the name if that begins at the root. Returns false if it doesn't fit.
static bool join(char path[PATH_MAX], const char *folder, const char *name) {
  int size = name[0] == '/' ? snprintf(path, PATH_MAX, "%s", name)
                            : snprintf(path, PATH_MAX, "%s/%s", folder, name);
  if (size >= PATH_MAX) errno = ENAMETOOLONG;
  return size < PATH_MAX;
}

// Finds a path with no links in it for the file that `given` leads to. Unlike realpath, it only
// needs that file's folder to exist.
static bool follow_links(const char *given, char path[PATH_MAX]) {
  char next[PATH_MAX], folder[PATH_MAX], target[PATH_MAX];
  if (!join(next, ".", given)) return false;

  for (int links = 0; links <= MOST_LINKS; links++) {
    char *slash = strrchr(next, '/');
    *slash = '\0';
    if (realpath(slash == next ? "/" : next, folder) == NULL) return false;
    if (!join(path, folder, slash + 1)) return false;

    ssize_t size = readlink(path, target, sizeof target - 1);
    if (size < 0) return errno == EINVAL || errno == ENOENT;
    target[size] = '\0';
    if (!join(next, folder, target)) return false;
  }
  errno = ELOOP;
  return false;
}

// The state file may not exist, and each save replaces it, so a run locks an empty file beside it.
// The system lets go of that lock however the run ends.
static struct { char path[PATH_MAX + sizeof ".lock"]; struct stat status; } lock;

// A lock only keeps other runs out while its file is the one that they would open.
static bool is_lock_in_place(void) {
  struct stat status;
  return lstat(lock.path, &status) == 0 && status.st_dev == lock.status.st_dev &&
         status.st_ino == lock.status.st_ino;
}

// This has to come while the lock is still held. A file that isn't empty wasn't made for a lock.
static void remove_lock(void) {
  if (lock.status.st_size == 0 && is_lock_in_place()) unlink(lock.path);
}

static int open_lock(void) {
  // NFS only locks a file that's open for writing, but another user's killed run may have left it.
  int flags = O_CREAT | O_NOFOLLOW, opened = open(lock.path, O_RDWR | flags, 0666);
  if (opened < 0 && errno == EACCES) opened = open(lock.path, O_RDONLY | flags, 0666);
  if (opened < 0) return -1;

  // If a standard stream is closed, this file mustn't stand in for it and swallow the alarms.
  int file = fcntl(opened, F_DUPFD, STDERR_FILENO + 1);
  close(opened);
  return file;
}

// Keeps other runs off the state file until this one exits.
static bool lock_state(const char *path) {
  snprintf(lock.path, sizeof lock.path, "%s.lock", path);
  for (;;) {
    int file = open_lock();
    if (file < 0 || fstat(file, &lock.status) != 0) return complain("open", lock.path);
    if (flock(file, LOCK_EX | LOCK_NB) != 0) {
      if (errno != EWOULDBLOCK) return complain("lock", lock.path);
      fprintf(stderr, "can't use %s: another run has it\n", path);
      return false;
    }
    if (is_lock_in_place()) return atexit(remove_lock) == 0;

    close(file);  // A run that was ending has just removed this one.
  }
}

// Finds the file that a path leads to, and has it until this run exits.
static bool open_state(const char *given) {
  // Without its folder, as when a disk isn't mounted, a state file could never be saved.
  if (!follow_links(given, state_path)) return complain(errno == ENOENT ? "save" : "read", given);

  // A closed pipe or a file that's too large is then a failed write, and not a kill.
  signal(SIGPIPE, SIG_IGN);
  signal(SIGXFSZ, SIG_IGN);
  return lock_state(state_path);
}

// Gives the file's bytes, which the caller frees, or NULL if it doesn't exist. Only that means a
// fresh start, since any other file would be overwritten at the end.
static bool read_state(uint8_t **data, size_t *size) {
  *data = NULL;
  FILE *file = fopen(state_path, "rb");
  if (file == NULL) return errno == ENOENT || complain("read", state_path);

  // Asking for one byte more than the file has shows an error even if its size is 0.
  struct stat status;
  uint8_t *bytes = fstat(fileno(file), &status) == 0 ? malloc(status.st_size + 1) : NULL;
  *size = bytes != NULL ? fread(bytes, 1, status.st_size + 1, file) : 0;
  bool is_read = (bytes != NULL && !ferror(file)) || complain("read", state_path);
  fclose(file);

  if (is_read) *data = bytes;
  else free(bytes);
  return is_read;
}

// The permissions of the file that's there, or else the usual ones for a new file.
static mode_t mode_for(const char *path) {
  struct stat status;
  if (stat(path, &status) == 0) return status.st_mode & 0777;

  mode_t mask = umask(0);
  umask(mask);
  return 0666 & ~mask;
}

// Writes all of the bytes to the disk, and closes the file.
static bool write_whole(int file, mode_t mode, const uint8_t *data, size_t size) {
  bool is_written = fchmod(file, mode) == 0;
  for (size_t done = 0; is_written && done < size;) {
    ssize_t count = write(file, data + done, size - done);
    is_written = count > 0;
    if (is_written) done += count;
  }
  is_written = is_written && fsync(file) == 0;
  return close(file) == 0 && is_written;
}

// Writes a new file beside the old one and renames it, so that the path always has a whole save.
static bool write_state(const uint8_t *data, size_t size) {
  if (!is_lock_in_place()) {
    fprintf(stderr, "can't save %s: its lock is gone, so another run may have it\n", state_path);
    return false;
  }

  struct stat status;
  if (lstat(state_path, &status) == 0 && S_ISLNK(status.st_mode)) {
    fprintf(stderr, "can't save %s: a link has taken its place\n", state_path);
    return false;
  }

  char temporary[PATH_MAX + sizeof ".XXXXXX"];
  snprintf(temporary, sizeof temporary, "%s.XXXXXX", state_path);
  int file = mkstemp(temporary);
  if (file < 0) return complain("save", state_path);

  if (!write_whole(file, mode_for(state_path), data, size) || rename(temporary, state_path) != 0) {
    complain("save", state_path);
    unlink(temporary);
    return false;
  }

  // The old file is gone by now, so this can only warn. A power cut would at worst bring it back.
  int folder = open(dirname(temporary), O_RDONLY);
  if (folder < 0 || fsync(folder) != 0) complain("sync the folder of", state_path);
  if (folder >= 0) close(folder);
  return true;
}

// If the output is a file, its alarms have to reach the disk before a save says that they're done.
static bool sync_output(void) {
  struct stat status;
  bool is_file = fstat(STDOUT_FILENO, &status) == 0 && S_ISREG(status.st_mode);
  return (fflush(stdout) == 0 && (!is_file || fsync(STDOUT_FILENO) == 0)) ||
         complain("write", "the output");
}

#endif
