# Notes

## Rules that must always hold
1. Every accepted tip counts in exactly one storm, however many restarts of the daemon that storm spans.
2. A repeated report adds nothing, and one that was counted or held changes nothing at all.
3. An outage is never treated as dry weather unless the counter shows it was.
4. Rain that accumulated during an outage never sets a short-period peak.
5. A rollover from within `rollover_margin` of the counter's top loses no rain, and a restart from
   further down isn't taken for a downpour. The rule stops at that margin, on both sides:
   - A restart from within it is taken for a sure rollover, if the rate allows one. That invents up
     to `rollover_margin` tips, which can start a storm and raise alarms, and nothing marks them.
   - A rollover from further down loses the tips up to the top, and is marked as a gap.
   The one exception is a rollover that's taken for a return from a jump, which rule 8 covers.
6. A threshold is announced by the very report that takes a period's rain up to it, wherever the storms
   are cut.
7. No report, change of thresholds or bytes bring down the daemon or disturb another station, and one that's
   refused changes nothing. A forged save may give wrong rain, but never a crash, a hang or memory out of
   proportion to its size.
8. Wherever the daily limit, a row of held readings, a return to the count before a fall or a return from a
   jump leaves tips uncounted, the interval is marked as possibly missing rain. That goes for a rollover's
   tips too.
9. A restored station answers every later call exactly as the saved one would have.
10. A change of thresholds that's accepted goes by all the rain that its period may count. It closes no
    storm, and changes nothing in any storm's summary.

## Other rules

### Readings
- A reading that's older than the newest is ignored, even if the newest is held, and its tips are left to a
  later count. So a gauge whose clock is set back is ignored until the clock catches up, or it's removed and
  added again. Of two counts for one time, the first believable one stands, and the next reading makes up any
  difference.
- An ignored reading is judged once, when it arrives, and keeps its verdict. So a reading that's held afterward
  doesn't undo a late count, and a dispute doesn't reopen a storm. A late reading that arrives behind a held one
  doesn't dispute an outage that hasn't ended yet, but a copy of it that arrives after the end does.
- Only a held reading adds to a row of held ones, and only a counted one ends it. After three, not even an
  intact copy of the third is counted. A 0 follows on from a 0.
- A fall is a rollover if the counter was within `rollover_margin` of its top and that much rain is believable.
  It isn't marked, even if it ends a dry spell. Any other fall that's counted is a restart, and its tips since 0
  count toward short periods as long as no report was missed.
- A later jump replaces the one that's remembered even if it's also a return from it.
- A refused reading doesn't end an outage, just as a held one doesn't.

### Storms
- One tip is enough to make a storm. An outage's rain all goes to one storm: the open one, or a new one that
  starts with the outage.
- A storm `may_be_several` if one interval with rain, or two with no rain between them, span more than
  the dry spell. That goes by the times alone, so even a single tip in a long outage is marked.
- Each gap is reported when it ends, in a storm or not. A storm's summary also lists those from its
  start to its close, dry ones included.
- Peaks and totals are each storm's own, so an alarm can give more rain than any peak does.

### Thresholds and saves
- A change returns the thresholds that were reached with their repeats, and later saves have the new list. A
  negative position is an unknown period, and `threshold` gives the index of the first one that's below 1.
- The wait after a save with fixed thresholds outlasts later saves. An empty list is accepted meanwhile, and a
  station that had never reported doesn't wait. A save by any later build is trusted, even if that build wrote
  version 1 after it had restored such a save, and so shows no sign that rain is missing.
- Restoring adds all of a save's stations or none, and announces nothing and closes nothing. Damage or an
  unknown version is reported before a station that's already there.

### The sample caller, hosts/c/ingest.c
- It refuses a line that has anything but digits and blanks, or that lacks its newline. It reports each reading
  that it ignores, apart from a repeat of the newest, and stops if it can't write. It prints "no rain explains
  the count" for every held reading, even one that's only held because three were before it.
- Given two arguments, it prints its usage and exits with 1. Given none, it ends by cutting its open storms short.
  Given a state file, it adds its own stations that the file lacks.
- Once the new state file is in place, a failure to sync its folder is only a warning, since the old one is gone.
- The lock covers a state file that doesn't exist yet, and every symbolic link to it. A run that can't make the
  lock takes no readings and exits with 1, and one whose lock is removed or moved doesn't save. The next run
  removes one that a killed run left.
- A symbolic link acts as the path that it leads to when the run begins, whether or not that file exists. A link
  is never replaced, so the save fails if one takes the file's place during the run.
