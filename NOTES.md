# Notes

## Rules that must always hold
1. Every accepted tip counts in exactly one storm, however many restarts of the daemon that storm spans.
2. A repeated report adds nothing, and one that was counted or held changes nothing at all.
3. An outage is never treated as dry weather unless the counter shows it was.
4. Rain that accumulated during an outage never sets a short-period peak.
5. A rollover from within `rollover_margin` of the counter's top loses no rain, and a restart from
   further down isn't taken for a downpour. The rule stops at that margin, on both sides:
   - A restart from within it is taken for a sure rollover, if the rate allows one. That invents up
     to `rollover_margin` tips, which can start a storm and raise alarms, and nothing marks them.
   - A rollover from further down loses the tips up to the top, and is marked as a gap.
   The one exception is a rollover that's taken for a return from a jump, which counts fewer tips, with a mark.
6. A threshold is announced by the very report that takes a period's rain up to it, wherever the storms
   are cut.
7. No report, however garbled, brings down the daemon or disturbs another station.
8. Wherever the daily limit, a row of held readings, a return to the count before a fall or a return from a
   jump leaves tips uncounted, the interval is marked as possibly missing rain. That goes for a rollover's
   tips too.
9. A restored station answers every later call exactly as the saved one would have.
10. A refused restore changes nothing, and no bytes bring down the daemon or disturb another station.
    Forged ones may give wrong rain, but never a crash, a hang or memory out of proportion to their size.
11. Changing thresholds closes no storm, and changes nothing in any storm's summary.
12. A refused change of thresholds changes nothing, and no change disturbs another station.
13. A change of thresholds that's accepted goes by all the rain that its period may count.

## Other rules
The figures are for the settings of hosts/c/ingest.c, unless they say otherwise.

- Rain is only counted from a station's first reading on.
- A reading that's older than the newest is ignored, even if the newest is held. Its tips are left to
  a later count, so a backlog that arrives newest first doesn't fill in the outage or raise its alarms.
  A gauge whose clock is set back is ignored until the clock catches up, or it's removed and added again.
- Of two counts for one time, the first believable one stands, so a garbled report can be sent again
  intact, unless three in a row have been held. The next reading makes up any difference.
- An ignored reading disputes the latest interval if that's an outage that isn't marked as possibly
  missing rain, and the reading is dated after its start and no later than its end, and follows on from
  its start with more tips than it counted. The next interval is then an outage too, however brief, and
  can be disputed in its turn. The reading keeps its verdict and adds no rain, and a storm that has
  closed stays closed.
- If a late reading is older than the last good one but has a higher count, and the next interval is an
  advance or a rollover that reaches or passes that count, the interval is an outage, however brief. A
  reading is disregarded if, when it arrives, it's dated no later than the latest one that was held, or was
  counted with a lower count than before. So one that's held afterward doesn't undo it.
- A save of version 1 may miss a clock that's set back to before it. It doesn't say when a reading was last
  held or fell, so its station disregards any late reading that's dated no later than its newest, for rule 2.
- An outage that's marked as possibly missing rain can't be disputed, so a stale 0 gets past rule 4.
  0:00 0, 7:00 0, 7:00 120, 7:15 120 gives 60 mm in 15 minutes and three alarms. So does a stale count
  at the end of an outage with a restart in it.
- A late reading doesn't dispute an outage that hasn't ended yet. So one that arrives behind a held
  reading does nothing, but a copy of it that arrives after the outage's end disputes it. That copy adds
  no rain (rule 2), but it does make the next interval an outage.
- A reading that's dated too far ahead of the daemon's clock is refused.
- Rain is believable only if both `max_tips_per_minute` and `max_tips_per_day` allow it. The second is
  for each day, or part of a day, between two readings, and 0 means no limit.
- The margin decides between a rollover and a restart. A fall is a rollover if the counter was within
  `rollover_margin` of its top and that much rain is believable. It isn't marked, even if it ends a dry
  spell. Otherwise only the tips since 0 are counted, and the stretch is a gap that may miss rain.
- A restart counts at once. But after a fall that's `restarted` or `rolled_over_or_restarted`, if the
  first counted reading with a different count would be an advance to the old count or beyond, only the
  tips above that count are counted. Its interval is a jump and an outage, however brief. A second fall
  takes the place of the first.
- An outage isn't marked just because the counter had time for a whole lap. With 8 bits and a 0.2 mm
  bucket, 60 mm in an outage is given as a sure 8.8 mm, and exactly 51.2 mm as dry.
- A count that no believable rain explains is held. If the next reading follows on from it with less
  rain than from the last good one, the counter jumped, and the leap is a gap and not rain.
- After a jump by way of a held reading, take the first counted reading with a different count. If it
  follows on from the last good reading before the jump, with fewer tips than it would otherwise count, only
  those are counted. Its interval is a jump and an outage, however brief. A later such jump replaces the
  first, even if it's also a return from it. A save of version 1 remembers no jump.
- Once three readings in a row have been held, nothing more is counted from the last good one, not even
  an intact copy of the third. Each newer reading is held until one follows on from the held one before
  it, and that's a jump. A reading that's repeated, ignored or refused neither adds to the row nor
  breaks it. A reading "follows on" if believable rain explains it with no restart, as 0 does from 0.
- A held or refused reading doesn't end an outage, so a gauge that sends only garbage is silent, until
  one of its counts is believed.
- A count that believable rain does explain is believed. So a wrong count can pass after a long
  outage, and a whole lap of the counter, or a restart that ends at or above the old count, isn't seen.
- A counter that reads 0 on both sides of an outage doesn't show that it was dry.
- Any gap that may miss rain starts the dry spell again.
- The caller says which periods are short. A period leaves out all of an outage's rain, unless it sets
  `counts_outages`. Then it counts that rain only while the whole outage lies inside it.
- A threshold is announced each time that the period's total rises to it from below.
- A change replaces one period's thresholds with any list that a new station could have, from the next
  reading on. It returns those that the period's rain had reached at the last good reading, however old
  that is, in the list's order and with its repeats. They aren't announced until the rain has dropped below
  them and risen again. That rain is all that the period may count, even if it had no thresholds.
- A change is refused for an unknown station, then for a position that has no period, as a negative one
  hasn't, then for the first threshold that's out of range, whose index it gives, and then for missing rain.
- If a save from before thresholds could be changed has a period with none that's longer than the dry spell,
  that period is refused any until the station's last good reading is at least its length after the one in
  the save. That outlasts later saves. An empty list is accepted, and a station that had never reported isn't
  refused. A save by any later build is trusted, even if that build had restored such a save.
- Tips since a restart count toward short periods, as long as no report was missed.
- Only a reading closes a storm, and never the clock, so a dead station's storm stays open until the
  station reports or is removed.
- An outage's rain all goes to one storm: the open one, or a new one that starts with the outage.
- Alarms go by all the station's rain that a period may count, whichever storm it fell in. Peaks and
  totals are each storm's own, so an alarm can give more rain than any peak does.
- One tip is enough to make a storm.
- A storm `may_be_several` if one interval with rain, or two with no rain between them, span more than
  the dry spell. That goes by the times alone, so even a single tip in a long outage is marked.
- Each gap is reported when it ends, in a storm or not. A storm's summary also lists those from its
  start to its close, dry ones included.
- Saving changes nothing and closes no storm. A save doesn't grow with closed storms whose rain has left
  the longest period. It has each period's latest thresholds, and saves from before those could be changed
  still restore.
- Restoring adds all of a save's stations or none, and returns their numbers in ascending order. It
  announces nothing and closes nothing. The next reading judges the time that the daemon was down.
- A restore is refused if the bytes are damaged or of an unknown version, and only then for a station
  that the network already has, the lowest such. A changed version is reported as unknown, unless
  it's now another that this build reads, and then the save is damaged.
- hosts/c/ingest.c refuses a line that has anything but digits and blanks, or that lacks its newline.
  It reports each reading that it ignores, apart from a repeat of the newest, and stops if it can't
  write. It prints "no rain explains the count" for every held reading, even one that's only held
  because three were before it.
- Given a state file, hosts/c/ingest.c restores it, adds its own stations that are missing, and saves at
  the end of its input without cutting storms short. A restored station keeps its saved settings. If the
  file is unreadable or refused, or the input, the output or the save fails, it exits with 1 and leaves
  the file as it was. A run that's killed leaves a whole file, old or new.
- The new state file keeps the old one's permissions. Once it's in place, a failure to sync its folder is
  only a warning, since the old file is gone. A second argument is refused.
- While one run has a state file, even one that doesn't exist yet, another that's given it or a symbolic link
  to it says why, takes no readings and exits with 1. So does one that can't make `STATE_FILE.lock` beside it.
  A killed run doesn't block the next. If that lock is removed or moved during a run, the save fails.
- A symbolic link acts as the path that it leads to when the run begins, whether or not that file exists. If
  the file's folder doesn't, the run takes no readings and exits with 1. A link is never replaced, so the
  save fails if one takes the file's place during the run.
