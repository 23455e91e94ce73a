# Reviews

## 2027-01-07, of 18e3a4d

I found no bug in the library, and one small one in the sample caller. Readings below are a time and a count,
with the settings of hosts/c/ingest.c unless they say otherwise.

### What I tried

All of it went through C, with a release build.
- 1.5 million calls against a separate model of NOTES.md's rules: bad modems, ties, the smallest and largest
  settings and times, changes of thresholds, restores and moves. Every answer matched.
- 600 saves from the build before `set_thresholds`. They go on rightly, apart from gap 1, and that build also
  accepts today's saves. Of 300,000 forged saves, 15,000 were accepted, and none crashed or hung a later call.
- A million stations, periods, thresholds or gaps, each in seconds. A 30-day period costs about as much for each
  reading as a one-minute one. Four threads under a lock lost no tip, and valgrind found nothing.
- The sample caller on the same readings twice, on its own output and state file, through links, and twice at once.

### Bugs

**1. A link to a state file that isn't there is replaced, and the real file's storm is lost.** In hosts/c/ingest.c:

    mkdir vol && ln -s vol/state link
    printf '1 0 4000\n1 900 4040\n' | dist/ingest vol/state
    mv vol away      # as when a disk isn't mounted yet
    printf '1 1800 4050\n' | dist/ingest link
    mv away vol
    printf '1 2700 4062\n1 25200 4062\n' | dist/ingest link

- Right: NOTES.md says that a link is followed, and that a failed save exits with 1 and leaves the file as it was.
  So the second run should exit with 1 and keep the link, as it exits with 1 if it's given `vol/state`. The third
  should then close a storm of 31 mm.
- Seen: the second run prints nothing, exits with 0, and turns `link` into a plain file. The third closes a storm
  of 6 mm, and vol/state's 20 mm is never reported.
- A first run does it too. With an empty `vol`, `dist/ingest link` replaces the link and never writes vol/state.

### Gaps for the owner to decide

I saw each of these. They follow README.md or NOTES.md, but could hurt a forecaster.

1. **An older save gives wrong answers to a change, with no sign.** A station has one 24-hour period that counts
   outages, with no thresholds. Push 0:00 4000, 3:00 4120, 10:00 4120, save with the older build, restore, and
   set 50 and 100 mm. That returns nothing, though 60 mm is in the period. Then 13:00 4220 announces 50 mm, and
   not 100 mm with 110 mm. It's the same if a 72-hour period with thresholds kept that rain in the save.
2. **False rain with no mark.** A restart near the top, 0:00 65400, 0:15 0, gives 68 mm and three alarms. So does
   a stale count after an outage, with 60 mm: 0:00 4000, 7:00 4000, 7:15 4120. From 0, it does even if the true
   count arrives: 0:00 0, 7:00 0, 7:00 120, 7:15 120.
3. **False rain that's marked only as a gap.** 0:00 4000, 24:00 1999, 24:15 4000, 24:30 4000 gives "at least
   999.5 mm" and an alarm, though the counter went back to 4000. A swapped logger, 0:00 4000, 48:00 8000, gives
   2,000 mm. So does a first reading of 0 that's dated 1970, followed by a true 4000.
4. **A false 0 in a storm loses more than other garbage does.** 0:00 4000, 0:15 0, 0:30 4040, 0:45 4080 gives
   20 mm, with a mark and no alarm. With 31000 in place of the 0, it gives all 40 mm and the 15-minute alarm.
   The return to the old count doesn't help, since 4040 is too far from 0 to be counted.
5. **A held reading can cost rain,** with a mark. 0:00 65380, 0:15 31000, 0:30 40 gives 20 mm, where an intact
   65480 gives 98 mm and three alarms. A cloudburst just over the rate, 0:00 4000, 0:15 4160, 0:30 4170, gives
   5 mm of 85, and no alarm.
6. **A disputed outage's rain enters a period that's shorter than the outage.** 0:00 4000, 72:00 4000,
   72:00 4150, 72:15 4150, 72:30 4200 announces 100 mm in 24 hours, though 75 mm of it fell over three days.
7. **Alarms that never come.** Readings 901 seconds apart raise no 15-minute alarm, even with 50 mm. Nor does a
   backlog that arrives newest first. 0:00 4000, 3:00 4220, 27:00 4440 announces the first day's 110 mm and not
   the second's, since no reading showed the rain below 100 mm.
8. **A change can return stale rain.** After 0:00 4000, 0:15 4040 and two days with no good reading, a 15-minute
   threshold of 10 mm is returned as reached. The result has no time, so only `silent_stations` shows its age.
9. **Two runs of the sample caller on one state file** both exit with 0, and the last to finish undoes the other's
   readings. A repeated report then raised its alarm again. No document warns of this one.
