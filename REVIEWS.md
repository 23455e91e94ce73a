# Reviews

## 2027-01-07, of 18e3a4d

I found no bug in the library, and one small one in the sample caller. Readings below are a time and a count,
with the settings of hosts/c/ingest.c unless they say otherwise.

### What I tried

All of it went through C, with a release build.
- 1.5 million calls against a separate model of NOTES.md's rules: bad modems, ties, the smallest and largest
  settings and times, changes of thresholds, restores and moves. Every answer matched.
- 600 saves from the build before `set_thresholds`. They go on rightly, apart from gap 1, and that build also
  accepts today's saves. Of 300,000 forged saves, 15,000 were accepted, and none crashed or hung a later call.
- A million stations, periods, thresholds or gaps, each in seconds. A 30-day period costs about as much for each
  reading as a one-minute one. Four threads under a lock lost no tip, and valgrind found nothing.
- The sample caller on the same readings twice, on its own output and state file, through links, and twice at once.

### Bugs

**1. A link to a state file that isn't there is replaced, and the real file's storm is lost.** In hosts/c/ingest.c:

    mkdir vol && ln -s vol/state link
    printf '1 0 4000\n1 900 4040\n' | dist/ingest vol/state
    mv vol away      # as when a disk isn't mounted yet
    printf '1 1800 4050\n' | dist/ingest link
    mv away vol
    printf '1 2700 4062\n1 25200 4062\n' | dist/ingest link

- Right: NOTES.md says that a link is followed, and that a failed save exits with 1 and leaves the file as it was.
  So the second run should exit with 1 and keep the link, as it exits with 1 if it's given `vol/state`. The third
  should then close a storm of 31 mm.
- Seen: the second run prints nothing, exits with 0, and turns `link` into a plain file. The third closes a storm
  of 6 mm, and vol/state's 20 mm is never reported.
- A first run does it too. With an empty `vol`, `dist/ingest link` replaces the link and never writes vol/state.

### Gaps for the owner to decide

I saw each of these. They follow README.md or NOTES.md, but could hurt a forecaster.

1. **An older save gives wrong answers to a change, with no sign.** A station has one 24-hour period that counts
   outages, with no thresholds. Push 0:00 4000, 3:00 4120, 10:00 4120, save with the older build, restore, and
   set 50 and 100 mm. That returns nothing, though 60 mm is in the period. Then 13:00 4220 announces 50 mm, and
   not 100 mm with 110 mm. It's the same if a 72-hour period with thresholds kept that rain in the save.
2. **False rain with no mark.** A restart near the top, 0:00 65400, 0:15 0, gives 68 mm and three alarms. So does
   a stale count after an outage, with 60 mm: 0:00 4000, 7:00 4000, 7:15 4120. From 0, it does even if the true
   count arrives: 0:00 0, 7:00 0, 7:00 120, 7:15 120.
3. **False rain that's marked only as a gap.** 0:00 4000, 24:00 1999, 24:15 4000, 24:30 4000 gives "at least
   999.5 mm" and an alarm, though the counter went back to 4000. A swapped logger, 0:00 4000, 48:00 8000, gives
   2,000 mm. So does a first reading of 0 that's dated 1970, followed by a true 4000.
4. **A false 0 in a storm loses more than other garbage does.** 0:00 4000, 0:15 0, 0:30 4040, 0:45 4080 gives
   20 mm, with a mark and no alarm. With 31000 in place of the 0, it gives all 40 mm and the 15-minute alarm.
   The return to the old count doesn't help, since 4040 is too far from 0 to be counted.
5. **A held reading can cost rain,** with a mark. 0:00 65380, 0:15 31000, 0:30 40 gives 20 mm, where an intact
   65480 gives 98 mm and three alarms. A cloudburst just over the rate, 0:00 4000, 0:15 4160, 0:30 4170, gives
   5 mm of 85, and no alarm.
6. **A disputed outage's rain enters a period that's shorter than the outage.** 0:00 4000, 72:00 4000,
   72:00 4150, 72:15 4150, 72:30 4200 announces 100 mm in 24 hours, though 75 mm of it fell over three days.
7. **Alarms that never come.** Readings 901 seconds apart raise no 15-minute alarm, even with 50 mm. Nor does a
   backlog that arrives newest first. 0:00 4000, 3:00 4220, 27:00 4440 announces the first day's 110 mm and not
   the second's, since no reading showed the rain below 100 mm.
8. **A change can return stale rain.** After 0:00 4000, 0:15 4040 and two days with no good reading, a 15-minute
   threshold of 10 mm is returned as reached. The result has no time, so only `silent_stations` shows its age.
9. **Two runs of the sample caller on one state file** both exit with 0, and the last to finish undoes the other's
   readings. A repeated report then raised its alarm again. No document warns of this one.

## 2027-01-07, of 1f4225e

A second review of the same code, which looked where the first didn't. I found one bug, in the library. Readings
are written as above, and the numbers carry on from there.

### What I tried

All of it went through C, with a release build.
- 16 million true readings, some repeated or out of order, with outages, rollovers and restarts. I judged them by
  the rain that fell, and not by NOTES.md's rules. Rain was invented, or lost with no mark, only where the gauge
  restarted in a way that NOTES.md warns of. Then, by hand, wrong clocks and counts that stick.
- README.md's advice under "With no save", on 40,000 logs with late, garbled and future readings and varied
  settings. Every replayed station went on as the unbroken one did.
- The C boundary: null lists, settings that are freed after the call, results that outlive their network, a moved
  network, unaligned saves, a thread for each call, readers that share a lock, and saving in a forked child.
  Nothing went wrong, and valgrind and helgrind found nothing.
- 200,000 stations moved one at a time, with eight patterns of station numbers, and 5 million added and removed.
  Each took about two seconds.
- The sample caller with odd file names and text, closed descriptors, a stop by signal, and a link that's changed
  during a run.

### Bugs

**2. After a gauge's clock is set back, hours of rain set the 15-minute peak and raise false alarms, with no
mark.** It rains a steady 5 mm in each quarter hour, and every count is true. Just after the report of 3:00, the
gauge's clock goes back three hours. So it sends 3:00 4000, 0:15 4010, 0:30 4020 and so on, up to 3:15 4130:

    { echo 1 10800 4000; for i in $(seq 13); do echo 1 $((900*i)) $((4000+10*i)); done; } | dist/ingest

- Right: a storm of 65 mm, no alarm, and no 15-minute peak above 5 mm. SPEC.md and rule 4 say that an outage's
  rain never sets a short-period peak. No reading was counted for 3¼ hours, and `silent_stations` lists the station
  as in an outage from its second ignored reading on. The ignored 3:00 4120 also shows that 60 mm had already
  fallen. With the modem down for that long, 3:00 4000, 6:15 4130, the rain is rightly left out and marked as a gap.
- Seen: twelve readings are ignored, as NOTES.md says. The last then raises three alarms, each "with 65.0 mm from
  Jan 01 03:00 to Jan 01 03:15", and that's the storm's 15-minute peak. The interval isn't an outage, and the
  summary has no gap and nothing left out. A clock that goes back one hour gives a false alarm too, with 25 mm.
- README.md warns that a wrong time can be believed, and its list of outages doesn't have this case. I call it a bug
  all the same, since NOTES.md names a clock that's set back, and says only that the gauge is ignored for a while.

### Gaps for the owner to decide

I saw each of these. They follow README.md or NOTES.md, but could hurt a forecaster.

10. **A wrong count that comes twice turns the return to the true one into rain, with no mark.** In dry weather,
    0:00 100, 0:15 65535, 0:30 65535, 0:45 100 gives 50.5 mm and three alarms, and the storm lists no gap. 65535 is
    a likely value for a failed read. One stuck bit does it too: 4040, 3912, 3912, 4040 gives 64 mm. README.md
    says only that a stuck gauge is a jump and then looks dry.
11. **A stale count beats rule 4 even when the true one arrives in time, if the counter rolled over from outside the
    margin.** 0:00 65300, 7:00 65300, 7:00 100, 7:15 100 puts 50 mm of the outage's rain in the 15-minute peak,
    with three alarms. It's marked as a restart. README.md's list of how a stale count gets through lacks this case.
12. **A restart from a low count can silence the next cloudburst, however much later it comes.** A gauge restarts
    from 1 to 0, and reports 0 on time for 30 days. Then 140 gives 69.5 mm, marked as a jump, with no alarm and no
    short peak. Without the restart, it raises three alarms.
13. **One lost report silences the 60-minute alarms.** 0:00 4000, 0:30 4280 is 140 mm that surely fell within an
    hour, but only the 24-hour alarm comes. Setting `counts_outages` on that period would let such rain set its
    peak too, so a caller can't have the alarm alone.
14. **A gauge that rests at 0 can keep a storm open for days.** After 0:00 4000, 0:15 4020 it restarts, and reports
    0 through a dry week, losing one report in twenty. No summary comes that week, and the next shower joins the
    same storm, which is marked `may_be_several`.
15. **Rain that's lost with no mark.** With 8 bits and a 0.2 mm bucket, 60 mm in an outage is given as a sure 8.8 mm,
    and 51.2 mm as dry, which closes the storm. With any counter, a restart that ends above the old count loses rain
    too: 0:00 40, 0:15 50 gives a sure 5 mm, though 25 mm fell if the gauge restarted.
16. **The sample caller can lose its state.**
    - It saves only when its input ends, so on a live feed an ordinary SIGTERM loses the whole run. A storm of 25 mm
      that spanned the stop was never reported.
    - If its link is pointed at another state file during a run, it overwrites that file, which it never read, and
      exits with 0. That file's open storm was lost.
    - The new file keeps the old one's mode, but not its owner or group. After one run as root, a file of mode 640
      that belonged to another user was root's.
