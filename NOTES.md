# Notes

## Open questions about the spec
- **Which peaks are "short-period"?** The spec gives no length, so the caller says. A period
  leaves out all of an outage's rain, unless it sets `counts_outages`. Then it counts that rain
  only while the whole outage lies inside it, so that a brief outage can't hide a day's total.
- **Does a sliding period reach back into the storm before?** Here it doesn't. Two storms in one
  day each have their own 24-hour peak, and don't cross a threshold together.
- **Is a threshold announced once for each storm?** Here it's announced each time that the period's
  total rises to it from below, since a monsoon storm can last for days and have several bursts.
- **What if the counter could have either rolled over or restarted?** The counter can't settle that,
  so `rollover_margin` does. From within that many tips of the top it's a rollover, with no mark, so a
  restart there can raise a false alarm (rule 5). From further down, only the tips that fell in both
  cases are counted, and the stretch is marked. Should a rollover that ends a dry spell be marked too?

## Rules that must always hold
1. Every accepted tip counts in exactly one storm.
2. A repeated report adds nothing.
3. An outage is never treated as dry weather unless the counter shows it was.
4. Rain that accumulated during an outage never sets a short-period peak.
5. A rollover from within `rollover_margin` of the counter's top loses no rain, and a restart from
   further down isn't taken for a downpour. The rule stops at that margin, on both sides:
   - A restart from within it is taken for a sure rollover, if the rate allows one. That invents up
     to `rollover_margin` tips, which can start a storm and raise alarms, and nothing marks them.
   - A rollover from further down loses the tips up to the top, and is marked as a gap.
6. A threshold crossing is announced by the very report that shows it.
7. No report, however garbled, brings down the daemon or disturbs another station.

## Other rules
- Rain is only counted from a station's first reading on.
- A reading that's older than the newest is ignored. Its tips are already in the newer count, but
  a backlog that arrives newest first doesn't fill in the outage.
- Of two counts for one time, the first believable one stands, so a garbled report can be sent again
  intact. The next reading makes up any difference.
- A reading that's dated too far ahead of the daemon's clock is refused.
- A fall is a rollover if the counter was within `rollover_margin` of its top and the rate allows it.
  Otherwise only the tips since 0 are counted, and the stretch is a gap that may miss rain.
- A count that no believable rain explains is held. If the next reading follows on from it with less
  rain than from the last good one, the counter jumped, and the leap is a gap and not rain.
- A held or refused reading doesn't end an outage, so a gauge that sends only garbage is silent.
- A count that believable rain does explain is believed. So a wrong count can pass after a long
  outage, and a whole lap of the counter, or a restart that ends at or above the old count, isn't seen.
- A counter that reads 0 on both sides of an outage doesn't show that it was dry.
- Any gap that may miss rain starts the dry spell again.
- Tips since a restart count toward short periods, as long as no report was missed.
- Only a reading closes a storm, and never the clock, so a dead station's storm stays open until the
  station reports or is removed.
- An outage's rain all goes to one storm: the open one, or a new one that starts with the outage.
- One tip is enough to make a storm.
- A storm `may_be_several` if one interval with rain, or two with no rain between them, span more than
  the dry spell. That goes by the times alone, so even a single tip in a long outage is marked.
- Each gap is reported when it ends, in a storm or not. A storm's summary also lists those from its
  start to its close, dry ones included.
- hosts/c/ingest.c refuses a line that has anything but digits and blanks, or that lacks its newline.
  It reports each reading that it ignores, apart from a repeat of the newest, and stops if it can't write.
