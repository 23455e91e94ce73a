# Notes

## Open questions about the spec
- **Which peaks are "short-period"?** The spec gives no length, so the caller says. A period
  leaves out all of an outage's rain, unless it sets `counts_outages`. Then it counts that rain
  only while the whole outage lies inside it, so that a brief outage can't hide a day's total.
- **Does a sliding period reach back into the storm before?** Here it doesn't. Two storms in one
  day each have their own 24-hour peak, and don't cross a threshold together.
- **Is a threshold announced once for each storm?** Here it's announced each time that the period's
  total rises to it from below, since a monsoon storm can last for days and have several bursts.
- **What if the counter could have either rolled over or restarted?** Only the tips that fell in
  both cases are counted, and the stretch is marked.

## Rules that must always hold
1. Every accepted tip counts in exactly one storm.
2. A repeated report adds nothing.
3. An outage is never treated as dry weather unless the counter shows it was.
4. Rain that accumulated during an outage never sets a short-period peak.
5. A rollover loses no rain, and a restart isn't taken for a downpour.
6. A threshold crossing is announced by the very report that shows it.
7. No report, however garbled, brings down the daemon or disturbs another station.
