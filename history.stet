// Says what a storm's summary or a station's alarms should be, given its history: its intervals,
// oldest first.
//
// Only claims use this module. It's slow and plain, and has to stay apart from the code that it
// judges, or one slip would change both.

import ./alarms { Crossing }
import ./gauge { Interval, Time }
import ./storm { Storm }
import ./window { Peak, Period, Stretch }

// The rain that a period holds when it ends at `end`. A short one holds none from an outage.
pub spec fn rain_inside(period: Period, history: [Interval], end: Int) -> [Interval] {
  history.filter(interval => {
    interval.tips > 0
      and end - period.length <= interval.start
      and interval.end <= end
      and (period.counts_outages or not interval.is_outage)
  })
}

pub spec fn depth_at(period: Period, history: [Interval], end: Int) -> Int {
  rain_inside(period, history, end).sum(interval => interval.micrometers)
}

// Whether a stretch gives the times and the depth of what the period holds at the stretch's end.
pub spec fn is_rain_of(rain: Stretch, period: Period, history: [Interval]) -> Bool {
  spec inside = rain_inside(period, history, rain.end)

  inside.size > 0
    and rain.start == inside[0].start
    and rain.end == inside[inside.size - 1].end
    and rain.micrometers == depth_at(period, history, rain.end)
}

// Wherever the period is put, it holds no more than its wettest stretch, and less if it's earlier.
pub spec fn is_wettest(wettest: Stretch?, period: Period, history: [Interval]) -> Bool {
  rain = wettest else return every end: Time { depth_at(period, history, end) == 0 }

  is_rain_of(rain, period, history) and every end: Time {
    spec depth = depth_at(period, history, end)
    if end < rain.end { depth < rain.micrometers } else { depth <= rain.micrometers }
  }
}

// The rain that the period can't hold, wherever it's put.
pub spec fn depth_left_out(period: Period, history: [Interval]) -> Int {
  history.sum(interval => {
    spec is_too_long = interval.end - interval.start > period.length
    if is_too_long or (interval.is_outage and not period.counts_outages) {
      interval.micrometers
    } else {
      0
    }
  })
}

pub spec fn is_peak_of(peak: Peak, period: Period, history: [Interval]) -> Bool {
  peak.length == period.length
    and is_wettest(peak.wettest, period, history)
    and peak.micrometers_left_out == depth_left_out(period, history)
}

// A storm begins with the first interval that has a tip, and takes in every one until it closes.
pub spec fn storm_with(history: [Interval], next: Interval) -> [Interval] {
  if history.is_empty() and next.tips == 0 { [] } else { history + [next] }
}

// Whether a summary gives the history's times, totals, gaps and peaks. No history has no summary.
pub spec fn sums_up(summary: Storm?, periods: [Period], history: [Interval]) -> Bool {
  storm = summary else return history.is_empty()

  storm.start == history.first()?.start
    and storm.end == history.filter(interval => interval.tips > 0).last()?.end
    and storm.tips == history.sum(interval => interval.tips)
    and storm.micrometers == history.sum(interval => interval.micrometers)
    and storm.gaps == history.filter(interval => interval.is_gap())
    and storm.peaks.size == periods.size
    and every i, peak in storm.peaks { is_peak_of(peak, periods[i], history) }
}

// Whether a dry spell could lie between two tips, in one interval or in two that have none between.
pub spec fn has_room_for_dry_spell(history: [Interval], dry_spell: Int) -> Bool {
  spec rain = history.filter(interval => interval.tips > 0)

  any i in 0..rain.size { rain[i].end - rain[max(i - 1, 0)].start > dry_spell }
}

// A Crossing with unbounded numbers, so that a claim can build one.
pub spec data Alarm { length: Int, threshold: Int, start: Int?, end: Int, micrometers: Int }

pub spec fn as_alarms(crossings: [Crossing]) -> [Alarm] {
  crossings.map(crossing => Alarm {
    length: crossing.length,
    threshold: crossing.threshold,
    start: crossing.rain.start,
    end: crossing.rain.end,
    micrometers: crossing.rain.micrometers,
  })
}

// The thresholds that the next interval takes a period up to, from below.
pub spec fn alarms_due(period: Period, history: [Interval], next: Interval) -> [Alarm] {
  spec before = depth_at(period, history, next.start)
  spec after = depth_at(period, history + [next], next.end)

  period.thresholds.filter(threshold => before < threshold <= after).map(threshold => Alarm {
    length: period.length,
    threshold,
    start: rain_inside(period, history + [next], next.end).first()?.start,
    end: next.end,
    micrometers: after,
  })
}

// The thresholds that a period's rain is at or above, when the period ends at `time`.
pub spec fn already_reached(period: Period, history: [Interval], time: Int) -> [Int] {
  period.thresholds.filter(threshold => depth_at(period, history, time) >= threshold)
}

// A forecaster hears once of each new threshold that the rain is at after the next reading: either
// from the change, or from that reading.
pub proof fn tells_once(period: Period, history: [Interval], next: Interval, threshold: Int) {
  require period.thresholds.has(threshold)
  require depth_at(period, history + [next], next.end) >= threshold

  claim already_reached(period, history, next.start).has(threshold)
    != alarms_due(period, history, next).any(alarm => alarm.threshold == threshold)
}

// Whether the crossings are just those that are due, for every period, in order.
pub spec fn announces(
  crossings: [Crossing],
  periods: [Period],
  history: [Interval],
  next: Interval,
) -> Bool {
  as_alarms(crossings) == periods.flat_map(period => alarms_due(period, history, next))
}

pub spec fn ends_by(history: [Interval], time: Int) -> Bool {
  every interval in history { interval.is_sound() and interval.end <= time }
}
