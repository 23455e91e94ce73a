// Slides a period along a storm or a station's whole record, and keeps the rain that's inside it.
// storm.stet reads a window's peak, and alarms.stet compares its rain with the thresholds.
//
// Nobody knows when the tips between two readings fell, so a period counts them only while both
// readings lie inside it. Nothing is spread or estimated, and so every depth is one that really
// fell.

part proofs/window

import bytes { Bytes }
import ./gauge { Interval, Time, most_micrometers_per_second }
import ./history {
  depth_at, depth_left_out, ends_by, is_peak_of, is_rain_of, is_wettest, rain_inside,
}

// One length of sliding period.
pub data Period {
  // In seconds, and at least 1. It only counts rain from readings that are at most this far apart.
  length: Int,
  // False for a short period, which never counts an outage's rain. True for a long one, which
  // counts it while the whole outage lies inside the period.
  counts_outages: Bool = false,
  // The depths to announce, in micrometers, each at least 1.
  thresholds: List<Int> = [],
}

pub fn Period.is_valid(self) -> Bool { @length >= 1 and @thresholds.all(depth => depth >= 1) }

// Rain that fell between two readings, which are at most a period's length apart.
pub data Stretch { start: Time, end: Time, micrometers: Int }

// A storm's wettest stretch for one period.
pub data Peak {
  length: Int,
  // The earliest, if several tie. It's none if all of the storm's rain was left out.
  wettest: Stretch?,
  // The storm's rain that this period couldn't count, because it came in an outage or between
  // readings too far apart. If there's any, the true peak may be much higher.
  micrometers_left_out: Int,
}

pub type Window {
  // A window goes by the period's length and `counts_outages`, and only carries its thresholds.
  pub readonly period: Period,
  // The rain that's inside the period now, oldest first.
  recent: Deque<Stretch> = Deque(),
  // The sum of `recent`.
  pub readonly micrometers: Int = 0,
  // Only a storm's windows are asked for these two. Those in Alarms keep them up as well, because
  // saves hold them, and a restore refuses a window that has more rain than its `wettest`.
  wettest: Stretch? = none,
  micrometers_left_out: Int = 0,
}
  claim @micrometers == @recent.into_list().sum(rain => rain.micrometers)
  claim is_in_order(@recent.into_list())

pub Window is Bytes

// What holds of a window that has been slid up to `time`.
pub spec fn Window.is_at(self, time: Int) -> Bool {
  @period.is_valid()
    and 0 <= @micrometers <= (@wettest?.micrometers else 0)
    and (@wettest is none or (@wettest is some(rain) and rain.end - rain.start <= @period.length))
    and 0 <= @micrometers_left_out <= most_micrometers_per_second * time - @micrometers
    and every rain in @recent.into_list() { time - @period.length <= rain.start < time }
}

// Whether the window is what taking in these intervals, up to `time`, should have made it.
pub spec fn Window.reflects(self, history: [Interval], time: Int) -> Bool {
  ends_by(history, time)
    and @recent.items() == stretches(rain_inside(@period, history, time))
    and is_wettest(@wettest, @period, history)
    and @micrometers_left_out == depth_left_out(@period, history)
}

spec fn stretches(intervals: [Interval]) -> [Stretch] {
  intervals.map(interval => Stretch {
    start: interval.start,
    end: interval.end,
    micrometers: interval.micrometers,
  })
}

// Whether each stretch has rain, and the oldest comes first. A restore runs this, so it compares
// only neighbors, and not every pair.
spec fn is_in_order(recent: [Stretch]) -> Bool {
  (every rain in recent { rain.micrometers > 0 })
    and every i in 1..recent.size { recent[i - 1].start <= recent[i].start }
}

pub fn Window.new(period: Period) -> Window {
  claim every time: Time {
    result.is_at(time) == period.is_valid() and result.reflects([], time)
  }

  Window { period }
}

// Slides the period to the end of the interval that follows the last one.
pub fn Window.add(edit self, interval: Interval) {
  proved require interval.is_sound() and @is_at(interval.start)
  claim @is_at(interval.end) and @period == old @period
  claim every history: [Interval] {
    if (old self).reflects(history, interval.start) {
      @reflects(history + [interval], interval.end)
    }
  } by {
    keeps_up(old self, interval, self, history)
  }

  // The period holds just the rain that's wholly inside it, and a short one no outage's.
  spec period = old @period
  spec kept = (old @recent.items()).filter(rain => rain.start >= interval.end - period.length)
  spec is_too_long = interval.end - interval.start > period.length
  spec is_left_out = is_too_long or (interval.is_outage and not period.counts_outages)
  spec shower = Stretch {
    start: interval.start,
    end: interval.end,
    micrometers: interval.micrometers,
  }

  claim @recent.items() == if interval.tips == 0 or is_left_out { kept } else { kept + [shower] }

  // The peak is the most that the period has held.
  claim (@wettest?.micrometers else 0) == max(old @wettest?.micrometers else 0, @micrometers)

  // Rain that's left out is owned up to, and neither sets a peak nor adds to the period.
  claim @micrometers_left_out
    == old @micrometers_left_out + if is_left_out { interval.micrometers } else { 0 }
  claim if is_left_out {
    @wettest == old @wettest and @micrometers <= old @micrometers
  }

  @slide_to(interval.end)

  if interval.tips == 0 { return }
  if not @period.can_count(interval) {
    @micrometers_left_out += interval.micrometers
    return
  }

  @recent.push_back(Stretch {
    start: interval.start,
    end: interval.end,
    micrometers: interval.micrometers,
  })

  @micrometers += interval.micrometers

  if @micrometers > (@wettest?.micrometers else 0) { @wettest = @rain(interval.end) }
}

// Returns all the rain that's inside the period, which ends at `end`.
pub fn Window.rain(self, end: Time) -> Stretch {
  proved require @micrometers > 0

  Stretch { start: @recent[0].start, end, micrometers: @micrometers }
}

fn Window.slide_to(edit self, end: Time) {
  spec all = old @recent.items()
  spec cutoff = end - old @period.length
  claim 0 <= @micrometers <= old @micrometers
  claim @recent.size <= all.size and @recent.items() == all[all.size - @recent.size..]
  claim every rain in @recent { rain.start >= cutoff }
  claim @recent.items() == all.filter(rain => rain.start >= cutoff)

  proof oldest_first(all)

  while @recent.first() is some(oldest) and end - oldest.start > @period.length {
    invariant @recent.size <= all.size and @recent.items() == all[all.size - @recent.size..]
    invariant @micrometers == @recent.items().sum(rain => rain.micrometers) <= old @micrometers
    invariant @recent.items().filter(rain => rain.start >= cutoff)
      == all.filter(rain => rain.start >= cutoff)

    @micrometers -= oldest.micrometers
    @recent.pop_front()
  }
}

fn Period.can_count(self, interval: Interval) -> Bool {
  interval.end - interval.start <= @length and (@counts_outages or not interval.is_outage)
}

pub fn Window.set_thresholds(edit self, thresholds: [Int]) {
  claim @period.thresholds == thresholds
  claim identical(self, Window {
    ..old self,
    period: Period { ..old @period, thresholds: @period.thresholds },
  })

  claim every history: [Interval], time: Time {
    if (old self).reflects(history, time) { @reflects(history, time) }
  }

  @period.thresholds = thresholds
}

pub fn Window.peak(self) -> Peak {
  claim every history: [Interval], time: Time {
    if @reflects(history, time) { is_peak_of(result, @period, history) }
  }

  Peak { length: @period.length, wettest: @wettest, micrometers_left_out: @micrometers_left_out }
}
