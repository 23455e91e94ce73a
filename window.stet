// Slides a period along a storm, and finds where it's wettest.
//
// Nobody knows when the tips between two readings fell, so a period counts them only while both
// readings lie inside it. Nothing is spread or estimated, and so every depth is one that really
// fell.

import ./gauge { Interval, Time }

// One length of sliding period.
pub data Period {
  // In seconds, and at least 1. It only counts rain from readings that are at most this far apart.
  length: Int,
  // False for a short period, which never counts an outage's rain. True for a long one, which
  // counts it while the whole outage lies inside the period.
  counts_outages: Bool = false,
  // The depths to announce, in micrometers, each at least 1.
  thresholds: List<Int> = [],
}

pub fn Period.is_valid(self) -> Bool { @length >= 1 and @thresholds.all(depth => depth >= 1) }

// Rain that fell between two readings, which are at most a period's length apart.
pub data Stretch { start: Time, end: Time, micrometers: Int }

// A storm's wettest stretch for one period.
pub data Peak {
  length: Int,
  // The earliest, if several tie. It's none if all of the storm's rain was left out.
  wettest: Stretch?,
  // The storm's rain that this period couldn't count, because it came in an outage or between
  // readings too far apart. If there's any, the true peak may be much higher.
  micrometers_left_out: Int,
}

// A period's rain has reached a threshold, and was below it at the reading before.
pub data Crossing { length: Int, threshold: Int, rain: Stretch }

pub type Window {
  period: Period,
  // The rain that's inside the period now, oldest first.
  recent: Deque<Stretch> = Deque(),
  // The sum of `recent`.
  micrometers: Int = 0,
  wettest: Stretch? = none,
  micrometers_left_out: Int = 0,
}

pub fn Window.new(period: Period) -> Window { Window { period } }

// Slides the period to the end of the interval that follows the last one, and returns the
// thresholds that this crosses.
pub fn Window.add(edit self, interval: Interval) -> List<Crossing> {
  before = @micrometers
  @slide_to(interval.end)

  if interval.tips == 0 { return [] }
  if not @period.can_count(interval) {
    @micrometers_left_out += interval.micrometers
    return []
  }

  @recent.push_back(Stretch {
    start: interval.start,
    end: interval.end,
    micrometers: interval.micrometers,
  })

  @micrometers += interval.micrometers

  rain = Stretch { start: @recent[0].start, end: interval.end, micrometers: @micrometers }
  if rain.micrometers > (@wettest?.micrometers else 0) { @wettest = rain }

  @period.thresholds
    .filter(threshold => before < threshold <= rain.micrometers)
    .map(threshold => Crossing { length: @period.length, threshold, rain })
}

fn Window.slide_to(edit self, end: Time) {
  while @recent.first() is some(oldest) and end - oldest.start > @period.length {
    @micrometers -= oldest.micrometers
    @recent.pop_front()
  }
}

fn Period.can_count(self, interval: Interval) -> Bool {
  interval.end - interval.start <= @length and (@counts_outages or not interval.is_outage)
}

pub fn Window.peak(self) -> Peak {
  Peak { length: @period.length, wettest: @wettest, micrometers_left_out: @micrometers_left_out }
}
