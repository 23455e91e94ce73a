// Puts one station's readings through its counter.

import ./counter { Counter, Verdict }
import ./gauge { BadGauge, Gauge, Interval, Sample, ValidGauge }

// How to read one station, and what to watch for there.
pub data Settings { gauge: Gauge }

// Why a station can't be added.
pub type BadStation = already_added | gauge(BadGauge)

// All that one reading brought.
pub data Update {
  verdict: Verdict,
  // The time since the last counted reading, if this one was counted. It may be a gap.
  interval: Interval? = none,
}

pub type Station { pub readonly counter: Counter }

pub fn Station.new(settings: Settings) -> Station fails BadStation {
  if settings.gauge.problem() is some(field) { fail :gauge(field) }
  Station { counter: Counter.new(settings.gauge) }
}

pub fn Station.push(edit self, sample: Sample) -> Update {
  require sample.counter < @counter.gauge.counter_size

  (verdict, interval) = @counter.advance(sample)
  Update { verdict, interval }
}
