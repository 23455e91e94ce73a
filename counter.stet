// Follows one gauge's counter, and turns its readings into intervals that never overlap.

import ./gauge { Interval, Sample, ValidGauge, interval_between }

// What became of a reading. Only one that's `counted` can add rain.
pub type Verdict =
  // It's the station's first, so it only shows where the counter stands.
  | first
  | counted
  // It's the newest reading again.
  | repeated
  // It has the newest reading's time, but another count. The one that came first stands.
  | conflicting
  // It's older than the newest reading, whose count already includes it.
  | late
  // No believable rain explains it.
  | held

pub type Counter { pub readonly gauge: ValidGauge, pub readonly last: Sample? = none }

pub fn Counter.new(gauge: ValidGauge) -> Counter { Counter { gauge } }

// Returns the interval that the sample ends, if it's counted.
pub fn Counter.advance(edit self, sample: Sample) -> (Verdict, Interval?) {
  require sample.counter < @gauge.counter_size

  last = @last else {
    @last = sample
    return (:first, none)
  }

  if sample.time < last.time { return (:late, none) }
  if sample.time == last.time {
    return (if sample == last { :repeated } else { :conflicting }, none)
  }

  interval = interval_between(@gauge, last, sample) else return (:held, none)
  @last = sample
  (:counted, interval)
}
