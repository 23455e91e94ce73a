// Follows one gauge's counter, and turns its readings into intervals that never overlap.

import ./gauge { Interval, Sample, ValidGauge, interval_between }

// What became of a reading. Only one that's `counted` can add rain.
pub type Verdict =
  // It's the station's first, so it only shows where the counter stands.
  | first
  | counted
  // It's the newest reading again.
  | repeated
  // It has the newest reading's time, but another count. The one that came first stands.
  | conflicting
  // It's older than the newest reading, whose count already includes it.
  | late
  // No believable rain explains it. The next reading shows whether it was garbled or a jump.
  | held

pub type Counter {
  pub readonly gauge: ValidGauge,
  // The first reading, or the last that was counted.
  pub readonly last: Sample? = none,
  // A held reading that's newer than `last`.
  suspect: Sample? = none,
}

pub fn Counter.new(gauge: ValidGauge) -> Counter { Counter { gauge } }

pub fn Counter.newest(self) -> Sample? { @suspect else @last }

// Returns the interval that the sample ends, if it's counted.
pub fn Counter.advance(edit self, sample: Sample) -> (Verdict, Interval?) {
  require sample.counter < @gauge.counter_size

  last = @last else {
    @last = sample
    return (:first, none)
  }

  newest = @suspect else last
  if sample.time < newest.time { return (:late, none) }
  if sample.time == newest.time {
    return (if sample == newest { :repeated } else { :conflicting }, none)
  }

  interval = least_rain(@gauge, last, @suspect, sample) else {
    @suspect = sample
    return (:held, none)
  }

  (@last, @suspect) = (sample, none)
  (:counted, interval)
}

// A sample may follow on from the last good one, if the suspect was garbled, or from the suspect,
// if the counter jumped. Given time, any jump looks like rain, so the smaller count is the one to
// trust.
fn least_rain(gauge: ValidGauge, last: Sample, suspect: Sample?, sample: Sample) -> Interval? {
  direct = interval_between(gauge, last, sample)
  leap = suspect else return direct
  onward = interval_between(gauge, leap, sample) else return direct
  if onward.may_miss_rain() { return direct }
  if direct is some(interval) and interval.tips <= onward.tips { return direct }

  is_outage = gauge.is_outage(last, sample)
  Interval { ..onward, start: last.time, change: :jumped, is_outage }
}
