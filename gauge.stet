// Works out what happened at a gauge between two readings of its counter.

// The last second of the year 9999.
pub const latest_time = 253_402_300_799

// These two are far beyond any real gauge. With `latest_time`, they keep every total in 64 bits.
const fastest_tips_per_minute = 6000
const deepest_tip = 100_000

// Seconds since the start of 1970, UTC.
pub type Time = Int where 0 <= it <= latest_time

// One station's hardware, and how it reports.
pub data Gauge {
  // How many values the counter has, such as 65536 if it goes from 65535 to 0. At least 2.
  counter_size: Int,
  // A fall in the counter is only a sure rollover if it was within this many tips of wrapping.
  // A restart from there looks the same, and so can add this many tips that never fell, unmarked.
  // Use the most that it could tip between two routine reports. From 1 to `counter_size`.
  rollover_margin: Int,
  // A counter that moves faster than this isn't believed. From 1 to 6000.
  max_tips_per_minute: Int,
  // The rain in one tip, such as 200 for a 0.2 mm bucket. From 1 to 100000.
  micrometers_per_tip: Int,
  // Readings that are more than this many seconds apart have an outage between them. At least 1.
  max_silence: Int,
  // How many seconds the gauge's clock may be ahead of the daemon's. At least 0.
  max_clock_lead: Int,
  // More tips than this for each day, or part of a day, between two readings aren't believed.
  // At least 0, and 0 means no limit.
  max_tips_per_day: Int = 0,
}

// The field of a Gauge that's out of range.
pub type BadGauge =
  | counter_size
  | rollover_margin
  | max_tips_per_minute
  | micrometers_per_tip
  | max_silence
  | max_clock_lead
  | max_tips_per_day

pub fn Gauge.problem(self) -> BadGauge? {
  if @counter_size < 2 { return :counter_size }
  if not 1 <= @rollover_margin <= @counter_size { return :rollover_margin }
  if not 1 <= @max_tips_per_minute <= fastest_tips_per_minute { return :max_tips_per_minute }
  if not 1 <= @micrometers_per_tip <= deepest_tip { return :micrometers_per_tip }
  if @max_silence < 1 { return :max_silence }
  if @max_clock_lead < 0 { return :max_clock_lead }
  if @max_tips_per_day < 0 { return :max_tips_per_day }
  none
}

pub type ValidGauge = Gauge where it.problem() is none

// What a counter showed at some time.
pub data Sample { time: Time, counter: Int } where counter >= 0

// What the counter did between two readings.
pub type Change =
  // It stood still, so no rain fell.
  | unchanged
  | advanced
  // It passed its highest value and went on from 0.
  | rolled_over
  // It began again at 0, and lost any tips between the earlier reading and the restart.
  | restarted
  // It fell, and either would explain that. Only the tips since 0 are counted.
  | rolled_over_or_restarted
  // It read 0 on both sides of an outage, as it would if a restart had wiped out some rain.
  | unchanged_or_restarted
  // It leapt to a value that no rain explains, and went on from there, as when a logger is
  // replaced. Only the tips since the leap are counted. Or it came back from a restart to the old
  // count or beyond, as after a false 0, and only the tips above that count are. Or it came back
  // from a leap, as after a stuck count, and only the tips since the last good reading before that
  // are.
  | jumped

// The time between two readings, and the rain that's known to have fallen in it.
pub data Interval {
  start: Time,
  end: Time,
  change: Change,
  // Whether reports went missing or are in doubt, so that nobody knows when the rain fell.
  is_outage: Bool,
  tips: Int,
  micrometers: Int,
}

// Returns whether more rain may have fallen than the interval counts.
export fn Interval.may_miss_rain(self) -> Bool {
  // Other claims call this and `is_gap`, and would share a mistake in either.
  claim result == (@change is not :unchanged | :advanced | :rolled_over)

  match @change {
    :unchanged | :advanced | :rolled_over => false
    :restarted | :rolled_over_or_restarted | :unchanged_or_restarted | :jumped => true
  }
}

// Returns whether the record has a hole here, because either reports or tips went missing.
export fn Interval.is_gap(self) -> Bool {
  claim result != (not @is_outage and @change is :unchanged | :advanced | :rolled_over)

  @is_outage or @may_miss_rain()
}

// Returns whether the counter fell, and wasn't taken to have rolled over.
pub fn Interval.is_restart(self) -> Bool { @change is :restarted | :rolled_over_or_restarted }

// Makes an outage of the interval that ends with `to`. A 0 on both sides then doesn't show that it
// was dry.
pub fn Interval.mark_as_outage(edit self, to: Sample) {
  @is_outage = true
  if @change is :unchanged and to.counter == 0 { @change = :unchanged_or_restarted }
}

// No interval holds more rain than this for each of its seconds.
pub const most_micrometers_per_second = (fastest_tips_per_minute / 60 + 1) * deepest_tip

// What the rest of the library relies on, of every interval.
pub spec fn Interval.is_sound(self) -> Bool {
  @start < @end
    and 0 <= @tips <= @micrometers <= most_micrometers_per_second * (@end - @start)
    and (@tips > 0 or @micrometers == 0)
    and (@change is not :unchanged or @tips == 0)
}

pub fn Gauge.is_outage(self, from: Sample, to: Sample) -> Bool {
  to.time - from.time > @max_silence
}

// Returns none if no believable rain would take the counter from one sample to the other.
pub fn interval_between(gauge: ValidGauge, from: Sample, to: Sample) -> Interval? {
  require from.time < to.time
  require from.counter < gauge.counter_size and to.counter < gauge.counter_size

  claim if result is some(interval) {
    interval.is_sound() and interval.start == from.time and interval.end == to.time
  }

  most_tips = most_tips_in(gauge, to.time - from.time)
  (change, tips) = explain(gauge, from.counter, to.counter, most_tips)
  if tips > most_tips { return none }

  micrometers = tips * gauge.micrometers_per_tip
  var interval = Interval {
    start: from.time,
    end: to.time,
    change,
    is_outage: false,
    tips,
    micrometers,
  }

  if gauge.is_outage(from, to) { interval.mark_as_outage(to) }
  interval
}

// Returns none unless one sample follows on from the other: believable rain explains it with no
// restart.
pub fn following_on(gauge: ValidGauge, from: Sample, to: Sample) -> Interval? {
  require from.time < to.time
  require from.counter < gauge.counter_size and to.counter < gauge.counter_size

  interval = try interval_between(gauge, from, to)
  if interval.is_restart() { return none }
  interval
}

// Returns the most tips that both of the gauge's limits allow between two readings.
fn most_tips_in(gauge: ValidGauge, seconds: Int) -> Int {
  require 0 < seconds <= latest_time

  // A bucket that was nearly full tips at once, which allows one more than the rate does.
  by_minute = gauge.max_tips_per_minute * seconds / 60 + 1
  if gauge.max_tips_per_day == 0 { return by_minute }

  // A product that's beyond 64 bits is certainly the larger limit.
  by_day = gauge.max_tips_per_day.checked_mul(seconds.ceil_div(86_400)) else return by_minute
  min(by_minute, by_day)
}

fn explain(gauge: ValidGauge, before: Int, after: Int, most_tips: Int) -> (Change, Int) {
  require 0 <= before < gauge.counter_size and 0 <= after < gauge.counter_size

  if after > before { return (:advanced, after - before) }
  if after == before { return (:unchanged, 0) }

  tips_to_wrap = gauge.counter_size - before
  if tips_to_wrap + after > most_tips { return (:restarted, after) }

  // After a long outage the rate allows a rollover from anywhere, which would turn a restart into
  // meters of rain.
  if tips_to_wrap > gauge.rollover_margin { return (:rolled_over_or_restarted, after) }
  (:rolled_over, tips_to_wrap + after)
}
