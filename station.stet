// Puts one station's readings through its counter, and the rain that they show into its storms.

import ./counter { Counter, Verdict }
import ./gauge { BadGauge, Gauge, Interval, Sample, Time }
import ./storm { Cutter, Storm }
import ./window { Crossing, Period }

// How to read one station, and what to watch for there.
pub data Settings {
  gauge: Gauge,
  // A storm closes once the counter has shown this many seconds without a tip. At least 1.
  dry_spell: Int,
  periods: List<Period> = [],
}

// Why a station can't be added.
pub type BadStation =
  | already_added
  | gauge(BadGauge)
  | dry_spell
  // The index of a period that's out of range.
  | period(Size)

// All that one reading brought.
pub data Update {
  verdict: Verdict,
  // The time since the last counted reading, if this one was counted. It may be a gap.
  interval: Interval? = none,
  // In the order of the station's periods, and then of each one's thresholds.
  crossings: List<Crossing> = [],
  // The storm whose dry spell this reading completed.
  closed: Storm? = none,
}

pub type Station { pub readonly counter: Counter, pub readonly cutter: Cutter }
  claim every time: Time {
    if @counter.last is none or @counter.last?.time == time { @cutter.is_at(time) }
  }

pub fn Station.new(settings: Settings) -> Station fails BadStation {
  if settings.gauge.problem() is some(field) { fail :gauge(field) }
  if settings.dry_spell < 1 { fail :dry_spell }
  if settings.periods.find_where(period => not period.is_valid()) is some(index) {
    fail :period(index)
  }

  cutter = Cutter.new(settings.dry_spell, settings.periods)
  Station { counter: Counter.new(settings.gauge), cutter }
}

pub fn Station.push(edit self, sample: Sample) -> Update {
  require sample.counter < @counter.gauge.counter_size

  (verdict, counted) = @counter.advance(sample)
  interval = counted else return Update { verdict }
  crossings = @cutter.add(interval)
  Update { verdict, interval, crossings, closed: @cutter.close_if_dry() }
}
