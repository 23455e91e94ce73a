// Puts one station's readings through its counter, and the rain that they show into its storms.

import ./counter { Counter, Verdict }
import ./gauge { BadGauge, Gauge, Interval, Sample, ValidGauge }
import ./storm { Cutter, Storm }

// How to read one station, and what to watch for there.
pub data Settings {
  gauge: Gauge,
  // A storm closes once the counter has shown this many seconds without a tip. At least 1.
  dry_spell: Int,
}

// Why a station can't be added.
pub type BadStation = already_added | gauge(BadGauge) | dry_spell

// All that one reading brought.
pub data Update {
  verdict: Verdict,
  // The time since the last counted reading, if this one was counted. It may be a gap.
  interval: Interval? = none,
  // The storm whose dry spell this reading completed.
  closed: Storm? = none,
}

pub type Station { pub readonly counter: Counter, pub readonly cutter: Cutter }

pub fn Station.new(settings: Settings) -> Station fails BadStation {
  if settings.gauge.problem() is some(field) { fail :gauge(field) }
  if settings.dry_spell < 1 { fail :dry_spell }
  Station { counter: Counter.new(settings.gauge), cutter: Cutter.new(settings.dry_spell) }
}

pub fn Station.push(edit self, sample: Sample) -> Update {
  require sample.counter < @counter.gauge.counter_size

  (verdict, counted) = @counter.advance(sample)
  interval = counted else return Update { verdict }
  Update { verdict, interval, closed: @cutter.add(interval) }
}
