// Puts one station's readings through its counter, and the rain that they show into its alarms
// and its storms.

part earlier_saves

import bytes { Bytes }
import ./alarms { Alarms, Crossing }
import ./counter { Counter, Verdict, disregards_the_past, takes_in_once }
import ./gauge { BadGauge, Gauge, Interval, Sample, Time }
import ./history { already_reached, storm_with, sums_up }
import ./storm { Cutter, Ending, Storm }
import ./window { Period, Window }

// How to read one station, and what to watch for there.
pub data Settings {
  gauge: Gauge,
  // A storm closes once the counter has shown this many seconds without a tip. At least 1.
  dry_spell: Int,
  periods: List<Period> = [],
}

// Why a station can't be added.
pub type BadStation =
  | already_added
  | gauge(BadGauge)
  | dry_spell
  // The index of a period that's out of range.
  | period(Size)

// Why a period's thresholds weren't changed. It's the first of these that applies.
pub type BadThresholds =
  | unknown_station
  // The station has no period at that position.
  | unknown_period
  // The index of the first threshold that's out of range.
  | threshold(Size)
  // The station came from a save from before `set_thresholds`, in which this period had no
  // thresholds and was longer than the dry spell, so it may lack a closed storm's rain. It can be
  // given some once the last good reading is at least its length after the one in that save.
  | missing_rain

// All that one reading brought.
pub data Update {
  verdict: Verdict,
  // The time since the last counted reading, if this one was counted. It may be a gap.
  interval: Interval? = none,
  // In the order of the station's periods, and then of each one's thresholds.
  crossings: List<Crossing> = [],
  // The storm whose dry spell this reading completed.
  closed: Storm? = none,
}

pub type Station {
  pub readonly counter: Counter,
  pub readonly cutter: Cutter,
  pub readonly alarms: Alarms,
  // Only a station from a save with fixed thresholds has any.
  pub readonly missing_rain: MissingRain? = none,
}
  // A restore tests these, and the claims on the types inside, so even a forged station meets them.
  claim @cutter.is_at(@counter.time())
  claim @alarms.is_at(@counter.time())

// Saves know this field by its earlier name.
pub Station is Bytes { missing_rain as "older_save" }

// Whether the open storm is the one that these intervals make.
spec fn Station.storm_reflects(self, history: [Interval]) -> Bool {
  @cutter.reflects(history, @counter.time())
}

// Whether a period's alarms are those of a station that has counted just these intervals.
spec fn Station.period_reflects(self, position: Int, history: [Interval]) -> Bool {
  @alarms.reflects(position, history, @counter.time())
}

// This is true of every station in a network, but not of each one in a save.
pub spec fn Station.follows_every_period(self) -> Bool { @alarms.periods() == @cutter.periods }

pub fn Station.new(settings: Settings) -> Station fails BadStation {
  if settings.gauge.problem() is some(field) { fail :gauge(field) }
  if settings.dry_spell < 1 { fail :dry_spell }
  if settings.periods.find_where(period => not period.is_valid()) is some(index) {
    fail :period(index)
  }

  cutter = Cutter.new(settings.dry_spell, settings.periods)
  Station { counter: Counter.new(settings.gauge), cutter, alarms: Alarms.new(settings.periods) }
}

pub fn Station.push(edit self, sample: Sample) -> Update {
  require sample.counter < @counter.gauge.counter_size
  claim records_history(old self, self, result) and hands_over_storm(old self, result)

  (verdict, counted) = @counter.advance(sample)
  interval = counted else return Update { verdict }
  crossings = @alarms.add(interval)
  @cutter.add(interval)
  Update { verdict, interval, crossings, closed: @cutter.close_if_dry() }
}

pub fn Station.set_thresholds(edit self, position: Int, thresholds: [Int]) -> List<Int>
    fails BadThresholds {
  proved require @follows_every_period()

  if not 0 <= position < @cutter.periods.size { fail :unknown_period }
  if thresholds.find_where(depth => depth < 1) is some(index) { fail :threshold(index) }
  if not thresholds.is_empty() and @may_lack_rain(position) { fail :missing_rain }

  @cutter.set_thresholds(position, thresholds)
  @alarms.set_thresholds(position, thresholds)
}

// The ranges that the header gives, written out again so that they don't come from the checks.
pub spec fn is_allowed(settings: Settings) -> Bool {
  spec gauge = settings.gauge

  gauge.counter_size >= 2
    and 1 <= gauge.rollover_margin <= gauge.counter_size
    and 1 <= gauge.max_tips_per_minute <= 6000
    and 1 <= gauge.micrometers_per_tip <= 100_000
    and gauge.max_silence >= 1
    and gauge.max_clock_lead >= 0
    and gauge.max_tips_per_day >= 0
    and settings.dry_spell >= 1
    and every period in settings.periods {
      period.length >= 1 and every threshold in period.thresholds { threshold >= 1 }
    }
}

// The other rules are stated in terms of a station's own settings, so those have to be the
// caller's.
pub spec fn starts_afresh(station: Station, settings: Settings) -> Bool {
  station.counter.gauge == settings.gauge
    and station.counter.last is none
    and station.missing_rain is none
    and station.cutter.dry_spell == settings.dry_spell
    and station.cutter.periods == settings.periods
    and station.cutter.dry_seconds == 0
    and station.storm_reflects([])
    and station.alarms.periods() == settings.periods
    and every position in 0..settings.periods.size { station.period_reflects(position, []) }
}

// A station remembers how far its readings have reached, and one that it has had adds nothing.
pub spec fn ignores_repeats(
  before: Station,
  sample: Sample,
  after: Station,
  update: Update,
) -> Bool {
  spec is_empty = update.interval is none and update.crossings.is_empty() and update.closed is none

  (every past: Time {
    after.counter.has_reached(past) == (past <= sample.time or before.counter.has_reached(past))
  })
    and takes_in_once(before.counter, sample, after.counter)
    and if not before.counter.is_news(sample) {
      is_empty
        and (before.counter.is_contradicted_by(sample)
          or before.counter.is_outrun_by(sample)
          or identical(after, before))
    }
}

// A storm closes as soon as the counter has stood still for a dry spell, and never before.
pub spec fn cuts_at_dry_spells(
  before: Station,
  count: Int,
  after: Station,
  update: Update,
) -> Bool {
  interval =
    update.interval else return update.closed is none and identical(after.cutter, before.cutter)
  spec spell_start = interval.end - before.cutter.dry_spell
  spec is_dry = interval.change is :unchanged
  spec dry_seconds = if is_dry {
    before.cutter.dry_seconds + interval.end - interval.start
  } else {
    0
  }

  after.cutter.dry_seconds == dry_seconds
    and after.cutter.dry_spell == before.cutter.dry_spell
    and (if is_dry { before.counter.last?.counter == count })
    and (if dry_seconds >= before.cutter.dry_spell { after.cutter.open_tips() == 0 })
    // Whatever `dry_seconds` says, no rain and no doubtful gap lies in the spell that closes a
    // storm.
    and if update.closed is some(storm) {
      is_dry and storm.end <= spell_start and every gap in storm.gaps {
        (gap.tips == 0 and not gap.may_miss_rain()) or gap.end <= spell_start
      }
    }
}

// The rules below judge a storm by its history. A station keeps none, so they hold for any history
// that it reflects, and this one shows that it reflects the very intervals that the caller was
// given.
pub spec fn records_history(before: Station, after: Station, update: Update) -> Bool {
  (if update.interval is none { identical(after.cutter, before.cutter) })
    and after.cutter.periods == before.cutter.periods
    and after.cutter.has_unsure_start()
      == (if after.cutter.has_storm() {
        before.cutter.has_unsure_start()
      } else {
        after.cutter.dry_seconds < after.cutter.dry_spell
      })
    and every history: [Interval] {
      if before.storm_reflects(history) {
        if update.closed is not none {
          after.storm_reflects([])
        } else if update.interval is some(interval) {
          after.storm_reflects(storm_with(history, interval))
        } else {
          after.storm_reflects(history)
        }
      }
    }
}

// An update has just the crossings that its own interval makes due, going by every interval that
// the caller was ever given, wherever the storms were cut.
pub spec fn raises_alarms(before: Station, after: Station, update: Update) -> Bool {
  after.alarms.periods() == before.alarms.periods()
    and after.missing_rain == before.missing_rain
    and if update.interval is some(interval) {
      before.alarms.should_announce(update.crossings, interval)
        and every position: Int, history: [Interval] {
          if before.period_reflects(position, history) {
            after.period_reflects(position, history + [interval])
          }
        }
    } else {
      update.crossings.is_empty() and identical(after.alarms, before.alarms)
    }
}

// A storm that closes is summed up from its whole history, with the interval that closed it.
pub spec fn hands_over_storm(before: Station, update: Update) -> Bool {
  storm = update.closed else return true

  storm.ending is :dry_spell and update.interval is some(interval) and every history: [Interval] {
    if before.storm_reflects(history) {
      sums_up(storm, before.cutter.periods, storm_with(history, interval))
        and before.cutter.marks(storm, storm_with(history, interval))
    }
  }
}

// Whether a summary is of the station's open storm, or is none because there isn't one.
pub spec fn shows_open_storm(station: Station, summary: Storm?, ending: Ending) -> Bool {
  (every history: [Interval] {
    if station.storm_reflects(history) {
      sums_up(summary, station.cutter.periods, history) and station.cutter.marks(summary, history)
    }
  }) and if summary is some(storm) { storm.ending == ending }
}

// A change replaces one period's thresholds, forgets none of any period's rain, and returns the new
// thresholds that this one's has reached.
pub spec fn swaps_thresholds(
  before: Station,
  position: Int,
  thresholds: [Int],
  after: Station,
  reached: [Int],
) -> Bool {
  identical(after.counter, before.counter)
    and after.missing_rain == before.missing_rain
    and has_new_thresholds(before.cutter.periods, position, thresholds, after.cutter.periods)
    and has_new_thresholds(before.alarms.periods(), position, thresholds, after.alarms.periods())
    and (every at: Int, history: [Interval] {
      if before.period_reflects(at, history) { after.period_reflects(at, history) }
    })
    and every history: [Interval] {
      if before.period_reflects(position, history) {
        reached == already_reached(after.alarms.periods()[position], history, after.counter.time())
      }
    }
}

spec fn has_new_thresholds(
  before: [Period],
  position: Int,
  thresholds: [Int],
  after: [Period],
) -> Bool {
  after.size == before.size and 0 <= position < after.size and every at, period in after {
    period.length == before[at].length
      and period.counts_outages == before[at].counts_outages
      and period.thresholds == if at == position { thresholds } else { before[at].thresholds }
  }
}

// The storm goes on from the same history, and closes when it would have.
pub spec fn keeps_its_storm(before: Station, after: Station) -> Bool {
  after.cutter.dry_spell == before.cutter.dry_spell
    and after.cutter.dry_seconds == before.cutter.dry_seconds
    and after.cutter.has_storm() == before.cutter.has_storm()
    and after.cutter.open_tips() == before.cutter.open_tips()
    and after.cutter.has_unsure_start() == before.cutter.has_unsure_start()
    and every history: [Interval] {
      if before.storm_reflects(history) { after.storm_reflects(history) }
    }
}

// A restored station equals the saved one, so the rules above go on from the same histories.
pub proof fn keeps_its_history(saved: Station, restored: Station, history: [Interval]) {
  require restored == saved
  claim if saved.storm_reflects(history) { restored.storm_reflects(history) }
  claim every position: Int {
    if saved.period_reflects(position, history) { restored.period_reflects(position, history) }
  }
}
