// Divides one station's rain into storms at its long dry spells.

import bytes { Bytes }
import ./gauge { Interval, Time, most_micrometers_per_second }
import ./history { has_room_for_dry_spell, storm_with, sums_up }
import ./window { Peak, Period, Window }

pub type Ending =
  | still_open
  // The counter has shown a whole dry spell since the last rain.
  | dry_spell
  // The station was removed first, so the rain may have gone on.
  | cut_short

pub data Storm {
  // The time of the reading before the first tip.
  start: Time,
  // The time of the reading that reported the last tip.
  end: Time,
  tips: Int,
  micrometers: Int,
  ending: Ending,
  // One for each of the station's periods, in their order.
  peaks: List<Peak>,
  // Each gap from the start until the storm closed, oldest first. If one of them may miss rain,
  // the totals are lower bounds.
  gaps: List<Interval>,
  // The counter didn't show a whole dry spell before the start.
  may_have_begun_earlier: Bool,
  // The reports' times leave room for a whole dry spell between two tips. That goes by the times
  // alone, so a single tip in a long outage is marked too.
  may_be_several: Bool,
}

pub type OpenStorm {
  start: Time,
  last_rain: Interval,
  // One for each period, to find its peak. Their thresholds raise nothing, as with
  // `Cutter.periods`.
  pub readonly windows: List<Window>,
  may_have_begun_earlier: Bool,
  may_be_several: Bool = false,
  tips: Int = 0,
  micrometers: Int = 0,
  gaps: List<Interval> = [],
}

pub OpenStorm is Bytes

spec fn OpenStorm.periods(self) -> [Period] { @windows.map(window => window.period) }

// What holds of a storm that has taken in the intervals up to `time`.
spec fn OpenStorm.is_at(self, time: Int) -> Bool {
  0 <= @tips <= @micrometers <= most_micrometers_per_second * time
    and every window in @windows { window.is_at(time) }
}

// Whether the running totals and lists are those of the history.
spec fn OpenStorm.is_up_to_date(self, history: [Interval]) -> Bool {
  @start == history.first()?.start
    and @last_rain == history.filter(interval => interval.tips > 0).last()
    and @tips == history.sum(interval => interval.tips)
    and @micrometers == history.sum(interval => interval.micrometers)
    and @gaps == history.filter(interval => interval.is_gap())
}

spec fn OpenStorm.has_peaks_of(self, history: [Interval], time: Int) -> Bool {
  every window in @windows { window.reflects(history, time) }
}

fn OpenStorm.add(edit self, interval: Interval, dry_spell: Int) {
  proved require interval.is_sound() and @is_at(interval.start)
  claim @is_at(interval.end) and @start == old @start
  claim @tips == old @tips + interval.tips
    and @micrometers == old @micrometers + interval.micrometers
  claim @last_rain == if interval.tips > 0 { interval } else { old @last_rain }
  claim @gaps == if interval.is_gap() { old @gaps + [interval] } else { old @gaps }
  claim @may_have_begun_earlier == old @may_have_begun_earlier
  claim @may_be_several
    == (old @may_be_several
      or (interval.tips > 0 and interval.end - (old @last_rain).start > dry_spell))
  claim @periods() == (old self).periods()
  claim every history: [Interval] {
    if (old self).has_peaks_of(history, interval.start) {
      @has_peaks_of(history + [interval], interval.end)
    }
  }

  spec periods = @periods()

  if interval.is_gap() { @gaps.push(interval) }
  if interval.tips > 0 {
    if interval.end - @last_rain.start > dry_spell { @may_be_several = true }
    @last_rain = interval
    @tips += interval.tips
    @micrometers += interval.micrometers
  }

  for at, edit window in @windows {
    invariant every i, each_window in @windows {
      each_window.is_at(if i < at { interval.end } else { interval.start })
        and each_window.period == periods[i]
    }

    window.add(interval)
  }
}

pub type Cutter {
  pub readonly dry_spell: Int,
  // Their thresholds raise nothing, since Alarms has its own. But saves hold them, and a restore
  // compares them with those in Alarms and in the open storm, so all three have to stay the same.
  pub readonly periods: List<Period>,
  // How long the counter has stood still, up to the last interval's end. An interval that may have
  // hidden rain starts the count again, just as rain does.
  pub readonly dry_seconds: Int = 0,
  pub readonly open: OpenStorm? = none,
}

pub Cutter is Bytes

// What holds of a cutter that has taken in the intervals up to `time`.
pub spec fn Cutter.is_at(self, time: Int) -> Bool {
  spec dry_since = time - @dry_seconds

  @dry_spell >= 1
    and 0 <= @dry_seconds <= time
    and (every period in @periods { period.is_valid() })
    and if @open is some(storm) {
      storm.is_at(time)
        and storm.windows.size == @periods.size
        and (every i, window in storm.windows { window.period == @periods[i] })
        and storm.last_rain.end <= dry_since
        and every gap in storm.gaps {
          (gap.change is :unchanged and gap.tips == 0) or gap.end <= dry_since
        }
    }
}

pub spec fn Cutter.open_tips(self) -> Int { @open?.tips else 0 }

pub spec fn Cutter.has_storm(self) -> Bool { @open is not none }

// Whether the open storm is what these intervals, up to `time`, should have made it. Between storms
// there are none at all.
pub spec fn Cutter.reflects(self, history: [Interval], time: Int) -> Bool {
  storm = @open else return history.is_empty()

  storm.is_up_to_date(history)
    and storm.has_peaks_of(history, time)
    and storm.may_be_several == has_room_for_dry_spell(history, @dry_spell)
}

// Whether the open storm, or one that began next, follows less than a whole dry spell.
pub spec fn Cutter.has_unsure_start(self) -> Bool {
  @open?.may_have_begun_earlier else (@dry_seconds < @dry_spell)
}

// Whether a summary's two marks are right for a storm of this cutter with that history.
pub spec fn Cutter.marks(self, summary: Storm?, history: [Interval]) -> Bool {
  storm = summary else return true

  storm.may_have_begun_earlier == @has_unsure_start()
    and storm.may_be_several == has_room_for_dry_spell(history, @dry_spell)
}

pub fn Cutter.new(dry_spell: Int, periods: [Period]) -> Cutter { Cutter { dry_spell, periods } }

// Takes in the interval that follows the last one.
pub fn Cutter.add(edit self, interval: Interval) {
  proved require interval.is_sound() and @is_at(interval.start)
  claim @is_at(interval.end) and @dry_spell == old @dry_spell
  claim @periods == old @periods and @has_storm() == ((old self).has_storm() or interval.tips > 0)
  claim every history: [Interval] {
    if (old self).reflects(history, interval.start) {
      @reflects(storm_with(history, interval), interval.end)
    }
  }

  claim if @has_storm() { @has_unsure_start() == (old self).has_unsure_start() }
  claim @open_tips() == (old self).open_tips() + interval.tips
  claim @dry_seconds
    == if interval.change is :unchanged {
      old @dry_seconds + interval.end - interval.start
    } else {
      0
    }

  is_dry = interval.change is :unchanged
  dry_before = @dry_seconds
  @dry_seconds = if is_dry { dry_before + (interval.end - interval.start) } else { 0 }

  if @open is none and interval.tips > 0 {
    @open = OpenStorm {
      start: interval.start,
      last_rain: interval,
      windows: @periods.map(period => Window.new(period)),
      may_have_begun_earlier: dry_before < @dry_spell,
    }
  }

  edit storm = @open else return
  storm.add(interval, @dry_spell)
}

// Closes the open storm and returns it, if the counter has shown a whole dry spell.
pub fn Cutter.close_if_dry(edit self) -> Storm? {
  if @dry_seconds < @dry_spell { return none }

  closed = @summary(:dry_spell)
  @open = none
  closed
}

// No summary depends on thresholds. This only keeps the copies that saves hold up to date.
pub fn Cutter.set_thresholds(edit self, position: Int, thresholds: [Int]) {
  proved require 0 <= position < @periods.size
  proved require if @open is some(storm) { storm.windows.size == @periods.size }

  @periods[position].thresholds = thresholds
  if edit @open is some(storm) { storm.windows[position].set_thresholds(thresholds) }
}

// Describes the storm that's open, if there is one.
pub fn Cutter.summary(self, ending: Ending) -> Storm? {
  claim every history: [Interval], time: Time {
    if @is_at(time) and @reflects(history, time) {
      sums_up(result, @periods, history) and @marks(result, history)
    }
  }

  claim if result is some(storm) { storm.ending == ending }

  storm = try @open
  Storm {
    start: storm.start,
    end: storm.last_rain.end,
    tips: storm.tips,
    micrometers: storm.micrometers,
    ending,
    peaks: storm.windows.map(window => window.peak()),
    gaps: storm.gaps,
    may_have_begun_earlier: storm.may_have_begun_earlier,
    may_be_several: storm.may_be_several,
  }
}
