// Watches all of one station's rain for its thresholds, whichever storm it fell in.

import bytes { Bytes }
import ./gauge { Interval, Time }
import ./history { alarms_due, already_reached, announces, as_alarms }
import ./window { Period, Stretch, Window, holds_its_rain }

// A period's rain has reached a threshold, and was below it at the reading before.
pub data Crossing { length: Int, threshold: Int, rain: Stretch }

// There's a window for each period, in order. One with no thresholds is followed too, since it may
// be given some while a closed storm's rain is still inside it. The thresholds in these windows are
// the only ones that raise anything.
pub data Alarms { windows: List<Window> }
pub Alarms is Bytes

pub spec fn Alarms.periods(self) -> [Period] { @windows.map(window => window.period) }

// What holds of alarms that have taken in the intervals up to `time`.
pub spec fn Alarms.is_at(self, time: Int) -> Bool {
  every window in @windows { window.is_at(time) }
}

// Whether a period's window is what counting these intervals, up to `time`, should have made it.
pub spec fn Alarms.reflects(self, position: Int, history: [Interval], time: Int) -> Bool {
  0 <= position < @windows.size and @windows[position].reflects(history, time)
}

// Whether the crossings are those that the interval makes due, for any history that the periods
// reflect. One with no thresholds announces nothing, so it doesn't matter if that one lacks rain.
pub spec fn Alarms.should_announce(self, crossings: [Crossing], interval: Interval) -> Bool {
  every history: [Interval] {
    if @watches(history, interval.start) { announces(crossings, @periods(), history, interval) }
  }
}

spec fn Alarms.watches(self, history: [Interval], time: Int) -> Bool {
  every window in @windows {
    window.period.thresholds.is_empty() or window.reflects(history, time)
  }
}

pub fn Alarms.new(periods: [Period]) -> Alarms {
  Alarms { windows: periods.map(period => Window.new(period)) }
}

// Replaces one period's thresholds, and returns the new ones that its rain has already reached.
pub fn Alarms.set_thresholds(edit self, position: Int, thresholds: [Int]) -> List<Int> {
  proved require 0 <= position < @windows.size

  @windows[position].set_thresholds(thresholds)
  thresholds_reached(@windows[position])
}

// Returns the thresholds that a period's rain is at or above.
fn thresholds_reached(window: Window) -> List<Int> {
  claim every history: [Interval], time: Time {
    if window.reflects(history, time) { result == already_reached(window.period, history, time) }
  } by {
    holds_its_rain(window, history, time)
  }

  window.period.thresholds.filter(threshold => threshold <= window.micrometers)
}

// Takes in the interval that follows the last one, and returns the thresholds that it crosses.
pub fn Alarms.add(edit self, interval: Interval) -> List<Crossing> {
  proved require interval.is_sound() and @is_at(interval.start)
  claim @is_at(interval.end) and @periods() == (old self).periods()
  claim (old self).should_announce(result, interval)
  claim every position: Int, history: [Interval] {
    if (old self).reflects(position, history, interval.start) {
      @reflects(position, history + [interval], interval.end)
    }
  }

  spec periods = @periods()
  spec before = old self

  var crossings = List<Crossing>()
  for at, edit window in @windows {
    invariant every i, each_window in @windows {
      each_window.is_at(if i < at { interval.end } else { interval.start })
        and each_window.period == periods[i]
    }

    invariant every i in at..@windows.size { identical(@windows[i], before.windows[i]) }
    invariant every history: [Interval] {
      every i in 0..at {
        if before.windows[i].reflects(history, interval.start) {
          @windows[i].reflects(history + [interval], interval.end)
        }
      }
    }

    invariant every history: [Interval] {
      if before.watches(history, interval.start) {
        announces(crossings, periods[..at], history, interval)
      }
    }

    crossings.append(watch(edit window, interval))
  }

  crossings
}

// Slides one period to the end of an interval, and returns the thresholds that this crosses.
fn watch(edit window: Window, interval: Interval) -> List<Crossing> {
  spec period = old window.period

  proved require interval.is_sound() and window.is_at(interval.start)
  claim window.is_at(interval.end) and window.period == period
  claim every history: [Interval] {
    if (old window).reflects(history, interval.start) {
      window.reflects(history + [interval], interval.end)
        and as_alarms(result) == alarms_due(period, history, interval)
    }
  } by {
    holds_its_rain(old window, history, interval.start)
    holds_its_rain(window, history + [interval], interval.end)
  }

  // Rain that the period leaves out raises no alarm.
  spec is_too_long = interval.end - interval.start > period.length
  claim if is_too_long or (interval.is_outage and not period.counts_outages) { result.is_empty() }

  // The thresholds that were just reached are announced, and no others.
  claim result.map(crossing => crossing.threshold)
    == period.thresholds.filter(depth => old window.micrometers < depth <= window.micrometers)
  claim every crossing in result {
    crossing.length == period.length
      and crossing.rain.end == interval.end
      and crossing.rain.micrometers == window.micrometers
  }

  before = window.micrometers
  window.add(interval)
  if window.micrometers <= before { return [] }

  rain = window.rain(interval.end)
  window.period.thresholds
    .filter(threshold => before < threshold <= rain.micrometers)
    .map(threshold => Crossing { length: window.period.length, threshold, rain })
}
