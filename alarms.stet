// Watches all of one station's rain for its thresholds, whichever storm it fell in.

import ./gauge { Interval }
import ./history { announces }
import ./window { Crossing, Period, Window }

pub type Alarms {
  windows: List<Window>,
  // Every interval that the station has counted. Only proofs keep this.
  pub readonly history: ProofOnly<List<Interval>> = proof_only([]),
}

pub spec fn Alarms.periods(self) -> [Period] { @windows.map(window => window.period) }

// What holds of alarms that have taken in the intervals up to `time`.
pub spec fn Alarms.is_at(self, time: Int) -> Bool {
  every window in @windows { window.is_at(time) and window.history == @history }
}

pub fn Alarms.new(periods: [Period]) -> Alarms {
  // A period with nothing to announce would keep days of rain for no one.
  watched = periods.filter(period => not period.thresholds.is_empty())
  Alarms { windows: watched.map(period => Window.new(period)) }
}

// Takes in the interval that follows the last one, and returns the thresholds that it crosses.
pub fn Alarms.add(edit self, interval: Interval) -> List<Crossing> {
  proved require interval.is_sound() and @is_at(interval.start)
  claim @is_at(interval.end)
  claim @history == old @history + [interval] and @periods() == (old self).periods()
  claim announces(result, @periods(), old @history, interval)

  spec periods = @periods()
  spec past = old @history
  @history = proof_only(@history + [interval])

  var crossings = List<Crossing>()
  for at, edit window in @windows {
    invariant every i, each_window in @windows {
      each_window.is_at(if i < at { interval.end } else { interval.start })
        and each_window.history == (if i < at { past + [interval] } else { past })
        and each_window.period == periods[i]
    }

    invariant announces(crossings, periods[..at], past, interval)

    crossings.append(window.add(interval))
  }

  crossings
}
