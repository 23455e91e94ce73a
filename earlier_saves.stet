// Makes up for what the saves of earlier builds lack. There are three kinds of save.
//
// 1. Version 2, which this build writes, lacks nothing.
// 2. Version 1 lacks a counter's `late_count`, `before_jump` and `last_hold_or_fall`. The first two
//    are read as none, so the evidence that they'd hold is lost. `assume_repeats` sets the third.
// 3. A save with fixed thresholds is one of version 1 from before `set_thresholds` existed. It also
//    lacks the alarm window of each period that has no thresholds, and nothing else tells it apart.
//    `add_missing_windows` starts those from the open storm's rain. A closed storm's is lost, so a
//    period that could hold some is refused thresholds for as long as `may_lack_rain`.

part of station

// What a save with fixed thresholds left out: the time of its last good reading, and whether each
// period may have lost some rain from before then. Later saves keep it.
pub data MissingRain { time: Time, lacks_rain: List<Bool> }

// Makes a save's stations fit to join a network.
pub fn mend_all(edit stations: Map<u64, Station>, is_version_1: Bool) {
  claim stations.size == (old stations).size
  claim every _, station in stations { station.follows_every_period() }
  claim every id: u64 {
    if (old stations).get(id) is some(before) {
      stations.get(id) is some(after) and carries_on(before, after, is_version_1)
    } else {
      not stations.has(id)
    }
  }

  for _, edit station in stations { station.mend(is_version_1) }
}

fn Station.mend(edit self, is_version_1: Bool) {
  claim carries_on(old self, self, is_version_1)

  if is_version_1 { assume_repeats(edit @counter) }
  if not @has_every_window() { @add_missing_windows() }
}

// Any reading up to the newest may have been held or have fallen, so a late one may be a repeat.
fn assume_repeats(edit counter: Counter) {
  counter.disregard_up_to((counter.held else counter.last)?.time)
}

fn Station.has_every_window(self) -> Bool {
  claim result == @follows_every_period()

  @alarms.windows.size == @cutter.periods.size
    and every i, window in @alarms.windows { window.period == @cutter.periods[i] }
}

// The open storm has all of a period's rain, unless the period can reach back past a dry spell.
fn Station.add_missing_windows(edit self) {
  spares = @cutter.open?.windows else @cutter.periods.map(period => Window.new(period))
  @alarms = filled_in(@alarms, spares)

  lacks_rain = @cutter.periods.map(
    period => period.thresholds.is_empty() and period.length > @cutter.dry_spell
  )
  @missing_rain = @counter.last.map(last => MissingRain { time: last.time, lacks_rain })
}

// Takes a spare window for each of the station's periods, and uses those that the alarms lack.
fn filled_in(alarms: Alarms, take spares: List<Window>) -> Alarms {
  spec periods = (old spares).map(window => window.period)
  claim result.periods() == periods
  claim every time: Time {
    if alarms.is_at(time) and every spare in old spares { spare.is_at(time) } { result.is_at(time) }
  }

  claim if alarms.periods() == with_thresholds(periods) {
    every window in result.windows {
      window.period.thresholds.is_empty() or alarms.windows.has(window)
    }
  }

  var next = 0
  for at, edit window in spares {
    invariant if alarms.periods() == with_thresholds(periods) {
      alarms.periods()[next..] == with_thresholds(periods[at..]) and every i in 0..at {
        periods[i].thresholds.is_empty() or alarms.windows.has(spares[i])
      }
    }

    if alarms.windows.get(next) is some(own) and own.period == window.period {
      window = copy own
      next += 1
    }
  }

  Alarms { windows: spares }
}

// Whether rain that a save left out could still be inside a period.
fn Station.may_lack_rain(self, position: Int) -> Bool {
  proved require 0 <= position < @cutter.periods.size

  @missing_rain is some(missing)
    and missing.lacks_rain.get(position) == true
    and @counter.last is some(last)
    and last.time - missing.time < @cutter.periods[position].length
}

// A station is restored just as it was saved, apart from what its kind of save lacks. The version
// decides what becomes of its counter, and its windows what becomes of its alarms.
pub spec fn carries_on(saved: Station, restored: Station, is_version_1: Bool) -> Bool {
  spec has_right_counter = if is_version_1 {
    disregards_the_past(saved.counter, restored.counter)
  } else {
    restored.counter == saved.counter
  }

  spec has_right_alarms = if saved.follows_every_period() {
    restored.alarms == saved.alarms and restored.missing_rain == saved.missing_rain
  } else {
    keeps_its_alarms(saved, restored) and waits_for_rain(restored)
  }

  restored.cutter == saved.cutter and has_right_counter and has_right_alarms
}

// A save that lacks nothing comes back equal in every field, including any that's added later.
pub proof fn comes_back_whole(saved: Station, restored: Station) {
  require saved.follows_every_period(), carries_on(saved, restored, is_version_1: false)
  claim restored == saved
}

// Every period is followed, and those that have thresholds keep their windows.
spec fn keeps_its_alarms(saved: Station, restored: Station) -> Bool {
  restored.follows_every_period()
    and if saved.alarms.periods() == with_thresholds(saved.cutter.periods) {
      every window in restored.alarms.windows {
        window.period.thresholds.is_empty() or saved.alarms.windows.has(window)
      }
    }
}

// The periods that a save with fixed thresholds has windows for.
spec fn with_thresholds(periods: [Period]) -> [Period] {
  periods.filter(period => period.thresholds.size > 0)
}

// Just the periods that have no thresholds and are longer than the dry spell have to wait, each for
// its own length from the last good reading, if there has been one.
spec fn waits_for_rain(restored: Station) -> Bool {
  every position, period in restored.cutter.periods {
    if restored.counter.last is some(last)
        and period.thresholds.size == 0
        and period.length > restored.cutter.dry_spell {
      restored.waits_until(position) == last.time + period.length
    } else {
      restored.waits_until(position) is none
    }
  }
}

// The time that the last good reading has to reach before a period can be given thresholds.
pub spec fn Station.waits_until(self, position: Int) -> Int? {
  missing = try @missing_rain
  period = try @cutter.periods.get(position)
  if missing.lacks_rain.get(position) == true { missing.time + period.length } else { none }
}
