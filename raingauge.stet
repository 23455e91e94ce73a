// Turns the counters of tipping-bucket rain gauges into storms.
//
// Times are seconds since the start of 1970, UTC, and depths of rain are micrometers. The library
// reads no clock, so the same calls always give the same answers.

// A panic would abort the daemon.
must not panic

import bytes { Bytes }
import ./counter {
  counts_in_full, is_faithful, keeps_its_place, remembers_fall, remembers_jump,
  remembers_late_count, remembers_outage, settles_doubt, shuts_out_garbage,
}
import ./envelope { BadSave, contents_of, is_version_1, is_intact, is_other_version }
import ./gauge { Gauge, Sample, Time, latest_time }
import ./station {
  BadStation, BadThresholds, Settings, Station, Update, carries_on, cuts_at_dry_spells,
  hands_over_storm, ignores_repeats, is_allowed, keeps_its_storm, mend_all, raises_alarms,
  records_history, shows_open_storm, starts_afresh, swaps_thresholds,
}
import ./storm { Ending, Storm }

// One report from a gauge. It may hold any numbers, since a garbled one has to be refused without
// stopping the daemon.
pub data Reading { station: u64, time: Int, counter: Int }

// Why a reading was refused. A refusal changes nothing.
pub type Refusal =
  | unknown_station
  // It's before 1970 or after 9999.
  | time_out_of_range
  // It's more than `max_clock_lead` after `now`. Every true reading would be late after it.
  | time_in_future
  | counter_out_of_range

pub data UnknownStation { id: u64 }

// What a save holds. An earlier build's may need mending before its stations can join a network.
data State is Bytes { stations: Map<u64, Station> }

// Any number of stations, each with its own settings.
pub type Network { state: State }
  claim every _, station in @state.stations { station.follows_every_period() }

// The tips in a station's open storm.
spec fn Network.open_tips(self, id: u64) -> Int {
  if @state.stations.get(id) is some(station) { station.cutter.open_tips() } else { 0 }
}

spec fn Network.differs_only_at(self, before: Network, id: u64) -> Bool {
  every other: u64 {
    other == id or identical(@state.stations.get(other), before.state.stations.get(other))
  }
}

export fn Network.new() -> Network {
  claim result.state.stations.is_empty()

  Network { state: State { stations: Map() } }
}

// Begins to follow a station. The settings are copied, and a failure changes nothing.
export fn Network.add_station(edit self, id: u64, settings: Settings) fails BadStation {
  claim @differs_only_at(old self, id) and @open_tips(id) == (old self).open_tips(id)
  claim if fails { identical(self, old self) }
  claim succeeds == (not (old @state.stations).has(id) and is_allowed(settings))
  claim if succeeds {
    @state.stations.get(id) is some(station) and starts_afresh(station, settings)
  }

  if @state.stations.has(id) { fail :already_added }
  @state.stations[id] = Station.new(settings)
}

// Stops following a station, and returns its open storm, if it has one, so that no rain is lost.
// Before the daemon exits, either save the network or call this for each station.
export fn Network.remove_station(edit self, id: u64) -> Storm? fails UnknownStation {
  claim @differs_only_at(old self, id) and not @state.stations.has(id)
  claim succeeds == (old @state.stations).has(id)
  claim if succeeds { (result?.tips else 0) == (old self).open_tips(id) }
  claim if succeeds {
    shows_open_storm((old @state.stations)[id], result, :cut_short)
  }

  station = @state.stations.swap_remove(id) else fail UnknownStation { id }
  station.cutter.summary(:cut_short)
}

// Replaces the thresholds of the period at `position`, from 0, in the station's settings. Returns
// the new ones that its rain had already reached at the last good reading, in their order. No
// reading announces those until the rain has dropped below them. The list is copied, no storm is
// affected, and a failure changes nothing.
export fn Network.set_thresholds(edit self, id: u64, position: Int, thresholds: [Int]) -> List<Int>
    fails BadThresholds {
  claim terminates
  claim @differs_only_at(old self, id)
  claim if fails {
    identical(@state.stations.get(id), (old @state.stations).get(id))
  }

  // It's refused for the first reason that applies, and for no other.
  claim if not (old @state.stations).has(id) { fails BadThresholds.unknown_station }
  claim if (old @state.stations).get(id) is some(before) {
    if not 0 <= position < before.cutter.periods.size {
      fails BadThresholds.unknown_period
    } else if thresholds.find_where(depth => depth <= 0) is some(first) {
      fails BadThresholds.threshold(index) and index == first
    } else if thresholds.size > 0
        and before.counter.last is some(last)
        and last.time < (before.waits_until(position) else 0) {
      fails BadThresholds.missing_rain
    } else {
      succeeds
    }
  }

  claim if succeeds {
    (old @state.stations).get(id) is some(before)
      and @state.stations.get(id) is some(after)
      and swaps_thresholds(before, position, thresholds, after, result)
      and keeps_its_storm(before, after)
      and every ending: Ending {
        after.cutter.summary(ending) == before.cutter.summary(ending)
      }
  }

  edit station = @state.stations.get(id) else fail :unknown_station
  station.set_thresholds(position, thresholds)
}

// Returns the station's open storm as it stands, if it has one.
export fn Network.open_storm(self, id: u64) -> Storm? fails UnknownStation {
  claim succeeds == @state.stations.has(id)
  claim if succeeds { shows_open_storm(@state.stations[id], result, :still_open) }

  station = @state.stations.get(id) else fail UnknownStation { id }
  station.cutter.summary(:still_open)
}

// Takes in a reading that arrived at `now`, by the daemon's clock, and returns what it showed.
// To replay a log, pass the `now` that each reading first came with.
export fn Network.push(edit self, reading: Reading, now: Int) -> Update fails Refusal {
  // A report that hung the call would stop the daemon as surely as a panic.
  claim terminates

  spec id = reading.station
  claim @differs_only_at(old self, id)
  claim if fails {
    identical(@state.stations.get(id), (old @state.stations).get(id))
  }

  claim succeeds
    == ((old @state.stations).get(id) is some(known)
      and is_in_range(known.counter.gauge, reading, now))

  // Every accepted tip counts in exactly one storm.
  claim if succeeds {
    @open_tips(id) + (result.closed?.tips else 0)
      == (old self).open_tips(id) + (result.interval?.tips else 0)
  }

  claim if succeeds {
    spec sample = Sample { time: reading.time, counter: reading.counter }
    (old @state.stations).get(id) is some(before)
      and @state.stations.get(id) is some(after)
      and ignores_repeats(before, sample, after, result)
      and cuts_at_dry_spells(before, reading.counter, after, result)
      and records_history(before, after, result)
      and raises_alarms(before, after, result)
      and hands_over_storm(before, result)
  }

  claim if succeeds and (old @state.stations).get(id) is some(before) {
    spec sample = Sample { time: reading.time, counter: reading.counter }
    counts_in_full(before.counter, sample, result.interval)
      and settles_doubt(before.counter, sample, result.interval)
      and shuts_out_garbage(before.counter, sample, result.interval)
      and (result.verdict is :counted) == (result.interval is not none)
      and @state.stations.get(id) is some(after)
      and keeps_its_place(before.counter, sample, after.counter, result.verdict)
      and remembers_fall(before.counter, sample, after.counter, result.interval)
      and remembers_jump(before.counter, sample, after.counter, result.interval)
      and remembers_outage(before.counter, sample, after.counter, result.interval)
      and remembers_late_count(before.counter, sample, after.counter, result.verdict)
      and if result.interval is some(interval) { is_faithful(before.counter, sample, interval) }
  }

  edit station = @state.stations.get(reading.station) else fail :unknown_station
  time = Time.of(reading.time) else fail :time_out_of_range
  if time - station.counter.gauge.max_clock_lead > now { fail :time_in_future }
  if not 0 <= reading.counter < station.counter.gauge.counter_size { fail :counter_out_of_range }

  station.push(Sample { time, counter: reading.counter })
}

spec fn is_in_range(limits: Gauge, reading: Reading, now: Int) -> Bool {
  0 <= reading.time <= min(latest_time, now + limits.max_clock_lead)
    and 0 <= reading.counter < limits.counter_size
}

// A station whose reports have stopped, or have never begun.
pub data Silence {
  station: u64,
  // The time of its last good reading, if it has sent one.
  since: Time?,
}

// Returns the stations that are in an outage at `now`, in no particular order. A gap is only
// reported once it's over, so call this on a timer to hear of those that are under way.
export fn Network.silent_stations(self, now: Int) -> List<Silence> {
  claim every id, station in @state.stations {
    if is_silent(station, now) {
      result.has(Silence { station: id, since: station.counter.last?.time })
    }
  }

  claim every silence in result {
    @state.stations.get(silence.station) is some(station)
      and is_silent(station, now)
      and silence.since == station.counter.last?.time
  }

  @state.stations.filter_map((id, station) => {
    last = station.counter.last else return Silence { station: id, since: none }
    if now <= last.time or now - last.time <= station.counter.gauge.max_silence { return none }
    Silence { station: id, since: last.time }
  })
}

// A held reading doesn't end a silence, or a gauge that sends only garbage would never be listed.
spec fn is_silent(station: Station, now: Int) -> Bool {
  last = station.counter.last else return true
  now > last.time + station.counter.gauge.max_silence
}

// Returns every station's number, settings and state, as bytes that `restore` takes, in any process
// on any machine. It changes nothing, and closes no storm.
export fn Network.save(self) -> List<u8> {
  claim is_save_of(result, @state) and not is_version_1(result)

  envelope.wrap(bytes.encode(@state))
}

// Returns a save that holds just one station. The station stays in the network, unchanged.
export fn Network.save_station(self, id: u64) -> List<u8> fails UnknownStation {
  claim succeeds == @state.stations.has(id)
  claim if succeeds {
    any alone: State {
      is_save_of(result, alone)
        and not is_version_1(result)
        and alone.stations.size == 1
        and identical(alone.stations.get(id), @state.stations.get(id))
    }
  }

  var alone = Network.new()
  alone.state.stations[id] = @state.stations.get(id) else fail UnknownStation { id }
  alone.save()
}

// Adds a save's stations, each just as it was, and returns their numbers in ascending order. It
// announces nothing and closes nothing, and a failure changes nothing. In a save from before
// `set_thresholds`, a long period with no thresholds can't be given any at first: see
// `missing_rain`.
export fn Network.restore(edit self, save: [u8]) -> List<u64> fails BadSave {
  // These hold for any bytes, even forged ones.
  claim terminates
  claim if fails { identical(self, old self) }
  claim if not is_intact(save) {
    if is_other_version(save) { fails BadSave.unknown_version(_) } else { fails BadSave.damaged }
  }

  claim if succeeds {
    result.is_sorted() and every id: u64 {
      if result.has(id) {
        @state.stations.has(id) and not (old @state.stations).has(id)
      } else {
        identical(@state.stations.get(id), (old @state.stations).get(id))
      }
    }
  }

  // A true save is refused only for a station that's already there, and otherwise comes back whole.
  claim every saved: State {
    if is_save_of(save, saved) {
      if succeeds {
        result.size == saved.stations.size and every id, station in saved.stations {
          result.has(id)
            and @state.stations.get(id) is some(added)
            and carries_on(station, added, is_version_1(save))
        }
      } else {
        fails BadSave.already_added(id) and is_lowest_in_both(id, saved, old @state)
      }
    }
  }

  var restored = bytes.try_decode<State>(envelope.unwrap(save)) else fail :damaged
  ids = restored.stations.keys().sorted()
  if ids.first_where(id => @state.stations.has(id)) is some(id) { fail :already_added(id) }

  was_version_1 = is_version_1(save)
  prove every saved: Station, read_back: Station, added: Station {
    if read_back == saved and carries_on(read_back, added, was_version_1) {
      carries_on(saved, added, was_version_1)
    }
  }

  spec read_back = restored
  mend_all(edit restored.stations, was_version_1)
  prove every saved: State {
    if is_save_of(save, saved) {
      every id, station in saved.stations {
        read_back.stations.get(id) == station
          and restored.stations.get(id) is some(added)
          and carries_on(station, added, was_version_1)
      }
    }
  }

  @add_all(restored.stations)
  ids
}

// Stations are added in the order that they were saved, so `silent_stations` keeps its order.
fn Network.add_all(edit self, take saved: Map<u64, Station>) {
  proved require every _, station in saved { station.follows_every_period() }
  claim every id: u64 {
    if (old saved).has(id) {
      identical(@state.stations.get(id), (old saved).get(id))
    } else {
      identical(@state.stations.get(id), (old @state.stations).get(id))
    }
  }

  for at, (id, station) in take saved.into_list() {
    invariant every other: u64 {
      if (old saved).position(other) is some(i) and i < at {
        identical(@state.stations.get(other), (old saved).get(other))
      } else {
        identical(@state.stations.get(other), (old @state.stations).get(other))
      }
    }

    @state.stations[id] = station
  }
}

spec fn is_save_of(save: [u8], state: State) -> Bool {
  is_intact(save) and bytes.spells(contents_of(save), state)
}

spec fn is_lowest_in_both(id: u64, one: State, other: State) -> Bool {
  one.stations.has(id)
    and other.stations.has(id)
    and every each_id, _ in one.stations { each_id >= id or not other.stations.has(each_id) }
}
