// Turns the counters of tipping-bucket rain gauges into storms.
//
// Times are seconds since the start of 1970, UTC, and depths of rain are micrometers. The library
// reads no clock, so the same calls always give the same answers.

import ./gauge { Sample, Time }
import ./station { BadStation, Settings, Station, Update }
import ./storm { Storm }

// One report from a gauge. It may hold any numbers, since a garbled one has to be refused without
// stopping the daemon.
pub data Reading { station: u64, time: Int, counter: Int }

// Why a reading was refused. A refusal changes nothing.
pub type Refusal =
  | unknown_station
  // It's before 1970 or after 9999.
  | time_out_of_range
  // It's more than `max_clock_lead` after `now`. Every true reading would be late after it.
  | time_in_future
  | counter_out_of_range

pub data UnknownStation { id: u64 }

// Any number of stations, each with its own settings.
pub type Network { stations: Map<u64, Station> }

export fn Network.new() -> Network { Network { stations: Map() } }

// Begins to follow a station. The settings are copied, and a failure changes nothing.
export fn Network.add_station(edit self, id: u64, settings: Settings) fails BadStation {
  if @stations.has(id) { fail :already_added }
  @stations[id] = Station.new(settings)
}

// Stops following a station, and returns its open storm, if it has one, so that no rain is lost.
// Call it for each station before the daemon exits.
export fn Network.remove_station(edit self, id: u64) -> Storm? fails UnknownStation {
  station = @stations.swap_remove(id) else fail UnknownStation { id }
  station.cutter.summary(:cut_short)
}

// Returns the station's open storm as it stands, if it has one.
export fn Network.open_storm(self, id: u64) -> Storm? fails UnknownStation {
  station = @stations.get(id) else fail UnknownStation { id }
  station.cutter.summary(:still_open)
}

// Takes in a reading that arrived at `now`, by the daemon's clock, and returns what it showed.
export fn Network.push(edit self, reading: Reading, now: Int) -> Update fails Refusal {
  edit station = @stations.get(reading.station) else fail :unknown_station
  time = Time.of(reading.time) else fail :time_out_of_range
  if time - station.counter.gauge.max_clock_lead > now { fail :time_in_future }
  if not 0 <= reading.counter < station.counter.gauge.counter_size { fail :counter_out_of_range }

  station.push(Sample { time, counter: reading.counter })
}

// A station whose reports have stopped, or have never begun.
pub data Silence {
  station: u64,
  // The time of its last good reading, if it has sent one.
  since: Time?,
}

// Returns the stations that are in an outage at `now`, in no particular order. A gap is only
// reported once it's over, so call this on a timer to hear of those that are under way.
export fn Network.silent_stations(self, now: Int) -> List<Silence> {
  @stations.filter_map((id, station) => {
    last = station.counter.last else return Silence { station: id, since: none }
    if now <= last.time or now - last.time <= station.counter.gauge.max_silence { return none }
    Silence { station: id, since: last.time }
  })
}
