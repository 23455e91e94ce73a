// Restores the saves of earlier builds, both kept ones and ones that are made up as those would.

import bytes { Bytes }
import crc { crc32 }
import random
import ../alarms { Alarms }
import ../counter { Outage }
import ../gauge { Gauge, Sample }
import ../helpers {
  after_restart, any_reading, feed, monsoon_settings, network_of, news, report, time_of,
}
import ../raingauge { Network, Reading }
import ../station { Settings, Station }
import ../storm { Cutter }
import ../window { Period }
import ./kept_saves {
  eventful_network, fixed_thresholds_closed_storm, fixed_thresholds_open_storm, unbroken_network,
  version_1_closed_storm, version_1_eventful, version_2_doubts, version_2_new_thresholds,
}

fn restored_network(save: [u8], ids: [u64] = [1]) -> Network {
  var network = Network.new()
  expect network.restore(save) == ids
  if each(false, true) { after_restart(network) } else { network }
}

test "a save of version 2 still restores, with all that it remembers" {
  var network = restored_network(version_2_doubts)
  expect network.set_thresholds(1, 2, [1]) fails :missing_rain

  (counter, tips, is_outage) = each((3999, 7, false), (4000, 8, true), (4122, 2, true))
  expect report(edit network, time_of("11:15"), counter).interval is some(interval)
    and (interval.tips, interval.is_outage) == (tips, is_outage)
}

// That build has to restore this one's saves too, and it tests fields that nothing else reads.
test "version 2 is still written byte for byte as its first build wrote it" {
  var network = eventful_network()
  _ = network.set_thresholds(1, 1, [20_000])
  expect network.save() == version_2_new_thresholds
  expect restored_network(version_2_doubts).save() == version_2_doubts
}

test "a save of version 1 still restores" {
  expect restored_network(version_1_eventful).save() == eventful_network().save()
}

test "a station saved with fixed thresholds goes on, and its alarms still count a closed storm" {
  var restored = restored_network(fixed_thresholds_open_storm, [1, 2])
  var unbroken = unbroken_network()
  update = report(edit restored, time_of("10:45"), 4180)
  expect update.crossings.map(alarm => (alarm.length, alarm.rain.micrometers)) == [(43_200, 90_000)]
  expect update == report(edit unbroken, time_of("10:45"), 4180)
  expect report(edit restored, time_of("16:45"), 4180)
    == report(edit unbroken, time_of("16:45"), 4180)
}

test "a station saved with fixed thresholds and no rain is just like a new one" {
  expect restored_network(fixed_thresholds_open_storm, [1, 2]).save_station(2)
    == unbroken_network().save_station(2)
}

test "periods saved with fixed thresholds keep their positions and their rain" {
  var network = restored_network(fixed_thresholds_open_storm, [1, 2])
  expect network.set_thresholds(1, 0, [20_000, 20_001]) == [20_000]
  expect network.set_thresholds(1, 1, [80_000, 80_001]) == [80_000]
  expect network.set_thresholds(1, 3, []) fails :unknown_period
  expect report(edit network, time_of("10:45"), 4190).crossings
      .map(alarm => (alarm.length, alarm.threshold))
    == [(1800, 20_001), (43_200, 80_001)]
}

test "a period that had no thresholds waits for the storms that closed before the save" {
  var network = restored_network(fixed_thresholds_open_storm, [1, 2])
  expect report(edit network, time_of("16:30"), 4160).closed?.micrometers == 20_000

  // The save doesn't have the 60 mm for this period. Station 2 has had no rain to lose.
  expect network.set_thresholds(1, 2, [20_000, 20_001]) fails :missing_rain
  expect network.set_thresholds(2, 2, [20_000]).is_empty()
}

test "a period that may lack rain gets no thresholds until a whole length after the save" {
  var network = restored_network(fixed_thresholds_closed_storm)
  before = network.save()
  expect network.set_thresholds(1, 2, [100_000, 50_000]) fails :missing_rain
  expect network.set_thresholds(1, 2, [0]) fails :threshold(0)
  expect network.set_thresholds(1, 2, []).is_empty() and network.save() == before
  expect network.set_thresholds(1, 1, [20_000]).is_empty()

  _ = report(edit network, time_of("13:00"), 4220)
  network = after_restart(network)
  _ = report(edit network, time_of("33:45"), 4220)
  expect network.set_thresholds(1, 2, [100_000, 50_000]) fails :missing_rain

  _ = report(edit network, time_of("34:00"), 4220)
  expect network.set_thresholds(1, 2, [100_000, 50_000]) == [50_000]
}

test "a save from once thresholds could be changed is trusted" {
  var network = restored_network(version_1_closed_storm)
  if each(false, true) {
    network = network_of([1])
    _ = network.set_thresholds(1, 2, [])
    _ = feed(edit network, "0:00 4000, 3:00 4120, 10:00 4120")
    network = after_restart(network)
  }

  expect network.set_thresholds(1, 2, [100_000, 50_000]) == [50_000]
  expect report(edit network, time_of("13:00"), 4220).crossings is [alarm]
    and (alarm.length, alarm.threshold) == (86_400, 100_000)
    and (alarm.rain.micrometers, alarm.rain.start) == (110_000, 0)
}

// The types that version 1 saved.
data Version1Network is Bytes { stations: Map<u64, Version1Station> }
data Version1Station { counter: Version1Counter, cutter: Cutter, alarms: Alarms }

data Version1Counter {
  gauge: Gauge,
  last: Sample?,
  suspect: Sample?,
  held_in_a_row: Int,
  count_before_fall: Int?,
  outage: Outage?,
  is_disputed: Bool,
}

// Returns a network that has restored a save of version 1, with these as station 1.
fn from_version_1(station: Station, alarms: Alarms) -> Network {
  now = station.counter
  counter = Version1Counter {
    gauge: now.gauge,
    last: now.last,
    suspect: now.held,
    held_in_a_row: now.held_in_a_row,
    count_before_fall: now.count_before_fall,
    outage: now.outage,
    is_disputed: now.is_disputed,
  }

  saved = Version1Station { counter, cutter: station.cutter, alarms }
  contents = bytes.encode(Version1Network { stations: Map.of_pairs([(u64(1), saved)]) })
  var save = concat(["RAINSAVE", u32(1).le_bytes(), u64(contents.size).le_bytes(), contents])
  save.put_le32(crc32(0, save))

  var network = Network.new()
  expect network.restore(save) == [1]
  network
}

test "a reading that an earlier build counted or held changes nothing either" (seed: u64) {
  var rng = random.new(seed), station = Station.new(monsoon_settings), taken = List<Reading>()
  for sent in 0..rng.below(20) {
    (time, counter) = any_reading(edit rng, sent)
    if station.push(Sample { time, counter }).verdict is :first | :counted | :held {
      taken.push(Reading { station: 1, time, counter })
    }
  }

  var network = from_version_1(station, station.alarms)
  before = network.save()
  for reading in taken { expect network.push(reading, reading.time).interval is none }
  expect network.save() == before
}

test "a save of version 1 remembers no jump, and one of version 2 does" {
  var station = Station.new(monsoon_settings)
  for (time, counter) in [(0, 100), (900, 65_535), (1800, 65_535)] {
    _ = station.push(Sample { time, counter })
  }

  var earlier = from_version_1(station, station.alarms)
  update = report(edit earlier, time_of("0:45"), 100)
  expect update.interval is some(rollover)
    and (rollover.change, rollover.tips, rollover.is_outage) == (:rolled_over, 101, false)
  expect news([update]) == [
    "15 mm in 15 min with 50.5 mm 0:30-0:45",
    "30 mm in 60 min with 50.5 mm 0:30-0:45",
    "50 mm in 60 min with 50.5 mm 0:30-0:45",
  ]

  var network = network_of([1])
  _ = feed(edit network, "0:00 100, 0:15 65535, 0:30 65535")
  network = after_restart(network)
  expect report(edit network, time_of("0:45"), 100).interval is some(jump)
    and (jump.change, jump.tips, jump.is_outage) == (:jumped, 0, true)
}

test "after a save of version 1, a late reading counts if it's newer than the save" {
  var network = restored_network(fixed_thresholds_open_storm, [1, 2])
  _ = report(edit network, time_of("10:45"), 4160)
  (time, is_outage) = each(("10:30", false), ("10:31", true))
  expect report(edit network, time_of(time), 4161).verdict == :late
  expect report(edit network, time_of("11:00"), 4170).interval?.is_outage == is_outage
}

// Returns the next reading of showers and long dry spells, with some reports lost.
fn next_sample(edit rng: random.Rng, last: Sample) -> Sample {
  quarters = [1, 1, 1, 4, 12, 24][rng.below(6)]
  Sample { time: last.time + 900 * quarters, counter: last.counter + rng.below(2) * rng.below(40) }
}

test "after a save with fixed thresholds, a change goes by all the rain, or waits" (seed: u64) {
  var rng = random.new(seed)
  periods = List.filled_by(4, _ => Period {
    length: [3600, 21_600, 21_601, 22_500, 43_200, Int.max_value()][rng.below(6)],
    counts_outages: rng.below(2) == 0,
    thresholds: List.filled(rng.below(2), 20_000),
  })

  var unbroken = Station.new(Settings { ..monsoon_settings, periods })
  var fixed_alarms = Alarms.new(periods.filter(period => period.thresholds.size > 0))
  var sample = Sample { time: 0, counter: 4000 }
  for _ in 0..rng.below(12) {
    sample = next_sample(edit rng, sample)
    if unbroken.push(sample).interval is some(interval) { _ = fixed_alarms.add(interval) }
  }

  saved_at = unbroken.counter.last?.time
  var network = from_version_1(unbroken, fixed_alarms)
  for step in 0..20 {
    if rng.below(4) == 0 { network = after_restart(network) }
    if step > 0 {
      sample = next_sample(edit rng, sample)
      expect report(edit network, sample.time, sample.counter) == unbroken.push(sample)
    }

    position = rng.below(periods.size)
    period = periods[position]
    list = List.filled_by(rng.below(4), _ => 500 * (1 + rng.below(100)))
    may_lack_rain = period.thresholds.is_empty()
      and period.length > monsoon_settings.dry_spell
      and saved_at is some(time)
      and sample.time - time < period.length

    reached = network.set_thresholds(1, position, list) catch :missing_rain {
      expect may_lack_rain and not list.is_empty()
      continue
    }

    expect reached == unbroken.set_thresholds(position, list)
    expect list.is_empty() or not may_lack_rain
  }
}
