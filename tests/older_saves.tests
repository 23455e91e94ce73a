// Restores saves of the first version. The oldest are from before thresholds could be changed, when
// alarms followed only the periods that had some.

import bytes { Bytes }
import codec
import crc { crc32 }
import random
import ../alarms { Alarms }
import ../counter { Outage }
import ../gauge { Gauge, Sample }
import ../helpers {
  after_restart, any_reading, feed, monsoon_settings, network_of, report, time_of,
}
import ../raingauge { Network, Reading }
import ../station { Settings, Station }
import ../storm { Cutter }
import ../window { Period }

// What that build saved of `unbroken_network`. Keep these bytes as they are.
const older_save = """
  5241494e53415645010000004f02000000000000819a476401838f4207b26ef98764099715ba3cc29832a1a9a1f8bbe0
  00e0e00087bd0329100356735f156b72a769e90a189619d00719b0041a000001183c19f401828f42d8c619401019a893
  84fc0c8e0e97176fc100a303843eebb2c5b5004019080701ea01905f010019c0a801401a80510188ca139e22f461cbb9
  cec08bc6f7cb7df318286019a08c86ca13241ff4612073f7cbafe91419a893192490c0828f19102700000019204ea305
  0b04aa651c9cf7cbcddea203241ff461f7cb19249019a08c19102719a89319249019102783241ff461f7cb19a89319a0
  8c19204e0019204e83843eebb2c5b50040190807a203241ff461f7cb19249019a08c19102719a8931924901910278324
  1ff461f7cb19a89319a08c19204e0019204e83843eebb2c5b501ea01905f010019c0a8a203241ff461f7cb19249019a0
  8c19102719a89319249019102783241ff461f7cb19a89319a08c19204e0019204e83843eebb2c5b501401a8051011960
  54817df3a1050b04aa651c9cf7cbcddea303241ff461f7cb19302a001960ea19249019a08c19102719a8931924901910
  2783241ff461f7cb19a893001a803801001a80380183843eebb2c5b501ea01905f010019c0a802838f4207b26ef98764
  099715ba3cc29832a1a9a1f8bbe000e0e00087bd0329100356735f156b72a769e90a189619d00719b0041a000001183c
  19f401e084fc0c8e0e97176fc100a303843eebb2c5b5004019080701ea01905f010019c0a801401a805101e019605481
  7df3a1050b04aa651c9cf7cbcdde60e0000083843eebb2c5b501ea01905f010019c0a857060879
  """

// Station 1 is 20 mm into a storm at 10:30, after one of 60 mm. Station 2 has never reported.
fn unbroken_network() -> Network {
  periods: List<Period> = [
    Period { length: 1800 },
    Period { length: 43_200, counts_outages: true, thresholds: [90_000] },
    Period { length: 86_400, counts_outages: true },
  ]

  var network = network_of([1, 2], Settings { ..monsoon_settings, periods })
  _ = feed(edit network, "0:00 4000, 3:00 4120, 10:00 4120, 10:15 4140, 10:30 4160")
  network
}

fn restored_network(hex: Str = older_save, ids: [u64] = [1, 2]) -> Network {
  var network = Network.new()
  save = codec.from_hex(hex.replace("\n", "")) else panic("it's hex")
  expect network.restore(save) == ids
  if each(false, true) { after_restart(network) } else { network }
}

test "an older save's station goes on, and its alarms still count a closed storm" {
  var restored = restored_network(), unbroken = unbroken_network()
  update = report(edit restored, time_of("10:45"), 4180)
  expect update.crossings.map(alarm => (alarm.length, alarm.rain.micrometers)) == [(43_200, 90_000)]
  expect update == report(edit unbroken, time_of("10:45"), 4180)
  expect report(edit restored, time_of("16:45"), 4180)
    == report(edit unbroken, time_of("16:45"), 4180)
}

test "an older save's station that has had no rain is just like a new one" {
  expect restored_network().save_station(2) == unbroken_network().save_station(2)
}

test "an older save's periods keep their positions, and have their rain when given thresholds" {
  var network = restored_network()
  expect network.set_thresholds(1, 0, [20_000, 20_001]) == [20_000]
  expect network.set_thresholds(1, 1, [80_000, 80_001]) == [80_000]
  expect network.set_thresholds(1, 3, []) fails :unknown_period
  expect report(edit network, time_of("10:45"), 4190).crossings
      .map(alarm => (alarm.length, alarm.threshold))
    == [(1800, 20_001), (43_200, 80_001)]
}

test "a period that had no thresholds waits for the storms that closed before an older save" {
  var network = restored_network()
  expect report(edit network, time_of("16:30"), 4160).closed?.micrometers == 20_000

  // The save doesn't have the 60 mm for this period. Station 2 has had no rain to lose.
  expect network.set_thresholds(1, 2, [20_000, 20_001]) fails :missing_rain
  expect network.set_thresholds(2, 2, [20_000]).is_empty()
}

// A station of hosts/c/ingest.c, but with no thresholds for 24 hours, after 0:00 4000, 3:00 4120
// and 10:00 4120. The second was saved once thresholds could be changed. Keep these bytes as they
// are.
const older_closed_storm = """
  5241494e5341564501000000c700000000000000819a476201838f4207b26ef98764099715ba3cc29832a1a9a1f8bbe
  000e082ca13b81500828f42d8c619181019302a0087bd0329100356735f156b72a769e90a189619d00719b0041a0000
  01183c19f401828f42d8c619181019a08c84fc0c8e0e97176fc1197062a303843eebb2c5b500e901983a19840300e90
  2307550c319100e01401a805101e0196054817df3a2050b04aa651c9cf7cbcdde60e01960ea0083843eebb2c5b500e9
  01983a19840360e01960ea0083843eebb2c5b500e902307550c319100ed844db8e
  """

const later_closed_storm = """
  5241494e5341564501000000f500000000000000819a476201838f4207b26ef98764099715ba3cc29832a1a9a1f8bbe
  000e082ca13b81500828f42d8c619181019302a0087bd0329100356735f156b72a769e90a189619d00719b0041a0000
  01183c19f401828f42d8c619181019a08c84fc0c8e0e97176fc1197062a303843eebb2c5b500e901983a19840300e90
  2307550c319100e01401a805101e0196054817df3a3050b04aa651c9cf7cbcdde60e01960ea0083843eebb2c5b500e9
  01983a19840360e01960ea0083843eebb2c5b500e902307550c319100ea103241ff461f7cb19302a001960ea83241ff
  461f7cb19302a001960ea001960ea83843eebb2c5b501401a80510106e813f5
  """

test "a period that may lack rain gets no thresholds until a whole length after an older save" {
  var network = restored_network(older_closed_storm, [1])
  before = network.save()
  expect network.set_thresholds(1, 2, [100_000, 50_000]) fails :missing_rain
  expect network.set_thresholds(1, 2, [0]) fails :threshold(0)
  expect network.set_thresholds(1, 2, []).is_empty() and network.save() == before
  expect network.set_thresholds(1, 1, [20_000]).is_empty()

  _ = report(edit network, time_of("13:00"), 4220)
  network = after_restart(network)
  _ = report(edit network, time_of("33:45"), 4220)
  expect network.set_thresholds(1, 2, [100_000, 50_000]) fails :missing_rain

  _ = report(edit network, time_of("34:00"), 4220)
  expect network.set_thresholds(1, 2, [100_000, 50_000]) == [50_000]
}

test "a save from once thresholds could be changed is trusted" {
  var network = restored_network(later_closed_storm, [1])
  if each(false, true) {
    network = network_of([1])
    _ = network.set_thresholds(1, 2, [])
    _ = feed(edit network, "0:00 4000, 3:00 4120, 10:00 4120")
    network = after_restart(network)
  }

  expect network.set_thresholds(1, 2, [100_000, 50_000]) == [50_000]
  expect report(edit network, time_of("13:00"), 4220).crossings is [alarm]
    and (alarm.length, alarm.threshold) == (86_400, 100_000)
    and (alarm.rain.micrometers, alarm.rain.start) == (110_000, 0)
}

// The types that the first version saved.
data FirstNetwork is Bytes { stations: Map<u64, FirstStation> }
data FirstStation { counter: FirstCounter, cutter: Cutter, alarms: Alarms }

data FirstCounter {
  gauge: Gauge,
  last: Sample?,
  suspect: Sample?,
  held_in_a_row: Int,
  count_before_fall: Int?,
  outage: Outage?,
  is_disputed: Bool,
}

// Returns a network that has restored a save of the first version, with these as station 1.
fn from_first_version(station: Station, alarms: Alarms) -> Network {
  now = station.counter
  counter = FirstCounter {
    gauge: now.gauge,
    last: now.last,
    suspect: now.suspect,
    held_in_a_row: now.held_in_a_row,
    count_before_fall: now.count_before_fall,
    outage: now.outage,
    is_disputed: now.is_disputed,
  }

  first = FirstStation { counter, cutter: station.cutter, alarms }
  contents = bytes.encode(FirstNetwork { stations: Map.of_pairs([(u64(1), first)]) })
  var save = concat(["RAINSAVE", u32(1).le_bytes(), u64(contents.size).le_bytes(), contents])
  save.put_le32(crc32(0, save))

  var network = Network.new()
  expect network.restore(save) == [1]
  network
}

test "a reading that an earlier build counted or held changes nothing either" (seed: u64) {
  var rng = random.new(seed), station = Station.new(monsoon_settings), taken = List<Reading>()
  for sent in 0..rng.below(20) {
    (time, counter) = any_reading(edit rng, sent)
    if station.push(Sample { time, counter }).verdict is :first | :counted | :held {
      taken.push(Reading { station: 1, time, counter })
    }
  }

  var network = from_first_version(station, station.alarms)
  before = network.save()
  for reading in taken { expect network.push(reading, reading.time).interval is none }
  expect network.save() == before
}

test "after a save of the first version, a late reading counts if it's newer than the save" {
  var network = restored_network()
  _ = report(edit network, time_of("10:45"), 4160)
  (time, is_outage) = each(("10:30", false), ("10:31", true))
  expect report(edit network, time_of(time), 4161).verdict == :late
  expect report(edit network, time_of("11:00"), 4170).interval?.is_outage == is_outage
}

// Returns the next reading of showers and long dry spells, with some reports lost.
fn next_sample(edit rng: random.Rng, last: Sample) -> Sample {
  quarters = [1, 1, 1, 4, 12, 24][rng.below(6)]
  Sample { time: last.time + 900 * quarters, counter: last.counter + rng.below(2) * rng.below(40) }
}

test "a change at an older save's station goes by all the rain, or waits until it can" (seed: u64) {
  var rng = random.new(seed)
  periods = List.filled_by(4, _ => Period {
    length: [3600, 21_600, 21_601, 22_500, 43_200, Int.max_value()][rng.below(6)],
    counts_outages: rng.below(2) == 0,
    thresholds: List.filled(rng.below(2), 20_000),
  })

  var unbroken = Station.new(Settings { ..monsoon_settings, periods })
  var older_alarms = Alarms.new(periods.filter(period => period.thresholds.size > 0))
  var sample = Sample { time: 0, counter: 4000 }
  for _ in 0..rng.below(12) {
    sample = next_sample(edit rng, sample)
    if unbroken.push(sample).interval is some(interval) { _ = older_alarms.add(interval) }
  }

  saved_at = unbroken.counter.last?.time
  var network = from_first_version(unbroken, older_alarms)
  for step in 0..20 {
    if rng.below(4) == 0 { network = after_restart(network) }
    if step > 0 {
      sample = next_sample(edit rng, sample)
      expect report(edit network, sample.time, sample.counter) == unbroken.push(sample)
    }

    position = rng.below(periods.size)
    period = periods[position]
    list = List.filled_by(rng.below(4), _ => 500 * (1 + rng.below(100)))
    may_lack_rain = period.thresholds.is_empty()
      and period.length > monsoon_settings.dry_spell
      and saved_at is some(time)
      and sample.time - time < period.length

    reached = network.set_thresholds(1, position, list) catch :missing_rain {
      expect may_lack_rain and not list.is_empty()
      continue
    }

    expect reached == unbroken.set_thresholds(position, list)
    expect list.is_empty() or not may_lack_rain
  }
}
