// Gives a restore bytes that pass the envelope's checks, but that this build didn't write.

import codec
import random
import ../envelope { unwrap, wrap }
import ../gauge { latest_time }
import ../helpers { feed, network_of, report, time_of }
import ../raingauge { Network }

// Station 1 has an open storm with gaps, a count before a fall, a disputed outage and a held
// reading.
fn eventful_network() -> Network {
  var network = network_of([1])
  _ = feed(edit network, "0:00 4000, 0:15 4040, 0:30 4062, 0:45 2, 1:30 2, 1:30 9, 1:45 31000")
  network
}

// Restores forged contents beside station 7. Returns whether they were taken, once every call has
// been tried on what they brought.
fn survives(contents: [u8]) -> Bool {
  var network = network_of([7])
  before = network.save()

  ids = network.restore(wrap(contents)) catch _ {
    expect network.save() == before
    return false
  }

  for station in ids {
    for (time, counter) in [(0, 0), (7200, 12), (8100, 60), (90_000, 60), (latest_time, 65_535)] {
      _ = report(edit network, time, counter, station) catch _ { continue }
      _ = network.open_storm(station)
    }

    for position in 0..4 {
      _ = network.set_thresholds(station, position, [1]) catch _ { continue }
    }

    _ = network.silent_stations(latest_time)
    var other = Network.new()
    expect other.restore(network.save_station(station)) == [station]
    _ = network.remove_station(station)
  }

  expect network.save() == before
  true
}

test "no forged byte brings down the daemon or disturbs another station" {
  set_time_limit(120s)
  contents = copy unwrap(eventful_network().save())
  var taken = 0
  for at in 0..contents.size {
    for byte in [0, 1, 23, 31, 32, 224, contents[at] ^ 1, contents[at] ^ 128] {
      var forged = copy contents
      forged[at] = byte
      if forged != contents and survives(forged) { taken += 1 }
    }
  }

  // Otherwise the later calls would hardly have been tried.
  expect taken > 200
}

test "nor do the largest and smallest numbers, in place of any value or count" {
  set_time_limit(120s)
  contents = copy unwrap(eventful_network().save())
  largest: List<u8> = [255, 255, 255, 255, 255, 255, 255, 127]

  // A value's first byte has its kind in three bits, and 24 to 31 in the rest if 1 to 8 bytes
  // follow.
  for at, first in contents {
    rest = contents.slice(at + 1 + max(Int(first & 31) - 23, 0), contents.size) else continue
    for head in [first | 31, 63] {
      _ = survives(concat([contents[..at], [head], largest, rest]))
    }
  }
}

test "nor do several forged bytes at once" (seed: u64) {
  var rng = random.new(seed), forged = copy unwrap(eventful_network().save())
  for _ in 0..1 + rng.below(3) { forged[rng.below(forged.size)] = u8(rng.below(256)) }
  _ = survives(forged)
}

test "contents that aren't a network are damaged" {
  var network = Network.new()
  expect network.restore(wrap(each("", "rain"))) fails :damaged
}

// Keep these bytes as they are. A daemon's state file has to outlast an upgrade.
const first_version = """
  5241494e53415645010000004102000000000000819a476201838f4207b26ef98764099715ba3cc29832a1a9a1f8bb19
  de0f01828f42d8c6191879199c1882ca13b81500828f42d8c602198c0a0187bd0329100356735f156b72a769e90a1896
  19d00719b0041a000001183c19f401828f42d8c60219181584fc0c8e0e97176fc1198c0aa303843eebb2c5b500e90198
  3a19840300e902307550c319100e01ea01a08601001a80510188ca139e22f461cbb9cec08bc6f7cb7df31840a206ca13
  241ff4612073f7cbafe902198c0a190807c0add819e8030000191815198c0ac0ce6100010086ca13241ff4612073f7cb
  afe902198c0a190807c0add819e80300010019007da3050b04aa651c9cf7cbcdde6083241ff461f7cb1984030019204e
  000083843eebb2c5b500e901983a198403a103241ff461f7cb198c0a19080719e80383241ff461f7cb198c0a0019007d
  0019e80383843eebb2c5b500e902307550c319100ea303241ff461f7cb1984030019204e19080719840319f82a198c0a
  19080719e80383241ff461f7cb198c0a0019007d0019007d83843eebb2c5b501ea01a08601001a805101196054817df3
  a3050b04aa651c9cf7cbcdde6083241ff461f7cb1984030019204e000083843eebb2c5b500e901983a198403a103241f
  f461f7cb198c0a19080719e80383241ff461f7cb198c0a0019007d0019e80383843eebb2c5b500e902307550c319100e
  a303241ff461f7cb1984030019204e19080719840319f82a198c0a19080719e80383241ff461f7cb198c0a0019007d00
  19007d83843eebb2c5b501ea01a08601001a805101d9de5069
  """

test "a save of the first version still restores" {
  save = codec.from_hex(first_version.replace("\n", "")) else panic("it's hex")
  var network = Network.new()
  expect network.restore(save) == [1]
  expect network.save() == eventful_network().save()
}

// Station 1 came from an older save at 10:00 4120, and has no thresholds for 24 hours. It then
// jumped to 3992 and stayed there until 11:00, and a late reading showed 4000. Keep these bytes as
// they are.
const second_version = """
  5241494e5341564502000000ed00000000000000819a4762018453118f4207b26ef982ebbad8c64300000119a08c8a6
  4099715ba3c7e5fc29832a1a9a1f8bb44c755eee000e0828f42d8c619181019a08ce00087bd0329100356735f156b72
  a769e90a189619d00719b0041a000001183c19f401828f42d8c619980f19b09a19a89319a00f84fc0c8e0e97176fc11
  90807a303843eebb2c5b500e901983a19840300e902307550c319100e01401a805101e0196054817df3a3050b04aa65
  1c9cf7cbcdde60e01960ea0083843eebb2c5b500e901983a19840360e01960ea0083843eebb2c5b500e902307550c31
  9100e60e0000083843eebb2c5b501401a805101f8092b31
  """

fn second_version_save() -> List<u8> {
  codec.from_hex(second_version.replace("\n", "")) else panic("it's hex")
}

test "a save of the second version still restores, with all that it remembers" {
  var network = Network.new()
  expect network.restore(second_version_save()) == [1]
  expect network.set_thresholds(1, 2, [1]) fails :missing_rain

  (counter, tips, is_outage) = each((3999, 7, false), (4000, 8, true), (4122, 2, true))
  expect report(edit network, time_of("11:15"), counter).interval is some(interval)
    and (interval.tips, interval.is_outage) == (tips, is_outage)
}

test "forged bytes in what the second version added do no harm either" (seed: u64) {
  var rng = random.new(seed), forged = copy unwrap(second_version_save())
  for _ in 0..1 + rng.below(3) { forged[rng.below(forged.size)] = u8(rng.below(256)) }
  _ = survives(forged)
}
