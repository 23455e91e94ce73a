// Gives a restore bytes that pass the envelope's checks, but that this build didn't write.

import random
import ../envelope { unwrap, wrap }
import ../gauge { latest_time }
import ../helpers { network_of, report }
import ../raingauge { Network }
import ./kept_saves { eventful_network, version_2_doubts }

// Restores forged contents beside station 7. Returns whether they were taken, once every call has
// been tried on what they brought.
fn survives(contents: [u8]) -> Bool {
  var network = network_of([7])
  before = network.save()

  ids = network.restore(wrap(contents)) catch _ {
    expect network.save() == before
    return false
  }

  for station in ids {
    for (time, counter) in [(0, 0), (7200, 12), (8100, 60), (90_000, 60), (latest_time, 65_535)] {
      _ = report(edit network, time, counter, station) catch _ { continue }
      _ = network.open_storm(station)
    }

    for position in 0..4 {
      _ = network.set_thresholds(station, position, [1]) catch _ { continue }
    }

    _ = network.silent_stations(latest_time)
    var other = Network.new()
    expect other.restore(network.save_station(station)) == [station]
    _ = network.remove_station(station)
  }

  expect network.save() == before
  true
}

test "no forged byte brings down the daemon or disturbs another station" {
  set_time_limit(120s)
  contents = copy unwrap(eventful_network().save())
  var taken = 0
  for at in 0..contents.size {
    for byte in [0, 1, 23, 31, 32, 224, contents[at] ^ 1, contents[at] ^ 128] {
      var forged = copy contents
      forged[at] = byte
      if forged != contents and survives(forged) { taken += 1 }
    }
  }

  // Otherwise the later calls would hardly have been tried.
  expect taken > 200
}

test "nor do the largest and smallest numbers, in place of any value or count" {
  set_time_limit(120s)
  contents = copy unwrap(eventful_network().save())
  largest: List<u8> = [255, 255, 255, 255, 255, 255, 255, 127]

  // A value's first byte has its kind in three bits, and 24 to 31 in the rest if 1 to 8 bytes
  // follow.
  for at, first in contents {
    rest = contents.slice(at + 1 + max(Int(first & 31) - 23, 0), contents.size) else continue
    for head in [first | 31, 63] {
      _ = survives(concat([contents[..at], [head], largest, rest]))
    }
  }
}

test "nor do several forged bytes at once" (seed: u64) {
  var rng = random.new(seed), forged = copy unwrap(eventful_network().save())
  for _ in 0..1 + rng.below(3) { forged[rng.below(forged.size)] = u8(rng.below(256)) }
  _ = survives(forged)
}

test "contents that aren't a network are damaged" {
  var network = Network.new()
  expect network.restore(wrap(each("", "rain"))) fails :damaged
}

test "forged bytes in what version 2 added do no harm either" (seed: u64) {
  var rng = random.new(seed), forged = copy unwrap(version_2_doubts)
  for _ in 0..1 + rng.below(3) { forged[rng.below(forged.size)] = u8(rng.below(256)) }
  _ = survives(forged)
}
