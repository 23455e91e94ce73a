// Saves networks and single stations, and restores them into others. tests/replay.tests and
// tests/rules/daemon_restarts.tests show how a restored station goes on.

import ../gauge { Gauge }
import ../helpers {
  after_restart, feed, monsoon_gauge, monsoon_settings, network_of, report, time_of,
}
import ../raingauge { Network, Silence, UnknownStation }
import ../station { Settings }
import ../window { Period }

// Stations 9, 2 and 5. The last has a 0.2 mm bucket, and has never reported.
fn three_stations() -> Network {
  var network = network_of([9, 2])
  gauge = Gauge { ..monsoon_gauge, micrometers_per_tip: 200 }
  network.add_station(5, Settings { ..monsoon_settings, gauge })
  _ = report(edit network, 0, 700, station: 9)
  _ = report(edit network, 0, 300, station: 2)
  network
}

// Station 1, half an hour into a storm of 31 mm.
fn in_a_storm() -> Network {
  var network = network_of([1])
  _ = feed(edit network, "0:00 4000, 0:15 4040, 0:30 4062")
  network
}

test "a restore returns its stations in ascending order" {
  var empty = Network.new()
  expect empty.restore(three_stations().save()) == [2, 5, 9]
  expect empty.silent_stations(9999) == three_stations().silent_stations(9999)
  expect empty.restore(Network.new().save()).is_empty()
}

test "a restore is refused for the lowest station that's already there, and adds none" {
  var network = network_of([9, 5])
  expect network.restore(three_stations().save()) fails :already_added(5)
  expect network.open_storm(2) fails UnknownStation { id: 2 }
  expect network.save() == network_of([9, 5]).save()
}

test "one station is saved with its own settings, and joins another network" {
  var network = network_of([7])
  expect network.restore(three_stations().save_station(5)) == [5]
  expect network.silent_stations(0)
    == [Silence { station: 7, since: none }, Silence { station: 5, since: none }]

  _ = report(edit network, 0, 10, station: 5)
  expect report(edit network, time_of("0:15"), 15, station: 5).interval?.micrometers == 1000
  expect three_stations().save_station(8) fails UnknownStation { id: 8 }
}

test "a save that's cut short, added to or changed is refused, and the network is as it was" {
  save = in_a_storm().save()
  var network = if each(false, true) { in_a_storm() } else { Network.new() }
  before = network.save()

  for size in 0..save.size { expect network.restore(save[..size]) fails :damaged }
  for byte in u8(0)..=255 { expect network.restore(save + [byte]) fails :damaged }
  for at in 0..save.size {
    for bits in [u8(1), 2, 4, 8, 16, 32, 64, 128, 255] {
      var changed = copy save
      changed[at] ^= bits
      if 8 <= at < 12 {
        expect network.restore(changed) fails :unknown_version(_)
      } else {
        expect network.restore(changed) fails :damaged
      }
    }
  }

  expect network.save() == before
}

test "two networks that restore one save share nothing" {
  save = in_a_storm().save()
  var one = Network.new(), other = Network.new()
  expect one.restore(save) == [1] and other.restore(save) == [1]
  _ = report(edit one, time_of("0:45"), 4070)
  expect one.open_storm(1)?.micrometers == 35_000
  expect other.open_storm(1)?.micrometers == 31_000
}

test "a save doesn't grow with the storms that have closed" {
  var network = network_of([1]), counter = 4000, sizes = List<Int>()
  for quarter in 0..120 * 96 {
    if quarter % 96 == 48 { counter += 2 }
    _ = report(edit network, quarter * 900, counter)
    if quarter % 96 == 95 { sizes.push(network.save().size) }
  }

  expect sizes[119] < 2 * sizes[2]
}

// A restore that compared each stretch of rain or each period with every other would time out.
test "a very large station is restored in time" {
  set_time_limit(120s)
  (period_count, readings) = each((1, 200_000), (100_000, 2))
  periods = List.filled(period_count, Period { length: 1_000_000_000, thresholds: [1] })
  var network = network_of([1], Settings { ..monsoon_settings, periods })
  for minute in 0..readings { _ = report(edit network, minute * 60, minute % 65_536) }

  expect after_restart(network).open_storm(1) == network.open_storm(1)
}

test "a station that moves to another daemon reports its storm once" {
  var from = in_a_storm(), to = network_of([7])
  expect to.restore(from.save_station(1)) == [1]

  // README.md says to drop this summary, since the other daemon now has the same storm.
  expect from.remove_station(1)?.tips == 62
  expect after_restart(from).open_storm(1) fails UnknownStation { id: 1 }

  expect report(edit to, time_of("0:45"), 4070).closed is none
  expect report(edit to, time_of("6:45"), 4070).closed?.tips == 70
}
