// Changes the thresholds of running stations. With the settings of hosts/c/ingest.c, position 0 is
// the 15-minute period, and 1 is the 60-minute one.

import ../helpers { after_restart, feed, monsoon_settings, network_of, news }
import ../station { Settings }
import ../window { Period }

test "new thresholds replace the old in the middle of a storm, whose summary is the same" {
  var changed = network_of([1]), unchanged = network_of([1])
  expect news(feed(edit changed, "0:00 4000, 0:15 4020")).is_empty()
  expect changed.set_thresholds(1, 1, [20_000, 40_000]).is_empty()
  expect news(feed(edit changed, "0:30 4044, 0:45 4064, 1:00 4084"))
    == ["20 mm in 60 min with 22 mm 0:00-0:30", "40 mm in 60 min with 42 mm 0:00-1:00"]

  _ = feed(edit unchanged, "0:00 4000, 0:15 4020, 0:30 4044, 0:45 4064, 1:00 4084")
  updates = feed(edit changed, "7:00 4084")
  expect updates == feed(edit unchanged, "7:00 4084")
    and news(updates) == ["closes 42 mm 0:00-1:00"]
}

test "thresholds already reached are returned, and announced only after the rain drops" {
  var network = network_of([1])
  expect news(feed(edit network, "0:00 4000, 0:15 4020, 0:30 4040")).is_empty()
  expect network.set_thresholds(1, 1, [25_000, 20_000, 10_000]) == [20_000, 10_000]
  expect news(feed(edit network, "0:45 4050, 1:00 4050, 1:15 4050, 1:30 4050, 1:45 4070"))
    == ["25 mm in 60 min with 25 mm 0:00-0:45", "10 mm in 60 min with 10 mm 1:30-1:45"]
}

test "the same list again announces nothing twice" {
  var network = network_of([1])
  _ = feed(edit network, "0:00 4000, 0:15 4040, 0:30 4062")
  before = network.save()
  expect network.set_thresholds(1, 1, [30_000, 50_000]) == [30_000]
  expect network.save() == before
  expect news(feed(edit network, "0:45 4070")).is_empty()
}

test "an empty list silences one period at one station, which keeps its peak" {
  var network = network_of([1, 2])
  for station in [u64(1), 2] { _ = feed(edit network, "0:00 4000", station) }
  expect network.set_thresholds(1, 0, []).is_empty()
  expect news(feed(edit network, "0:15 4070")) == ["30 mm in 60 min with 35 mm 0:00-0:15"]
  expect network.open_storm(1) is some(storm) and storm.peaks[0].wettest?.micrometers == 35_000
  expect news(feed(edit network, "0:15 4070", station: 2))
    == ["15 mm in 15 min with 35 mm 0:00-0:15", "30 mm in 60 min with 35 mm 0:00-0:15"]
}

test "a period with no thresholds can be given some before the first reading" {
  var network = network_of([1], Settings { ..monsoon_settings, periods: [Period { length: 3600 }] })
  expect network.set_thresholds(1, 0, [5000]).is_empty()
  expect news(feed(edit network, "0:00 10, 0:15 20")) == ["5 mm in 60 min with 5 mm 0:00-0:15"]
}

test "a change is refused for its station, its position or a threshold, and changes nothing" {
  var network = network_of([1])
  before = network.save()
  expect network.set_thresholds(8, 3, [0]) fails :unknown_station
  for position in [3, -1, Int.min_value(), Int.max_value()] {
    expect network.set_thresholds(1, position, [0]) fails :unknown_period
  }

  expect network.set_thresholds(1, 1, [20_000, 0]) fails :threshold(1)
  expect network.set_thresholds(1, 1, [Int.min_value(), 0]) fails :threshold(0)
  expect network.save() == before
  expect news(feed(edit network, "0:00 4000, 0:15 4070"))
    == ["15 mm in 15 min with 35 mm 0:00-0:15", "30 mm in 60 min with 35 mm 0:00-0:15"]
}

test "a save has the thresholds of its own time" {
  var network = network_of([1])
  _ = feed(edit network, "0:00 4000, 0:15 4020")
  var first = after_restart(network)
  _ = network.set_thresholds(1, 1, [20_000])
  var second = after_restart(network)
  expect news(feed(edit first, "0:30 4044")).is_empty()
  expect news(feed(edit second, "0:30 4044")) == ["20 mm in 60 min with 22 mm 0:00-0:30"]
}

test "a period that had no thresholds still counts a closed storm's rain" {
  day = Period { length: 86_400, counts_outages: true, thresholds: each([], [100_000]) }
  var network =
    network_of([1], Settings { ..monsoon_settings, periods: [Period { length: 900 }, day] })
  _ = feed(edit network, "0:00 4000")
  _ = network.set_thresholds(1, 1, [])
  expect news(feed(edit network, "3:00 4120, 10:00 4120")) == ["closes 60 mm 0:00-3:00"]
  if each(false, true) { network = after_restart(network) }
  expect network.set_thresholds(1, 1, [100_000, 60_000]) == [60_000]
  expect news(feed(edit network, "13:00 4220")) == ["100 mm in 1440 min with 110 mm 0:00-13:00"]
}

test "a change goes by the last good reading, and by the rain that its period may count" {
  var network = network_of([1])
  _ = feed(edit network, "0:00 4000, 0:30 4040, 0:45 4050, 2:00 31000")
  list: List<Int> = [1, 5000, 5001, 25_000, 5000, Int.max_value()]
  expect network.set_thresholds(1, 1, list) == [1, 5000, 5000]
  expect network.set_thresholds(1, 2, list) == [1, 5000, 5001, 25_000, 5000]
}
