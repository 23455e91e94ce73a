import ./helpers { shower }

// Returns the minute of each crossing, its threshold and the rain that reached it.
fn crossings_of(intervals: [Interval]) -> List<(Int, Int, Int)> {
  var alarms = Alarms.new([Period { length: 1800, thresholds: [10, 20] }]), all = List<Crossing>()
  for interval in intervals { all.append(alarms.add(interval)) }
  all.map(crossing => (crossing.rain.end / 60, crossing.threshold, crossing.rain.micrometers))
}

test "a threshold is announced when it's reached, and not while the rain stays above it" {
  expect crossings_of([shower(0, 10, 9), shower(10, 20, 1), shower(20, 30, 4), shower(30, 40, 5)])
    == [(20, 10, 10)]
}

test "one report can cross several thresholds" {
  expect crossings_of([shower(0, 10, 25)]) == [(10, 10, 25), (10, 20, 25)]
}

test "a second burst is announced again" {
  expect crossings_of([shower(0, 10, 12), shower(10, 40, 0), shower(40, 50, 11)])
    == [(10, 10, 12), (50, 10, 11)]
}

test "an outage's rain raises no short-period alarm" {
  expect crossings_of([shower(0, 11, 500), shower(11, 12, 1)]).is_empty()
}
