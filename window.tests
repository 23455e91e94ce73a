// Rain between two times in minutes, in tips of a micrometer. Over ten minutes is an outage.
fn rain(from: Int, to: Int, tips: Int) -> Interval {
  change = if tips > 0 { gauge.Change.advanced } else { :unchanged }
  is_outage = to - from > 10
  Interval { start: from * 60, end: to * 60, change, is_outage, tips, micrometers: tips }
}

fn stretch(from: Int, to: Int, micrometers: Int) -> Stretch {
  Stretch { start: from * 60, end: to * 60, micrometers }
}

fn peak_of(period: Period, intervals: [Interval]) -> Peak {
  var window = Window.new(period)
  for interval in intervals { _ = window.add(interval) }
  window.peak()
}

const half_hour = Period { length: 1800 }

test "the period slides, and holds readings exactly its length apart" {
  intervals = [rain(0, 10, 1), rain(10, 20, 5), rain(20, 30, 0), rain(30, 40, 6), rain(40, 50, 2)]
  expect peak_of(half_hour, intervals).wettest == stretch(10, 40, 11)
  expect peak_of(Period { length: 1799 }, intervals).wettest == stretch(30, 50, 8)
}

test "the earliest of two equal peaks stands" {
  intervals = [rain(0, 10, 4), rain(10, 60, 0), rain(60, 70, 4)]
  expect peak_of(half_hour, intervals).wettest == stretch(0, 10, 4)
}

test "a short period leaves out an outage's rain, even if the outage would fit" {
  intervals = [rain(0, 5, 1), rain(5, 25, 90), rain(25, 30, 2)]
  expect peak_of(half_hour, intervals)
    == Peak { length: 1800, wettest: stretch(0, 30, 3), micrometers_left_out: 90 }
}

test "a long period counts an outage only if all of it fits" {
  long = Period { ..half_hour, counts_outages: true }
  expect peak_of(long, [rain(0, 30, 90), rain(30, 35, 1)]).wettest == stretch(0, 30, 90)
  expect peak_of(long, [rain(0, 31, 90), rain(31, 35, 1)]).wettest == stretch(31, 35, 1)
}

test "a period that's shorter than the time between reports has no peak" {
  expect peak_of(Period { length: 60 }, [rain(0, 5, 7)])
    == Peak { length: 60, wettest: none, micrometers_left_out: 7 }
}

// Returns the minute of each crossing, its threshold and the rain that reached it.
fn crossings_of(intervals: [Interval]) -> List<(Int, Int, Int)> {
  var window = Window.new(Period { ..half_hour, thresholds: [10, 20] }), all = List<Crossing>()
  for interval in intervals { all.append(window.add(interval)) }
  all.map(crossing => (crossing.rain.end / 60, crossing.threshold, crossing.rain.micrometers))
}

test "a threshold is announced when it's reached, and not while the rain stays above it" {
  expect crossings_of([rain(0, 10, 9), rain(10, 20, 1), rain(20, 30, 4), rain(30, 40, 5)])
    == [(20, 10, 10)]
}

test "one report can cross several thresholds" {
  expect crossings_of([rain(0, 10, 25)]) == [(10, 10, 25), (10, 20, 25)]
}

test "a second burst is announced again" {
  expect crossings_of([rain(0, 10, 12), rain(10, 40, 0), rain(40, 50, 11)])
    == [(10, 10, 12), (50, 10, 11)]
}

test "an outage's rain raises no short-period alarm" {
  expect crossings_of([rain(0, 11, 500), rain(11, 12, 1)]).is_empty()
}
