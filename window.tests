import ./helpers { shower }

fn stretch(from: Int, to: Int, micrometers: Int) -> Stretch {
  Stretch { start: from * 60, end: to * 60, micrometers }
}

fn peak_of(period: Period, intervals: [Interval]) -> Peak {
  var window = Window.new(period)
  for interval in intervals { window.add(interval) }
  window.peak()
}

const half_hour = Period { length: 1800 }

test "the period slides, and holds readings exactly its length apart" {
  intervals = [
    shower(0, 10, 1),
    shower(10, 20, 5),
    shower(20, 30, 0),
    shower(30, 40, 6),
    shower(40, 50, 2),
  ]
  expect peak_of(half_hour, intervals).wettest == stretch(10, 40, 11)
  expect peak_of(Period { length: 1799 }, intervals).wettest == stretch(30, 50, 8)
}

test "the earliest of two equal peaks stands" {
  intervals = [shower(0, 10, 4), shower(10, 60, 0), shower(60, 70, 4)]
  expect peak_of(half_hour, intervals).wettest == stretch(0, 10, 4)
}

test "a short period leaves out an outage's rain, even if the outage would fit" {
  intervals = [shower(0, 5, 1), shower(5, 25, 90), shower(25, 30, 2)]
  expect peak_of(half_hour, intervals)
    == Peak { length: 1800, wettest: stretch(0, 30, 3), micrometers_left_out: 90 }
}

test "a long period counts an outage only if all of it fits" {
  long = Period { ..half_hour, counts_outages: true }
  expect peak_of(long, [shower(0, 30, 90), shower(30, 35, 1)]).wettest == stretch(0, 30, 90)
  expect peak_of(long, [shower(0, 31, 90), shower(31, 35, 1)]).wettest == stretch(31, 35, 1)
}

test "a period that's shorter than the time between reports has no peak" {
  expect peak_of(Period { length: 60 }, [shower(0, 5, 7)])
    == Peak { length: 60, wettest: none, micrometers_left_out: 7 }
}
