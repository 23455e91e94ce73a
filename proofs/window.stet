// Shows that a window, which keeps only its recent rain, agrees with the storm's whole history.

part of window

// A new interval joins the periods that it lies inside, and changes no others.
proof fn joins_periods(period: Period, history: [Interval], interval: Interval, end: Int) {
  spec is_inside = interval.tips > 0
    and period.can_count(interval)
    and interval.end <= end <= interval.start + period.length

  require interval.is_sound()

  claim rain_inside(period, history + [interval], end)
    == rain_inside(period, history, end) + if is_inside { [interval] } else { [] }
  claim depth_at(period, history + [interval], end)
    == depth_at(period, history, end) + if is_inside { interval.micrometers } else { 0 }
}

// Past the end of the history, a period only loses its oldest rain.
proof fn only_drains(period: Period, history: [Interval], from: Int, to: Int) {
  require ends_by(history, from), from <= to
  claim stretches(rain_inside(period, history, to))
    == stretches(rain_inside(period, history, from))
      .filter(rain => rain.start >= to - period.length)
  claim 0 <= depth_at(period, history, to) <= depth_at(period, history, from)
}

proof fn stretches_add_up(intervals: [Interval]) {
  claim stretches(intervals).sum(rain => rain.micrometers)
    == intervals.sum(interval => interval.micrometers)
}

// The wettest stretch only changes if the period that ends with the new interval beats it.
proof fn wettest_follows(
  period: Period,
  history: [Interval],
  interval: Interval,
  before: Stretch?,
  after: Stretch?,
) {
  spec longer = history + [interval]
  spec depth = depth_at(period, longer, interval.end)

  require interval.is_sound(), ends_by(history, interval.start), is_wettest(before, period, history)
  require if depth > (before?.micrometers else 0) {
    after is some(rain) and rain.end == interval.end and is_rain_of(rain, period, longer)
  } else {
    after == before
  }

  claim is_wettest(after, period, longer)

  // A period that ends sooner holds what it did before.
  prove every end: Time {
    if end < interval.end {
      rain_inside(period, longer, end) == rain_inside(period, history, end)
    }
  }

  // One that ends later can only have drained.
  prove every end: Time {
    if end >= interval.end { 0 <= depth_at(period, longer, end) <= depth }
  }
}
