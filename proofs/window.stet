// Shows that a window, which keeps only its recent rain, agrees with all the intervals that it has
// taken in, whether those are one storm's or a station's whole record.

part of window

// A new interval joins the periods that it lies inside, and changes no others.
proof fn joins_periods(period: Period, history: [Interval], interval: Interval, end: Int) {
  spec is_inside = interval.tips > 0
    and period.can_count(interval)
    and interval.end <= end <= interval.start + period.length

  require interval.is_sound()

  claim rain_inside(period, history + [interval], end)
    == rain_inside(period, history, end) + if is_inside { [interval] } else { [] }
  claim depth_at(period, history + [interval], end)
    == depth_at(period, history, end) + if is_inside { interval.micrometers } else { 0 }
}

// Past the end of the history, a period only loses its oldest rain.
proof fn only_drains(period: Period, history: [Interval], from: Int, to: Int) {
  require ends_by(history, from), from <= to
  claim stretches(rain_inside(period, history, to))
    == stretches(rain_inside(period, history, from))
      .filter(rain => rain.start >= to - period.length)
  claim 0 <= depth_at(period, history, to) <= depth_at(period, history, from)
}

proof fn stretches_add_up(intervals: [Interval]) {
  claim stretches(intervals).sum(rain => rain.micrometers)
    == intervals.sum(interval => interval.micrometers)
}

// The wettest stretch only changes if the period that ends with the new interval beats it.
proof fn wettest_follows(
  period: Period,
  history: [Interval],
  interval: Interval,
  before: Stretch?,
  after: Stretch?,
) {
  spec longer = history + [interval]
  spec depth = depth_at(period, longer, interval.end)

  require interval.is_sound(), ends_by(history, interval.start), is_wettest(before, period, history)
  require if depth > (before?.micrometers else 0) {
    after is some(rain) and rain.end == interval.end and is_rain_of(rain, period, longer)
  } else {
    after == before
  }

  claim is_wettest(after, period, longer)

  // A period that ends sooner holds what it did before.
  prove every end: Time {
    if end < interval.end {
      rain_inside(period, longer, end) == rain_inside(period, history, end)
    }
  }

  // One that ends later can only have drained.
  prove every end: Time {
    if end >= interval.end { 0 <= depth_at(period, longer, end) <= depth }
  }
}

// A window that reflected a history still does once both have taken in the next interval.
proof fn keeps_up(before: Window, interval: Interval, after: Window, history: [Interval]) {
  spec period = before.period
  spec kept = before.recent.items().filter(rain => rain.start >= interval.end - period.length)
  spec is_counted = interval.tips > 0 and period.can_count(interval)
  spec shower = Stretch {
    start: interval.start,
    end: interval.end,
    micrometers: interval.micrometers,
  }

  require interval.is_sound(), before.is_at(interval.start), after.is_at(interval.end)
  require after.period == period
  require after.recent.items() == if is_counted { kept + [shower] } else { kept }
  require after.micrometers_left_out
    == before.micrometers_left_out + if is_counted { 0 } else { interval.micrometers }
  require if after.micrometers > (before.wettest?.micrometers else 0) {
    is_counted and after.wettest is some(rain) and after.holds(rain, interval.end)
  } else {
    after.wettest == before.wettest
  }

  claim if before.reflects(history, interval.start) {
    after.reflects(history + [interval], interval.end)
  }

  if before.reflects(history, interval.start) {
    // First the oldest rain drains out, and then the new interval joins what's left.
    only_drains(period, history, interval.start, interval.end)
    joins_periods(period, history, interval, interval.end)
    stretches_add_up(rain_inside(period, history + [interval], interval.end))
    prove after.recent.items() == stretches(rain_inside(period, history + [interval], interval.end))
    wettest_follows(period, history, interval, before.wettest, after.wettest)
  }
}

// A window that reflects a history holds what that history puts inside its period.
pub proof fn holds_its_rain(window: Window, history: [Interval], time: Time) {
  spec inside = rain_inside(window.period, history, time)

  claim if window.reflects(history, time) {
    window.micrometers == depth_at(window.period, history, time)
      and if window.micrometers > 0 { window.rain(time).start == inside.first()?.start }
  }
}

// Whether a stretch is all the rain that's in the window when it ends at `end`.
spec fn Window.holds(self, rain: Stretch, end: Int) -> Bool {
  rain.start == @recent.first()?.start and rain.end == end and rain.micrometers == @micrometers
}

proof fn oldest_first(recent: [Stretch]) {
  require every i in 1..recent.size { recent[i - 1].start <= recent[i].start }
  claim every i, rain in recent {
    every j in 0..i { recent[j].start <= rain.start }
  }
}
