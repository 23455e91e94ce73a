// Says what `Counter.advance` should make of a reading.
//
// Only claims use these. They have to stay apart from the code that they judge, however alike the
// two look, or one slip would change both.

part of counter

// The time up to which intervals have been counted.
pub spec fn Counter.time(self) -> Time { @last?.time else 0 }

// Whether a reading from this time or a later one has already come in.
pub spec fn Counter.has_reached(self, time: Int) -> Bool {
  (@last is some(last) and time <= last.time) or (@held is some(held) and time <= held.time)
}

// The tips that a sample shows since the last good one, unless three in a row have been held.
spec fn Counter.tips_from_last(self, sample: Sample) -> Int? {
  if @held_in_a_row >= 3 { none } else { tips_shown(@gauge, try @last, sample) }
}

// The tips since the held reading, if the sample follows on from it with less rain than any other
// way. A jump is never rain, even if it could pass for a restart or a long outage's downpour.
spec fn Counter.tips_since_held(self, sample: Sample) -> Int? {
  held = try @held
  if sample.time <= held.time or not runs_on(@gauge, held, sample) { return none }

  spec tips = tips_forward(@gauge, held, sample)
  if @tips_from_last(sample) is some(direct) and direct <= tips { none } else { tips }
}

// The tips above the count before a fall, if the sample would be an advance to it or beyond.
spec fn Counter.tips_above_fall(self, sample: Sample) -> Int? {
  spec tips = sample.counter - (try @count_before_fall)
  spec is_direct = @tips_from_last(sample) is not none and @tips_since_held(sample) is none

  if is_direct and tips >= 0 { tips } else { none }
}

// The tips since the last good reading before a jump, if the sample is the first with a different
// count, and follows on from that reading with fewer than it would otherwise count.
spec fn Counter.tips_on_return(self, sample: Sample) -> Int? {
  good = try @before_jump
  otherwise =
    try (@tips_since_held(sample) else @tips_above_fall(sample) else @tips_from_last(sample))
  if sample.counter == @last?.counter or not runs_on(@gauge, good, sample) { return none }

  spec tips = tips_forward(@gauge, good, sample)
  if tips < otherwise { tips } else { none }
}

// Whether a sample can still tell the counter something. A count that wasn't believed leaves its
// time open for one that is.
pub spec fn Counter.is_news(self, sample: Sample) -> Bool {
  not @has_reached(sample.time)
    or (@held?.time == sample.time and @tips_from_last(sample) is not none)
}

// Whether a sample is from the latest outage, and follows on from its start with more tips.
pub spec fn Counter.is_contradicted_by(self, sample: Sample) -> Bool {
  @outage is some(outage)
    and @last is some(last)
    and outage.from.time < sample.time <= last.time
    and runs_on(@gauge, outage.from, sample)
    and tips_forward(@gauge, outage.from, sample) > outage.tips
}

// Whether a sample is older than the last good one but has a higher count, and isn't disregarded.
pub spec fn Counter.is_outrun_by(self, sample: Sample) -> Bool {
  @last is some(last)
    and (@last_hold_or_fall else -1) < sample.time < last.time
    and sample.counter > last.counter
}

// Whether an interval is an advance or a rollover that reaches or passes a late reading's count.
spec fn Counter.catches_up(self, sample: Sample, change: Change) -> Bool {
  @late_count is some(count)
    and (change is :rolled_over or (change is :advanced and count <= sample.counter))
}

// Whether a sample can neither count nor make an outage, now or once the next interval has ended.
spec fn Counter.is_done_with(self, sample: Sample) -> Bool {
  not @is_news(sample)
    and not @is_contradicted_by(sample)
    and (sample.counter <= (@last?.counter else -1) or sample.time <= (@last_hold_or_fall else -1))
    and not (@last is some(last)
      and last.time < sample.time
      and @tips_from_last(sample) is not none)
}

// A sample that has come in is never news again, and all that old news can do is make the next
// interval an outage. One that was taken in, whether counted or held, can't ever do that either.
pub spec fn takes_in_once(before: Counter, sample: Sample, after: Counter) -> Bool {
  not after.is_news(sample)
    and (every past: Sample {
      (if after.is_news(past) { before.is_news(past) })
        and if before.is_done_with(past) { after.is_done_with(past) }
    })
    and if before.is_news(sample) {
      after.is_done_with(sample)
    } else {
      spec is_disputed = before.is_disputed or before.is_contradicted_by(sample)
      spec late_count = if before.is_outrun_by(sample) {
        after.late_count
      } else {
        before.late_count
      }

      identical(after, Counter { ..before, is_disputed, late_count })
    }
}

// The tips that take the counter from one sample to the other, if it doesn't restart.
spec fn tips_forward(gauge: ValidGauge, from: Sample, to: Sample) -> Int {
  to.counter - from.counter + if to.counter < from.counter { gauge.counter_size } else { 0 }
}

spec fn is_believable(gauge: ValidGauge, tips: Int, seconds: Int) -> Bool {
  spec days_begun = (seconds + 86_399) / 86_400

  (tips - 1) * 60 <= gauge.max_tips_per_minute * seconds
    and (gauge.max_tips_per_day == 0 or tips <= gauge.max_tips_per_day * days_begun)
}

// Whether an interval says no more than its two samples show.
pub spec fn is_faithful(before: Counter, to: Sample, interval: Interval) -> Bool {
  from = before.last else return false
  spec gauge = before.gauge
  spec seconds = to.time - from.time
  spec is_near_top = gauge.counter_size - from.counter <= gauge.rollover_margin

  // After three held readings the old count shows nothing, and `shuts_out_garbage` applies.
  spec is_lost = before.held_in_a_row >= 3

  // A counter that's at 0 after an outage shows nothing.
  spec is_shown_dry = to.counter == from.counter and (to.counter > 0 or not interval.is_outage)

  interval.is_sound()
    and interval.start == from.time
    and interval.end == to.time
    and interval.is_outage
      == (seconds > gauge.max_silence
        or before.is_disputed
        or before.catches_up(to, interval.change)
        or before.tips_above_fall(to) is not none
        or before.tips_on_return(to) is not none)
    and interval.micrometers == interval.tips * gauge.micrometers_per_tip
    and is_believable(gauge, interval.tips, seconds)
    // A count that isn't marked as doubtful is exactly how far the counter moved.
    and (interval.may_miss_rain() or interval.tips == tips_forward(gauge, from, to))
    // A fall from far below the top is never taken for a rollover.
    and (from.counter <= to.counter
      or is_near_top
      or is_lost
      or (interval.may_miss_rain() and interval.tips <= to.counter))
    // Even if the counter restarted unseen, no more than the margin is invented.
    and interval.tips <= to.counter + gauge.rollover_margin
    and (interval.change is :unchanged) == (is_shown_dry and not is_lost)
}

// Believable rain is counted in full, across a rollover too, and even if a garbled copy of its
// report came first. Only a held reading from another time, or three in a row, can be in the way.
// Tips that only take the counter back to where it fell or jumped from aren't rain.
pub spec fn counts_in_full(before: Counter, sample: Sample, counted: Interval?) -> Bool {
  last = before.last else return true
  spec gauge = before.gauge
  spec tips = tips_forward(gauge, last, sample)
  spec is_near_top = gauge.counter_size - last.counter <= gauge.rollover_margin
  spec is_next = last.time < sample.time and (before.held?.time else sample.time) == sample.time
  spec is_in_reach = (last.counter <= sample.counter or is_near_top) and before.held_in_a_row < 3

  if is_next and is_in_reach and is_believable(gauge, tips, sample.time - last.time) {
    counted?.tips == (before.tips_on_return(sample) else before.tips_above_fall(sample) else tips)
  }
}

// Whether believable rain would take the counter from one sample to the other, with no restart.
spec fn runs_on(gauge: ValidGauge, from: Sample, to: Sample) -> Bool {
  (from.counter <= to.counter or gauge.counter_size - from.counter <= gauge.rollover_margin)
    and is_believable(gauge, tips_forward(gauge, from, to), to.time - from.time)
}

// The tips that two samples show by themselves, or none if no believable rain explains them.
spec fn tips_shown(gauge: ValidGauge, from: Sample, to: Sample) -> Int? {
  if runs_on(gauge, from, to) { return tips_forward(gauge, from, to) }
  if to.counter < from.counter and is_believable(gauge, to.counter, to.time - from.time) {
    return to.counter
  }

  none
}

// What a new reading counts, after a restart or a held reading too.
pub spec fn settles_doubt(before: Counter, sample: Sample, counted: Interval?) -> Bool {
  last = before.last else return counted is none
  if not before.is_news(sample) { return counted is none }

  spec gauge = before.gauge
  spec direct = before.tips_from_last(sample)

  spec in_jump = before.tips_on_return(sample)
    else before.tips_since_held(sample)
    else before.tips_above_fall(sample)

  if in_jump is some(tips) {
    return counted is some(interval) and interval.change is :jumped and interval.tips == tips
  }

  // Otherwise a held reading was garbled, and costs neither rain nor a mark.
  interval = counted else return direct is none
  direct == interval.tips and match interval.change {
    :unchanged => sample.counter == last.counter
    :unchanged_or_restarted => sample.counter == 0 and last.counter == 0
    :advanced => sample.counter > last.counter
    :rolled_over => sample.counter < last.counter and runs_on(gauge, last, sample)
    :restarted | :rolled_over_or_restarted => not runs_on(gauge, last, sample)
    :jumped => false
  }
}

// After three held readings, only one that agrees with the last of them brings any rain. That's
// just the tips between the two, however old the last good reading is, or fewer if it returns from
// an earlier jump, and it's marked.
pub spec fn shuts_out_garbage(before: Counter, sample: Sample, counted: Interval?) -> Bool {
  if before.held_in_a_row >= 3 and counted is some(interval) {
    before.held is some(held)
      and held.time < sample.time
      and runs_on(before.gauge, held, sample)
      and interval.tips
        == (before.tips_on_return(sample) else tips_forward(before.gauge, held, sample))
      and interval.may_miss_rain()
  }
}

// The count before a fall is kept until a different count is counted, and an advance never counts
// the tips up to it again.
pub spec fn remembers_fall(
  before: Counter,
  sample: Sample,
  after: Counter,
  counted: Interval?,
) -> Bool {
  interval = counted else return after.count_before_fall == before.count_before_fall
  last = before.last else return false
  if sample.counter == last.counter { return after.count_before_fall == before.count_before_fall }

  spec has_fallen = interval.change is :restarted | :rolled_over_or_restarted

  after.count_before_fall == (if has_fallen { some(last.counter) } else { none })
    and if before.count_before_fall is some(old_count) and interval.change is :advanced {
      sample.counter < old_count
    }
}

// The last good reading before a jump by way of a held one is kept until a different count is
// counted, or another such jump replaces it.
pub spec fn remembers_jump(
  before: Counter,
  sample: Sample,
  after: Counter,
  counted: Interval?,
) -> Bool {
  if counted is not none and before.tips_since_held(sample) is not none {
    after.before_jump == before.last
  } else if counted is not none and sample.counter != before.last?.counter {
    after.before_jump is none
  } else {
    after.before_jump == before.before_jump
  }
}

// Only the latest interval can be disputed, and only if it's an outage that isn't marked as missing
// rain. A dispute lasts until the next interval, which `is_faithful` then makes an outage.
pub spec fn remembers_outage(
  before: Counter,
  sample: Sample,
  after: Counter,
  counted: Interval?,
) -> Bool {
  spec is_disputed = before.is_disputed or before.is_contradicted_by(sample)
  interval = counted else return after.outage == before.outage and after.is_disputed == is_disputed

  not after.is_disputed
    and (after.outage is not none) == (interval.is_outage and not interval.may_miss_rain())
    and if after.outage is some(outage) {
      outage.from == before.last and outage.tips == interval.tips
    }
}

// An interval that reaches any late reading's higher count reaches the lowest, so that's kept until
// the next interval ends.
pub spec fn remembers_late_count(
  before: Counter,
  sample: Sample,
  after: Counter,
  verdict: Verdict,
) -> Bool {
  spec has_fallen = verdict is :counted and sample.counter < (before.last?.counter else 0)

  after.last_hold_or_fall
      == (if verdict is :held or has_fallen { sample.time } else { before.last_hold_or_fall })
    and if verdict is :counted {
      after.late_count is none
    } else if before.is_outrun_by(sample) {
      after.late_count == min(before.late_count else sample.counter, sample.counter)
    } else {
      after.late_count == before.late_count
    }
}

// The verdict says what became of the reading, and only a good one is counted from next time.
pub spec fn keeps_its_place(
  before: Counter,
  sample: Sample,
  after: Counter,
  verdict: Verdict,
) -> Bool {
  spec newest = before.held else before.last
  spec is_new = before.is_news(sample)
  spec is_good = after.last == sample and after.held is none

  spec row = match verdict {
    :first | :counted => 0
    :held => min(before.held_in_a_row + 1, 3)
    :repeated | :conflicting | :late => before.held_in_a_row
  }

  after.gauge == before.gauge and after.held_in_a_row == row and match verdict {
    :first => before.last is none and is_good
    :counted => before.last is not none and is_new and is_good
    :held =>
      before.last is not none and is_new and after.last == before.last and after.held == sample
    :repeated => newest == sample
    :conflicting =>
      not is_new and newest is some(known) and known.time == sample.time and known != sample
    :late => newest is some(known) and sample.time < known.time
  }
}

// No reading that had come in can be a late one with a higher count afterward, and nothing else
// changes.
pub spec fn disregards_the_past(before: Counter, after: Counter) -> Bool {
  after == Counter { ..before, last_hold_or_fall: after.last_hold_or_fall } and every time: Time {
    before.has_reached(time) == (time <= (after.last_hold_or_fall else -1))
  }
}
