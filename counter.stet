// Follows one gauge's counter, and turns its readings into intervals that never overlap.

part counter_rules

import bytes { Bytes }
import ./gauge { Change, Interval, Sample, Time, ValidGauge, following_on, interval_between }

// Once this many readings in a row have been held, nothing more is counted from the last good one.
// The older that grows, the more rain it allows, so some garbage would pass in the end.
const longest_row = 3

// What became of a reading. Only one that's `counted` can add rain. One that's `conflicting` or
// `late` is ignored, but it can make the next interval an outage: if it shows more rain in the
// latest outage, or is `late` with a count that's higher than the last good one.
pub type Verdict =
  // It's the station's first, so it only shows where the counter stands.
  | first
  | counted
  // It's the newest reading again.
  | repeated
  // It has the newest reading's time, but another count. The one that came first stands, unless
  // that was held and this one is believable, in which case this one is `counted`. After three held
  // readings in a row, it stands even then.
  | conflicting
  // It's older than the newest reading, even a held one. Its tips are left to a later count.
  | late
  // No believable rain explains it. The next reading shows whether it was garbled or a jump. After
  // three in a row, each newer reading is held until one follows on from the held one before it.
  | held

// An outage that isn't marked as missing rain: the reading that began it, and the tips it counted.
pub data Outage { from: Sample, tips: Int }

pub type Counter {
  pub readonly gauge: ValidGauge,
  // The first reading, or the last that was counted.
  pub readonly last: Sample? = none,
  // A held reading that's newer than `last`.
  pub readonly held: Sample? = none,
  // How many readings have been held since `last`, up to `longest_row`.
  pub readonly held_in_a_row: Int = 0,
  // Where the counter stood before it restarted, until a different count is counted.
  pub readonly count_before_fall: Int? = none,
  // The interval that ended at `last`, if it's an outage that a reading could dispute.
  pub readonly outage: Outage? = none,
  // Whether an ignored reading has shown more rain in that outage.
  pub readonly is_disputed: Bool = false,
  // The lowest count above `last`'s that a late reading has shown, as when the clock was set back.
  pub readonly late_count: Int? = none,
  // The time of the latest reading that was held, or counted with a lower count than before. Up to
  // then, a late reading with a higher count may be a repeat.
  pub readonly last_hold_or_fall: Time? = none,
  // The last good reading before a jump by way of a held one, until a different count is counted.
  pub readonly before_jump: Sample? = none,
}
  claim if @last is none { @outage is none and not @is_disputed }
  claim if @outage is some(outage) { outage.from.counter < @gauge.counter_size }
  claim if @count_before_fall is some(count) { @last is some(last) and last.counter < count }
  claim if @before_jump is some(good) {
    good.counter < @gauge.counter_size and @last is some(last) and good.time < last.time
  }

  claim 0 <= @held_in_a_row <= longest_row and (@held_in_a_row == 0) == (@held is none)
  claim if @last is some(last) { last.counter < @gauge.counter_size }
  claim if @held is some(held) {
    held.counter < @gauge.counter_size
      and @last is some(last)
      and last.time < held.time
      and @tips_from_last(held) is none
  }

// Saves know these two fields by their earlier names.
pub Counter is Bytes {
  held as "suspect"
  last_hold_or_fall as "last_break"
}

pub fn Counter.new(gauge: ValidGauge) -> Counter { Counter { gauge } }

// Returns the interval that the sample ends, if it's counted.
pub fn Counter.advance(edit self, sample: Sample) -> (Verdict, Interval?) {
  require sample.counter < @gauge.counter_size

  claim @gauge == old @gauge

  claim every time: Time {
    @has_reached(time) == (time <= sample.time or (old self).has_reached(time))
  }

  // A repeated report adds nothing, whatever came in between.
  claim takes_in_once(old self, sample, self)
  claim (old self).is_news(sample) or result.1 is none

  // Each interval begins where the one before it ended.
  claim (result.0 is :counted) == (result.1 is not none)
  claim if result.1 is none and old @last is not none { @last == old @last }
  claim if result.1 is some(interval) {
    @last == sample and is_faithful(old self, sample, interval)
  }

  claim counts_in_full(old self, sample, result.1)
  claim settles_doubt(old self, sample, result.1)
  claim shuts_out_garbage(old self, sample, result.1)
  claim keeps_its_place(old self, sample, self, result.0)
  claim remembers_fall(old self, sample, self, result.1)
  claim remembers_jump(old self, sample, self, result.1)
  claim remembers_outage(old self, sample, self, result.1)
  claim remembers_late_count(old self, sample, self, result.0)

  last = @last else {
    @last = sample
    return (:first, none)
  }

  if @outage is some(outage) and disputes(@gauge, outage, last, sample) { @is_disputed = true }
  if (@last_hold_or_fall else -1) < sample.time < last.time and sample.counter > last.counter {
    @late_count = min(sample.counter, @late_count else sample.counter)
  }

  newest = @held else last
  if sample.time < newest.time { return (:late, none) }
  if sample == newest { return (:repeated, none) }
  if sample.time == last.time { return (:conflicting, none) }

  // The sample may share its time with the held one, as when a garbled report is sent again intact.
  trusts_last = @held_in_a_row < longest_row
  direct = if trusts_last { interval_between(@gauge, last, sample, @is_disputed) } else { none }
  explained = least_rain(direct, @jump(last, sample)) else {
    if sample.time == newest.time { return (:conflicting, none) }
    (@held, @last_hold_or_fall) = (sample, sample.time)
    if trusts_last { @held_in_a_row += 1 }
    return (:held, none)
  }

  var interval = @undo_fall(explained, sample) else explained
  if sample.counter != last.counter { interval = @undo_jump(interval, sample) else interval }
  if @late_count is some(count) and reaches(interval, sample, count) { interval.is_outage = true }

  if sample.counter < last.counter { @last_hold_or_fall = sample.time }
  if sample.counter != last.counter {
    @count_before_fall = if interval.is_restart() { last.counter } else { none }
    @before_jump = none
  }

  if explained.change is :jumped { @before_jump = last }

  is_disputable = interval.is_outage and not interval.may_miss_rain()
  @outage = if is_disputable { Outage { from: last, tips: interval.tips } } else { none }
  (@is_disputed, @late_count) = (false, none)

  (@last, @held, @held_in_a_row) = (sample, none, 0)
  (:counted, interval)
}

// A save of the first version doesn't say when a reading was last held or fell, so any reading up
// to its newest may be a repeat.
pub fn Counter.assume_break(edit self) { @last_hold_or_fall = (@held else @last)?.time }

// Whether an interval reached or passed a late reading's higher count. If so, some of its rain had
// fallen by that reading, and nobody knows when that really was.
fn reaches(interval: Interval, sample: Sample, count: Int) -> Bool {
  interval.change is :rolled_over or (interval.change is :advanced and sample.counter >= count)
}

// Whether a sample shows more rain in the outage than the count at its end did, as when that count
// was stale. Such a sample is no newer than `last`, so it's one that will be ignored.
fn disputes(gauge: ValidGauge, outage: Outage, last: Sample, sample: Sample) -> Bool {
  proved require max(outage.from.counter, sample.counter) < gauge.counter_size

  outage.from.time < sample.time <= last.time
    and following_on(gauge, outage.from, sample) is some(shown)
    and shown.tips > outage.tips
}

// A sample may follow on from the last good one, if the held one was garbled, or from the held one,
// if the counter jumped. Given time, any jump looks like rain, so the smaller count is the one to
// trust.
fn least_rain(direct: Interval?, jumped: Interval?) -> Interval? {
  jump = jumped else return direct
  if direct is some(interval) and interval.tips <= jump.tips { direct } else { jump }
}

// Returns the interval since the last good sample, if the counter could have jumped to the held
// one.
fn Counter.jump(self, last: Sample, sample: Sample) -> Interval? {
  proved require sample.counter < @gauge.counter_size

  held = try @held
  if sample.time <= held.time { return none }

  onward = try following_on(@gauge, held, sample)
  is_outage = @is_disputed or @gauge.is_outage(last, sample)
  Interval { ..onward, start: last.time, change: :jumped, is_outage }
}

// A counter that goes straight back to its old count probably never restarted. The tips above that
// count may have fallen at any time since it was read, so the interval is an outage.
fn Counter.undo_fall(self, interval: Interval, sample: Sample) -> Interval? {
  proved require interval.start < sample.time and sample.counter < @gauge.counter_size

  old_count = try @count_before_fall
  if interval.change is not :advanced or sample.counter < old_count { return none }

  above = try following_on(@gauge, Sample { time: interval.start, counter: old_count }, sample)
  Interval { ..above, change: :jumped, is_outage: true }
}

// A counter that goes back to where it was before a jump was probably stuck at a wrong count. The
// tips since then may have fallen at any time, so the interval is an outage.
fn Counter.undo_jump(self, interval: Interval, sample: Sample) -> Interval? {
  proved require sample.counter < @gauge.counter_size and @time() < sample.time

  since = try following_on(@gauge, try @before_jump, sample)
  if since.tips >= interval.tips { return none }
  Interval { ..since, start: interval.start, change: :jumped, is_outage: true }
}
