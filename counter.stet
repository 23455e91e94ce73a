// Follows one gauge's counter, and turns its readings into intervals that never overlap.
//
// A counter can't show whether it's telling the truth, so a count that no rain explains is held,
// and four further guesses correct the rest. Each keeps its evidence in a Counter's fields, and
// `Counter.correct` applies them all. README.md says what each costs, and counter_rules.stet
// defines the terms of the claims.

part counter_rules

import bytes { Bytes }
import ./gauge { Change, Interval, Sample, Time, ValidGauge, following_on, interval_between }

// Once this many readings in a row have been held, nothing more is counted from the last good one.
// The older that grows, the more rain it allows, so some garbage would pass in the end.
const longest_row = 3

// What became of a reading. Only one that's `counted` can add rain. One that's `conflicting` or
// `late` is ignored, but it can make the next interval an outage: if it shows more rain in the
// latest outage, or is `late` with a count that's higher than the last good one.
pub type Verdict =
  // It's the station's first, so it only shows where the counter stands.
  | first
  | counted
  // It's the newest reading again.
  | repeated
  // It has the newest reading's time, but another count. The one that came first stands, unless
  // that was held and this one is believable, in which case this one is `counted`. After three held
  // readings in a row, it stands even then.
  | conflicting
  // It's older than the newest reading, even a held one. Its tips are left to a later count.
  | late
  // No believable rain explains it. The next reading shows whether it was garbled or a jump. After
  // three in a row, each newer reading is held until one follows on from the held one before it.
  | held

// An outage that isn't marked as missing rain: the reading that began it, and the tips it counted.
pub data Outage { from: Sample, tips: Int }

pub type Counter {
  pub readonly gauge: ValidGauge,
  // The first reading, or the last that was counted.
  pub readonly last: Sample? = none,
  // A held reading that's newer than `last`.
  pub readonly held: Sample? = none,
  // How many readings have been held since `last`, up to `longest_row`.
  pub readonly held_in_a_row: Int = 0,
  // Where the counter stood before it restarted, until a different count is counted.
  pub readonly count_before_fall: Int? = none,
  // The interval that ended at `last`, if it's an outage that a reading could dispute.
  pub readonly outage: Outage? = none,
  // Whether an ignored reading has shown more rain in that outage.
  pub readonly is_disputed: Bool = false,
  // The lowest count above `last`'s that a late reading has shown, as when the clock was set back.
  pub readonly late_count: Int? = none,
  // The time of the latest reading that was held, or counted with a lower count than before. Up to
  // then, a late reading with a higher count may be a repeat.
  pub readonly last_hold_or_fall: Time? = none,
  // The last good reading before a jump by way of a held one, until a different count is counted.
  pub readonly before_jump: Sample? = none,
}
  claim if @last is none { @outage is none and not @is_disputed }
  claim if @outage is some(outage) { outage.from.counter < @gauge.counter_size }
  claim if @count_before_fall is some(count) { @last is some(last) and last.counter < count }
  claim if @before_jump is some(good) {
    good.counter < @gauge.counter_size and @last is some(last) and good.time < last.time
  }

  claim 0 <= @held_in_a_row <= longest_row and (@held_in_a_row == 0) == (@held is none)
  claim if @last is some(last) { last.counter < @gauge.counter_size }
  claim if @held is some(held) {
    held.counter < @gauge.counter_size
      and @last is some(last)
      and last.time < held.time
      and @tips_from_last(held) is none
  }

// Saves know these two fields by their earlier names.
pub Counter is Bytes {
  held as "suspect"
  last_hold_or_fall as "last_break"
}

pub fn Counter.new(gauge: ValidGauge) -> Counter { Counter { gauge } }

// From now on, a late reading's higher count is disregarded if it's dated up to this time.
pub fn Counter.disregard_up_to(edit self, time: Time?) { @last_hold_or_fall = time }

// Returns the interval that the sample ends, if it's counted.
pub fn Counter.advance(edit self, sample: Sample) -> (Verdict, Interval?) {
  require sample.counter < @gauge.counter_size

  claim @gauge == old @gauge

  claim every time: Time {
    @has_reached(time) == (time <= sample.time or (old self).has_reached(time))
  }

  // A repeated report adds nothing, whatever came in between.
  claim takes_in_once(old self, sample, self)
  claim (old self).is_news(sample) or result.1 is none

  // Each interval begins where the one before it ended.
  claim (result.0 is :counted) == (result.1 is not none)
  claim if result.1 is none and old @last is not none { @last == old @last }
  claim if result.1 is some(interval) {
    @last == sample and is_faithful(old self, sample, interval)
  }

  claim counts_in_full(old self, sample, result.1)
  claim settles_doubt(old self, sample, result.1)
  claim shuts_out_garbage(old self, sample, result.1)
  claim keeps_its_place(old self, sample, self, result.0)
  claim remembers_fall(old self, sample, self, result.1)
  claim remembers_jump(old self, sample, self, result.1)
  claim remembers_outage(old self, sample, self, result.1)
  claim remembers_late_count(old self, sample, self, result.0)

  last = @last else {
    @last = sample
    return (:first, none)
  }

  // Only a sample that's about to be ignored is evidence of these, so they can't wait until then.
  @note_dispute(last, sample)
  @note_late_count(last, sample)
  if @reason_to_ignore(last, sample) is some(verdict) { return (verdict, none) }

  var interval = @explain(last, sample) else return (@hold(sample), none)

  // A correction can make a jump too, and moving on spends the evidence that corrections need.
  has_jumped = interval.change is :jumped
  @correct(edit interval, last, sample)
  @move_on(last, sample, interval, has_jumped)
  (:counted, interval)
}

// Notes a sample that shows more rain in the latest outage than the count at its end did, as when
// that count was stale.
fn Counter.note_dispute(edit self, last: Sample, sample: Sample) {
  proved require @last == last and sample.counter < @gauge.counter_size

  if @outage is some(outage)
      and outage.from.time < sample.time <= last.time
      and following_on(@gauge, outage.from, sample) is some(shown)
      and shown.tips > outage.tips {
    @is_disputed = true
  }
}

// Notes a sample that's older than the last good one but has a higher count, unless it may be a
// repeat.
fn Counter.note_late_count(edit self, last: Sample, sample: Sample) {
  if (@last_hold_or_fall else -1) < sample.time < last.time and sample.counter > last.counter {
    @late_count = min(sample.counter, @late_count else sample.counter)
  }
}

// A second count for the held reading's time isn't ignored yet, since a garbled report may be sent
// again intact.
fn Counter.reason_to_ignore(self, last: Sample, sample: Sample) -> Verdict? {
  newest = @held else last
  if sample.time < newest.time { return :late }
  if sample == newest { return :repeated }
  if sample.time == last.time { return :conflicting }
  none
}

// Returns the interval since the last good sample, or none if no believable rain explains it. The
// sample may come from there directly, if any held one was garbled, or else by way of a jump. Given
// time, any jump looks like rain, so the smaller count is the one to trust.
fn Counter.explain(self, last: Sample, sample: Sample) -> Interval? {
  proved require @last == last and last.time < sample.time and sample.counter < @gauge.counter_size

  direct = if @held_in_a_row < longest_row { interval_between(@gauge, last, sample) } else { none }
  jump = @by_way_of_held(last, sample) else return direct
  if direct is some(interval) and interval.tips <= jump.tips { direct } else { jump }
}

// Returns the interval since the last good sample, if the counter could have jumped to the held one
// and gone on from there.
fn Counter.by_way_of_held(self, last: Sample, sample: Sample) -> Interval? {
  proved require sample.counter < @gauge.counter_size

  held = try @held
  if sample.time <= held.time { return none }

  onward = try following_on(@gauge, held, sample)
  Interval {
    ..onward,
    start: last.time,
    change: :jumped,
    is_outage: @gauge.is_outage(last, sample),
  }
}

// Holds a sample that nothing explains, unless another has already been held for its time.
fn Counter.hold(edit self, sample: Sample) -> Verdict {
  proved require @last is some(last) and last.time < sample.time
  proved require sample.counter < @gauge.counter_size and @tips_from_last(sample) is none

  if @held?.time == sample.time { return :conflicting }

  @held = sample
  @held_in_a_row = min(@held_in_a_row + 1, longest_row)
  @last_hold_or_fall = sample.time
  :held
}

// Applies the four guesses. Two take tips away, and two doubt when the tips fell. A return from a
// jump has to have fewer tips than would otherwise count, so it's tried after a return from a fall.
fn Counter.correct(self, edit interval: Interval, last: Sample, sample: Sample) {
  proved require @last == last and last.time < sample.time and sample.counter < @gauge.counter_size

  @undo_fall(edit interval, last, sample)
  @undo_jump(edit interval, last, sample)
  if @is_disputed or @reaches_late_count(interval, sample) { interval.mark_as_outage(sample) }
}

// A counter that goes straight back to its old count probably never restarted. The tips above that
// count may have fallen at any time since it was read, so the interval is an outage.
fn Counter.undo_fall(self, edit interval: Interval, last: Sample, sample: Sample) {
  proved require last.time < sample.time and sample.counter < @gauge.counter_size

  old_count = @count_before_fall else return
  if interval.change is not :advanced or sample.counter < old_count { return }

  above = following_on(@gauge, Sample { time: last.time, counter: old_count }, sample) else return
  interval = Interval { ..above, change: :jumped, is_outage: true }
}

// A counter that goes back to where it was before a jump was probably stuck at a wrong count. The
// tips since then may have fallen at any time, so the interval is an outage.
fn Counter.undo_jump(self, edit interval: Interval, last: Sample, sample: Sample) {
  proved require @last == last and last.time < sample.time and sample.counter < @gauge.counter_size

  before_jump = @before_jump else return
  if sample.counter == last.counter { return }

  since = following_on(@gauge, before_jump, sample) else return
  if since.tips >= interval.tips { return }
  interval = Interval { ..since, start: last.time, change: :jumped, is_outage: true }
}

// Whether an interval reached or passed a late reading's higher count. If so, some of its rain had
// fallen by that reading, and nobody knows when that really was.
fn Counter.reaches_late_count(self, interval: Interval, sample: Sample) -> Bool {
  count = @late_count else return false
  interval.change is :rolled_over or (interval.change is :advanced and sample.counter >= count)
}

// Makes a counted sample the last good one. `has_jumped` says whether it came by way of a held one.
// No line reads what another writes, so any order will do.
fn Counter.move_on(edit self, last: Sample, sample: Sample, interval: Interval, has_jumped: Bool) {
  proved require @last == last and last.time < sample.time and sample.counter < @gauge.counter_size
  proved require if interval.is_restart() { sample.counter < last.counter }

  (@last, @held, @held_in_a_row) = (sample, none, 0)

  // A fall or a jump is remembered for as long as the counter stands still.
  has_moved = sample.counter != last.counter
  if has_moved {
    @count_before_fall = if interval.is_restart() { last.counter } else { none }
  }

  if has_jumped { @before_jump = last } else if has_moved { @before_jump = none }

  // A dispute or a late count only lasts for one interval.
  is_disputable = interval.is_outage and not interval.may_miss_rain()
  @outage = if is_disputable { Outage { from: last, tips: interval.tips } } else { none }
  (@is_disputed, @late_count) = (false, none)
  if sample.counter < last.counter { @last_hold_or_fall = sample.time }
}
