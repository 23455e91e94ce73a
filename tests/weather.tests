// Makes up weather, sends it through a gauge and a bad modem, and compares the library's answers
// with the rain that really fell and with a slow, plain model.

import random
import ../alarms { Crossing }
import ../gauge { Interval }
import ../helpers { after_restart, network_of, usual_gauge }
import ../raingauge { Reading }
import ../station { Settings }
import ../storm { Storm }
import ../window { Peak, Period, Stretch }

const minutes = 900
const dry_spell = 2400

const periods: List<Period> = [
  Period { length: 120, thresholds: [2000] },
  Period { length: 900, thresholds: [12_000, 4000] },
  Period { length: 3600, counts_outages: true, thresholds: [30_000] },
  Period { length: 600, thresholds: [200, 1000] },
  Period { length: 3600, thresholds: [6000] },
]

// What the gauge can know about the time between two reports that got through.
data Span {
  start: Int,
  end: Int,
  // The count at the start.
  counter: Int,
  tips: Int = 0,
  has_restart: Bool = false,
  has_jump: Bool = false,
  ends_at_zero: Bool = false,
  // Whether it's taken for a return from an earlier jump, and so has fewer tips than fell.
  is_return: Bool = false,
  // The counts that were sent in between, and that no rain explains.
  wild_counts: List<Int> = [],
}

data World {
  // The tips that really fell in each minute.
  rain: List<Int> = [],
  readings: List<Reading> = [],
  spans: List<Span> = [],
}

// Returns a count that's far from 0, from the top and from each one that the span has seen.
fn far_count(edit rng: random.Rng, span: Span, counter: Int) -> Int {
  loop {
    count = 5000 + rng.below(40_000)
    if (span.wild_counts + [span.counter, counter]).all(seen => (count - seen).abs() > 5000) {
      return count
    }
  }
}

// Returns where the counter jumps to. Some jumps are only just too far, so that by the next reading
// they could pass for rain, or for a restart and rain.
fn jump_target(edit rng: random.Rng, span: Span, counter: Int, will_restart: Bool) -> Int {
  too_many = (span.end - span.start) / 60 * usual_gauge.max_tips_per_minute + 2 + rng.below(10)
  match rng.below(3) {
    0 if span.wild_counts.is_empty() and span.counter < 45_000 => span.counter + too_many
    1 if span.wild_counts.is_empty() and span.counter > 10_000 and not will_restart => too_many
    else => far_count(edit rng, span, counter)
  }
}

// Returns the span as it has to be counted if it ends at `count`. A second jump can land near the
// count from before the first, and then passes for a return to that.
fn as_counted(span: Span, count: Int, earlier: [Span]) -> Span {
  jump = earlier.last_where(past => past.has_jump or past.counter != span.counter) else return span
  if not jump.has_jump or count == span.counter { return span }

  tips = (count - jump.counter).floor_mod(65_536)
  follows_on = (count >= jump.counter or jump.counter >= 65_536 - 200)
    and tips <= (span.end - jump.start) / 60 * 20 + 1
  if follows_on and tips < span.tips { Span { ..span, tips, is_return: true } } else { span }
}

// The counter either rolls over or restarts once, far from its top, and a jump is followed by a
// true count, so that the readings have just one meaning.
fn make_world(seed: u64, has_wild_counts: Bool) -> World {
  var rng = random.new(seed), faults = random.new(~seed), world = World {}
  restart_at = if rng.below(2) == 0 { rng.below(minutes) } else { -1 }
  var counter = if restart_at < 0 { 65_535 - rng.below(200) } else { 30_000 }
  var span = Span { start: 0, end: 0, counter }
  var heaviest = 0, next_report = 1
  world.readings.push(Reading { station: 1, time: 0, counter })

  for minute in 0..minutes {
    if minute == restart_at {
      (counter, span) = (0, Span { ..span, tips: 0, has_restart: true, has_jump: false })
    }

    if rng.below(20) == 0 { heaviest = [0, 0, 0, 1, 3, 20][rng.below(6)] }
    tips = rng.below(heaviest + 1)
    world.rain.push(tips)
    counter = (counter + tips) % 65_536
    span.tips += tips
    if minute + 1 < next_report { continue }

    span.end = (minute + 1) * 60
    time = span.end
    var sent = counter
    can_go_wild = has_wild_counts and not span.has_jump and span.wild_counts.size < 2
    if can_go_wild and faults.below(8) == 0 {
      if faults.below(3) == 0 {
        counter = jump_target(edit faults, span, counter, will_restart: minute < restart_at)
        (sent, span) = (counter, Span { ..span, tips: 0, has_jump: true })
      } else {
        sent = far_count(edit faults, span, counter)
      }

      span.wild_counts.push(sent)
    } else {
      // A garbled copy of a true report is in no span, since it shouldn't change any answer.
      if can_go_wild and faults.below(8) == 0 {
        garbled = far_count(edit faults, span, counter)
        world.readings.push(Reading { station: 1, time, counter: garbled })
      }

      world.spans.push(
        as_counted(Span { ..span, ends_at_zero: counter == 0 }, counter, world.spans)
      )
      span = Span { start: time, end: time, counter }
    }

    world.readings.push(Reading { station: 1, time, counter: sent })
    if rng.below(4) == 0 {
      world.readings.push(world.readings[rng.below(world.readings.size)])
    }

    next_report = minute + 2 + rng.below(if rng.below(12) == 0 { 80 } else { 5 })
  }

  world
}

fn World.true_tips(self, start: Int, end: Int) -> Int { @rain[start / 60..end / 60].sum() }

data Answers {
  intervals: List<Interval> = [],
  storms: List<Storm> = [],
  crossings: List<Crossing> = [],
}

fn run_library(world: World) -> Answers {
  var network = network_of([1], Settings { gauge: usual_gauge, dry_spell, periods })
  var answers = Answers {}
  for reading in world.readings {
    update = network.push(reading, minutes * 60)
    expect update.crossings.all(crossing => crossing.rain.end == reading.time)
    if update.interval is some(interval) { answers.intervals.push(interval) }
    answers.crossings.extend(update.crossings)
    if update.closed is some(storm) {
      expect world.true_tips(reading.time - dry_spell, reading.time) == 0
      answers.storms.push(storm)
    }
  }

  if network.remove_station(1) is some(storm) { answers.storms.push(storm) }
  answers
}

fn Span.is_outage(self) -> Bool { @end - @start > 600 or @is_return }

// A counter that stays at 0 through an outage looks just like one that restarted.
fn Span.is_doubtful(self) -> Bool {
  @has_restart or @has_jump or @is_return or (@is_outage() and @tips == 0 and @ends_at_zero)
}

// Returns the indexes of each storm's first span and of the one after its last.
fn model_storms(spans: [Span]) -> List<(Int, Int)> {
  var storms = List<(Int, Int)>(), first: Int? = none, dry_since = 0
  for at, span in spans {
    if span.tips > 0 or span.is_doubtful() { dry_since = span.end }
    if span.tips > 0 and first is none { first = at }
    if first is some(from) and span.end - dry_since >= dry_spell {
      storms.push((from, at + 1))
      first = none
    }
  }

  if first is some(from) { storms.push((from, spans.size)) }
  storms
}

// Returns the rain in the period that ends with the last of the spans.
fn model_rain(spans: [Span], period: Period) -> Stretch? {
  end = (try spans.last()).end
  inside = spans.filter(span => {
    span.tips > 0
      and span.start >= end - period.length
      and (period.counts_outages or not span.is_outage())
  })

  Stretch { start: (try inside.first()).start, end, micrometers: inside.sum(s => s.tips) * 200 }
}

fn model_wettest(spans: [Span], period: Period) -> Stretch? {
  var best: Stretch? = none
  for count in 1..=spans.size {
    rain = model_rain(spans[..count], period) else continue
    if rain.micrometers > (best?.micrometers else 0) { best = rain }
  }

  best
}

// Returns the thresholds that the last of the spans crosses.
fn model_last_crossings(spans: [Span], watched: [Period]) -> List<Crossing> {
  var crossings = List<Crossing>()
  for period in watched {
    before = model_rain(spans[..spans.size - 1], period)?.micrometers else 0
    rain = model_rain(spans, period) else continue
    for threshold in period.thresholds {
      if before < threshold and rain.micrometers >= threshold {
        crossings.push(Crossing { length: period.length, threshold, rain })
      }
    }
  }

  crossings
}

fn model_crossings(spans: [Span]) -> List<Crossing> {
  var crossings = List<Crossing>()
  for count in 1..=spans.size {
    crossings.append(model_last_crossings(spans[..count], periods))
  }

  crossings
}

fn expect_model_agrees(world: World) {
  answers = run_library(world)
  expect answers.intervals.size == world.spans.size
  for at, span in world.spans {
    interval = answers.intervals[at]
    expect interval.start == span.start and interval.end == span.end and interval.tips == span.tips
    expect interval.is_outage == span.is_outage() and interval.may_miss_rain() == span.is_doubtful()
    expect (interval.change is :jumped) == (span.has_jump or span.is_return)
  }

  expected = model_storms(world.spans)
  expect answers.storms.size == expected.size

  for index, (from, to) in expected {
    storm = answers.storms[index]
    spans = world.spans[from..to]
    expect storm.start == spans[0].start
    expect storm.end == spans.last_where(span => span.tips > 0)?.end
    expect storm.tips == spans.sum(span => span.tips) and storm.micrometers == storm.tips * 200
    expect storm.peaks.map(peak => peak.wettest) == periods.map(p => model_wettest(spans, p))

    var gaps = List<(Int, Int)>()
    for span in spans {
      if span.is_outage() or span.has_restart or span.has_jump { gaps.push((span.start, span.end)) }
    }

    expect storm.gaps.map(gap => (Int(gap.start), Int(gap.end))) == gaps
  }

  expect answers.crossings == model_crossings(world.spans)
}

test "storms, gaps, peaks and crossings agree with a plain model" (seed: u64) {
  set_time_limit(120s)
  expect_model_agrees(make_world(seed, has_wild_counts: false))
}

test "the model agrees when counts are garbled and the counter jumps" (seed: u64) {
  set_time_limit(120s)
  expect_model_agrees(make_world(seed, has_wild_counts: true))
}

test "the made-up weather has each kind of wild count" {
  var spans = List<Span>()
  for seed in 0..20 {
    spans.append(make_world(u64(seed), has_wild_counts: true).spans)
  }

  expect spans.any(span => span.wild_counts.size == 2 and not span.has_jump)

  jumps = spans.filter(span => span.has_jump and span.tips > 0)
  expect jumps.any(span => span.is_outage()) and jumps.any(span => not span.is_outage())
  expect spans.any(span => span.has_jump and span.counter > 10_000 and span.wild_counts[0] < 200)
}

test "the model agrees when the counter rolls over to exactly 0 before an outage" {
  expect_model_agrees(make_world(8_589_934_848, has_wild_counts: false))
}

test "the model agrees when a second jump lands near the count from before the first" {
  world = make_world(each(42_949_672_960_002, 2_377_373_522_997_772_965), has_wild_counts: true)
  expect world.spans.any(span => span.is_return)
  expect_model_agrees(world)
}

test "nothing is reported that didn't fall, and nothing is missed without a mark" (seed: u64) {
  set_time_limit(120s)
  world = make_world(seed, has_wild_counts: each(false, true))
  for storm in run_library(world).storms {
    fell = world.true_tips(storm.start, storm.end)
    expect storm.tips == fell or (storm.tips < fell and storm.gaps.any(gap => gap.may_miss_rain()))

    for peak in storm.peaks {
      rain = peak.wettest else continue
      expect rain.end - rain.start <= peak.length
      expect rain.micrometers <= world.true_tips(rain.start, rain.end) * 200
    }

    if not storm.may_have_begun_earlier {
      expect world.true_tips(storm.start - dry_spell, storm.start) == 0
    }

    if not storm.may_be_several {
      for start in storm.start..=storm.end - dry_spell by 60 {
        expect world.true_tips(start, start + dry_spell) > 0
      }
    }
  }
}

// The station begins with no thresholds, and is restored now and then.
test "thresholds that keep changing agree with the model, and alter no storm" (seed: u64) {
  set_time_limit(120s)
  world = make_world(seed, has_wild_counts: true)
  var rng = random.new(seed +% 1), storms = List<Storm>(), counted = 0
  var watched = periods.map(period => Period { ..period, thresholds: [] })
  var network = network_of([1], Settings { gauge: usual_gauge, dry_spell, periods: watched })

  for reading in world.readings {
    if rng.below(3) == 0 {
      position = rng.below(periods.size)
      rain = model_rain(world.spans[..counted], periods[position])?.micrometers else 0
      list = List.filled_by(rng.below(4), _ => max(1, rain + 200 * (rng.below(9) - 2)))
      expect network.set_thresholds(1, position, list) == list.filter(depth => depth <= rain)
      watched[position].thresholds = list
    }

    if rng.below(20) == 0 { network = after_restart(network) }
    update = network.push(reading, minutes * 60)
    if update.closed is some(storm) { storms.push(storm) }
    if update.interval is none { continue }

    counted += 1
    expect update.crossings == model_last_crossings(world.spans[..counted], watched)
  }

  if network.remove_station(1) is some(storm) { storms.push(storm) }
  expect storms == run_library(world).storms
}
