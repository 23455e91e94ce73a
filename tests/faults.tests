// Draws each kind of fault that could pass for a downpour, and compares the answers with what fell.

import random
import ../helpers { any_reading, network_of, report }
import ../raingauge { Silence }
import ../station { Update }

// Returns a count that's more than a day's rain past the one before it.
fn count_far_past(edit rng: random.Rng, before: Int) -> Int {
  (before + 2001 + rng.below(65_536 - 2001)) % 65_536
}

test "a gauge that sends garbage stays silent until two of its counts agree" (seed: u64) {
  var rng = random.new(seed), network = network_of([1]), time = 0, count = 4000
  _ = report(edit network, 0, 4000)
  for sent in 0..3 + rng.below(100) {
    time += 900 * (1 + rng.below(4))

    // The first three are plainly garbage. The rest may be anything that doesn't follow on.
    count = if sent < 3 {
      60_000 - 15_000 * sent - rng.below(10_000)
    } else {
      count_far_past(edit rng, count)
    }

    expect report(edit network, time, count).verdict == :held

    // No other kind of reading makes the next one believable.
    match rng.below(5) {
      0 => expect report(edit network, time, count).verdict == :repeated
      1 => expect report(edit network, time - 1, 4000 + rng.below(9)).verdict == :late
      2 => expect report(edit network, time, count + 65_536) fails :counter_out_of_range
      3 if sent >= 2 => expect report(edit network, time, 4000 + rng.below(9)).interval is none
      else => {}
    }
  }

  expect network.silent_stations(time) == [Silence { station: 1, since: 0 }]
  expect network.open_storm(1) is none

  tips = rng.below(151)
  recovery = report(edit network, time + 900, (count + tips) % 65_536)
  expect recovery.crossings.is_empty()
  expect recovery.interval is some(jump) and jump.tips == tips and jump.may_miss_rain()
}

test "false zeros never add rain, and put none in a short period" (seed: u64) {
  var rng = random.new(seed), time = 0, count = 1 + rng.below([20, 300, 5000][rng.below(3)])
  var network = network_of([1]), fell = 0, counted = 0, is_marked = false
  _ = report(edit network, 0, count)
  for _ in 0..20 {
    // Some reports read 0, with or without an outage, and then two are true.
    zeros = rng.below(4)
    for sent in 0..zeros + 2 {
      time += 900 * if rng.below(4) == 0 { 2 + rng.below(30) } else { 1 }
      tips = if rng.below(2) == 0 { 0 } else { rng.below(20) }
      count += tips
      fell += tips

      interval =
        report(edit network, time, if sent < zeros { 0 } else { count }).interval else continue
      counted += interval.tips
      is_marked = is_marked or interval.may_miss_rain()
      expect counted <= fell and (counted == fell or is_marked)
      expect interval.is_outage or interval.tips <= tips
    }
  }
}

test "an outage's rain is in no short period, once any reading has shown it" (seed: u64) {
  var rng = random.new(seed), time = 0, total = [1, 65_535 - rng.below(100)][rng.below(2)]
  var network = network_of([1])
  _ = report(edit network, 0, total)
  for _ in 0..10 {
    // The outage ends with a count that may be stale, and then one from its wet hours arrives.
    length = 1201 + rng.below(30_000)
    (shown, hidden) = (rng.below(50), rng.below(2) * rng.below(100))
    time += length

    // An outage with 0 on both sides is marked, and so can't be disputed.
    if (total + shown) % 65_536 == 0 and shown == 0 { return }
    expect report(edit network, time, (total + shown) % 65_536).interval?.tips == shown
    total += shown + hidden

    // Garbage may come first, and be held.
    if rng.below(4) == 0 { _ = report(edit network, time + 1, 30_000) }
    ignored = report(edit network, time - rng.below(2) * rng.below(length - 900), total % 65_536)
    expect ignored == Update { verdict: ignored.verdict } and ignored.verdict is not :held

    for routine in 0..2 {
      tips = rng.below(50)
      time += 900
      total += tips
      is_mixed = routine == 0 and hidden > 0
      expect report(edit network, time, total % 65_536).interval is some(interval)
        and interval.is_outage == is_mixed
        and interval.tips == tips + if is_mixed { hidden } else { 0 }
    }
  }
}

test "however far a clock goes back, the rain that it hid is in no short period" (seed: u64) {
  var rng = random.new(seed), total = [4000, 65_520 - rng.below(100)][rng.below(2)]
  var network = network_of([1]), time = 900 * (20 + rng.below(20))
  _ = report(edit network, 0, total)
  for routine in [time - 900, time] { _ = report(edit network, routine, total) }

  // The clock goes back just after a routine report. Later ones may be lost, or have no rain.
  var fell_when_behind = 0, fell_since = 0
  time -= 901 + rng.below(12_000)
  for sent in 0..20 {
    tips = if sent == 0 { 1 + rng.below(10) } else { rng.below(2) * rng.below(10) }
    time += 900
    total += tips
    fell_since += tips
    if sent > 0 and rng.below(8) == 0 { continue }

    update = report(edit network, time, total % 65_536)
    if update.verdict is :late {
      (fell_when_behind, fell_since) = (fell_when_behind + fell_since, 0)
    }

    // One that comes just as the clock catches up may show more rain than the rate allows.
    interval = update.interval else continue
    expect interval.tips == fell_when_behind + fell_since or interval.may_miss_rain()
    if not interval.is_gap() { expect interval.tips == fell_since }
    if fell_when_behind == 0 and not interval.may_miss_rain() {
      expect interval.is_outage == (interval.end - interval.start > 1200)
    }

    (fell_when_behind, fell_since) = (0, 0)
  }
}

test "a reading that was counted or held changes nothing, whenever it comes again" (seed: u64) {
  var rng = random.new(seed), network = network_of([1]), taken: List<(Int, Int)> = [(0, 100)]
  _ = report(edit network, 0, 100)
  for sent in 0..30 {
    (time, count) = any_reading(edit rng, sent)
    if report(edit network, time, count).verdict is :counted | :held { taken.push((time, count)) }

    before = network.save()
    for (past_time, past_count) in taken {
      again = report(edit network, past_time, past_count)
      expect again == Update { verdict: again.verdict }
    }

    expect network.save() == before
  }
}

test "a count that sticks at a wild value never adds rain, or loses any unmarked" (seed: u64) {
  var rng = random.new(seed), time = 0, total = [1, 4000, 65_400][rng.below(3)] + rng.below(130)
  var network = network_of([1]), fell = 0, counted = 0, is_marked = false
  _ = report(edit network, 0, total)

  // It may be anywhere, but a count near the true one or the top makes the return believable.
  wild = [total - 1 - rng.below(150), 65_535 - rng.below(150), rng.below(65_536)][rng.below(3)]
  stuck = wild.floor_mod(65_536)
  stuck_reports = 2 + rng.below(4)
  var stuck_until = 0
  for sent in 0..stuck_reports + 4 {
    time += 900 * if sent > 0 and rng.below(4) == 0 { 2 + rng.below(30) } else { 1 }
    tips = rng.below(2) * rng.below(20)
    total += tips
    fell += tips

    // A wrong count that rain or a restart would explain is believed, as README.md says.
    update = report(edit network, time, if sent < stuck_reports { stuck } else { total % 65_536 })
    if sent == 0 and update.verdict is not :held { return }
    if sent < stuck_reports { stuck_until = time }

    interval = update.interval else continue
    counted += interval.tips
    is_marked = is_marked or interval.may_miss_rain()
    expect counted <= fell and (counted == fell or is_marked)

    // If the true count rolled over meanwhile, a restart explains it with less rain, and so stands.
    if interval.is_restart() {
      expect interval.start == stuck_until and interval.tips == total - 65_536
    } else {
      expect interval.is_outage or interval.tips <= tips
    }

    if sent == stuck_reports and interval.tips > 0 { expect interval.may_miss_rain() }
  }
}
