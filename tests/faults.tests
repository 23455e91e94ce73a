// Draws each kind of fault that could pass for a downpour, and compares the answers with what fell.

import random
import ../helpers { monsoon_settings }
import ../raingauge { Network, Reading, Silence }
import ../station { Update }

fn station_at(counter: Int) -> Network {
  var network = Network.new()
  network.add_station(1, monsoon_settings)
  _ = network.report(0, counter)
  network
}

fn Network.report(edit self, time: Int, counter: Int) -> Update {
  @push(Reading { station: 1, time, counter }, time)
}

// Returns a count that's more than a day's rain past the one before it.
fn count_far_past(edit rng: random.Rng, before: Int) -> Int {
  (before + 2001 + rng.below(65_536 - 2001)) % 65_536
}

test "a gauge that sends garbage stays silent until two of its counts agree" (seed: u64) {
  var rng = random.new(seed), network = station_at(4000), time = 0, count = 4000
  for sent in 0..3 + rng.below(100) {
    time += 900 * (1 + rng.below(4))

    // The first three are plainly garbage. The rest may be anything that doesn't follow on.
    count = if sent < 3 {
      60_000 - 15_000 * sent - rng.below(10_000)
    } else {
      count_far_past(edit rng, count)
    }

    expect network.report(time, count).verdict == :held

    // No other kind of reading makes the next one believable.
    match rng.below(5) {
      0 => expect network.report(time, count).verdict == :repeated
      1 => expect network.report(time - 1, 4000 + rng.below(9)).verdict == :late
      2 => expect network.report(time, count + 65_536) fails :counter_out_of_range
      3 if sent >= 2 => expect network.report(time, 4000 + rng.below(9)).interval is none
      else => {}
    }
  }

  expect network.silent_stations(time) == [Silence { station: 1, since: 0 }]
  expect network.open_storm(1) is none

  tips = rng.below(151)
  recovery = network.report(time + 900, (count + tips) % 65_536)
  expect recovery.crossings.is_empty()
  expect recovery.interval is some(jump) and jump.tips == tips and jump.may_miss_rain()
}

test "false zeros never add rain, and put none in a short period" (seed: u64) {
  var rng = random.new(seed), time = 0, count = 1 + rng.below([20, 300, 5000][rng.below(3)])
  var network = station_at(count), fell = 0, counted = 0, is_marked = false
  for _ in 0..20 {
    // Some reports read 0, with or without an outage, and then two are true.
    zeros = rng.below(4)
    for sent in 0..zeros + 2 {
      time += 900 * if rng.below(4) == 0 { 2 + rng.below(30) } else { 1 }
      tips = if rng.below(2) == 0 { 0 } else { rng.below(20) }
      count += tips
      fell += tips

      interval = network.report(time, if sent < zeros { 0 } else { count }).interval else continue
      counted += interval.tips
      is_marked = is_marked or interval.may_miss_rain()
      expect counted <= fell and (counted == fell or is_marked)
      expect interval.is_outage or interval.tips <= tips
    }
  }
}

test "an outage's rain is in no short period, once any reading has shown it" (seed: u64) {
  var rng = random.new(seed), time = 0, total = [1, 65_535 - rng.below(100)][rng.below(2)]
  var network = station_at(total)
  for _ in 0..10 {
    // The outage ends with a count that may be stale, and then one from its wet hours arrives.
    length = 1201 + rng.below(30_000)
    (shown, hidden) = (rng.below(50), rng.below(2) * rng.below(100))
    time += length

    // An outage with 0 on both sides is marked, and so can't be disputed.
    if (total + shown) % 65_536 == 0 and shown == 0 { return }
    expect network.report(time, (total + shown) % 65_536).interval?.tips == shown
    total += shown + hidden

    // Garbage may come first, and be held.
    if rng.below(4) == 0 { _ = network.report(time + 1, 30_000) }
    ignored = network.report(time - rng.below(2) * rng.below(length - 900), total % 65_536)
    expect ignored == Update { verdict: ignored.verdict } and ignored.verdict is not :held

    for routine in 0..2 {
      tips = rng.below(50)
      time += 900
      total += tips
      is_mixed = routine == 0 and hidden > 0
      expect network.report(time, total % 65_536).interval is some(interval)
        and interval.is_outage == is_mixed
        and interval.tips == tips + if is_mixed { hidden } else { 0 }
    }
  }
}
