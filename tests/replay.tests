// Follows README.md's advice on saves and on replaying a log after the daemon restarts.

import random
import ../helpers { after_restart, network_of }
import ../raingauge { Network, Reading }
import ../station { Update }

const longest_period = 86_400

// Some days of showers, from a gauge with a low count and a modem with every fault.
fn make_log(edit rng: random.Rng) -> List<Reading> {
  var log = List<Reading>(), time = 0, counter = 100, is_raining = false
  for _ in 0..300 {
    stale = counter
    time += 900 * if rng.below(6) == 0 { 2 + rng.below(40) } else { 1 }
    if rng.below(6) == 0 { is_raining = not is_raining }
    if is_raining { counter += rng.below(60) }
    if rng.below(10) == 0 { counter = 0 }

    counts: List<Int> = match rng.below(12) {
      0 => List.filled(1 + rng.below(4), 0)
      1 => List.filled_by(1 + rng.below(4), _ => rng.below(65_536))
      else => []
    }

    for count in counts {
      log.push(Reading { station: 1, time, counter: count })
      time += 900 * (1 + rng.below(12))
    }

    if rng.below(5) == 0 { log.push(Reading { station: 1, time, counter: stale }) }
    log.push(Reading { station: 1, time, counter })
  }

  log
}

fn Network.push_all(edit self, log: [Reading]) -> List<Update> {
  var updates = List<Update>()
  for reading in log { updates.push(@push(reading, reading.time)) }
  updates
}

// Returns the latest place that the advice allows a replay to begin.
fn replay_start(updates: [Update]) -> Size {
  last_close = updates.find_last_where(update => update.closed is not none) else return 0
  last_good = updates.filter_map(update => update.interval?.end).last() else return 0

  updates[..last_close].find_last_where(update => {
    update.interval is some(interval)
      and interval.tips > 0
      and not interval.is_gap()
      and interval.end <= last_good - longest_period
  }) else 0
}

test "a replayed station goes on as if the daemon had never stopped" (seed: u64) {
  set_time_limit(120s)
  var rng = random.new(seed), unbroken = network_of([1]), restarted = network_of([1])
  log = make_log(edit rng)
  stop = 200 + rng.below(80)
  start = replay_start(unbroken.push_all(log[..stop]))
  _ = restarted.push_all(log[start..stop])

  expect restarted.open_storm(1) == unbroken.open_storm(1)
  expect restarted.push_all(log[stop..]) == unbroken.push_all(log[stop..])
}

test "the advice can spare most of a log" {
  var rng = random.new(1), network = network_of([1])
  expect replay_start(network.push_all(make_log(edit rng))) > 200
}

test "a station that's restored again and again answers as if it never had been" (seed: u64) {
  set_time_limit(120s)
  var rng = random.new(seed), unbroken = network_of([1]), restarted = network_of([1])
  for reading in make_log(edit rng)[..100] {
    if rng.below(4) == 0 { restarted = after_restart(restarted) }
    expect restarted.silent_stations(reading.time) == unbroken.silent_stations(reading.time)
    expect restarted.push(reading, reading.time) == unbroken.push(reading, reading.time)
  }

  expect restarted.save() == unbroken.save()
  expect restarted.remove_station(1) == unbroken.remove_station(1)
}

test "a save and the log since then recover from a crash" (seed: u64) {
  set_time_limit(120s)
  var rng = random.new(seed), unbroken = network_of([1])
  log = make_log(edit rng)
  saved_at = rng.below(log.size)
  _ = unbroken.push_all(log[..saved_at])

  var recovered = after_restart(unbroken)
  expect recovered.push_all(log[saved_at..]) == unbroken.push_all(log[saved_at..])
  expect recovered.save() == unbroken.save()
}

test "a replay with the latest thresholds stands in for the changes that were made" (seed: u64) {
  set_time_limit(120s)
  var rng = random.new(seed), unbroken = network_of([1]), restarted = network_of([1])
  log = make_log(edit rng)
  position = rng.below(3)
  _ = unbroken.set_thresholds(1, position, [])
  updates = unbroken.push_all(log[..250])
  _ = unbroken.set_thresholds(1, position, [5000, 20_000])

  _ = restarted.set_thresholds(1, position, [5000, 20_000])
  _ = restarted.push_all(log[replay_start(updates)..250])
  expect restarted.push_all(log[250..]) == unbroken.push_all(log[250..])
}
