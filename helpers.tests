// The settings and helpers that the test files share.

import random
import ./gauge { Change, Gauge, Interval }
import ./raingauge { Network, Reading }
import ./station { Settings, Update }
import ./window { Period, Stretch }

// A 16-bit counter on a 0.2 mm bucket, which reports at least every ten minutes.
pub const usual_gauge = Gauge {
  counter_size: 65_536,
  rollover_margin: 200,
  max_tips_per_minute: 20,
  micrometers_per_tip: 200,
  max_silence: 600,
  max_clock_lead: 60,
}

pub const usual_settings = Settings { gauge: usual_gauge, dry_spell: 3600 }

// The settings of hosts/c/ingest.c: a 0.5 mm bucket that reports every 15 minutes.
pub const monsoon_gauge = Gauge {
  counter_size: 65_536,
  rollover_margin: 150,
  max_tips_per_minute: 10,
  micrometers_per_tip: 500,
  max_silence: 1200,
  max_clock_lead: 60,
  max_tips_per_day: 2000,
}

pub const monsoon_settings = Settings {
  gauge: monsoon_gauge,
  dry_spell: 6 * 3600,
  periods: [
    Period { length: 900, thresholds: [15_000] },
    Period { length: 3600, thresholds: [30_000, 50_000] },
    Period { length: 86_400, counts_outages: true, thresholds: [100_000] },
  ],
}

pub fn network_of(ids: [u64], settings: Settings = monsoon_settings) -> Network {
  var network = Network.new()
  for id in ids { network.add_station(id, settings) }
  network
}

// What a daemon has after it saves the network, exits and starts again.
pub fn after_restart(network: Network) -> Network {
  var fresh = Network.new()
  _ = fresh.restore(network.save())
  fresh
}

// Pushes a reading that arrives at once. Its time is in seconds.
pub fn report(edit network: Network, time: Int, counter: Int, station: u64 = 1) -> Update {
  network.push(Reading { station, time, counter }, time)
}

// Pushes readings such as "0:00 4000, 3:15 4120", and returns what each brought.
pub fn feed(edit network: Network, readings: Str, station: u64 = 1) -> List<Update> {
  var updates = List<Update>()
  for reading in readings.split(',') {
    [time, count] = reading.words().list() else panic("a reading is H:MM COUNT")
    counter = count.to_int() else panic("a count is a number")
    updates.push(report(edit network, time_of(time), counter, station))
  }

  updates
}

// Returns the seconds that a time such as "3:15" stands for.
pub fn time_of(text: Str) -> Int {
  [hours, minutes] = text.split(':').filter_map(part => part.to_int()) else panic("a time is H:MM")
  hours * 3600 + minutes * 60
}

pub fn clock(time: Int) -> Text { "{time / 3600}:{(time / 60 % 60).zero_pad(2)}" }
pub fn span(start: Int, end: Int) -> Text { "{clock(start)}-{clock(end)}" }
pub fn mm(micrometers: Int) -> Text { "{F64(micrometers) / 1000.0} mm" }
pub fn depth(rain: Stretch) -> Text { "{mm(rain.micrometers)} {span(rain.start, rain.end)}" }

// Describes each alarm that the updates raise, and each storm that they close.
pub fn news(updates: [Update]) -> List<Text> {
  var lines = List<Text>()
  for update in updates {
    for alarm in update.crossings {
      lines.push("{mm(alarm.threshold)} in {alarm.length / 60} min with {depth(alarm.rain)}")
    }

    if update.closed is some(storm) {
      lines.push("closes {mm(storm.micrometers)} {span(storm.start, storm.end)}")
    }
  }

  lines
}

// Returns a reading of any kind: on time or late, and with a count that stands, rises, falls, rolls
// over or leaps.
pub fn any_reading(edit rng: random.Rng, sent: Int) -> (Int, Int) {
  time = 900 * max(0, sent + 1 - rng.below(2) * rng.below(6))
  (time, [0, 100, 300, 65_450][rng.below(4)] + 20 * rng.below(5))
}

// Rain between two times in minutes, in tips of a micrometer. Over ten minutes is an outage.
pub fn shower(from: Int, to: Int, tips: Int) -> Interval {
  change = if tips > 0 { Change.advanced } else { :unchanged }
  is_outage = to - from > 10
  Interval { start: from * 60, end: to * 60, change, is_outage, tips, micrometers: tips }
}
