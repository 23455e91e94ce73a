import random
import ./gauge { Gauge }
import ./raingauge { Network }
import ./station { Settings }
import ./window { Period }

// A 16-bit counter on a 0.2 mm bucket, which reports at least every ten minutes.
pub const usual_gauge = Gauge {
  counter_size: 65_536,
  rollover_margin: 200,
  max_tips_per_minute: 20,
  micrometers_per_tip: 200,
  max_silence: 600,
  max_clock_lead: 60,
}

pub const usual_settings = Settings { gauge: usual_gauge, dry_spell: 3600 }

// The settings of hosts/c/ingest.c: a 0.5 mm bucket that reports every 15 minutes.
pub const monsoon_gauge = Gauge {
  counter_size: 65_536,
  rollover_margin: 150,
  max_tips_per_minute: 10,
  micrometers_per_tip: 500,
  max_silence: 1200,
  max_clock_lead: 60,
  max_tips_per_day: 2000,
}

pub const monsoon_settings = Settings {
  gauge: monsoon_gauge,
  dry_spell: 6 * 3600,
  periods: [
    Period { length: 900, thresholds: [15_000] },
    Period { length: 3600, thresholds: [30_000, 50_000] },
    Period { length: 86_400, counts_outages: true, thresholds: [100_000] },
  ],
}

// What a daemon has after it saves the network, exits and starts again.
pub fn after_restart(network: Network) -> Network {
  var fresh = Network.new()
  _ = fresh.restore(network.save())
  fresh
}

// Returns a reading of any kind: on time or late, and with a count that stands, rises, falls, rolls
// over or leaps.
pub fn any_reading(edit rng: random.Rng, sent: Int) -> (Int, Int) {
  time = 900 * max(0, sent + 1 - rng.below(2) * rng.below(6))
  (time, [0, 100, 300, 65_450][rng.below(4)] + 20 * rng.below(5))
}
