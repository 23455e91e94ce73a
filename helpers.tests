import ./gauge { Gauge }
import ./station { Settings }

// A 16-bit counter on a 0.2 mm bucket, which reports at least every ten minutes.
pub const usual_gauge = Gauge {
  counter_size: 65_536,
  rollover_margin: 200,
  max_tips_per_minute: 20,
  micrometers_per_tip: 200,
  max_silence: 600,
  max_clock_lead: 60,
}

pub const usual_settings = Settings { gauge: usual_gauge, dry_spell: 3600 }
