import ./helpers { usual_gauge }

fn after_seconds(seconds: Time, before: Int, after: Int) -> Interval? {
  from = Sample { time: 0, counter: before }
  interval_between(usual_gauge, from, Sample { time: seconds, counter: after })
}

fn change_and_tips(seconds: Time, before: Int, after: Int) -> (Change, Int)? {
  after_seconds(seconds, before, after).map(interval => (interval.change, interval.tips))
}

const week = 7 * 86_400

test change_and_tips {
  60, 7, 7          => some((:unchanged, 0))
  60, 7, 28         => some((:advanced, 21))
  60, 7, 29         => none
  1, 7, 8           => some((:advanced, 1))
  60, 65_535, 0     => some((:rolled_over, 1))
  60, 65_530, 15    => some((:rolled_over, 21))
  60, 65_530, 16    => some((:restarted, 16))
  60, 4000, 0       => some((:restarted, 0))
  60, 4000, 21      => some((:restarted, 21))
  60, 4000, 22      => none
  week, 65_336, 900 => some((:rolled_over, 1100))
  week, 65_335, 900 => some((:rolled_over_or_restarted, 900))
  week, 4000, 0     => some((:rolled_over_or_restarted, 0))
  week, 7, 7        => some((:unchanged, 0))
  600, 0, 0         => some((:unchanged, 0))
  601, 0, 0         => some((:unchanged_or_restarted, 0))
}

test "an outage begins just past the longest silence" {
  expect after_seconds(600, 1, 2) is some(routine) and not routine.is_gap()
  expect after_seconds(601, 1, 2) is some(late) and late.is_gap() and not late.may_miss_rain()
}

test "a restart leaves a gap even if no report was missed" {
  expect after_seconds(60, 4000, 3) is some(restart)
    and restart.is_gap()
    and not restart.is_outage
    and restart.micrometers == 600
}

test "each field of a gauge is checked" {
  expect usual_gauge.problem() is none
  expect Gauge { ..usual_gauge, counter_size: 1 }.problem() == :counter_size
  expect Gauge { ..usual_gauge, rollover_margin: each(0, 65_537) }.problem() == :rollover_margin
  expect Gauge { ..usual_gauge, max_tips_per_minute: each(0, 6001) }.problem()
    == :max_tips_per_minute
  expect Gauge { ..usual_gauge, micrometers_per_tip: each(0, 100_001) }.problem()
    == :micrometers_per_tip
  expect Gauge { ..usual_gauge, max_silence: 0 }.problem() == :max_silence
  expect Gauge { ..usual_gauge, max_clock_lead: -1 }.problem() == :max_clock_lead
  expect Gauge { ..usual_gauge, max_tips_per_day: -1 }.problem() == :max_tips_per_day
}
