import ./gauge { Gauge }
import ./helpers { after_restart, network_of, report, usual_gauge, usual_settings }
import ./window { Period }

test "each station has its own counter" {
  var network = network_of([1, 2], usual_settings)
  _ = report(edit network, 0, 100)
  _ = report(edit network, 0, 9000, station: 2)
  expect report(edit network, 60, 103).interval?.tips == 3
  expect report(edit network, 60, 9001, station: 2).interval?.tips == 1
}

test "a station can't be added twice, or with a bad gauge" {
  var network = network_of([1, 2], usual_settings)
  expect network.add_station(1, usual_settings) fails :already_added

  gauge = Gauge { ..usual_gauge, max_silence: 0 }
  expect network.add_station(3, Settings { ..usual_settings, gauge }) fails :gauge(:max_silence)
  expect report(edit network, 0, 0, station: 3) fails :unknown_station
}

test "a reading that's out of range is refused" {
  var network = network_of([1, 2], usual_settings)
  expect report(
    edit network,
    each(-1, Int.min_value(), Int.max_value()),
    0,
  ) fails :time_out_of_range
  expect report(edit network, 0, each(-1, 65_536)) fails :counter_out_of_range
  expect report(edit network, 0, 65_535).verdict == :first
}

// The claims share `latest_time` with the code, so they'd hold for any other limit.
test "times run to the end of 9999" {
  var network = network_of([1, 2], usual_settings)
  expect report(edit network, 253_402_300_800, 0) fails :time_out_of_range
  expect report(edit network, 253_402_300_799, 0).verdict == :first
}

test "a reading from the future doesn't make the true ones late" {
  var network = network_of([1, 2], usual_settings)
  _ = report(edit network, 1000, 5)
  expect network.push(Reading { station: 1, time: 1121, counter: 5 }, 1060) fails :time_in_future
  expect network.push(Reading { station: 1, time: 1120, counter: 6 }, 1060).verdict == :counted

  later = Reading { station: 1, time: 1180, counter: 7 }
  expect network.push(later, Int.max_value()).verdict == :counted
}

test "a cloudburst's report raises its alarm, even if a garbled copy came first" {
  periods: List<Period> = [Period { length: 300, thresholds: [10_000] }]
  var network = network_of([1], Settings { ..usual_settings, periods })
  _ = report(edit network, 0, 4000)
  expect report(edit network, 300, 31_000).verdict == :held

  resent = report(edit network, 300, 4070)
  expect resent.verdict == :counted
  expect resent.crossings.map(crossing => crossing.rain.micrometers) == [14_000]

  // Neither copy adds anything if it comes again.
  expect report(edit network, 300, each(31_000, 4070)).interval is none
  expect report(edit network, 600, 4072).interval?.tips == 2
  expect network.open_storm(1) is some(storm) and storm.tips == 72 and storm.gaps.is_empty()
}

test "removing a station hands over its open storm" {
  var network = network_of([1, 2], usual_settings)
  _ = report(edit network, 0, 100)
  _ = report(edit network, 60, 103)
  expect network.open_storm(1) is some(storm) and storm.tips == 3 and storm.ending == :still_open
  expect network.remove_station(1) is some(storm) and storm.tips == 3 and storm.ending == :cut_short
  expect network.remove_station(1) fails UnknownStation { id: 1 }
  expect network.open_storm(1) fails UnknownStation { id: 1 }
  expect network.open_storm(2) is none and network.remove_station(2) is none
}

test "a station is silent before its first report, and once the next is overdue" {
  var network = network_of([1, 2], usual_settings)
  _ = report(edit network, 1000, 5)
  unheard = Silence { station: 2, since: none }
  expect network.silent_stations(each(Int.min_value(), 1600)) == [unheard]
  expect network.silent_stations(each(1601, Int.max_value()))
    == [Silence { station: 1, since: 1000 }, unheard]
}

test "a station that sends only garbage is silent until its next good reading" {
  var network = network_of([1], usual_settings)
  _ = report(edit network, 1000, 5)
  expect report(edit network, 1300, 30_000).verdict == :held
  expect report(edit network, 1600, 9000).verdict == :held
  expect report(edit network, 1601, -1) fails :counter_out_of_range
  expect network.silent_stations(1601) == [Silence { station: 1, since: 1000 }]

  _ = report(edit network, 1900, 6)
  expect network.silent_stations(1900).is_empty()
}

test "the heaviest rain over the longest time still adds up" {
  gauge = Gauge {
    counter_size: Int.max_value(),
    rollover_margin: Int.max_value(),
    max_tips_per_minute: 6000,
    micrometers_per_tip: 100_000,
    max_silence: Int.max_value(),
    max_clock_lead: Int.max_value(),
    max_tips_per_day: each(0, Int.max_value()),
  }

  periods: List<Period> = [Period { length: Int.max_value() }]
  tips = 100 * latest_time + 1

  var network = network_of([1], Settings { gauge, dry_spell: Int.max_value(), periods })
  _ = report(edit network, 0, Int.max_value() - 1)
  _ = report(edit network, latest_time, tips - 1)
  if each(false, true) { network = after_restart(network) }
  expect network.remove_station(1) is some(storm)
    and storm.micrometers == tips * 100_000
    and storm.peaks[0].wettest?.micrometers == storm.micrometers
}
