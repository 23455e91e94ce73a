// Short runs of readings with the settings of hosts/c/ingest.c, and all that each one brings.

import ../gauge { Gauge }
import ../helpers {
  after_restart, clock, depth, feed, mm, monsoon_gauge, monsoon_settings, network_of, news, span,
}
import ../raingauge { Network, Silence }
import ../station { Settings, Update }
import ../storm { Storm }

data Run { network: Network, answers: List<Text>, closed: List<Storm> }

// Pushes readings such as "0:00 4000, 3:15 4120" to a fresh station. The first has no answer.
// RESTART in place of a reading saves the network, and restores it into a new one.
fn run(readings: Str, gauge: Gauge = monsoon_gauge) -> Run {
  var network = network_of([1], Settings { ..monsoon_settings, gauge })
  var answers = List<Text>(), closed = List<Storm>()
  for reading in readings.split(',') {
    if reading.trim() == "RESTART" {
      network = after_restart(network)
      continue
    }

    update = feed(edit network, reading)[0]
    if update.verdict is not :first { answers.push(describe(update)) }
    if update.closed is some(storm) { closed.push(storm) }
  }

  Run { network, answers, closed }
}

fn describe(update: Update) -> Text {
  interval = update.interval else return update.verdict.name

  var text = "{span(interval.start, interval.end)} {interval.change.name} {interval.tips}"
  if interval.is_outage { text.add(" outage") }
  for line in news([update]) { text.add(", {line}") }
  text
}

// The open storm's total, and its peak for one of the periods.
fn Run.storm(self, period: Size) -> Text {
  storm = @network.open_storm(1) else return "none"
  peak = storm.peaks[period]
  wettest = peak.wettest.map(rain => depth(rain)) else "unknown"
  "{mm(storm.micrometers)}, peak {wettest}, {mm(peak.micrometers_left_out)} left out"
}

test "two storms in a day cross its threshold together, and keep their own peaks" {
  day = run("0:00 4000, 3:00 4120, 10:00 4120, 13:00 4220, 13:15 4222")
  expect day.answers == [
    "0:00-3:00 advanced 120 outage",
    "3:00-10:00 unchanged 0 outage, closes 60 mm 0:00-3:00",
    "10:00-13:00 advanced 100 outage, 100 mm in 1440 min with 110 mm 0:00-13:00",
    "13:00-13:15 advanced 2",
  ]

  expect day.storm(period: 2) == "51 mm, peak 51 mm 10:00-13:15, 0 mm left out"
}

test "an earlier storm's rain counts only while it's inside the period" {
  expect run("0:00 4000, 3:00 4120, 21:00 4120, 24:00 4220").answers.last()
    == "21:00-24:00 advanced 100 outage, 100 mm in 1440 min with 110 mm 0:00-24:00"
  expect run("0:00 4000, 3:00 4120, 21:00 4120, 24:01 4220").answers.last()
    == "21:00-24:01 advanced 100 outage"
}

test "a second storm doesn't announce a threshold that the day is still above" {
  expect run("0:00 4000, 3:00 4200, 10:00 4200, 13:00 4400").answers.last()
    == "10:00-13:00 advanced 200 outage"
}

test "a logger that's swapped in a two-day outage is a jump" {
  expect run("0:00 4000, 48:00 20000, 48:15 20002").answers
    == ["held", "0:00-48:15 jumped 2 outage"]
}

test "a daily limit of 0 is none, and a negative one is refused" {
  expect run("0:00 4000, 48:00 20000", Gauge { ..monsoon_gauge, max_tips_per_day: 0 }).answers
    == ["0:00-48:00 advanced 16000 outage"]
  expect run("0:00 4000", Gauge { ..monsoon_gauge, max_tips_per_day: -1 }) fails :gauge(
    :max_tips_per_day
  )
}

test "the daily limit is for each day or part of one" {
  expect run("0:00 4000, 24:00 6000").answers
    == ["0:00-24:00 advanced 2000 outage, 100 mm in 1440 min with 1000 mm 0:00-24:00"]
  expect run("0:00 4000, 24:00 6001").answers == ["held"]
  expect run("0:00 4000, 24:15 8000").answers == ["0:00-24:15 advanced 4000 outage"]
  expect run("0:00 4000, 24:15 8001").answers == ["held"]
}

test "the daily limit applies to a rollover, a restart and the tips since a jump" {
  expect run("0:00 65500, 48:00 3964").answers == ["0:00-48:00 rolled_over 4000 outage"]
  expect run("0:00 65500, 48:00 3965").answers == ["0:00-48:00 restarted 3965 outage"]
  expect run("0:00 9000, 48:00 4001").answers == ["held"]
  expect run("0:00 4000, 0:15 20000, 24:15 22001").answers == ["held", "held"]
}

test "after three held readings, nothing more is counted from the last good one" {
  garbage = "0:00 4000, 0:15 31000, 0:30 52000, 0:45 17000, 1:00 4500"
  expect run(garbage).network.silent_stations(3600) == [Silence { station: 1, since: 0 }]
  expect run("{garbage}, 1:15 4504, 1:30 4510").answers
    == ["held", "held", "held", "held", "0:00-1:15 jumped 4 outage", "1:15-1:30 advanced 6"]
}

test "a reading that's repeated or ignored doesn't add to the row" {
  extra = each("0:30 52000", "0:30 17000", "0:20 17000")
  expect run("0:00 4000, 0:15 31000, 0:30 52000, {extra}, 0:45 4010").answers.last()
    == "0:00-0:45 advanced 10 outage"
}

test "a counted reading ends the row" {
  expect run("0:00 4000, 0:15 31000, 0:30 52000, 0:45 4010, 1:00 17000, 1:15 4020").answers.last()
    == "0:45-1:15 advanced 10 outage"
}

test "after three held readings, neither a resend nor a restart is believed" {
  garbage = "0:00 4000, 0:15 31000, 0:30 52000, 0:45 17000"
  expect run("{garbage}, 0:45 4010, 1:00 4010, 1:15 4012").answers[3..]
    == ["conflicting", "held", "0:00-1:15 jumped 2 outage"]
  expect run("{garbage}, 1:00 0, 2:00 0").answers[3..] == ["held", "0:00-2:00 jumped 0 outage"]
}

test "after three held readings, a jump may roll over, or end at the old count" {
  garbage = "0:00 4000, 0:15 31000, 0:30 52000"
  expect run("{garbage}, 0:45 65530, 1:00 5").answers.last() == "0:00-1:00 jumped 11 outage"
  expect run("{garbage}, 0:45 17000, 1:00 4000, 1:15 4000").answers.last()
    == "0:00-1:15 jumped 0 outage"
}

test "one false 0 doesn't count the old tips again" {
  dry = run("0:00 140, 0:15 0, 0:30 140")
  expect dry.answers == ["0:00-0:15 restarted 0", "0:15-0:30 jumped 0 outage"]
  expect dry.storm(period: 0) == "none"
}

test "only the tips above the old count are rain, and they set no short peak" {
  wet = run("0:00 100, 0:15 0, 0:30 0, 0:45 140, 1:00 142")
  expect wet.answers == [
    "0:00-0:15 restarted 0",
    "0:15-0:30 unchanged 0",
    "0:30-0:45 jumped 40 outage",
    "0:45-1:00 advanced 2",
  ]

  expect wet.storm(period: 0) == "21 mm, peak 1 mm 0:45-1:00, 20 mm left out"
}

test "a real restart counts at once, and so does the rain after it" {
  expect run("0:00 4100, 0:15 40, 0:30 45").answers
    == ["0:00-0:15 restarted 40, 15 mm in 15 min with 20 mm 0:00-0:15", "0:15-0:30 advanced 5"]
  expect run("0:00 20, 0:15 0, 0:30 19, 0:45 25").answers
    == ["0:00-0:15 restarted 0", "0:15-0:30 advanced 19", "0:30-0:45 advanced 6"]
}

test "the count before a fall outlasts outages and readings that aren't counted" {
  between = each("7:00 0", "7:00 31000", "0:15 9", "0:10 9")
  expect run("0:00 140, 0:15 0, {between}, 7:15 142").answers.last() is some(answer)
    and answer.ends_with("7:15 jumped 2 outage")
}

test "a fall that may have been a rollover is undone too" {
  expect run("0:00 65000, 7:00 0, 800:00 65002").answers
    == ["0:00-7:00 rolled_over_or_restarted 0 outage", "7:00-800:00 jumped 2 outage"]
}

test "a second fall takes the place of the first" {
  expect run("0:00 140, 0:15 5, 0:30 0, 0:45 8").answers.last() == "0:30-0:45 jumped 3 outage"
}

test "rain that a stale count hid in an outage sets no short peak" {
  (truth, verdict) = each(("7:00 4120", "conflicting"), ("1:00 4120", "late"))
  day = run("0:00 4000, 7:00 4000, {truth}, 7:15 4120, 7:30 4160")
  expect day.answers == [
    "0:00-7:00 unchanged 0 outage",
    verdict,
    "7:00-7:15 advanced 120 outage",
    "7:15-7:30 advanced 40, 15 mm in 15 min with 20 mm 7:15-7:30",
  ]

  expect day.storm(period: 0) == "80 mm, peak 20 mm 7:15-7:30, 60 mm left out"
}

test "a reading with no more rain, or with too much, doesn't dispute an outage" {
  expect run("0:00 4000, 7:00 4120, 1:00 4100, 7:00 31000, 7:15 4160").answers == [
    "0:00-7:00 advanced 120 outage",
    "late",
    "conflicting",
    "7:00-7:15 advanced 40, 15 mm in 15 min with 20 mm 7:00-7:15",
  ]
}

test "only a reading from within the latest outage disputes it, and only if that's unmarked" {
  readings = each(
    "1:00 4000, 7:00 4000, 1:00 4003, 7:15 4002",
    "1:00 4000, 7:00 4000, 7:10 31000, 7:05 4001, 7:15 4002",
    "1:00 4000, 7:00 4000, 7:00 40, 7:15 4002",
    "6:45 4000, 7:00 4000, 7:00 4002, 7:15 4002",
    "1:00 4000, 6:45 4000, 7:00 4000, 2:00 4003, 7:15 4002",
    "1:00 0, 7:00 0, 7:00 2, 7:15 2",
  )

  expect run(readings).answers.last() == "7:00-7:15 advanced 2"
}

test "a dispute doesn't reopen a storm that the outage closed" {
  day = run("0:00 4000, 0:15 4010, 7:00 4010, 7:00 4130, 7:15 4130")
  expect day.answers[1..] == [
    "0:15-7:00 unchanged 0 outage, closes 5 mm 0:00-0:15",
    "conflicting",
    "7:00-7:15 advanced 120 outage",
  ]
  expect day.storm(period: 0) == "60 mm, peak unknown, 60 mm left out"
}

test "the interval after a dispute is an outage like any other" {
  disputed = "0:00 4000, 7:00 4000, 7:00 4120"
  expect run("{disputed}, 7:15 4000, 7:15 4120, 7:30 4120").answers.last()
    == "7:15-7:30 advanced 120 outage"
  expect run("{disputed}, 7:05 31000, 7:10 31002").answers.last() == "7:00-7:10 jumped 2 outage"
  expect run("0:00 65500, 7:00 0, 7:00 9, 7:15 0").answers.last()
    == "7:00-7:15 unchanged_or_restarted 0 outage"
}

test "a late reading can dispute an outage once it has ended, and twice is no more than once" {
  early = "0:00 4000, 2:00 31000, 1:00 4100, 7:00 4000"
  expect run("{early}, 7:15 4100").answers.last() is some(answer)
    and answer.starts_with("7:00-7:15 advanced 100, ")
  expect run("{early}, 1:00 4100, 1:00 4100, 7:15 4100, 1:00 4100, 7:30 4102").answers[3..]
    == ["late", "late", "7:00-7:15 advanced 100 outage", "late", "7:15-7:30 advanced 2"]
}

test "a storm and its alarms go on across restarts" {
  day = run("0:00 4000, 0:15 4040, RESTART, 0:15 4040, 0:30 4062, RESTART, 0:45 4070, 6:45 4070")

  expect day.answers == [
    "0:00-0:15 advanced 40, 15 mm in 15 min with 20 mm 0:00-0:15",
    "repeated",
    "0:15-0:30 advanced 22, 30 mm in 60 min with 31 mm 0:00-0:30",
    "0:30-0:45 advanced 8",
    "0:45-6:45 unchanged 0 outage, closes 35 mm 0:00-0:45",
  ]

  expect day.closed is [storm]
    and span(storm.start, storm.end) == "0:00-0:45"
    and storm.peaks[0].wettest.map(rain => depth(rain)) == "20 mm 0:00-0:15"
    and storm.gaps is [gap]
    and (span(gap.start, gap.end), gap.change, gap.is_outage) == ("0:45-6:45", :unchanged, true)
}

test "the time that the daemon was down is judged by the next reading" {
  expect run("0:00 4000, 0:15 4010, RESTART").network.silent_stations(3 * 3600)
    == [Silence { station: 1, since: 900 }]

  day = run("0:00 4000, 0:15 4010, RESTART, 3:15 4130")
  expect day.answers.last() == "0:15-3:15 advanced 120 outage"
  expect day.storm(period: 0) == "65 mm, peak 5 mm 0:00-0:15, 60 mm left out"
}

test "dry time counts across a restart" {
  expect run("0:00 4000, 0:15 4010, 3:15 4010, RESTART, 6:00 4010, 6:15 4010").answers[2..]
    == ["3:15-6:00 unchanged 0 outage", "6:00-6:15 unchanged 0, closes 5 mm 0:00-0:15"]
}

test "a closed storm's rain still raises alarms after a restart, and isn't handed over again" {
  day = run("0:00 4000, 3:00 4120, 10:00 4120, RESTART, 13:00 4220")
  expect day.answers[1..] == [
    "3:00-10:00 unchanged 0 outage, closes 60 mm 0:00-3:00",
    "10:00-13:00 advanced 100 outage, 100 mm in 1440 min with 110 mm 0:00-13:00",
  ]

  expect day.storm(period: 2) == "50 mm, peak 50 mm 10:00-13:00, 0 mm left out"
}

test "doubts outlast a restart" {
  expect run("0:00 4000, 0:15 31000, RESTART, 0:30 31002").answers.last()
    == "0:00-0:30 jumped 2 outage"
  expect run("0:00 4000, 0:15 31000, 0:30 52000, RESTART, 0:45 17000, RESTART, 1:00 4010").answers
    == ["held", "held", "held", "held"]
  expect run("0:00 140, 0:15 0, RESTART, 0:30 140").answers.last() == "0:15-0:30 jumped 0 outage"
  expect run("0:00 4000, 7:00 4000, RESTART, 7:00 4120, RESTART, 7:15 4120").answers.last()
    == "7:00-7:15 advanced 120 outage"
}

// Tries the readings as they are, and again with a restart after each.
fn run_both_ways(readings: Str) -> Run {
  if each(false, true) { run(readings.replace(",", ", RESTART,")) } else { run(readings) }
}

test "rain that fell while a clock was set back is an outage's" {
  behind = List.filled_by(13, i => "{clock(900 * (i + 1))} {4010 + 10 * i}").join(", ")
  day = run_both_ways("3:00 4000, {behind}, 3:30 4170")
  expect day.answers[..11].all(answer => answer == "late")
  expect day.answers[11..] == [
    "conflicting",
    "3:00-3:15 advanced 130 outage",
    "3:15-3:30 advanced 40, 15 mm in 15 min with 20 mm 3:15-3:30",
  ]

  expect day.storm(period: 0) == "85 mm, peak 20 mm 3:15-3:30, 65 mm left out"
}

test "a rollover passes any late reading's higher count" {
  expect run_both_ways("3:00 65500, 2:30 65520, 3:15 24").answers
    == ["late", "3:00-3:15 rolled_over 60 outage"]
}

test "an advance is an outage just if it reaches a late reading's higher count" {
  expect run_both_ways("0:00 4000, 0:15 4000, 0:05 4040, 0:30 4040").answers.last()
    == "0:15-0:30 advanced 40 outage"
  expect run_both_ways("0:00 4000, 0:15 4000, 0:05 4041, 0:30 4040").answers.last()
    == "0:15-0:30 advanced 40, 15 mm in 15 min with 20 mm 0:15-0:30"
}

test "a lower count, a wild one or a second one for the same time makes no outage" {
  readings = "0:00 4000, 0:15 4010, 0:05 4005, 0:10 31000, 0:15 4020, 0:30 4050"
  expect run_both_ways(readings).answers.last()
    == "0:15-0:30 advanced 40, 15 mm in 15 min with 20 mm 0:15-0:30"
}

test "nor does a copy of a reading from before a fall, or of a held one" {
  expect run_both_ways("0:00 40, 0:15 5, 0:30 20, 0:00 40, 0:45 60").answers.last()
    == "0:30-0:45 advanced 40, 15 mm in 15 min with 20 mm 0:30-0:45, "
      + "30 mm in 60 min with 30 mm 0:00-0:45"

  readings = "0:00 4000, 0:15 4160, 0:30 4010, 0:45 4150, 1:00 4150, 0:15 4160, 1:15 4190"
  expect run_both_ways(readings).answers.last()
    == "1:00-1:15 advanced 40, 15 mm in 15 min with 20 mm 1:00-1:15"
}

test "any one of several late counts will do, and they only touch the next interval" {
  late = each("0:05 4020, 0:10 4900", "0:05 4900, 0:10 4020")
  expect run_both_ways("0:00 4000, 0:15 4000, {late}, 0:30 4020, 0:45 4022").answers[3..]
    == ["0:15-0:30 advanced 20 outage", "0:30-0:45 advanced 2"]
  expect run_both_ways("0:00 4000, 0:15 4000, 0:05 4020, 0:30 4000, 0:45 4020").answers[2..]
    == ["0:15-0:30 unchanged 0", "0:30-0:45 advanced 20"]
}

test "a late count that disputes no outage can still make one" {
  readings = each(
    "1:00 4000, 7:00 4000, 1:00 4001, 7:15 4002",
    "1:00 4000, 6:45 4000, 7:00 4000, 2:00 4002, 7:15 4002",
  )

  expect run_both_ways(readings).answers.last() == "7:00-7:15 advanced 2 outage"
}

test "a reading that's held afterward doesn't undo a late count" {
  expect run_both_ways("3:00 4000, 0:15 4010, 3:15 31000, 3:15 4130").answers.last()
    == "3:00-3:15 advanced 130 outage"
}

test "a wrong count that comes twice makes no rain" {
  wrong = each(65_535, 31_000)
  dry = run_both_ways("0:00 100, 0:15 {wrong}, 0:30 {wrong}, 0:45 100")
  expect dry.answers == ["held", "0:00-0:30 jumped 0 outage", "0:30-0:45 jumped 0 outage"]
  expect dry.storm(period: 0) == "none"
}

test "after a stuck count, only the tips since the last good one before it are rain" {
  wet = run_both_ways("0:00 4040, 0:15 3912, 0:30 3912, 0:45 3912, 1:00 4050, 1:15 4090")
  expect wet.answers[3..]
    == ["0:45-1:00 jumped 10 outage", "1:00-1:15 advanced 40, 15 mm in 15 min with 20 mm 1:00-1:15"]

  expect wet.storm(period: 0) == "25 mm, peak 20 mm 1:00-1:15, 5 mm left out"
}

test "a counter that goes on from where it jumped to is counted in full" {
  expect run_both_ways("0:00 4000, 0:15 9000, 0:30 9000, 0:45 9040").answers.last()
    == "0:30-0:45 advanced 40, 15 mm in 15 min with 20 mm 0:30-0:45"
  expect run_both_ways("0:00 4040, 0:15 3912, 0:30 3912, 0:45 3952, 1:00 4052").answers.last()
    == "0:45-1:00 advanced 100, 30 mm in 60 min with 70 mm 0:30-1:00, "
      + "50 mm in 60 min with 70 mm 0:30-1:00"

  garbage = "0:00 4000, 0:15 31000, 0:30 52000, 0:45 17000"
  expect run_both_ways("{garbage}, 1:00 4000, 1:15 4000, 1:30 4040").answers.last()
    == "1:15-1:30 advanced 40, 15 mm in 15 min with 20 mm 1:15-1:30"
}

test "the reading before a jump outlasts outages and readings that aren't counted" {
  between = each("7:00 3912", "7:00 31000", "0:30 9", "0:10 9")
  expect run_both_ways("0:00 4040, 0:15 3912, 0:30 3912, {between}, 7:15 4042").answers.last()
      is some(answer)
    and answer.ends_with("7:15 jumped 2 outage")
}

test "a return from a jump may roll over, or come by way of a held reading" {
  expect run_both_ways("0:00 65530, 0:15 65400, 0:30 65400, 0:45 4").answers.last()
    == "0:30-0:45 jumped 10 outage"
  expect run_both_ways("0:00 4000, 0:15 9000, 0:30 9000, 0:35 3990, 0:45 4010").answers.last()
    == "0:30-0:45 jumped 10 outage"
}

test "a return that a restart explains with fewer tips is a restart" {
  expect run_both_ways("0:00 65522, 0:15 65390, 0:30 65390, 0:45 24").answers.last()
    == "0:30-0:45 restarted 24"
}

test "a later jump takes the place of the first" {
  jumps = "0:00 4040, 0:15 9000, 0:30 9000, 0:45 3912, 1:00 3912"
  expect run_both_ways("{jumps}, 1:15 4040").answers.last() is some(answer)
    and answer.starts_with("1:00-1:15 advanced 128, ")
  expect run_both_ways("{jumps}, 99:00 9002").answers.last() == "1:00-99:00 jumped 2 outage"
}
