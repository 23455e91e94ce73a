// Storms, alarms and doubts go on when the daemon saves, exits and starts again.

import ../../helpers { depth, span }
import ../../raingauge { Silence }
import ./runs { open_storm, run }

test "a storm and its alarms go on across restarts" {
  day = run("0:00 4000, 0:15 4040, RESTART, 0:15 4040, 0:30 4062, RESTART, 0:45 4070, 6:45 4070")

  expect day.answers == [
    "0:00-0:15 advanced 40, 15 mm in 15 min with 20 mm 0:00-0:15",
    "repeated",
    "0:15-0:30 advanced 22, 30 mm in 60 min with 31 mm 0:00-0:30",
    "0:30-0:45 advanced 8",
    "0:45-6:45 unchanged 0 outage, closes 35 mm 0:00-0:45",
  ]

  expect day.closed is [storm]
    and span(storm.start, storm.end) == "0:00-0:45"
    and storm.peaks[0].wettest.map(rain => depth(rain)) == "20 mm 0:00-0:15"
    and storm.gaps is [gap]
    and (span(gap.start, gap.end), gap.change, gap.is_outage) == ("0:45-6:45", :unchanged, true)
}

test "the time that the daemon was down is judged by the next reading" {
  expect run("0:00 4000, 0:15 4010, RESTART").network.silent_stations(3 * 3600)
    == [Silence { station: 1, since: 900 }]

  day = run("0:00 4000, 0:15 4010, RESTART, 3:15 4130")
  expect day.answers.last() == "0:15-3:15 advanced 120 outage"
  expect open_storm(day, period: 0) == "65 mm, peak 5 mm 0:00-0:15, 60 mm left out"
}

test "dry time counts across a restart" {
  expect run("0:00 4000, 0:15 4010, 3:15 4010, RESTART, 6:00 4010, 6:15 4010").answers[2..]
    == ["3:15-6:00 unchanged 0 outage", "6:00-6:15 unchanged 0, closes 5 mm 0:00-0:15"]
}

test "a closed storm's rain still raises alarms after a restart, and isn't handed over again" {
  day = run("0:00 4000, 3:00 4120, 10:00 4120, RESTART, 13:00 4220")
  expect day.answers[1..] == [
    "3:00-10:00 unchanged 0 outage, closes 60 mm 0:00-3:00",
    "10:00-13:00 advanced 100 outage, 100 mm in 1440 min with 110 mm 0:00-13:00",
  ]

  expect open_storm(day, period: 2) == "50 mm, peak 50 mm 10:00-13:00, 0 mm left out"
}

test "doubts outlast a restart" {
  expect run("0:00 4000, 0:15 31000, RESTART, 0:30 31002").answers.last()
    == "0:00-0:30 jumped 2 outage"
  expect run("0:00 4000, 0:15 31000, 0:30 52000, RESTART, 0:45 17000, RESTART, 1:00 4010").answers
    == ["held", "held", "held", "held"]
  expect run("0:00 140, 0:15 0, RESTART, 0:30 140").answers.last() == "0:15-0:30 jumped 0 outage"
  expect run("0:00 4000, 7:00 4000, RESTART, 7:00 4120, RESTART, 7:15 4120").answers.last()
    == "7:00-7:15 advanced 120 outage"
}
