// The interval that reaches a late reading's higher count is an outage, as when a clock is set
// back.

import ../../helpers { clock }
import ./runs { open_storm, run }

test "rain that fell while a clock was set back is an outage's" {
  behind = List.filled_by(13, i => "{clock(900 * (i + 1))} {4010 + 10 * i}").join(", ")
  day = run("3:00 4000, {behind}, 3:30 4170")
  expect day.answers[..11].all(answer => answer == "late")
  expect day.answers[11..] == [
    "conflicting",
    "3:00-3:15 advanced 130 outage",
    "3:15-3:30 advanced 40, 15 mm in 15 min with 20 mm 3:15-3:30",
  ]

  expect open_storm(day, period: 0) == "85 mm, peak 20 mm 3:15-3:30, 65 mm left out"
}

test "a rollover passes any late reading's higher count" {
  expect run("3:00 65500, 2:30 65520, 3:15 24").answers
    == ["late", "3:00-3:15 rolled_over 60 outage"]
}

test "an advance is an outage just if it reaches a late reading's higher count" {
  expect run("0:00 4000, 0:15 4000, 0:05 4040, 0:30 4040").answers.last()
    == "0:15-0:30 advanced 40 outage"
  expect run("0:00 4000, 0:15 4000, 0:05 4041, 0:30 4040").answers.last()
    == "0:15-0:30 advanced 40, 15 mm in 15 min with 20 mm 0:15-0:30"
}

test "a lower count, a wild one or a second one for the same time makes no outage" {
  readings = "0:00 4000, 0:15 4010, 0:05 4005, 0:10 31000, 0:15 4020, 0:30 4050"
  expect run(readings).answers.last()
    == "0:15-0:30 advanced 40, 15 mm in 15 min with 20 mm 0:15-0:30"
}

test "nor does a copy of a reading from before a fall, or of a held one" {
  expect run("0:00 40, 0:15 5, 0:30 20, 0:00 40, 0:45 60").answers.last()
    == "0:30-0:45 advanced 40, 15 mm in 15 min with 20 mm 0:30-0:45, "
      + "30 mm in 60 min with 30 mm 0:00-0:45"

  readings = "0:00 4000, 0:15 4160, 0:30 4010, 0:45 4150, 1:00 4150, 0:15 4160, 1:15 4190"
  expect run(readings).answers.last()
    == "1:00-1:15 advanced 40, 15 mm in 15 min with 20 mm 1:00-1:15"
}

test "any one of several late counts will do, and they only touch the next interval" {
  late = each("0:05 4020, 0:10 4900", "0:05 4900, 0:10 4020")
  expect run("0:00 4000, 0:15 4000, {late}, 0:30 4020, 0:45 4022").answers[3..]
    == ["0:15-0:30 advanced 20 outage", "0:30-0:45 advanced 2"]
  expect run("0:00 4000, 0:15 4000, 0:05 4020, 0:30 4000, 0:45 4020").answers[2..]
    == ["0:15-0:30 unchanged 0", "0:30-0:45 advanced 20"]
}

test "a late count that disputes no outage can still make one" {
  readings = each(
    "1:00 4000, 7:00 4000, 1:00 4001, 7:15 4002",
    "1:00 4000, 6:45 4000, 7:00 4000, 2:00 4002, 7:15 4002",
  )

  expect run(readings).answers.last() == "7:00-7:15 advanced 2 outage"
}

test "a reading that's held afterward doesn't undo a late count" {
  expect run("3:00 4000, 0:15 4010, 3:15 31000, 3:15 4130").answers.last()
    == "3:00-3:15 advanced 130 outage"
}

test "an outage that a late count made can be disputed" {
  day = run("0:00 4000, 0:15 4000, 0:05 4010, 0:30 4010, 0:30 4050, 0:45 4050, 1:00 4090")
  expect day.answers[1..] == [
    "late",
    "0:15-0:30 advanced 10 outage",
    "conflicting",
    "0:30-0:45 advanced 40 outage",
    "0:45-1:00 advanced 40, 15 mm in 15 min with 20 mm 0:45-1:00",
  ]

  expect open_storm(day, period: 0) == "45 mm, peak 20 mm 0:45-1:00, 25 mm left out"
}

test "a late count doesn't make an outage of a restart" {
  expect run("0:00 4000, 0:15 4010, 0:05 4020, 0:30 40").answers.last()
    == "0:15-0:30 restarted 40, 15 mm in 15 min with 20 mm 0:15-0:30"
}

test "a late reading is disregarded up to the time of a rollover, and no later" {
  expect run("2:45 65530, 3:00 4, 0:15 24, 3:15 44").answers.last()
    == "3:00-3:15 advanced 40, 15 mm in 15 min with 20 mm 3:00-3:15"
  expect run("2:45 65530, 3:00 4, 3:15 4, 3:01 24, 3:30 44").answers.last()
    == "3:15-3:30 advanced 40 outage"
}
