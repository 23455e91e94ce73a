// An ignored reading that shows more rain in an outage makes the next interval an outage too.

import ./runs { open_storm, run }

test "rain that a stale count hid in an outage sets no short peak" {
  (truth, verdict) = each(("7:00 4120", "conflicting"), ("1:00 4120", "late"))
  day = run("0:00 4000, 7:00 4000, {truth}, 7:15 4120, 7:30 4160")
  expect day.answers == [
    "0:00-7:00 unchanged 0 outage",
    verdict,
    "7:00-7:15 advanced 120 outage",
    "7:15-7:30 advanced 40, 15 mm in 15 min with 20 mm 7:15-7:30",
  ]

  expect open_storm(day, period: 0) == "80 mm, peak 20 mm 7:15-7:30, 60 mm left out"
}

test "a reading with no more rain, or with too much, doesn't dispute an outage" {
  expect run("0:00 4000, 7:00 4120, 1:00 4100, 7:00 31000, 7:15 4160").answers == [
    "0:00-7:00 advanced 120 outage",
    "late",
    "conflicting",
    "7:00-7:15 advanced 40, 15 mm in 15 min with 20 mm 7:00-7:15",
  ]
}

test "only a reading from within the latest outage disputes it, and only if that's unmarked" {
  readings = each(
    "1:00 4000, 7:00 4000, 1:00 4003, 7:15 4002",
    "1:00 4000, 7:00 4000, 7:10 31000, 7:05 4001, 7:15 4002",
    "1:00 4000, 7:00 4000, 7:00 40, 7:15 4002",
    "6:45 4000, 7:00 4000, 7:00 4002, 7:15 4002",
    "1:00 4000, 6:45 4000, 7:00 4000, 2:00 4003, 7:15 4002",
    "1:00 0, 7:00 0, 7:00 2, 7:15 2",
  )

  expect run(readings).answers.last() == "7:00-7:15 advanced 2"
}

test "a dispute doesn't reopen a storm that the outage closed" {
  day = run("0:00 4000, 0:15 4010, 7:00 4010, 7:00 4130, 7:15 4130")
  expect day.answers[1..] == [
    "0:15-7:00 unchanged 0 outage, closes 5 mm 0:00-0:15",
    "conflicting",
    "7:00-7:15 advanced 120 outage",
  ]
  expect open_storm(day, period: 0) == "60 mm, peak unknown, 60 mm left out"
}

test "the interval after a dispute is an outage like any other" {
  disputed = "0:00 4000, 7:00 4000, 7:00 4120"
  expect run("{disputed}, 7:15 4000, 7:15 4120, 7:30 4120").answers.last()
    == "7:15-7:30 advanced 120 outage"
  expect run("{disputed}, 7:05 31000, 7:10 31002").answers.last() == "7:00-7:10 jumped 2 outage"
  expect run("0:00 65500, 7:00 0, 7:00 9, 7:15 0").answers.last()
    == "7:00-7:15 unchanged_or_restarted 0 outage"
}

test "a late reading can dispute an outage once it has ended, and twice is no more than once" {
  early = "0:00 4000, 2:00 31000, 1:00 4100, 7:00 4000"
  expect run("{early}, 7:15 4100").answers.last() is some(answer)
    and answer.starts_with("7:00-7:15 advanced 100, ")
  expect run("{early}, 1:00 4100, 1:00 4100, 7:15 4100, 1:00 4100, 7:30 4102").answers[3..]
    == ["late", "late", "7:00-7:15 advanced 100 outage", "late", "7:15-7:30 advanced 2"]
}

test "a count that rolled over from outside the margin disputes nothing" {
  expect run("0:00 65300, 7:00 65300, 7:00 100, 7:15 100").answers[1..] == [
    "conflicting",
    "7:00-7:15 restarted 100, 15 mm in 15 min with 50 mm 7:00-7:15, "
      + "30 mm in 60 min with 50 mm 7:00-7:15, 50 mm in 60 min with 50 mm 7:00-7:15",
  ]
}
