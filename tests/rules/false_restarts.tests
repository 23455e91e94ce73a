// A counter that goes back to its count from before a fall probably never restarted.

import ./runs { open_storm, run }

test "one false 0 doesn't count the old tips again" {
  dry = run("0:00 140, 0:15 0, 0:30 140")
  expect dry.answers == ["0:00-0:15 restarted 0", "0:15-0:30 jumped 0 outage"]
  expect open_storm(dry, period: 0) == "none"
}

test "only the tips above the old count are rain, and they set no short peak" {
  wet = run("0:00 100, 0:15 0, 0:30 0, 0:45 140, 1:00 142")
  expect wet.answers == [
    "0:00-0:15 restarted 0",
    "0:15-0:30 unchanged 0",
    "0:30-0:45 jumped 40 outage",
    "0:45-1:00 advanced 2",
  ]

  expect open_storm(wet, period: 0) == "21 mm, peak 1 mm 0:45-1:00, 20 mm left out"
}

test "a real restart counts at once, and so does the rain after it" {
  expect run("0:00 4100, 0:15 40, 0:30 45").answers
    == ["0:00-0:15 restarted 40, 15 mm in 15 min with 20 mm 0:00-0:15", "0:15-0:30 advanced 5"]
  expect run("0:00 20, 0:15 0, 0:30 19, 0:45 25").answers
    == ["0:00-0:15 restarted 0", "0:15-0:30 advanced 19", "0:30-0:45 advanced 6"]
}

test "the count before a fall outlasts outages and readings that aren't counted" {
  between = each("7:00 0", "7:00 31000", "0:15 9", "0:10 9")
  expect run("0:00 140, 0:15 0, {between}, 7:15 142").answers.last() is some(answer)
    and answer.ends_with("7:15 jumped 2 outage")
}

test "a fall that may have been a rollover is undone too" {
  expect run("0:00 65000, 7:00 0, 800:00 65002").answers
    == ["0:00-7:00 rolled_over_or_restarted 0 outage", "7:00-800:00 jumped 2 outage"]
}

test "a second fall takes the place of the first" {
  expect run("0:00 140, 0:15 5, 0:30 0, 0:45 8").answers.last() == "0:30-0:45 jumped 3 outage"
}
