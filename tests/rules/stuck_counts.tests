// A counter that goes back to where it jumped from was probably stuck at a wrong count.

import ./runs { open_storm, run }

test "a wrong count that comes twice makes no rain" {
  wrong = each(65_535, 31_000)
  dry = run("0:00 100, 0:15 {wrong}, 0:30 {wrong}, 0:45 100")
  expect dry.answers == ["held", "0:00-0:30 jumped 0 outage", "0:30-0:45 jumped 0 outage"]
  expect open_storm(dry, period: 0) == "none"
}

test "after a stuck count, only the tips since the last good one before it are rain" {
  wet = run("0:00 4040, 0:15 3912, 0:30 3912, 0:45 3912, 1:00 4050, 1:15 4090")
  expect wet.answers[3..]
    == ["0:45-1:00 jumped 10 outage", "1:00-1:15 advanced 40, 15 mm in 15 min with 20 mm 1:00-1:15"]

  expect open_storm(wet, period: 0) == "25 mm, peak 20 mm 1:00-1:15, 5 mm left out"
}

test "a counter that goes on from where it jumped to is counted in full" {
  expect run("0:00 4000, 0:15 9000, 0:30 9000, 0:45 9040").answers.last()
    == "0:30-0:45 advanced 40, 15 mm in 15 min with 20 mm 0:30-0:45"
  expect run("0:00 4040, 0:15 3912, 0:30 3912, 0:45 3952, 1:00 4052").answers.last()
    == "0:45-1:00 advanced 100, 30 mm in 60 min with 70 mm 0:30-1:00, "
      + "50 mm in 60 min with 70 mm 0:30-1:00"

  garbage = "0:00 4000, 0:15 31000, 0:30 52000, 0:45 17000"
  expect run("{garbage}, 1:00 4000, 1:15 4000, 1:30 4040").answers.last()
    == "1:15-1:30 advanced 40, 15 mm in 15 min with 20 mm 1:15-1:30"
}

test "the reading before a jump outlasts outages and readings that aren't counted" {
  between = each("7:00 3912", "7:00 31000", "0:30 9", "0:10 9")
  expect run("0:00 4040, 0:15 3912, 0:30 3912, {between}, 7:15 4042").answers.last() is some(answer)
    and answer.ends_with("7:15 jumped 2 outage")
}

test "a return from a jump may roll over, or come by way of a held reading" {
  expect run("0:00 65530, 0:15 65400, 0:30 65400, 0:45 4").answers.last()
    == "0:30-0:45 jumped 10 outage"
  expect run("0:00 4000, 0:15 9000, 0:30 9000, 0:35 3990, 0:45 4010").answers.last()
    == "0:30-0:45 jumped 10 outage"
}

test "a return that a restart explains with fewer tips is a restart" {
  expect run("0:00 65522, 0:15 65390, 0:30 65390, 0:45 24").answers.last()
    == "0:30-0:45 restarted 24"
}

test "a later jump takes the place of the first" {
  jumps = "0:00 4040, 0:15 9000, 0:30 9000, 0:45 3912, 1:00 3912"
  expect run("{jumps}, 1:15 4040").answers.last() is some(answer)
    and answer.starts_with("1:00-1:15 advanced 128, ")
  expect run("{jumps}, 99:00 9002").answers.last() == "1:00-99:00 jumped 2 outage"
}
