// After three held readings in a row, nothing more is counted from the last good one.

import ../../raingauge { Silence }
import ./runs { run }

test "after three held readings, nothing more is counted from the last good one" {
  garbage = "0:00 4000, 0:15 31000, 0:30 52000, 0:45 17000, 1:00 4500"
  expect run(garbage).network.silent_stations(3600) == [Silence { station: 1, since: 0 }]
  expect run("{garbage}, 1:15 4504, 1:30 4510").answers
    == ["held", "held", "held", "held", "0:00-1:15 jumped 4 outage", "1:15-1:30 advanced 6"]
}

test "a reading that's repeated or ignored doesn't add to the row" {
  extra = each("0:30 52000", "0:30 17000", "0:20 17000")
  expect run("0:00 4000, 0:15 31000, 0:30 52000, {extra}, 0:45 4010").answers.last()
    == "0:00-0:45 advanced 10 outage"
}

test "a counted reading ends the row" {
  expect run("0:00 4000, 0:15 31000, 0:30 52000, 0:45 4010, 1:00 17000, 1:15 4020").answers.last()
    == "0:45-1:15 advanced 10 outage"
}

test "after three held readings, neither a resend nor a restart is believed" {
  garbage = "0:00 4000, 0:15 31000, 0:30 52000, 0:45 17000"
  expect run("{garbage}, 0:45 4010, 1:00 4010, 1:15 4012").answers[3..]
    == ["conflicting", "held", "0:00-1:15 jumped 2 outage"]
  expect run("{garbage}, 1:00 0, 2:00 0").answers[3..] == ["held", "0:00-2:00 jumped 0 outage"]
}

test "after three held readings, a jump may roll over, or end at the old count" {
  garbage = "0:00 4000, 0:15 31000, 0:30 52000"
  expect run("{garbage}, 0:45 65530, 1:00 5").answers.last() == "0:00-1:00 jumped 11 outage"
  expect run("{garbage}, 0:45 17000, 1:00 4000, 1:15 4000").answers.last()
    == "0:00-1:15 jumped 0 outage"
}
