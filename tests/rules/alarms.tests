// Alarms go by all of a station's rain, whichever storm it fell in.

import ../../helpers { monsoon_settings }
import ../../station { Settings }
import ../../window { Period }
import ./runs { open_storm, run }

test "two storms in a day cross its threshold together, and keep their own peaks" {
  day = run("0:00 4000, 3:00 4120, 10:00 4120, 13:00 4220, 13:15 4222")
  expect day.answers == [
    "0:00-3:00 advanced 120 outage",
    "3:00-10:00 unchanged 0 outage, closes 60 mm 0:00-3:00",
    "10:00-13:00 advanced 100 outage, 100 mm in 1440 min with 110 mm 0:00-13:00",
    "13:00-13:15 advanced 2",
  ]

  expect open_storm(day, period: 2) == "51 mm, peak 51 mm 10:00-13:15, 0 mm left out"
}

test "an earlier storm's rain counts only while it's inside the period" {
  expect run("0:00 4000, 3:00 4120, 21:00 4120, 24:00 4220").answers.last()
    == "21:00-24:00 advanced 100 outage, 100 mm in 1440 min with 110 mm 0:00-24:00"
  expect run("0:00 4000, 3:00 4120, 21:00 4120, 24:01 4220").answers.last()
    == "21:00-24:01 advanced 100 outage"
}

test "a second storm doesn't announce a threshold that the day is still above" {
  expect run("0:00 4000, 3:00 4200, 10:00 4200, 13:00 4400").answers.last()
    == "10:00-13:00 advanced 200 outage"
}

// README.md gives this way round a lost report, and its cost.
const hour_twice = Settings {
  ..monsoon_settings,
  periods: [
    Period { length: 3600 },
    Period { length: 3600, counts_outages: true, thresholds: [30_000, 50_000] },
  ],
}

test "one lost report silences a short period, but not a second one that counts outages" {
  expect run("0:00 4000, 0:30 4280").answers
    == ["0:00-0:30 advanced 280 outage, 100 mm in 1440 min with 140 mm 0:00-0:30"]

  day = run("0:00 4000, 0:30 4280, 0:45 4290", hour_twice)
  expect day.answers == [
    "0:00-0:30 advanced 280 outage, 30 mm in 60 min with 140 mm 0:00-0:30, "
      + "50 mm in 60 min with 140 mm 0:00-0:30",
    "0:30-0:45 advanced 10",
  ]

  expect open_storm(day, period: 0) == "145 mm, peak 5 mm 0:30-0:45, 140 mm left out"
  expect open_storm(day, period: 1) == "145 mm, peak 145 mm 0:00-0:45, 0 mm left out"
}

test "a disputed outage's rain raises the alarms of a period that counts outages" {
  expect run("0:00 4000, 7:00 4000, 7:00 4120, 7:15 4120", hour_twice).answers.last()
    == "7:00-7:15 advanced 120 outage, 30 mm in 60 min with 60 mm 7:00-7:15, "
      + "50 mm in 60 min with 60 mm 7:00-7:15"
}
