// Alarms go by all of a station's rain, whichever storm it fell in.

import ./runs { open_storm, run }

test "two storms in a day cross its threshold together, and keep their own peaks" {
  day = run("0:00 4000, 3:00 4120, 10:00 4120, 13:00 4220, 13:15 4222")
  expect day.answers == [
    "0:00-3:00 advanced 120 outage",
    "3:00-10:00 unchanged 0 outage, closes 60 mm 0:00-3:00",
    "10:00-13:00 advanced 100 outage, 100 mm in 1440 min with 110 mm 0:00-13:00",
    "13:00-13:15 advanced 2",
  ]

  expect open_storm(day, period: 2) == "51 mm, peak 51 mm 10:00-13:15, 0 mm left out"
}

test "an earlier storm's rain counts only while it's inside the period" {
  expect run("0:00 4000, 3:00 4120, 21:00 4120, 24:00 4220").answers.last()
    == "21:00-24:00 advanced 100 outage, 100 mm in 1440 min with 110 mm 0:00-24:00"
  expect run("0:00 4000, 3:00 4120, 21:00 4120, 24:01 4220").answers.last()
    == "21:00-24:01 advanced 100 outage"
}

test "a second storm doesn't announce a threshold that the day is still above" {
  expect run("0:00 4000, 3:00 4200, 10:00 4200, 13:00 4400").answers.last()
    == "10:00-13:00 advanced 200 outage"
}
