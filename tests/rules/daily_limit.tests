// More rain than the daily limit isn't believed.

import ../../gauge { Gauge }
import ../../helpers { monsoon_gauge, monsoon_settings }
import ../../station { Settings }
import ./runs { run }

fn with_limit(max_tips_per_day: Int) -> Settings {
  Settings { ..monsoon_settings, gauge: Gauge { ..monsoon_gauge, max_tips_per_day } }
}

test "a logger that's swapped in a two-day outage is a jump" {
  expect run("0:00 4000, 48:00 20000, 48:15 20002").answers
    == ["held", "0:00-48:15 jumped 2 outage"]
}

test "a daily limit of 0 is none, and a negative one is refused" {
  expect run("0:00 4000, 48:00 20000", with_limit(0)).answers
    == ["0:00-48:00 advanced 16000 outage"]
  expect run("0:00 4000", with_limit(-1)) fails :gauge(:max_tips_per_day)
}

test "the daily limit is for each day or part of one" {
  expect run("0:00 4000, 24:00 6000").answers
    == ["0:00-24:00 advanced 2000 outage, 100 mm in 1440 min with 1000 mm 0:00-24:00"]
  expect run("0:00 4000, 24:00 6001").answers == ["held"]
  expect run("0:00 4000, 24:15 8000").answers == ["0:00-24:15 advanced 4000 outage"]
  expect run("0:00 4000, 24:15 8001").answers == ["held"]
}

test "the daily limit applies to a rollover, a restart and the tips since a jump" {
  expect run("0:00 65500, 48:00 3964").answers == ["0:00-48:00 rolled_over 4000 outage"]
  expect run("0:00 65500, 48:00 3965").answers == ["0:00-48:00 restarted 3965 outage"]
  expect run("0:00 9000, 48:00 4001").answers == ["held"]
  expect run("0:00 4000, 0:15 20000, 24:15 22001").answers == ["held", "held"]
}
