import ./helpers { usual_gauge }

// Returns each reading's verdict, and the tips that it added.
fn follow(readings: [(gauge.Time, Size)]) -> List<(Verdict, Int)> {
  var counter = Counter.new(usual_gauge), answers = List<(Verdict, Int)>()
  for (time, count) in readings {
    (verdict, interval) = counter.advance(Sample { time, counter: count })
    answers.push((verdict, interval?.tips else 0))
  }

  answers
}

test "the first reading isn't rain" {
  expect follow([(0, 500), (60, 503)]) == [(:first, 0), (:counted, 3)]
}

test "a report that's sent again adds nothing, and isn't taken for a restart" {
  expect follow([(0, 1), (60, 4), (60, 4), (0, 1), (120, 5)])
    == [(:first, 0), (:counted, 3), (:repeated, 0), (:late, 0), (:counted, 1)]
}

test "a second count for the same time is made up by the next reading" {
  expect follow([(0, 1), (60, 4), (60, 5), (120, 5)])
    == [(:first, 0), (:counted, 3), (:conflicting, 0), (:counted, 1)]
}

test "one garbled count costs no rain" {
  expect follow([(0, 10), (60, each(500, 30_000)), (120, 12)])
    == [(:first, 0), (:held, 0), (:counted, 2)]
}

test "a garbled count at the top of the range isn't taken for a rollover" {
  expect follow([(0, 10), (60, 65_535), (120, 12)]) == [(:first, 0), (:held, 0), (:counted, 2)]
}

test "a jump never turns into rain, however late the next reading is" {
  expect follow([(0, 10), (60, 5000), (each(120, 86_400), 5002)])
    == [(:first, 0), (:held, 0), (:counted, 2)]
}

test "a jump leaves a gap that reaches back to the last good reading" {
  var counter = Counter.new(usual_gauge)
  _ = counter.advance(Sample { time: 0, counter: 10 })
  _ = counter.advance(Sample { time: 600, counter: 5000 })
  expect counter.advance(Sample { time: 660, counter: 5001 }).1
    == Interval { start: 0, end: 660, change: :jumped, is_outage: true, tips: 1, micrometers: 200 }
}

test "a held report can't vouch for itself by being sent again" {
  expect follow([(0, 10), (60, 5000), (60, 5000), (120, 11)])
    == [(:first, 0), (:held, 0), (:repeated, 0), (:counted, 1)]
}

test "a held count gives way to a believable one for the same time, and to no other" {
  expect follow([(0, 10), (60, 5000), (60, 9000), (60, 12), (60, 13), (60, 5000), (120, 13)]) == [
    (:first, 0),
    (:held, 0),
    (:conflicting, 0),
    (:counted, 2),
    (:conflicting, 0),
    (:conflicting, 0),
    (:counted, 1),
  ]
}

test "a count that's one past a held one for the same time doesn't make it a jump" {
  expect follow([(0, 10), (60, 5000), (60, 5001), (120, 11)])
    == [(:first, 0), (:held, 0), (:conflicting, 0), (:counted, 1)]
}

test "a garbled count doesn't turn a rollover into a restart" {
  expect follow([(0, 65_530), (60, 30_000), (120, 2)]) == [(:first, 0), (:held, 0), (:counted, 8)]
}

test "a second garbled count takes the place of the first" {
  expect follow([(0, 10), (60, 5000), (120, 9000), (180, 11)])
    == [(:first, 0), (:held, 0), (:held, 0), (:counted, 1)]
}

test "a jump to a low count isn't taken for a restart and a downpour" {
  expect follow([(0, 4000), (60, 100), (each(600, 86_400), 102)])
    == [(:first, 0), (:held, 0), (:counted, 2)]
}

test "a restart that follows a garbled count keeps its tips" {
  expect follow([(0, 4000), (60, 30_000), (120, 3)]) == [(:first, 0), (:held, 0), (:counted, 3)]
}

test "a counter can roll over just after a jump" {
  expect follow([(0, 65_400), (60, 65_535), (600, 2)]) == [(:first, 0), (:held, 0), (:counted, 3)]
}

test "a held count is forgotten once a reading has been counted" {
  expect follow([(0, 10), (60, 100), (120, 11), (600, 101)])
    == [(:first, 0), (:held, 0), (:counted, 1), (:counted, 90)]
}
