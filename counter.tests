import ./helpers { usual_gauge }

// Returns each reading's verdict, and the tips that it added.
fn follow(readings: [(gauge.Time, Size)]) -> List<(Verdict, Int)> {
  var counter = Counter.new(usual_gauge), answers = List<(Verdict, Int)>()
  for (time, count) in readings {
    (verdict, interval) = counter.advance(Sample { time, counter: count })
    answers.push((verdict, interval?.tips else 0))
  }

  answers
}

test "the first reading isn't rain" {
  expect follow([(0, 500), (60, 503)]) == [(:first, 0), (:counted, 3)]
}

test "a report that's sent again adds nothing, and isn't taken for a restart" {
  expect follow([(0, 1), (60, 4), (60, 4), (0, 1), (120, 5)])
    == [(:first, 0), (:counted, 3), (:repeated, 0), (:late, 0), (:counted, 1)]
}

test "a second count for the same time is made up by the next reading" {
  expect follow([(0, 1), (60, 4), (60, 5), (120, 5)])
    == [(:first, 0), (:counted, 3), (:conflicting, 0), (:counted, 1)]
}

test "one garbled count costs no rain" {
  expect follow([(0, 10), (60, each(500, 30_000)), (120, 12)])
    == [(:first, 0), (:held, 0), (:counted, 2)]
}
