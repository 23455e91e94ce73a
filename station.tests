import ./gauge { Time }
import ./helpers { usual_settings }

// Pushes readings of (minute, counter), and returns what each brought.
fn Station.feed(edit self, readings: [(Int, Size)]) -> List<Update> {
  var updates = List<Update>()
  for (minute, counter) in readings { updates.push(@push(Sample { time: minute * 60, counter })) }
  updates
}

// Returns the storms that the readings close.
fn storms(readings: [(Int, Size)]) -> List<Storm> {
  var station = Station.new(usual_settings)
  station.feed(readings).filter_map(update => update.closed)
}

// Routine reports of one count, every ten minutes.
fn steady(from: Int, to: Int, counter: Size) -> List<(Int, Size)> {
  List.filled_by((to - from) / 10 + 1, i => (from + 10 * i, counter))
}

test "a storm closes on the reading that completes its dry spell" {
  rain: List<(Int, Size)> = [(0, 5), (10, 8), (20, 8), (30, 12)]
  expect storms(rain + steady(39, 89, 12)).is_empty()
  expect storms(rain + steady(40, 90, 12)) is [storm]
    and (storm.start, storm.end, storm.tips, storm.micrometers) == (0, 30 * 60, 7, 1400)
    and storm.ending == :dry_spell
}

test "a long dry spell divides two storms, and a shorter one doesn't" {
  expect storms([(0, 5)] + steady(10, 70, 6) + steady(80, 200, 8)).map(s => s.tips) == [1, 2]
  expect storms([(0, 5)] + steady(10, 60, 6) + steady(70, 200, 8)).map(s => s.tips) == [3]
}

test "dry weather makes no storm" { expect storms(steady(0, 200, each(0, 5))).is_empty() }

test "an outage closes a storm if the counter stood still" {
  expect storms([(0, 5), (10, 6), (500, 6)]).map(s => s.tips) == [1]
}

test "an outage in which it rained, or the gauge restarted, isn't dry" {
  counter: Size = each(7, 0, 2)
  rain: List<(Int, Size)> = [(0, 5), (10, 6)]
  expect storms(rain + steady(500, 550, counter)).is_empty()
  expect storms(rain + steady(500, 560, counter)).size == 1
}

test "a gauge that comes back from each outage at 0 shows nothing" {
  expect storms([(0, 5), (10, 6), (20, 0), (500, 0), (1000, 0)]).is_empty()
}

test "a dry spell has to have a length" {
  expect Station.new(Settings { ..usual_settings, dry_spell: 0 }) fails :dry_spell
}

test "a storm lists its gaps, and none from before it" {
  readings: List<(Int, Size)> = [(0, 50), (100, 50), (110, 52), (130, 55), (140, 1), (300, 1)]
  expect storms(readings) is [storm]
    and storm.tips == 6
    and storm.gaps.map(gap => (gap.start / 60, gap.end / 60, gap.change, gap.tips))
      == [(110, 130, :advanced, 3), (130, 140, :restarted, 1), (140, 300, :unchanged, 0)]
}

test "a storm's start is only sure after a whole dry spell" {
  expect storms([(0, 5), (60, 5), (70, 6), (200, 6)]) is [sure] and not sure.may_have_begun_earlier
  expect storms([(0, 5), (59, 5), (69, 6), (200, 6)]) is [early] and early.may_have_begun_earlier
  expect storms([(0, 500), (90, 500), (100, 0), (110, 1), (200, 1)]) is [restarted]
    and restarted.may_have_begun_earlier
}

test "a storm says so if an outage could have hidden a dry spell" {
  expect storms([(0, 5), (10, 6), (60, 9), (200, 9)]) is [one] and not one.may_be_several
  expect storms([(0, 5), (10, 6), (61, 9), (200, 9)]) is [joined] and joined.may_be_several
  expect storms([(0, 5), (500, 9), (600, 9)]) is [unseen] and unseen.may_be_several
}

test "a period has to have a length, and its thresholds a depth" {
  bad = each(Period { length: 0 }, Period { length: 1, thresholds: [5, 0] })
  periods: List<Period> = [Period { length: 1 }, bad]
  expect Station.new(Settings { ..usual_settings, periods }) fails :period(1)
}

test "each storm has its own peak for each period" {
  periods: List<Period> = [Period { length: 600 }, Period { length: 86_400 }]
  var station = Station.new(Settings { ..usual_settings, periods })
  updates = station.feed([(0, 5), (10, 9), (20, 10), (90, 10), (100, 12), (200, 12)])
  closed = updates.filter_map(update => update.closed)
  expect closed.map(storm => storm.peaks.filter_map(peak => peak.wettest?.micrometers))
    == [[800, 1000], [400, 400]]
}
