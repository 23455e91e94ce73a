// Runs readings through a station with the settings of hosts/c/ingest.c. Each other file in this
// folder has the examples of one rule.

import ../../helpers { after_restart, depth, feed, mm, monsoon_settings, network_of, news, span }
import ../../raingauge { Network }
import ../../station { Settings, Update }
import ../../storm { Storm }

pub data Run { network: Network, answers: List<Text>, closed: List<Storm> }

// Pushes readings such as "0:00 4000, 3:15 4120" to a fresh station. The first has no answer.
// RESTART in place of a reading saves the network, and restores it into a new one.
pub fn run(readings: Str, settings: Settings = monsoon_settings) -> Run {
  plain = run_once(readings, settings)

  // Whatever a rule remembers has to outlast a restart, wherever that comes.
  restarted = run_once(readings.replace(",", ", RESTART,"), settings)
  expect restarted.answers == plain.answers and restarted.closed == plain.closed
  expect restarted.network.save() == plain.network.save()
  plain
}

fn run_once(readings: Str, settings: Settings) -> Run {
  var network = network_of([1], settings)
  var answers = List<Text>(), closed = List<Storm>()
  for reading in readings.split(',') {
    if reading.trim() == "RESTART" {
      network = after_restart(network)
      continue
    }

    update = feed(edit network, reading)[0]
    if update.verdict is not :first { answers.push(describe(update)) }
    if update.closed is some(storm) { closed.push(storm) }
  }

  Run { network, answers, closed }
}

fn describe(update: Update) -> Text {
  interval = update.interval else return update.verdict.name

  var text = "{span(interval.start, interval.end)} {interval.change.name} {interval.tips}"
  if interval.is_outage { text.add(" outage") }
  for line in news([update]) { text.add(", {line}") }
  text
}

// The open storm's total, and its peak for one of the periods.
pub fn open_storm(day: Run, period: Size) -> Text {
  storm = day.network.open_storm(1) else return "none"
  peak = storm.peaks[period]
  wettest = peak.wettest.map(rain => depth(rain)) else "unknown"
  "{mm(storm.micrometers)}, peak {wettest}, {mm(peak.micrometers_left_out)} left out"
}
