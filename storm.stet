// Divides one station's rain into storms at its long dry spells.

import ./gauge { Interval, Time }

pub type Ending =
  | still_open
  // The counter has shown a whole dry spell since the last rain.
  | dry_spell
  // The station was removed first, so the rain may have gone on.
  | cut_short

pub data Storm {
  // The time of the reading before the first tip.
  start: Time,
  // The time of the reading that reported the last tip.
  end: Time,
  tips: Int,
  micrometers: Int,
  ending: Ending,
}

pub type Cutter {
  pub readonly dry_spell: Int,
  // How long the counter has stood still, up to the last interval's end. An interval that may have
  // hidden rain starts the count again, just as rain does.
  pub readonly dry_seconds: Int = 0,
  open: Storm? = none,
}

pub fn Cutter.new(dry_spell: Int) -> Cutter { Cutter { dry_spell } }

// Takes in the interval that follows the last one, and returns the storm that it closes, if any.
pub fn Cutter.add(edit self, interval: Interval) -> Storm? {
  if interval.tips > 0 {
    if @open is none {
      @open = Storm {
        start: interval.start,
        end: interval.end,
        tips: 0,
        micrometers: 0,
        ending: :still_open,
      }
    }

    if edit @open is some(storm) {
      storm.end = interval.end
      storm.tips += interval.tips
      storm.micrometers += interval.micrometers
    }
  }

  is_dry = interval.change is :unchanged
  @dry_seconds = if is_dry { @dry_seconds + (interval.end - interval.start) } else { 0 }
  if @dry_seconds < @dry_spell { return none }

  closed = @summary(:dry_spell)
  @open = none
  closed
}

// Describes the storm that's open, if there is one.
pub fn Cutter.summary(self, ending: Ending) -> Storm? {
  @open.map(storm => Storm { ..storm, ending })
}
