// Turns the counters of tipping-bucket rain gauges into storms.

import ./gauge

pub type Gauge = gauge.Gauge
