#include <stdio.h>

#include "raingauge.h"

int main(void) {
  // Times are in seconds, and depths are in micrometers. This announces 15 mm in 15 minutes.
  int64_t thresholds[] = {15000};
  raingauge_Period period = {.length = 900, .thresholds = {.data = thresholds, .size = 1}};

  // A 0.5 mm bucket reports every 15 minutes, and six dry hours end a storm.
  raingauge_Settings settings = {
    .gauge = {.counter_size = 65536, .rollover_margin = 150, .micrometers_per_tip = 500,
              .max_tips_per_minute = 10, .max_tips_per_day = 2000,
              .max_silence = 1200, .max_clock_lead = 60},
    .dry_spell = 6 * 3600,
    .periods = {.data = &period, .size = 1},
  };

  raingauge_Network network;
  raingauge_Network_new(&network);
  raingauge_NothingOrBadStation added = raingauge_Network_add_station(&network, 1, &settings);
  if (added.kind != raingauge_NothingOrBadStation_ok) return 1;

  // Each reading is a station, a time and a count.
  raingauge_Reading readings[] = {{1, 0, 4000}, {1, 900, 4040}, {1, 1800, 4062}, {1, 23400, 4062}};
  for (int i = 0; i < 4; i++) {
    int64_t now = readings[i].time;  // A daemon would pass the time by its own clock.
    raingauge_UpdateOrRefusal result = raingauge_Network_push(&network, &readings[i], now);
    if (result.kind != raingauge_UpdateOrRefusal_ok) return 1;

    raingauge_Update update = result.ok;
    for (size_t j = 0; j < update.crossings.size; j++) {
      printf("Alarm: %.1f mm in 15 minutes\n", update.crossings.data[j].rain.micrometers / 1000.0);
    }
    if (update.closed.is_some) {
      printf("Storm closed: %.1f mm\n", update.closed.value.micrometers / 1000.0);
    }
    raingauge_drop_Update(&update);
  }

  raingauge_drop_Network(&network);
  return 0;
}
