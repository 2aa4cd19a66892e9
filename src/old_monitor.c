// The C side of old_monitor.stet. It stands in for the firmware's main loop.
// files: firmware
// cc: -Ifirmware firmware/calibration.c firmware/monitor.c
#include <stdlib.h>
#include "calibration.h"
#include "monitor.h"
#include "stet.h"

static OldMonitor *old_monitor_OldMonitor_start(int64_t rated) {
  struct monitor *monitor = malloc(sizeof *monitor);
  if (!monitor) abort();
  monitor_init(monitor, (uint16_t)rated);
  return (OldMonitor *)monitor;
}

static Tick run_tick(struct monitor *monitor, RawReading raw) {
  int32_t millivolts = cal_millivolts((uint16_t)raw.voltage);
  Tick tick;

  tick.counted = monitor_count(monitor, cal_milliamps(raw.shunt, raw.temperature));
  tick.after_counting = monitor->charge_mah;

  monitor_check_full(monitor, millivolts);
  tick.after_full_check = monitor->charge_mah;

  monitor_learn(monitor, millivolts);
  tick.charge = monitor->charge_mah;
  tick.capacity = monitor->capacity_mah;
  return tick;
}

static TickList old_monitor_OldMonitor_feed(OldMonitor *self, RawReadingList raw) {
  Tick *ticks = stet_allocate(raw.size * sizeof *ticks);
  for (size_t i = 0; i < raw.size; i++) ticks[i] = run_tick((struct monitor *)self, raw.data[i]);
  return (TickList){ticks, raw.size};
}

static void old_monitor_free_OldMonitor(OldMonitor *self) { free(self); }
