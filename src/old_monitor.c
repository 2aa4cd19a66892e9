// The C side of old_monitor.stet. It stands in for the firmware's main loop, after calibration.
// files: firmware
// cc: -Ifirmware firmware/monitor.c
#include <stdlib.h>
#include "monitor.h"
#include "stet.h"

static OldMonitor *old_monitor_OldMonitor_start(int64_t rated) {
  struct monitor *monitor = malloc(sizeof *monitor);
  if (!monitor) abort();
  monitor_init(monitor, (uint16_t)rated);
  return (OldMonitor *)monitor;
}

static void old_monitor_OldMonitor_set(OldMonitor *self, int32_t charge, int32_t capacity) {
  monitor_set((struct monitor *)self, charge, capacity);
}

static Tick run_tick(struct monitor *monitor, Reading reading) {
  int32_t millivolts = (int32_t)reading.millivolts;
  Tick tick;

  tick.counted = monitor_count(monitor, (int32_t)reading.milliamps);
  tick.after_counting = monitor->charge_mah;

  int has_reset = monitor_check_full(monitor, millivolts);
  tick.after_full_check = monitor->charge_mah;

  int has_learned = monitor_learn(monitor, millivolts);
  tick.charge = monitor->charge_mah;
  tick.capacity = monitor->capacity_mah;
  tick.is_set_by_voltage = has_reset || has_learned;
  return tick;
}

static TickList old_monitor_OldMonitor_feed(OldMonitor *self, ReadingList readings) {
  Tick *ticks = stet_allocate(readings.size * sizeof *ticks);
  for (size_t i = 0; i < readings.size; i++) {
    ticks[i] = run_tick((struct monitor *)self, readings.data[i]);
  }

  return (TickList){ticks, readings.size};
}

static void old_monitor_free_OldMonitor(OldMonitor *self) { free(self); }
