// The C side of sensors.stet.
// files: firmware
// cc: -Ifirmware firmware/calibration.c
#include "calibration.h"
#include "stet.h"

static ReadingList sensors_calibrate(RawReadingList raw) {
  Reading *readings = stet_allocate(raw.size * sizeof *readings);
  for (size_t i = 0; i < raw.size; i++) {
    readings[i].milliamps = cal_milliamps(raw.data[i].shunt, raw.data[i].temperature);
    readings[i].millivolts = cal_millivolts((uint16_t)raw.data[i].voltage);
  }

  return (ReadingList){readings, raw.size};
}
