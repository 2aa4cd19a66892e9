import ./log_reader { read_passage }
import ./passage { Passage }
import ./replay { Replay }
import ./report
import ./sensors { RawReading, Reading, Sensors, VoltageCounts }
import ./shedding { ReservePercent }

pub const steps_per_minute = 6
pub const steps_per_hour = 60 * steps_per_minute

const at_24_degrees: u8 = 128

// Readings at 24 C that calibrate to within 7 mA and 5 mV of these values.
pub fn raw(milliamps: Int, millivolts: Int, count: Size = 1) -> List<RawReading> {
  microamps_per_count = if milliamps > 0 { 6128 } else { 6086 }
  List.filled(count, RawReading {
    shunt: u16(32_785 + milliamps * 1000 / microamps_per_count),
    voltage: VoltageCounts((millivolts - 12) * 1000 / 4985),
    temperature: at_24_degrees,
  })
}

// The same readings, as lines of a log.
pub fn lines(milliamps: Int, millivolts: Int, count: Size = 1) -> Text {
  reading = raw(milliamps, millivolts)[0]
  lines_of_counts(reading.shunt, reading.voltage, count)
}

// Lines at 24 C with exactly these counts from the converters.
pub fn lines_of_counts(shunt: u16, voltage: Int, count: Size = 1) -> Text {
  "{shunt} {voltage} {at_24_degrees}\n".repeat(count)
}

pub fn calibrated_readings(passage: Passage) -> List<Reading> {
  passage.entries.flat_map(entry => if entry is :readings(run, _) {
    Sensors.calibrate(run)
  } else {
    []
  })
}

pub fn report_on(log: Str, reserve: ReservePercent) -> Text {
  passage = read_passage(log)
  report.write(passage, Replay.of(passage, reserve))
}
