// The boat's sensors, and the old monitor's calibration of them, which stays in use. sensors.c
// answers the port by calling firmware/calibration.c.

// Both monitors work in steps of this fixed length.
pub const seconds_per_step = 10

pub const max_voltage_counts = 4095  // The converter has 12 bits.
pub type VoltageCounts = Int where 0 <= it <= max_voltage_counts

// What the analog-to-digital converters give, before calibration.
pub data RawReading { shunt: u16, voltage: VoltageCounts, temperature: u8 }

// These ranges cover all that the converters can report.
pub type Milliamps = Int where -210_000 <= it <= 210_000
pub type Millivolts = Int where 0 <= it <= 21_000

// The current is positive while the battery is charging.
pub data Reading { milliamps: Milliamps, millivolts: Millivolts }

pub port Sensors {
  calibrate(raw: [RawReading]) readonly -> List<Reading>
    guarded claim result.size == raw.size
}
