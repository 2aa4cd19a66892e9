// The actual battery in the made-up passage, and the sensors on it. It shares no constants with
// either monitor, since they can only approximate it.
import random { Rng }
import ./sensors { RawReading, VoltageCounts, seconds_per_step }

pub const actual_amp_hours = 310.0
const efficiency = 0.94
const resistance_ohms = 0.0055
const regulator_volts = 14.4

// The voltage at rest, at each tenth from empty to full.
const rested_volts: [F64; 11] = [
  11.36, 11.51, 11.66, 11.81, 11.96, 12.10, 12.24, 12.37, 12.50, 12.62, 12.73,
]

pub type SimulatedBattery { pub readonly amp_hours: F64 = actual_amp_hours }

// What there is to measure at the battery's terminals.
pub data Terminals { amps: F64, volts: F64 }

pub fn SimulatedBattery.new() -> SimulatedBattery { SimulatedBattery {} }

fn SimulatedBattery.rested_volts(self) -> F64 {
  tenths = @amp_hours / actual_amp_hours * 10.0
  row = tenths.floor().to_int_clamped(0, 9)
  rested_volts[row] + (tenths - F64(row)) * (rested_volts[row + 1] - rested_volts[row])
}

// Runs for one step, with this much more current on offer than the loads take.
pub fn SimulatedBattery.run(edit self, surplus_amps: F64) -> Terminals {
  hours = F64(seconds_per_step) / 3600.0
  rested = @rested_volts()
  if surplus_amps <= 0.0 {
    @amp_hours += surplus_amps * hours
    return Terminals { amps: surplus_amps, volts: rested + surplus_amps * resistance_ohms }
  }

  // The fuller it is, the less current it takes to reach the regulator's voltage.
  accepted_amps = 1.0 + 1.3 * (actual_amp_hours - @amp_hours)
  amps = min(surplus_amps, accepted_amps)
  @amp_hours = min(@amp_hours + amps * efficiency * hours, actual_amp_hours)
  Terminals { amps, volts: rested + (regulator_volts - rested) * amps / accepted_amps }
}

fn noisy_counts(exact: F64, highest: Int, edit rng: Rng) -> Int {
  (exact + 0.6 * rng.normal()).round().to_int_clamped(0, highest)  // A converter saturates.
}

// What the converters give, with the errors that the calibration is there to remove.
pub fn Terminals.sense(self, celsius: F64, edit rng: Rng) -> RawReading {
  zero = 32_785.0 + 0.34 * (celsius - 24.0)
  amps_per_count = if @amps > 0.0 { 0.006128 } else { 0.006086 }
  RawReading {
    shunt: u16(noisy_counts(zero + @amps / amps_per_count, 65_535, edit rng)),
    voltage: VoltageCounts(noisy_counts((@volts - 0.012) / 0.004985, 4095, edit rng)),
    temperature: u8(noisy_counts((celsius + 40.0) * 2.0, 255, edit rng)),
  }
}
