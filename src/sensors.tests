// These tests call the real C code, in its sandbox.

const at_24_degrees: u8 = 128  // Here the shunt reads 32785 with no current.

fn milliamps(shunt: u16, temperature: u8) -> Int {
  Sensors.calibrate([RawReading { shunt, voltage: 0, temperature }])[0].milliamps
}

test "each direction has its own gain" {
  expect milliamps(32785, at_24_degrees) == 0
  expect milliamps(33785, at_24_degrees) == 6128
  expect milliamps(31785, at_24_degrees) == -6086
}

test "the zero follows the temperature, between the table's rows too" {
  expect milliamps(32771, 0) == 0
  expect milliamps(32788, 144) == 0
  expect milliamps(32788, at_24_degrees) == 18
}

test "voltages are calibrated, in order" {
  raw = [0, 2500, 4095].map(counts => {
    RawReading { shunt: 0, voltage: VoltageCounts(counts), temperature: 0 }
  })

  expect Sensors.calibrate(raw).map(reading => reading.millivolts) == [12, 12_475, 20_426]
  expect Sensors.calibrate([]).is_empty()
}

// A result outside the range of Milliamps would panic.
test "every shunt count has a current, and a higher count has a higher one" {
  temperature: u8 = each(0, 127, 255)
  raw = List.filled_by(65_536, shunt => RawReading { shunt: u16(shunt), voltage: 0, temperature })
  readings = Sensors.calibrate(raw)
  for i in 1..readings.size { expect readings[i - 1].milliamps < readings[i].milliamps }
}
