// Makes up the log of an Atlantic crossing. The story is fixed, and a seed varies the clouds, the
// loads and the sensors' noise.
import math { pi }
import random { Rng }
import ./passage { Draw, Load }
import ./sensors { seconds_per_step }
import ./ship_time { Time, day, hour, minute }
import ./simulated_battery { SimulatedBattery, Terminals, actual_amp_hours }

const rated_amp_hours = 400
const departure = 10 * hour
const landfall = 18 * day + 8 * hour
const sunrise = 6 * hour + 20 * minute
const sunset = 18 * hour + 10 * minute
const peak_solar_amps = 30.0

table Equipment | label: Str       | milliamps: Draw | is_essential: Bool | stays_on_in_a_calm: Bool {
  autopilot     | "Autopilot"      | 2200            | true               | false
  instruments   | "Instruments"    | 500             | true               | false
  radio         | "VHF and AIS"    | 400             | true               | false
  masthead      | "Masthead light" | 180             | true               | true
  gas_alarm     | "Gas alarm"      | 40              | true               | true
  satellite     | "Satellite link" | 1200            | false              | false
  fans          | "Cabin fans"     | 400             | false              | false
  freezer       | "Freezer"        | 1500            | false              | false
  lights        | "Cabin lights"   | 300             | false              | false
  fridge        | "Fridge"         | 1300            | false              | false
}

type Happening = charger(amps: F64) | cloud(sunlight: F64) | calm | inverter(amps: F64) | surge

data Episode { from: Time, minutes: Size, happening: Happening, note: Text }

fn episode(
  day_number: Size,
  clock: Str,
  minutes: Size,
  happening: Happening,
  note: Str,
) -> Episode {
  time_of_day = ship_time.read_clock(clock) else panic("the story's times are valid")
  Episode { from: (day_number - 1) * day + time_of_day, minutes, happening, note }
}

const story: List<Episode> = [
  episode(1, "10:00", 60, :charger(30.0), "Last hour on shore power"),
  episode(2, "06:00", 36 * 60, :cloud(0.62), "Dust haze off the Sahara"),
  episode(3, "20:00", 10 * 60, :calm, "Becalmed, with only a light and the gas alarm on"),
  episode(4, "07:00", 6 * 60, :charger(60.0), "Motoring south to find the wind"),
  episode(7, "06:00", 60 * 60, :cloud(0.75), "Three days of thick cloud"),
  episode(8, "16:40", 1, :surge, "A squall spins up the wind generator"),
  episode(10, "07:00", 150, :charger(60.0), "Engine run to charge"),
  episode(12, "06:00", 12 * 60, :cloud(0.65), "Rain all day"),
  episode(13, "05:30", 4, :inverter(125.0), "Electric kettle on the inverter"),
  episode(16, "08:00", 5 * 60, :charger(60.0), "Motoring through a lull"),
]

fn Episode.end(self) -> Time { @from + @minutes * minute }

fn Episode.covers(self, time: Time) -> Bool { @from <= time < @end() }

// From 0 at night to 1 at noon.
fn sun_height(time: Time) -> F64 {
  if not (sunrise < time % day < sunset) { return 0.0 }
  (pi * F64(time % day - sunrise) / F64(sunset - sunrise)).sin()
}

// A factor within this share of 1.
fn wobble(share: F64, edit rng: Rng) -> F64 { 1.0 + share * (2.0 * rng.float() - 1.0) }

fn run_boat(edit battery: SimulatedBattery, time: Time, sky: F64, edit rng: Rng) -> Terminals {
  var solar_amps = peak_solar_amps * sun_height(time) * sky, other_amps = 0.0
  var is_calm = false, is_surging = false
  for current in story {
    if not current.covers(time) { continue }
    match current.happening {
      :charger(amps) => other_amps += amps
      :cloud(sunlight) => solar_amps *= sunlight
      :calm => is_calm = true
      :inverter(amps) => other_amps -= amps
      :surge => is_surging = true
    }
  }

  for equipment in Equipment.all {
    if is_calm and not equipment.stays_on_in_a_calm { continue }
    other_amps -= F64(equipment.milliamps) / 1000.0 * wobble(0.2, edit rng)
  }

  // The wind generator's regulator is slow, so the voltage leaps though little charge goes in.
  if is_surging { return Terminals { ..battery.run(6.0), volts: 14.7 } }
  battery.run(solar_amps + other_amps)
}

fn heading(seed: Int) -> Text {
  var text = """
    # A made-up crossing from Las Palmas to Saint Lucia, with seed {seed}.
    # The battery has worn down to {actual_amp_hours} Ah, which neither monitor is told.
    battery {rated_amp_hours} {ship_time.clock(departure)}

    """

  for equipment in Equipment.all {
    kind = if equipment.is_essential { "essential" } else { "optional" }
    text.add("load {kind} {equipment.milliamps} {equipment.label}\n")
  }

  text
}

// The lines with which the crew logs switching its loads "off" for a calm, or "on" after it.
fn calm_switches(keyword: Str) -> Text {
  switched = Equipment.all.filter(equipment => not equipment.stays_on_in_a_calm)
  switched.map(equipment => "{keyword} {equipment.label}\n").join("")
}

pub fn make_log(seed: Int) -> Text {
  var log = heading(seed), battery = SimulatedBattery(), rng = random.new(seed), sky = 1.0
  for time in departure..landfall by seconds_per_step {
    for next in story {
      if next.from == time { log.add("note {next.minutes} {next.note}\n") }
      if next.happening is not :calm { continue }
      if next.from == time { log.add(calm_switches("off")) }
      if next.end() == time { log.add(calm_switches("on")) }
    }

    if time % day == sunset {
      log.add("sunset {ship_time.clock(sunrise)} {(battery.amp_hours * 1000.0).to_fixed(0)}\n")
    }

    if time % (20 * minute) == 0 { sky = wobble(0.2, edit rng) }
    terminals = run_boat(edit battery, time, sky, edit rng)
    raw = terminals.sense(24.0 + 7.0 * sun_height(time), edit rng)
    log.add("{raw.shunt} {raw.voltage} {raw.temperature}\n")
  }

  log
}
