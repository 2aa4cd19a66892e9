import ./ship_time { day, hour }
import ./switchboard { Switchboard }

const sample = """
  # A short log.
  battery 400 18:00
  load essential 2200 Autopilot
  load optional  1300 Cabin fans

  32785 2500 128
  sunset 06:00 250000
  note 2 Kettle on
  off Cabin fans
  0 4000 255
  set  new 187.7  of 323
  1 2000 3
  every  1 min
  4 1000 6
  gap 2
  """

test "each kind of line is read, at the time that the readings have reached" {
  now = 18 * hour + 10
  var switchboard = Switchboard()
  switchboard.record("Cabin fans", is_off: true, now: now)
  expect read_passage(sample.replace("\n", each("\n", "\r\n"))) == Passage {
    rated: 400,
    start: 18 * hour,
    loads: [
      Load { name: "Autopilot", milliamps: 2200, is_essential: true },
      Load { name: "Cabin fans", milliamps: 1300, is_essential: false },
    ],
    entries: [
      :readings(
        [
          RawReading { shunt: 32_785, voltage: 2500, temperature: 128 },
          RawReading { shunt: 0, voltage: 4000, temperature: 255 },
        ],
        1,
      ),
      :set(DisplaySetting {
        is_for_old: false,
        is_for_new: true,
        charge: 187_700 * milliamp_hour,
        capacity: 323 * amp_hour,
      }),
      :readings([RawReading { shunt: 1, voltage: 2000, temperature: 3 }], 1),
      :readings([RawReading { shunt: 4, voltage: 1000, temperature: 6 }], 6),
      :gap(2),
    ],
    steps: 21,
    notes: [Note { from: now, to: now + 120, text: "Kettle on" }],
    nights: [Night { sunset: now, sunrise: day + 6 * hour, actual: 250_000 * milliamp_hour }],
    switchboard,
  }
}

test "a log has to begin with its battery" {
  log = each("", "1 2000 3", "battery 400", "battery 0 18:00", "battery 65536 18:00", "every 30 s")
  expect read_passage(log) fails BadLog { line_number: 1, problem: :bad_battery }
}

const mistakes: List<(Text, Problem)> = [
  ("load esential 100 Radar", :bad_load),
  ("load optional 0 Radar", :bad_load),
  ("load optional 200001 Radar", :bad_load),
  ("load optional 100", :bad_load),
  ("load essential 100 Lights, cabin", :comma_in_name),
  ("load optional 100 Radar,", :comma_in_name),
  ("1 2000 3\nload optional 100 Radar", :late_load),
  ("load essential 100 Radar\nload optional 100 RADAR", :repeated_load),
  ("load essential 180 Masthead light\nload optional 180 Masthead  light", :repeated_load),
  ("load optional 100 Radar\noff", :bad_switch),
  ("load optional 100 \u{200b}\non ", :bad_switch),
  ("load optional 100 Fridge\n1 2000 3\noff Frige", :unknown_load),
  ("on Radar", :unknown_load),
  ("note 5", :bad_note),
  ("note -5 Calm", :bad_note),
  ("sunset", :bad_sunset),
  ("sunset +6:00", :bad_sunset),
  ("sunset 06:00 -1", :bad_sunset),
  ("sunset 06:00\n1 2000 3\nsunset 06:00", :early_sunset),
  ("set", :bad_set),
  ("set 100 of 400", :bad_set),
  ("set New 100 of 400", :bad_set),
  ("set new 100 in 400", :bad_set),
  ("set new 100 of 400 Ah", :bad_set),
  ("set new 100. of 400", :bad_set),
  ("set new .5 of 400", :bad_set),
  ("set new 100 of 399.95", :bad_set),
  ("set new 1.x of 400", :bad_set),
  ("set new +1 of 400", :bad_set),
  ("set new 1 of +400", :bad_set),
  ("set new -0.0 of 400", :bad_set),
  ("set new 1 of 9000000000000000000", :bad_set),
  ("set both 40 of 40\nset new 30 of 39.9", :bad_capacity),
  ("set old 0 of 400\nset old 0 of 400.1", :bad_capacity),
  ("set new 300.1 of 300", :bad_charge),
  ("gap", :bad_gap),
  ("gap 0", :bad_gap),
  ("gap 1\ngap 1440\ngap 1441", :bad_gap),
  ("gap +5", :bad_gap),
  ("gap 5.0", :bad_gap),
  ("gap 5 minutes", :bad_gap),
  ("gap 1\nload optional 100 Radar", :late_load),
  ("sunset 06:00\ngap 719\nsunset 06:00", :early_sunset),
  ("every", :bad_every),
  ("every 60", :bad_every),
  ("every 30s", :bad_every),
  ("every 1 h", :bad_every),
  ("every 5 Min", :bad_every),
  ("every 1 min 30 s", :bad_every),
  ("every +30 s", :bad_every),
  ("every -30 s", :bad_every),
  ("every 0.5 min", :bad_every),
  ("every 0 s", :bad_interval),
  ("every 0 min", :bad_interval),
  ("every 5 s", :bad_interval),
  ("every 25 s", :bad_interval),
  ("every 3600 s\nevery 3610 s", :bad_interval),
  ("every 60 min\nevery 61 min", :bad_interval),
  ("every 9000000000000000000 min", :bad_interval),
  ("every 1 min\n1 2000 3\nload optional 100 Radar", :late_load),
  ("sunset 06:00\nevery 60 min\n1 2000 3\nsunset 06:00", :early_sunset),
  ("65536 0 0", :bad_reading),
  ("0 4096 0", :bad_reading),
  ("0 0 256", :bad_reading),
  ("1 2", :bad_reading),
  ("1 2000 3 4", :bad_reading),
  ("1 x 3", :bad_reading),
  ("battery 400 18:00", :bad_reading),
  ("0 0 0", :faulty_sensor),
  ("32785 -1 128", :faulty_sensor),
  ("note 5 \u{1b}[2J", :unprintable),
]

test "a mistake is reported with its line" {
  for (lines, problem) in mistakes {
    log = "battery 400 18:00\n{lines}"
    found: BadLog? = {
      _ = read_passage(log)
      none
    } catch e {
      e
    }

    expect found == BadLog { line_number: log.lines().size, problem }
  }
}

test "the numbers in a battery, load, note or sunset line, or a reading, may have a sign" {
  signed = "battery +400 18:00\nload optional +100 Radar\nnote +5 Calm\nnote -0 Gust\n"
    + "sunset 06:00 {each("+250000", "-0")}\n+1 +2000 +3\n-0 2000 -0"
  expect read_passage(signed) == read_passage(signed.replace("+", "").replace("-", ""))
}

test "the numbers that take no sign may have leading zeros" {
  expect read_passage("battery 400 18:00\nset new 01.5 of 0400\ngap 05\nevery 030 s\n1 2000 3")
    == read_passage("battery 400 18:00\nset new 1.5 of 400\ngap 5\nevery 30 s\n1 2000 3")
}

test "a reading is taken just if its voltage count is from 1000 to 4000" {
  (shunt, temperature): (u16, u8) = (each(0, 65_535), each(0, 255))
  for voltage in 0..=4100 {
    log = "battery 400 18:00\n{shunt} {voltage} {temperature}\n"
    match voltage {
      1000..=4000 => {
        reading = RawReading { shunt, voltage, temperature }
        expect read_passage(log).entries == [:readings([reading], 1)]
      }
      0..=999 | 4001..=4095 => expect read_passage(log) fails BadLog { problem: :faulty_sensor, .. }
      else => expect read_passage(log) fails BadLog { problem: :bad_reading, .. }
    }
  }
}

test "a reading moves the clock by just its interval, in either unit" {
  log = "battery 400 00:00\nevery"
  for seconds in 10..=3600 by 10 {
    expect read_passage("{log} {seconds} s\n1 2000 3\n1 2000 3").end() == 2 * seconds
  }

  for minutes in 1..=60 {
    expect read_passage("{log} 0{minutes} min\n1 2000 3").end() == 60 * minutes
  }
}

test "an interval holds through gaps and sets, and its own line takes no time" {
  log = "battery 400 00:00\nevery 5 min\nload optional 100 Radar\n"
    + "gap 1\n1 2000 3\nset old 1 of 400\n1 2000 3\nevery 60 min"
  expect read_passage(log).end() == 11 * 60
}

test "an essential load can't come back as optional in any spelling that reads the same" {
  first = each("Café", "CAFÉ", "Cafe\u{301}", "Ca\u{ad}fé", "Cafe\u{34f}\u{301}", "\u{feff}Café")
  gap = each(" ", "   ", "\u{a0}", " \u{2003}", " \u{200b} ")
  end = each("", "\u{a0}", "\u{200b}", " \u{2060}")
  boat = "battery 400 18:00\nload essential 100 Café light\n"
  expect read_passage("{boat}load optional 100 {first}{gap}light{end}") fails BadLog {
    line_number: 3,
    problem: :repeated_load,
  }
}

test "names that read differently are different loads" {
  names = ["Pump 12", "Pump 1 2", "Pump", "Pümp", "Lights (cabin)", "Lights (deck)"]
  log = "battery 400 18:00\n" + names.map(name => "load optional 100 {name}\n").join("")
  expect read_passage(log).loads.size == names.size
}

test "a load can't be switched before its own line" {
  expect read_passage("battery 400 18:00\noff Radar\nload optional 100 Radar") fails BadLog {
    line_number: 2,
    problem: :unknown_load,
  }
}

test "a switch finds its load in any spelling that reads the same" {
  name = each("Café light", "CAFÉ   LIGHT", " cafe\u{301}\u{a0}light", "Café \u{200b} light")
  passage = read_passage("battery 400 18:00\nload essential 100 Café light\noff {name}")
  expect passage.switchboard.is_off("Café light", 18 * hour)
}

type Gear = pilot | fridge
type Line = reading | off(Gear) | on(Gear)

test "each load is as the last line before the next reading left it" (lines: List<Line>) {
  var log = "battery 400 00:00\nload essential 100 pilot\nload optional 100 fridge\n"
  var are_off = [false, false], moments = List<[Bool; 2]>()
  for line in lines {
    match line {
      :reading => {
        log.add("1 2000 3\n")
        moments.push(are_off)
      }
      :off(gear) | :on(gear) => {
        are_off[Int(gear)] = line is :off(_)
        log.add("{if line is :off(_) { "off" } else { "on" }} {gear.name}\n")
      }
    }
  }

  moments.push(are_off)
  switchboard = read_passage(log).switchboard
  for at, expected in moments {
    for gear in Gear.all {
      expect switchboard.is_off(gear.name, 10 * at) == expected[Int(gear)]
    }
  }
}

test "a damaged log is read or refused, and never panics" (position: u16, byte: u8?) {
  var log = copy sample.bytes
  index = Int(position) % log.size
  if byte is some(new_byte) { log[index] = new_byte } else { log.truncate(index) }
  text = log.utf8_lossy()
  _ = read_passage(text) catch e { expect 1 <= e.line_number <= max(text.lines().size, 1) }
}

test "any figures that a battery could show are read exactly" (
  rated: RatedAmpHours,
  a: u32,
  b: u32,
) {
  capacity = rated + Int(a) % (9 * rated + 1)  // in tenths
  charge = Int(b) % (capacity + 1)
  line = "set both {charge / 10}.{charge % 10} of {capacity / 10}.{capacity % 10}"
  expect read_passage("battery {rated} 18:00\n{line}").entries == [
    :set(DisplaySetting {
      is_for_old: true,
      is_for_new: true,
      charge: charge * 100 * milliamp_hour,
      capacity: capacity * 100 * milliamp_hour,
    }),
  ]
}
