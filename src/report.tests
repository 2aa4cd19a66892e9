import ./passage { BadLog }

expect [49, 50, -49, -50, -12_340].map(mah => signed_amp_hours(mah * amp_hour / 1000))
  == ["0.0", "+0.1", "0.0", "-0.1", "-12.3"]

expect [50, 60, 7190, 7200].map(seconds => duration(seconds)) == ["50 s", "1 min", "119 min", "2 h"]

test "an event gets the latest note that covers all of it" {
  notes = [Note { from: 0, to: 100, text: "Cloud" }, Note { from: 20, to: 40, text: "Squall" }]
  (from, to, text) = each((20, 40, "Squall"), (10, 30, "Cloud"), (30, 50, "Cloud"), (90, 110, ""))
  expect note_on(Event { cause: :old_reset, from, to, drift: 1 }, notes) == text
}

test "small events are added up on one line, so that the lines still make the total" {
  events = [2 * amp_hour, 19 * amp_hour / 10, -5 * amp_hour, -amp_hour / 2].map(drift => {
    Event { cause: :fractions, from: 0, to: 10, drift }
  })

  expect events_section(events, []) == """
    DRIFT by event
                  for    Ah  cause                  crew's note
    day 1 00:00  10 s  +2.0  old dropped fractions
    day 1 00:00  10 s  -5.0  old dropped fractions
                       +1.4  2 smaller events
    in all             -1.6

    """
}

table Piece | text: Str {
  radar     | "Radar"
  autopilot | "Autopilot"
  space     | " "
  comma     | ","
  semicolon | ";"
  slash     | "/"
}

test "a printed list reads back as just the loads that are on it" (
  spellings: [[Piece; 3]; 2],
  are_off: Bool,
) {
  names = spellings.map(pieces => "{pieces.map(piece => piece.text).join("").trim()}")
  var log = "battery 1 18:00\nload essential 3000 Autopilot\n"
  for name in names {
    log.add("load optional 3000 {name}\n{if are_off { "off" } else { "on" }} {name}\n")
  }

  // A name that can't be printed clearly may be refused.
  passage = Passage.read("{log}sunset 06:00\n") catch BadLog(_) { return }
  report = write(passage, Replay.of(passage, 50), 50)
  line =
    report.lines().first_where(line => line.starts_with("  new  ")) else panic("it has a night")
  list = line.cut_text(" off ").1 else panic("both loads are listed")
  expect list.split(',').map(name => copy name.trim()) == names
}
