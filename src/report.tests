import ./helpers { lines_of_counts, report_on }
import ./log_reader { BadLog }

expect [49, 50, -49, -50, -12_340].map(mah => signed_amp_hours(mah * amp_hour / 1000))
  == ["0.0", "+0.1", "0.0", "-0.1", "-12.3"]

expect [50, 60, 7190, 7200].map(seconds => duration(seconds)) == ["50 s", "1 min", "119 min", "2 h"]

test "an event gets the latest note that covers all of it" {
  notes = [Note { from: 0, to: 100, text: "Cloud" }, Note { from: 20, to: 40, text: "Squall" }]
  (from, to, text) = each((20, 40, "Squall"), (10, 30, "Cloud"), (30, 50, "Cloud"), (90, 110, ""))
  var finder = NoteFinder { upcoming: notes }
  expect finder.note_on(Event { cause: :old_reset, from, to, drift: 1 }) == text
}

type FewSteps = Int where 0 <= it <= 8

test "each event gets the note that a search of them all would find" (
  lines: List<(FewSteps, FewSteps, Bool)>,
) {
  var notes = List<Note>(), events = List<Event>(), from = 0
  for (wait, length, is_note) in lines {
    from += 10 * (wait / 3)
    if is_note {
      notes.push(Note { from, to: from + 10 * length, text: "Note {notes.size}" })
    } else {
      events.push(Event { cause: :old_reset, from, to: from + 10 * (length + 1), drift: 1 })
    }
  }

  var finder = NoteFinder { upcoming: notes }
  for event in events {
    latest = notes.last_where(note => note.from <= event.from and event.to <= note.to)
    expect finder.note_on(event) == (latest?.text else "")
  }
}

test "small events are added up on one line, so that the lines still make the total" {
  events = [2 * amp_hour, 19 * amp_hour / 10, -5 * amp_hour, -amp_hour / 2].map(drift => {
    Event { cause: :fractions, from: 0, to: 10, drift }
  })

  expect events_section(events, []) == """
    DRIFT by event
                  for    Ah  cause                  crew's note
    day 1 00:00  10 s  +2.0  old dropped fractions
    day 1 00:00  10 s  -5.0  old dropped fractions
                       +1.4  2 smaller events
    in all             -1.6

    """
}

table Piece | text: Str {
  radar     | "Radar"
  autopilot | "Autopilot"
  space     | " "
  comma     | ","
  semicolon | ";"
  slash     | "/"
}

test "a printed list reads back as just the loads that are on it" (
  spellings: [[Piece; 3]; 2],
  are_off: Bool,
) {
  names = spellings.map(pieces => "{pieces.map(piece => piece.text).join("").trim()}")
  var log = "battery 1 18:00\nload essential 3000 Autopilot\n"
  for name in names {
    log.add("load optional 3000 {name}\n{if are_off { "off" } else { "on" }} {name}\n")
  }

  // A name that can't be printed clearly may be refused.
  report = report_on("{log}sunset 06:00\n", 50) catch BadLog(_) { return }
  line =
    report.lines().first_where(line => line.starts_with("  new  ")) else panic("it has a night")
  list = line.cut_text(" off ").1 else panic("both loads are listed")
  expect list.split(',').map(name => copy name.trim()) == names
}

// Few times, so that a log's ends, its sunsets and its sunrises often fall on midnight or beside
// it.
table Mark    | minutes: Size {
  midnight    | 0
  just_after  | 1
  morning     | 6 * 60
  evening     | 18 * 60
  just_before | 24 * 60 - 1
}

// From 1 to 1440.
fn Mark.minutes_from(self, now: Int) -> Int { (@minutes - now - 1).floor_mod(1440) + 1 }

type Stretch = readings_until(Mark) | gap_until(Mark) | night_until(Mark)

test "every midnight within a log is in a logged night or is named, never both, in time order" (
  start: Mark,
  stretches: [Stretch?; 8],
) {
  set_time_limit(120s)

  // Times are in minutes. The pilot makes every night short of the reserve, so each is printed.
  var log = "battery 1 {clock(60 * start.minutes)}\nload essential 9000 Pilot\nevery 1 min\n"
  var now: Int = start.minutes, nights = List<(Int, Int)>()
  for stretch in stretches {
    match stretch {
      some(:readings_until(mark)) => {
        log.add(lines_of_counts(32_785, 2500, mark.minutes_from(now)))
        now += mark.minutes_from(now)
      }
      some(:gap_until(mark)) => {
        log.add("gap {mark.minutes_from(now)}\n")
        now += mark.minutes_from(now)
      }
      some(:night_until(mark)) if nights.all(((_, sunrise)) => sunrise <= now) => {
        log.add("sunset {clock(60 * mark.minutes)}\n")
        nights.push((now, now + mark.minutes_from(now)))
      }
      else => {}
    }
  }

  var expected = List<Text>()
  for time in start.minutes..=now {
    is_in_a_night = nights.any(((sunset, sunrise)) => sunset <= time <= sunrise)
    if time % 1440 == 0 and start.minutes < time < now and not is_in_a_night {
      expected.push("day {time / 1440 + 1} 00:00 has no advice, as no sunset was logged")
    }

    if nights.any(((sunset, _)) => sunset == time) { expected.push(day_and_clock(60 * time)) }
  }

  advice = report_on(log, 100).cut_text("ADVICE").1 else panic("every report has advice")
  headings = advice.lines().filter(line => line.starts_with("day "))
  expect headings.map(line => copy line.cut_text(" to ").0) == expected
}
