// Puts a replay into words.
import unicode
import ./charge { Charge, Estimate, amp_hour }
import ./drift { Cause, Event }
import ./night_watch { Displays, NightWatch }
import ./passage { Note, Passage }
import ./replay { Replay }
import ./shedding { Advice }
import ./ship_time { Time, clock, day_and_clock, hour, minute }

const smallest_listed_drift = 2 * amp_hour

// To the nearest tenth.
fn amp_hours(charge: Charge) -> Text {
  tenths = (charge.abs() + amp_hour / 20) / (amp_hour / 10)
  sign = if charge < 0 and tenths > 0 { "-" } else { "" }
  "{sign}{tenths / 10}.{tenths % 10}"
}

fn signed_amp_hours(charge: Charge) -> Text {
  text = amp_hours(charge)
  if charge > 0 and text != "0.0" { "+{text}" } else { text }
}

// The percentage is rounded down, so that 100% means full.
fn display(estimate: Estimate) -> Text {
  percent = estimate.charge.mul_div(100, estimate.capacity, :floor)
    else panic("a capacity is at least a tenth of an amp-hour")
  "{amp_hours(estimate.charge)} of {amp_hours(estimate.capacity)} {"{percent}".pad_start(3)}%"
}

fn display_row(time: Time, displays: Displays, actual: Charge?, shows_guess: Bool) -> List<Text> {
  var row: List<Text> = [
    day_and_clock(time),
    display(displays.old_monitor),
    display(displays.new_estimator),
    signed_amp_hours(displays.old_monitor.charge - displays.new_estimator.charge),
    actual.map(charge => amp_hours(charge)) else "-",
  ]

  if shows_guess { row.push(amp_hours(displays.new_estimator.guessed)) }
  row
}

fn displays_section(passage: Passage, replay: Replay) -> Text {
  shows_guess = passage.has_gap()  // Nothing is guessed without one.
  var headings: List<Text> = ["", "old monitor", "new estimator", "drift", "actual"]
  if shows_guess { headings.push("guessed") }

  var rows: List<List<Text>> = [headings]
  for watch in replay.watches {
    rows.push(display_row(watch.night.sunset, watch.at_sunset, watch.night.actual, shows_guess))
  }

  rows.push(display_row(passage.end(), replay.displays, none, shows_guess))
  "CHARGE at each sunset and at the end, in Ah. Drift is old minus new.\n"
    + unicode.format_table(rows, [:left, :right, :right, :right, :right, :right])
}

fn duration(seconds: Int) -> Text {
  if seconds < minute { return "{seconds} s" }
  if seconds < 2 * hour { "{seconds / minute} min" } else { "{seconds / hour} h" }
}

// Goes through the notes once, so they and the events have to come in the order that they began.
type NoteFinder { upcoming: [Note], begun: List<Note> = [] }

// The latest note that covers the whole event.
fn NoteFinder.note_on(edit self, event: Event) -> Text {
  count = @upcoming.partition_point(note => note.from <= event.from)
  @begun.extend(@upcoming[..count])
  @upcoming = @upcoming[count..]

  for at in reverse 0..@begun.size {
    if event.to <= @begun[at].to { return @begun[at].text }
    if @begun[at].to <= event.from { _ = @begun.remove(at) }  // It can't cover a later event.
  }

  ""
}

fn total_drift(events: [Event]) -> Text { signed_amp_hours(events.sum(event => event.drift)) }

fn events_section(events: [Event], notes: [Note]) -> Text {
  var rows: List<List<Text>> = [["", "for", "Ah", "cause", "crew's note"]], small = List<Event>()
  var finder = NoteFinder { upcoming: notes }
  for event in events {
    if event.drift.abs() < smallest_listed_drift {
      small.push(event)
      continue
    }

    rows.push([
      day_and_clock(event.from),
      duration(event.to - event.from),
      signed_amp_hours(event.drift),
      event.cause.description,
      finder.note_on(event),
    ])
  }

  if not small.is_empty() {
    rows.push(["", "", total_drift(small), small.size.with_noun("smaller event", "smaller events")])
  }

  rows.push(["in all", "", total_drift(events)])
  "DRIFT by event\n" + unicode.format_table(rows, [:left, :right, :right, :left, :left])
}

// A cause that needs its own kind of line has a row only if the log has one.
fn has_row(cause: Cause, passage: Passage) -> Bool {
  match cause {
    :crew_setting => passage.has_set()
    :new_gap => passage.has_gap()
    else => true
  }
}

fn causes_section(events: [Event], passage: Passage) -> Text {
  rows: List<List<Text>> = Cause.all.filter(cause => has_row(cause, passage)).map(cause => {
    [cause.description, total_drift(events.filter(event => event.cause == cause))]
  })

  "DRIFT by cause, in Ah\n" + unicode.format_table(rows, [:left, :right])
}

fn is_quiet(advice: Advice) -> Bool { advice.listed.is_empty() and advice.charge_from is none }

// Each minute in which the monitor adds to its list has a line for the loads to keep off, if any,
// and then one for those to switch off.
fn advice_lines(monitor: Str, advice: Advice, sunrise: Time) -> Text {
  var lines = List<Text>()
  for group in advice.listed.chunks_by(item => item.at / minute) {
    for (was_off, verb) in [(true, "keep"), (false, "switch")] {
      names = group.filter(item => item.was_off == was_off).map(item => item.load.name)
      if not names.is_empty() {
        lines.push("{clock(group[0].at)} {verb} off {names.join(", ")}")
      }
    }
  }

  if advice.charge_from is some(time) {
    reason = if time < sunrise {
      "there's nothing more to switch off"
    } else {
      "it's below the reserve"
    }

    lines.push("{clock(time)} charge the battery, as {reason}")
  }

  if lines.is_empty() { lines.push("leave everything on") }
  "  {monitor}  {lines.join("\n       ")}\n"
}

// A night that the log doesn't finish may yet need advice.
fn is_quiet_night(watch: NightWatch, log_end: Time) -> Bool {
  watch.night.sunrise <= log_end and is_quiet(watch.old_advice) and is_quiet(watch.new_advice)
}

// What ADVICE says of one night.
data NightBlock { from: Time, text: Text }

fn logged_night(watch: NightWatch, log_end: Time) -> NightBlock {
  night = watch.night
  var text = "{day_and_clock(night.sunset)} to {clock(night.sunrise)}"
  text.add(if log_end < night.sunrise { ", but the log ends at {clock(log_end)}\n" } else { "\n" })
  text.add(advice_lines("old", watch.old_advice, night.sunrise))
  text.add(advice_lines("new", watch.new_advice, night.sunrise))
  NightBlock { from: night.sunset, text }
}

fn forgotten_night(midnight: Time) -> NightBlock {
  text = "{day_and_clock(midnight)} has no advice, as no sunset was logged\n"
  NightBlock { from: midnight, text }
}

// Every night but the quiet ones, in time order.
fn night_blocks(passage: Passage, watches: [NightWatch]) -> List<NightBlock> {
  var blocks = passage.midnights_without_a_night().map(midnight => forgotten_night(midnight))
  for watch in watches {
    if not is_quiet_night(watch, passage.end()) { blocks.push(logged_night(watch, passage.end())) }
  }

  blocks.sort_by(block => block.from)
  blocks
}

fn advice_section(passage: Passage, replay: Replay) -> Text {
  quiet_nights = replay.watches.count(watch => is_quiet_night(watch, passage.end()))
  nights = replay.watches.size.with_noun("night", "nights")
  "ADVICE to have {replay.reserve}% left at sunrise\n"
    + night_blocks(passage, replay.watches).map(block => block.text).join("")
    + "Both would leave everything on for {quiet_nights} of {nights}.\n"
}

pub fn write(passage: Passage, replay: Replay) -> Text {
  events = replay.ledger.events.list
  [
    displays_section(passage, replay),
    events_section(events, passage.notes),
    causes_section(events, passage),
    advice_section(passage, replay),
  ].join("\n")
}
