// Replays a passage through the old monitor and the new estimator, side by side.
import ./charge { DisplaySetting, Estimate, RatedAmpHours, Step }
import ./display_rules { are_displays_after, were_displays_at }
import ./drift { Ledger }
import ./estimator { Estimator }
import ./estimator_rules { belief_after }
import ./following_crew {
  Logbook, credit_starts_exact, credit_stays_exact, credit_survives_review, is_credit_exact,
  used_if_followed,
}
import ./history {
  Input, Kind, holds_each_reading, kinds_in, kinds_of, kinds_of_reading, kinds_of_readings,
  readings_in, repeated, runs_join_up, steps_in, taken_in, until,
}
import ./night_watch { Displays, NightWatch }
import ./old_monitor { OldMonitor, Tick }
import ./passage {
  Entry, GapMinutes, Interval, Load, Night, Passage, are_in_order, steps_in_gap, steps_of,
}
import ./sensors { RawReading, Reading, Sensors, seconds_per_step }
import ./shedding { Advice, ReservePercent }
import ./ship_time { Time, TimeOfDay }
import ./switchboard { Switchboard }

// Readings go to C in batches, since each call is a trip to another process.
const steps_per_batch = 4096

pub type Replay {
  pub readonly rated: RatedAmpHours,
  pub readonly start: TimeOfDay,
  pub readonly loads: List<Load>,
  pub readonly switchboard: Switchboard,
  pub readonly nights: List<Night>,
  pub readonly reserve: ReservePercent,
  pub readonly now: Time,
  pub readonly displays: Displays,
  pub readonly ledger: Ledger,
  pub readonly watches: List<NightWatch> = [],
  estimator: Estimator,

  // What has happened so far, and the firmware's answer at each step of a reading.
  history: ProofOnly<List<Input>> = proof_only([]),
  ticks: ProofOnly<List<Tick>> = proof_only([]),
}
  claim @now == @start + 10 * steps_in(@history) and @ticks.size == readings_in(@history).size
  claim @estimator.has_seen(@history, @rated) and holds_each_reading(@history)

  // The displays are the two monitors' own.
  claim are_displays_after(@displays, @history, @ticks, @rated)

  // Each night that has begun has a watch, which saw the displays as they were at its sunset.
  claim are_in_order(@nights, @start) and @watches.size <= @nights.size
  claim if @nights.get(@watches.size) is some(next) { next.sunset >= @now }
  claim every i, watch in @watches { watch.night == @nights[i] and watch.night.sunset <= @now }
  claim every watch in @watches {
    were_displays_at(watch.at_sunset, watch.night.sunset - @start, @history, @ticks, @rated)
  }

  // It has followed them at every step until sunrise.
  claim every watch in @watches {
    watch.now == min(@now, watch.night.sunrise)
      and were_displays_at(watch.displays, watch.now - @start, @history, @ticks, @rated)
  }

  claim every watch in @watches { watch.follows_order(@loads, @switchboard) }
  claim every watch in @watches {
    watch.now == @now or watch.is_safe(@loads, @switchboard, @reserve)
  }
  claim every watch in @watches { is_credit_exact(watch.new_advice, @logbook().at(watch.now)) }

  // The events add up to exactly the difference between the two displays.
  claim @ledger.events.list.sum(event => event.drift)
    == @displays.old_monitor.charge - @displays.new_estimator.charge

spec fn Replay.logbook(self) -> Logbook {
  Logbook { switchboard: @switchboard, start: @start, history: @history, rated: @rated }
}

// Whether this moment's advice has been given: no sunset is missed, and every watch is safe.
spec fn Replay.has_advised(self) -> Bool {
  (if @nights.get(@watches.size) is some(next) { next.sunset > @now } else { true })
    and every watch in @watches { watch.is_safe(@loads, @switchboard, @reserve) }
}

// Whether a sunset at this moment has yet to be seen.
spec fn Replay.awaits_advice(self) -> Bool {
  every watch in @watches { watch.night.sunset < @now }
}

fn Replay.new(passage: Passage, reserve: ReservePercent) -> Replay {
  proved require passage.has_orderly_nights()

  full = Estimate.at_start(passage.rated)
  Replay {
    rated: passage.rated,
    start: passage.start,
    loads: passage.loads,
    switchboard: passage.switchboard,
    nights: passage.nights,
    reserve,
    now: passage.start,
    displays: Displays { old_monitor: full, new_estimator: full },
    ledger: Ledger(full.charge),
    estimator: Estimator(passage.rated),
  }
}

// What there is to go by for one step. A reading has stood for `age` steps, and comes with the
// firmware's answer. The old monitor knows nothing of a gap.
type StepSource = reading(Reading, age: Size, Tick) | gap

spec fn milliamps_on_at(loads: [Load], switchboard: Switchboard, time: Int) -> Int {
  loads.sum(load => if switchboard.has_off(load.name, time) { 0 } else { load.milliamps })
}

// Moves the clock on by ten seconds. It's inline so that each caller's loop has just its own case.
inline fn Replay.record(edit self, source: StepSource) {
  proved require @has_advised()
  proved require if source is :reading(reading, age, _) and age > 0 {
    @history.last() is some(:reading(latest, _)) and latest == reading
  }

  claim @awaits_advice() and @watches.size == old @watches.size
  claim every i, watch in @watches { watch.advises_as((old @watches)[i]) }
  claim if source is :reading(reading, age, tick) {
    @history == old @history + [:reading(reading, age)] and @ticks == old @ticks + [tick]
  }

  // In a gap, every load that's logged on is taken to draw its average, and nothing else flows.
  claim if source is :gap {
    @history == old @history + [:gap(milliamps_on_at(@loads, @switchboard, old @now))]
  }

  (milliamps, old_step, new_step): (Int, Step?, Step) = match source {
    :reading(reading, age, tick) =>
      (reading.milliamps, tick.step(), @estimator.update(reading, age))
    :gap => {
      draw =
        @loads.sum(load => if @switchboard.is_off(load.name, @now) { 0 } else { load.milliamps })
      (-draw, none, @estimator.allow_for_gap(draw))
    }
  }

  spec input = if source is :reading(reading, age, _) {
    Input.reading(reading, age)
  } else {
    Input.gap(-milliamps)
  }

  if edit @watches.last() is some(watch) and @now < watch.night.sunrise {
    spec advice = watch.new_advice
    spec before = watch.displays.new_estimator
    watch.record(milliamps, old_step, new_step, @switchboard)
    proof credit_stays_exact(advice, watch.new_advice, before, new_step, @logbook(), input)
  }

  if old_step is some(step) {
    @ledger.record(@now, step, new_step)
    @displays.old_monitor = step.estimate
  } else {
    @ledger.record_move(:new_gap, @now, @displays.old_monitor.charge, new_step.estimate.charge)
  }

  @displays.new_estimator = new_step.estimate
  @now += seconds_per_step
  @history = proof_only(@history + [input])
  if source is :reading(_, _, tick) { @ticks = proof_only(@ticks + [tick]) }
}

// Takes a `set` line, once the firmware has had it. The clock doesn't move.
fn Replay.set(edit self, setting: DisplaySetting) {
  proved require @awaits_advice()
  claim @awaits_advice() and @history == old @history + [:set(setting)]
  claim @watches.size == old @watches.size
  claim every i, watch in @watches { watch.advises_as((old @watches)[i]) }

  @estimator.set(setting)
  @displays.new_estimator = @estimator.estimate()
  if setting.is_for_old { @displays.old_monitor = setting.estimate() }
  if edit @watches.last() is some(watch) and @now <= watch.night.sunrise {
    watch.set(setting, @displays)
  }

  @ledger.record_move(
    :crew_setting, @now, @displays.old_monitor.charge, @displays.new_estimator.charge,
  )
  @history = proof_only(@history + [:set(setting)])
}

// Gives this moment's advice. It comes last, just before the clock moves on or the log ends.
fn Replay.advise(edit self) {
  proved require @awaits_advice()
  claim @has_advised()

  // No watch asks more of the crew than this passage's loads and reserve call for.
  claim @watches.size >= old @watches.size
  claim every i, earlier in old @watches {
    @watches[i] == earlier
      or @watches[i].is_sparing(earlier.old_advice, earlier.new_advice, @loads, @reserve)
  }

  claim every i in old @watches.size..@watches.size {
    @watches[i].is_sparing(Advice(), Advice(), @loads, @reserve)
  }

  if edit @watches.last() is some(watch) and @now <= watch.night.sunrise {
    spec advice = watch.new_advice
    watch.review(@loads, @switchboard, @reserve)
    proof credit_survives_review(advice, watch.new_advice, @logbook())
  }

  if @nights.get(@watches.size) is some(night) and night.sunset == @now {
    watch = NightWatch(night, @displays, @loads, @switchboard, @reserve)
    proof credit_starts_exact(watch.new_advice, @logbook())
    @watches.push(watch)
  }
}

// What has gone to the C and come back, with the batches joined up.
spec fn sent_to_calibrate() -> [RawReading] {
  Sensors.calibrate.calls.flat_map(call => call.args.raw)
}

spec fn calibrated() -> [Reading] {
  Sensors.calibrate.calls.flat_map(call => call.result else [])
}

spec fn sent_to_old_monitor() -> [Reading] {
  OldMonitor.feed.calls.flat_map(call => call.args.readings)
}

spec fn old_monitor_ticks() -> [Tick] {
  OldMonitor.feed.calls.flat_map(call => call.result else [])
}

// Takes a calibrated reading, and the firmware's answer at each step that it stands for.
fn Replay.play_reading(edit self, reading: Reading, ticks: [Tick]) {
  proved require @awaits_advice() and ticks.size > 0
  claim @awaits_advice() and @now == old @now + 10 * ticks.size and @ticks == old @ticks + ticks
  claim readings_in(@history) == readings_in(old @history) + repeated(reading, ticks.size)
  claim taken_in(@history) == taken_in(old @history) + [reading]
  claim kinds_in(@history) == kinds_in(old @history) + kinds_of_reading(ticks.size)

  for age, tick in ticks {
    invariant @awaits_advice() and @now == old @now + 10 * age
    invariant @ticks == old @ticks + ticks[..age]
    invariant readings_in(@history) == readings_in(old @history) + repeated(reading, age)
    invariant taken_in(@history) == taken_in(old @history) + if age > 0 { [reading] } else { [] }
    invariant kinds_in(@history) == kinds_in(old @history) + kinds_of_reading(age)
    invariant age == 0 or (@history.last() is some(:reading(latest, _)) and latest == reading)

    @advise()
    @record(:reading(reading, age, tick))
  }
}

spec fn each_repeated(readings: [Reading], count: Int) -> [Reading] {
  readings.flat_map(reading => repeated(reading, count))
}

// The reading to go by at each step.
fn at_each_step(readings: [Reading], interval: Interval) -> List<Reading> {
  claim result == each_repeated(readings, interval) and result.size == readings.size * interval

  var steps = List<Reading>()
  for reading in readings { steps.grow_by(interval, reading) }

  steps
}

// Takes a run of calibrated readings, and the firmware's answer at each of their steps.
fn Replay.play_batch(edit self, readings: [Reading], interval: Interval, ticks: [Tick]) {
  proved require @awaits_advice() and ticks.size == readings.size * interval
  claim @awaits_advice() and @now == old @now + 10 * ticks.size and @ticks == old @ticks + ticks
  claim readings_in(@history) == readings_in(old @history) + each_repeated(readings, interval)
  claim taken_in(@history) == taken_in(old @history) + readings
  claim kinds_in(@history) == kinds_in(old @history) + kinds_of_readings(readings.size, interval)

  for at, reading in readings {
    @play_reading(reading, ticks[at * interval..(at + 1) * interval])
  }
}

fn Replay.play_readings(
  edit self,
  raw: [RawReading],
  interval: Interval,
  edit monitor: OldMonitor,
) {
  proved require @awaits_advice()
  claim @awaits_advice() and @now == old @now + 10 * raw.size * interval
  claim kinds_in(@history) == kinds_in(old @history) + kinds_of_readings(raw.size, interval)
  claim sent_to_calibrate() == raw and taken_in(@history) == taken_in(old @history) + calibrated()
  claim readings_in(@history) == readings_in(old @history) + sent_to_old_monitor()
  claim @ticks == old @ticks + old_monitor_ticks()

  spec var done = 0
  for batch in raw.chunks(steps_per_batch / interval) {
    invariant @awaits_advice() and 0 <= done <= raw.size and @now == old @now + 10 * done * interval
    invariant kinds_in(@history) == kinds_in(old @history) + kinds_of_readings(done, interval)
    invariant sent_to_calibrate() == raw[..done]
    invariant _rest.remaining().flat_map(part => part) == raw[done..]
    invariant taken_in(@history) == taken_in(old @history) + calibrated()
    invariant readings_in(@history) == readings_in(old @history) + sent_to_old_monitor()
    invariant @ticks == old @ticks + old_monitor_ticks()

    readings = Sensors.calibrate(batch)
    @play_batch(readings, interval, monitor.feed(at_each_step(readings, interval)))
    proof runs_join_up(done, batch.size, interval)
    spec done += batch.size
  }
}

fn Replay.play_gap(edit self, minutes: GapMinutes) {
  proved require @awaits_advice()
  claim @awaits_advice() and @now == old @now + 60 * minutes
  claim readings_in(@history) == readings_in(old @history) and @ticks == old @ticks
  claim taken_in(@history) == taken_in(old @history)
  claim kinds_in(@history) == kinds_in(old @history) + repeated(Kind.gap, 6 * minutes)

  for done in 0..steps_in_gap(minutes) {
    invariant @awaits_advice() and @now == old @now + 10 * done
    invariant readings_in(@history) == readings_in(old @history)
    invariant taken_in(@history) == taken_in(old @history)
    invariant kinds_in(@history) == kinds_in(old @history) + repeated(Kind.gap, done)

    @advise()
    @record(:gap)
  }
}

spec fn readings_of(entries: [Entry]) -> [RawReading] {
  entries.flat_map(entry => if entry is :readings(raw, _) { raw } else { [] })
}

pub fn Replay.of(passage: Passage, reserve: ReservePercent) -> Replay {
  proved require passage.has_orderly_nights()

  // Every report needs a replay, so none is made from a faulty sensor's voltage.
  proved require passage.has_believable_voltages()

  claim result.rated == passage.rated and result.start == passage.start
  claim result.loads == passage.loads and result.nights == passage.nights
  claim identical(result.switchboard, passage.switchboard)
  claim result.reserve == reserve and steps_in(result.history) == passage.steps

  // No night is skipped, and none is left with unsafe advice.
  claim result.watches.size == passage.nights.size
  claim every watch in result.watches { watch.is_safe(passage.loads, passage.switchboard, reserve) }

  // A crew that follows the new estimator's list, otherwise does as the log says, and isn't told to
  // charge, has its reserve at sunrise.
  claim every watch in result.watches {
    count = (watch.night.sunrise - passage.start) / 10
    if count <= passage.steps and watch.new_advice.charge_from is none {
      log = result.logbook().at(watch.night.sunrise)
      capacity = belief_after(log.history, passage.rated).capacity
      used = used_if_followed(watch.new_advice.off, log)
      (capacity - used) * 100 >= capacity * reserve
    }
  }

  // Neither monitor says to switch a load off before it has listed those that are already off.
  claim every watch in result.watches {
    watch.old_advice.spares_what_is_running(passage.loads, passage.switchboard)
      and watch.new_advice.spares_what_is_running(passage.loads, passage.switchboard)
  }

  // Every reading, gap and set is replayed, in the log's order, and for just as long as it lasts.
  claim kinds_in(result.history) == kinds_of(passage.entries)

  // Every reading is calibrated once, in order, and both monitors go by just what comes back, at
  // each step of its interval.
  claim sent_to_calibrate() == readings_of(passage.entries)
  claim taken_in(result.history) == calibrated() and holds_each_reading(result.history)
  claim readings_in(result.history) == sent_to_old_monitor()

  // There's one old monitor, for this battery, and none of its answers is lost.
  claim OldMonitor.start.calls.size == 1
  claim before OldMonitor.start(rated) { rated == passage.rated }
  claim result.ticks == old_monitor_ticks()

  var monitor = OldMonitor.start(passage.rated), replay = Replay(passage, reserve)
  for at, entry in passage.entries {
    invariant replay.awaits_advice()
    invariant replay.now == passage.start + 10 * steps_of(passage.entries[..at])
    invariant kinds_in(replay.history) == kinds_of(passage.entries[..at])
    invariant sent_to_calibrate() == readings_of(passage.entries[..at])
    invariant taken_in(replay.history) == calibrated()
    invariant readings_in(replay.history) == sent_to_old_monitor()
    invariant replay.ticks == old_monitor_ticks()

    match entry {
      :readings(raw, interval) => replay.play_readings(raw, interval, edit monitor)
      :gap(minutes) => replay.play_gap(minutes)
      :set(setting) => {
        if setting.is_for_old { monitor.set_display(setting.estimate()) }
        replay.set(setting)
      }
    }
  }

  replay.advise()
  replay
}
