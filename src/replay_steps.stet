// Takes a replay forward, one step at a time. At each moment the sets come first, then the advice,
// and then the next ten seconds.
part of replay

// Whether this moment's advice has been given: no sunset is missed, and every watch is safe.
spec fn Replay.has_advised(self) -> Bool {
  (if @nights.get(@watches.size) is some(next) { next.sunset > @now } else { true })
    and every watch in @watches { watch.is_safe(@loads, @switchboard, @reserve) }
}

// Whether a sunset at this moment has yet to be seen.
spec fn Replay.awaits_advice(self) -> Bool {
  every watch in @watches { watch.night.sunset < @now }
}

// Takes a calibrated reading, and the firmware's answer at each step that it stands for.
fn Replay.play_reading(edit self, reading: Reading, ticks: [Tick]) {
  proved require @awaits_advice() and ticks.size > 0
  claim @awaits_advice() and @now == old @now + 10 * ticks.size and @ticks == old @ticks + ticks
  claim readings_in(@history) == readings_in(old @history) + repeated(reading, ticks.size)
  claim taken_in(@history) == taken_in(old @history) + [reading]
  claim kinds_in(@history) == kinds_in(old @history) + kinds_of_reading(ticks.size)

  for age, tick in ticks {
    invariant @awaits_advice() and @now == old @now + 10 * age
    invariant @ticks == old @ticks + ticks[..age]
    invariant readings_in(@history) == readings_in(old @history) + repeated(reading, age)
    invariant taken_in(@history) == taken_in(old @history) + if age > 0 { [reading] } else { [] }
    invariant kinds_in(@history) == kinds_in(old @history) + kinds_of_reading(age)
    invariant age == 0 or (@history.last() is some(:reading(latest, _)) and latest == reading)

    @advise()
    @record(:reading(reading, age, tick))
  }
}

fn Replay.play_gap(edit self, minutes: GapMinutes) {
  proved require @awaits_advice()
  claim @awaits_advice() and @now == old @now + 60 * minutes
  claim readings_in(@history) == readings_in(old @history) and @ticks == old @ticks
  claim taken_in(@history) == taken_in(old @history)
  claim kinds_in(@history) == kinds_in(old @history) + repeated(Kind.gap, 6 * minutes)

  for done in 0..steps_in_gap(minutes) {
    invariant @awaits_advice() and @now == old @now + 10 * done
    invariant readings_in(@history) == readings_in(old @history)
    invariant taken_in(@history) == taken_in(old @history)
    invariant kinds_in(@history) == kinds_in(old @history) + repeated(Kind.gap, done)

    @advise()
    @record(:gap)
  }
}

// What there is to go by for one step. A reading has stood for `age` steps, and comes with the
// firmware's answer. The old monitor knows nothing of a gap.
type StepSource = reading(Reading, age: Size, Tick) | gap

spec fn milliamps_on_at(loads: [Load], switchboard: Switchboard, time: Int) -> Int {
  loads.sum(load => if switchboard.has_off(load.name, time) { 0 } else { load.milliamps })
}

// Moves the clock on by ten seconds. It's inline so that each caller's loop has just its own case.
inline fn Replay.record(edit self, source: StepSource) {
  proved require @has_advised()
  proved require if source is :reading(reading, age, _) and age > 0 {
    @history.last() is some(:reading(latest, _)) and latest == reading
  }

  claim @awaits_advice() and @watches.size == old @watches.size
  claim every i, watch in @watches { watch.advises_as((old @watches)[i]) }
  claim if source is :reading(reading, age, tick) {
    @history == old @history + [:reading(reading, age)] and @ticks == old @ticks + [tick]
  }

  // In a gap, every load that's logged on is taken to draw its average, and nothing else flows.
  claim if source is :gap {
    @history == old @history + [:gap(milliamps_on_at(@loads, @switchboard, old @now))]
  }

  (milliamps, old_step, new_step): (Int, Step?, Step) = match source {
    :reading(reading, age, tick) =>
      (reading.milliamps, tick.step(), @estimator.update(reading, age))
    :gap => {
      draw =
        @loads.sum(load => if @switchboard.is_off(load.name, @now) { 0 } else { load.milliamps })
      (-draw, none, @estimator.allow_for_gap(draw))
    }
  }

  spec input = if source is :reading(reading, age, _) {
    Input.reading(reading, age)
  } else {
    Input.gap(-milliamps)
  }

  if edit @watches.last() is some(watch) and @now < watch.night.sunrise {
    spec advice = watch.new_advice
    spec before = watch.displays.new_estimator
    watch.record(milliamps, old_step, new_step, @switchboard)
    proof credit_stays_exact(advice, watch.new_advice, before, new_step, @logbook(), input)
  }

  if old_step is some(step) {
    @ledger.record(@now, step, new_step)
    @displays.old_monitor = step.estimate
  } else {
    @ledger.record_move(:new_gap, @now, @displays.old_monitor.charge, new_step.estimate.charge)
  }

  @displays.new_estimator = new_step.estimate
  @now += seconds_per_step
  @history = proof_only(@history + [input])
  if source is :reading(_, _, tick) { @ticks = proof_only(@ticks + [tick]) }
}

// Takes a `set` line, once the firmware has had it. The clock doesn't move.
fn Replay.set(edit self, setting: DisplaySetting) {
  proved require @awaits_advice()
  claim @awaits_advice() and @history == old @history + [:set(setting)]
  claim @watches.size == old @watches.size
  claim every i, watch in @watches { watch.advises_as((old @watches)[i]) }

  @estimator.set(setting)
  @displays.new_estimator = @estimator.estimate()
  if setting.is_for_old { @displays.old_monitor = setting.estimate() }
  if edit @watches.last() is some(watch) and @now <= watch.night.sunrise {
    watch.set(setting, @displays)
  }

  @ledger.record_move(
    :crew_setting, @now, @displays.old_monitor.charge, @displays.new_estimator.charge,
  )
  @history = proof_only(@history + [:set(setting)])
}

// Gives this moment's advice. It comes last, just before the clock moves on or the log ends.
fn Replay.advise(edit self) {
  proved require @awaits_advice()
  claim @has_advised()

  // No watch asks more of the crew than this passage's loads and reserve call for.
  claim @watches.size >= old @watches.size
  claim every i, earlier in old @watches {
    @watches[i] == earlier
      or @watches[i].is_sparing(earlier.old_advice, earlier.new_advice, @loads, @reserve)
  }

  claim every i in old @watches.size..@watches.size {
    @watches[i].is_sparing(Advice(), Advice(), @loads, @reserve)
  }

  if edit @watches.last() is some(watch) and @now <= watch.night.sunrise {
    spec advice = watch.new_advice
    watch.review(@loads, @switchboard, @reserve)
    proof credit_survives_review(advice, watch.new_advice, @logbook())
  }

  if @nights.get(@watches.size) is some(night) and night.sunset == @now {
    watch = NightWatch(night, @displays, @loads, @switchboard, @reserve)
    proof credit_starts_exact(watch.new_advice, @logbook())
    @watches.push(watch)
  }
}
