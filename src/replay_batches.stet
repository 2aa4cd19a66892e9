// Sends a replay's readings through the C: first the calibration, and then the old monitor.
part of replay

// Readings go to C in batches, since each call is a trip to another process.
const steps_per_batch = 4096

// What has gone to the C and come back, with the batches joined up.
spec fn sent_to_calibrate() -> [RawReading] {
  Sensors.calibrate.calls.flat_map(call => call.args.raw)
}

spec fn calibrated() -> [Reading] {
  Sensors.calibrate.calls.flat_map(call => call.result else [])
}

spec fn sent_to_old_monitor() -> [Reading] {
  OldMonitor.feed.calls.flat_map(call => call.args.readings)
}

spec fn old_monitor_ticks() -> [Tick] {
  OldMonitor.feed.calls.flat_map(call => call.result else [])
}

spec fn each_repeated(readings: [Reading], count: Int) -> [Reading] {
  readings.flat_map(reading => repeated(reading, count))
}

// The reading to go by at each step.
fn at_each_step(readings: [Reading], interval: Interval) -> List<Reading> {
  claim result == each_repeated(readings, interval) and result.size == readings.size * interval

  var steps = List<Reading>()
  for reading in readings { steps.grow_by(interval, reading) }

  steps
}

// Takes a run of calibrated readings, and the firmware's answer at each of their steps.
fn Replay.play_batch(edit self, readings: [Reading], interval: Interval, ticks: [Tick]) {
  proved require @awaits_advice() and ticks.size == readings.size * interval
  claim @awaits_advice() and @now == old @now + 10 * ticks.size and @ticks == old @ticks + ticks
  claim readings_in(@history) == readings_in(old @history) + each_repeated(readings, interval)
  claim taken_in(@history) == taken_in(old @history) + readings
  claim kinds_in(@history) == kinds_in(old @history) + kinds_of_readings(readings.size, interval)

  for at, reading in readings {
    @play_reading(reading, ticks[at * interval..(at + 1) * interval])
  }
}

fn Replay.play_readings(
  edit self,
  raw: [RawReading],
  interval: Interval,
  edit monitor: OldMonitor,
) {
  proved require @awaits_advice()
  claim @awaits_advice() and @now == old @now + 10 * raw.size * interval
  claim kinds_in(@history) == kinds_in(old @history) + kinds_of_readings(raw.size, interval)
  claim sent_to_calibrate() == raw and taken_in(@history) == taken_in(old @history) + calibrated()
  claim readings_in(@history) == readings_in(old @history) + sent_to_old_monitor()
  claim @ticks == old @ticks + old_monitor_ticks()

  spec var done = 0
  for batch in raw.chunks(steps_per_batch / interval) {
    invariant @awaits_advice() and 0 <= done <= raw.size and @now == old @now + 10 * done * interval
    invariant kinds_in(@history) == kinds_in(old @history) + kinds_of_readings(done, interval)
    invariant sent_to_calibrate() == raw[..done]
    invariant _rest.remaining().flat_map(part => part) == raw[done..]
    invariant taken_in(@history) == taken_in(old @history) + calibrated()
    invariant readings_in(@history) == readings_in(old @history) + sent_to_old_monitor()
    invariant @ticks == old @ticks + old_monitor_ticks()

    readings = Sensors.calibrate(batch)
    @play_batch(readings, interval, monitor.feed(at_each_step(readings, interval)))
    proof runs_join_up(done, batch.size, interval)
    spec done += batch.size
  }
}
