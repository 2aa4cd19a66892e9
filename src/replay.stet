// Replays a passage through the old monitor and the new estimator, side by side.
import ./charge { Estimate, Step }
import ./drift { Ledger }
import ./estimator { Estimator }
import ./old_monitor { OldMonitor }
import ./passage { Load, Night, Passage }
import ./sensors { Reading, Sensors, seconds_per_reading }
import ./shedding { Advice, ReservePercent }
import ./ship_time { Time }

// Readings go to C in batches, since each call is a trip to another process.
const readings_per_batch = 4096

pub data Displays { old_monitor: Estimate, new_estimator: Estimate }

pub data NightWatch {
  night: Night,
  at_sunset: Displays,
  old_advice: Advice = Advice(),
  new_advice: Advice = Advice(),
}

fn NightWatch.review(
  edit self,
  loads: [Load],
  displays: Displays,
  reserve: ReservePercent,
  now: Time,
) {
  proved require @old_advice.follows_order(loads) and @new_advice.follows_order(loads)

  @old_advice.review(loads, displays.old_monitor, reserve, now, @night.sunrise)
  @new_advice.review(loads, displays.new_estimator, reserve, now, @night.sunrise)
}

pub type Replay {
  pub readonly loads: List<Load>,
  pub readonly nights: List<Night>,
  pub readonly reserve: ReservePercent,
  pub readonly now: Time,
  pub readonly displays: Displays,
  pub readonly ledger: Ledger,
  pub readonly watches: List<NightWatch> = [],
}
  // The events add up to exactly the gap between the two displays.
  claim @ledger.events.list.sum(event => event.drift)
    == @displays.old_monitor.charge - @displays.new_estimator.charge

  // Each list is the first few of the crew's optional loads.
  claim every watch in @watches {
    watch.old_advice.follows_order(@loads) and watch.new_advice.follows_order(@loads)
  }

fn Replay.new(passage: Passage, reserve: ReservePercent) -> Replay {
  full = Estimate.at_start(passage.rated)
  Replay {
    loads: passage.loads,
    nights: passage.nights,
    reserve,
    now: passage.start,
    displays: Displays { old_monitor: full, new_estimator: full },
    ledger: Ledger(full.charge),
  }
}

// Takes in what the two did with the next reading.
fn Replay.record(edit self, reading: Reading, old_step: Step, new_step: Step) {
  displays = Displays { old_monitor: old_step.estimate, new_estimator: new_step.estimate }
  if edit @watches.last() is some(watch) and @now < watch.night.sunrise {
    watch.old_advice.credit(@displays.old_monitor, reading.milliamps, old_step)
    watch.new_advice.credit(@displays.new_estimator, reading.milliamps, new_step)
    watch.review(@loads, displays, @reserve, @now + seconds_per_reading)
  }

  @ledger.record(@now, old_step, new_step)
  @displays = displays
  @now += seconds_per_reading
}

fn Replay.begin_watch_at_sunset(edit self) {
  if @nights.get(@watches.size) is some(night) and night.sunset == @now {
    var watch = NightWatch { night, at_sunset: @displays }
    watch.review(@loads, @displays, @reserve, @now)
    @watches.push(watch)
  }
}

pub fn Replay.of(passage: Passage, reserve: ReservePercent) -> Replay {
  claim result.loads == passage.loads and result.nights == passage.nights
  claim result.reserve == reserve

  var monitor = OldMonitor.start(passage.rated), estimator = Estimator(passage.rated)
  var replay = Replay(passage, reserve)
  replay.begin_watch_at_sunset()
  for batch in passage.readings.chunks(readings_per_batch) {
    readings = Sensors.calibrate(batch)
    ticks = monitor.feed(readings)
    for at, reading in readings {
      replay.record(reading, ticks[at].step(), estimator.update(reading))
      replay.begin_watch_at_sunset()
    }
  }

  replay
}
