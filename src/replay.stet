// Replays a passage through the old monitor and the new estimator, side by side.
import ./charge { Estimate }
import ./estimator { Estimator }
import ./old_monitor { OldMonitor }
import ./passage { Night, Passage }
import ./sensors { Sensors }
import ./ship_time { Time }

// Readings go to C in batches, since each call is a trip to another process.
const readings_per_batch = 4096

pub data Displays { old_monitor: Estimate, new_estimator: Estimate }

pub data NightWatch { night: Night, at_sunset: Displays }

pub type Replay { pub readonly displays: Displays, pub readonly watches: List<NightWatch> = [] }

// Looks at the displays between two readings.
fn Replay.look(edit self, nights: [Night], now: Time) {
  if nights.get(@watches.size) is some(night) and night.sunset == now {
    @watches.push(NightWatch { night, at_sunset: @displays })
  }
}

pub fn Replay.of(passage: Passage) -> Replay {
  var monitor = OldMonitor.start(passage.rated), estimator = Estimator(passage.rated)
  var replay = Replay {
    displays: Displays {
      old_monitor: Estimate.at_start(passage.rated),
      new_estimator: estimator.estimate(),
    },
  }

  var done: Size = 0
  for batch in passage.readings.chunks(readings_per_batch) {
    ticks = monitor.feed(batch)
    for at, reading in Sensors.calibrate(batch) {
      replay.look(passage.nights, passage.time_of(done + at))
      old_step = ticks[at].step()
      new_step = estimator.update(reading)
      replay.displays = Displays {
        old_monitor: old_step.estimate,
        new_estimator: new_step.estimate,
      }
    }

    done += batch.size
  }

  replay.look(passage.nights, passage.end())
  replay
}
