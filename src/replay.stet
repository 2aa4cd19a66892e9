// Replays a passage through the old monitor and the new estimator, side by side.
import ./charge { DisplaySetting, Estimate, RatedAmpHours, Step }
import ./display_rules { are_displays_after, were_displays_at }
import ./drift { Ledger }
import ./estimator { Estimator }
import ./estimator_rules { belief_after }
import ./following_crew {
  Logbook, credit_starts_exact, credit_stays_exact, credit_survives_review, is_credit_exact,
  used_if_followed,
}
import ./history {
  Input, Kind, holds_each_reading, kinds_in, kinds_of, kinds_of_reading, kinds_of_readings,
  readings_in, repeated, runs_join_up, steps_in, taken_in, until,
}
import ./night_watch { Displays, NightWatch }
import ./old_monitor { OldMonitor, Tick }
import ./passage {
  Entry, GapMinutes, Interval, Load, Night, Passage, are_in_order, steps_in_gap, steps_of,
}
import ./sensors { RawReading, Reading, Sensors, seconds_per_step }
import ./shedding { Advice, ReservePercent }
import ./ship_time { Time, TimeOfDay }
import ./switchboard { Switchboard }

part replay_steps, replay_batches

pub type Replay {
  pub readonly rated: RatedAmpHours,
  pub readonly start: TimeOfDay,
  pub readonly loads: List<Load>,
  pub readonly switchboard: Switchboard,
  pub readonly nights: List<Night>,
  pub readonly reserve: ReservePercent,
  pub readonly now: Time,
  pub readonly displays: Displays,
  pub readonly ledger: Ledger,
  pub readonly watches: List<NightWatch> = [],
  estimator: Estimator,

  // What has happened so far, and the firmware's answer at each step of a reading.
  history: ProofOnly<List<Input>> = proof_only([]),
  ticks: ProofOnly<List<Tick>> = proof_only([]),
}
  claim @now == @start + 10 * steps_in(@history) and @ticks.size == readings_in(@history).size
  claim @estimator.has_seen(@history, @rated) and holds_each_reading(@history)

  // The displays are the two monitors' own.
  claim are_displays_after(@displays, @history, @ticks, @rated)

  // Each night that has begun has a watch, which saw the displays as they were at its sunset.
  claim are_in_order(@nights, @start) and @watches.size <= @nights.size
  claim if @nights.get(@watches.size) is some(next) { next.sunset >= @now }
  claim every i, watch in @watches { watch.night == @nights[i] and watch.night.sunset <= @now }
  claim every watch in @watches {
    were_displays_at(watch.at_sunset, watch.night.sunset - @start, @history, @ticks, @rated)
  }

  // It has followed them at every step until sunrise.
  claim every watch in @watches {
    watch.now == min(@now, watch.night.sunrise)
      and were_displays_at(watch.displays, watch.now - @start, @history, @ticks, @rated)
  }

  claim every watch in @watches { watch.follows_order(@loads, @switchboard) }
  claim every watch in @watches {
    watch.now == @now or watch.is_safe(@loads, @switchboard, @reserve)
  }
  claim every watch in @watches { is_credit_exact(watch.new_advice, @logbook().at(watch.now)) }

  // The events add up to exactly the difference between the two displays.
  claim @ledger.events.list.sum(event => event.drift)
    == @displays.old_monitor.charge - @displays.new_estimator.charge

pub fn Replay.of(passage: Passage, reserve: ReservePercent) -> Replay {
  proved require passage.has_orderly_nights() and passage.has_right_step_count()

  // Every report needs a replay, so none is made from a faulty sensor's voltage.
  proved require passage.has_believable_voltages()

  claim result.rated == passage.rated and result.start == passage.start
  claim result.loads == passage.loads and result.nights == passage.nights
  claim identical(result.switchboard, passage.switchboard)
  claim result.reserve == reserve and steps_in(result.history) == passage.steps

  // No night is skipped, and none is left with unsafe advice.
  claim result.watches.size == passage.nights.size
  claim every watch in result.watches { watch.is_safe(passage.loads, passage.switchboard, reserve) }

  // A crew that follows the new estimator's list, otherwise does as the log says, and isn't told to
  // charge, has its reserve at sunrise.
  claim every watch in result.watches {
    count = (watch.night.sunrise - passage.start) / 10
    if count <= passage.steps and watch.new_advice.charge_from is none {
      log = result.logbook().at(watch.night.sunrise)
      capacity = belief_after(log.history, passage.rated).capacity
      used = used_if_followed(watch.new_advice.listed, log)
      (capacity - used) * 100 >= capacity * reserve
    }
  }

  // Neither monitor says to switch a load off before it has listed those that are already off.
  claim every watch in result.watches {
    watch.old_advice.spares_what_is_running(passage.loads, passage.switchboard)
      and watch.new_advice.spares_what_is_running(passage.loads, passage.switchboard)
  }

  // Every reading, gap and set is replayed, in the log's order, and for just as long as it lasts.
  claim kinds_in(result.history) == kinds_of(passage.entries)

  // Every reading is calibrated once, in order, and both monitors go by just what comes back, at
  // each step of its interval.
  claim sent_to_calibrate() == readings_of(passage.entries)
  claim taken_in(result.history) == calibrated() and holds_each_reading(result.history)
  claim readings_in(result.history) == sent_to_old_monitor()

  // There's one old monitor, for this battery, and none of its answers is lost.
  claim OldMonitor.start.calls.size == 1
  claim before OldMonitor.start(rated) { rated == passage.rated }
  claim result.ticks == old_monitor_ticks()

  var monitor = OldMonitor.start(passage.rated), replay = Replay(passage, reserve)
  for at, entry in passage.entries {
    invariant replay.awaits_advice()
    invariant replay.now == passage.start + 10 * steps_of(passage.entries[..at])
    invariant kinds_in(replay.history) == kinds_of(passage.entries[..at])
    invariant sent_to_calibrate() == readings_of(passage.entries[..at])
    invariant taken_in(replay.history) == calibrated()
    invariant readings_in(replay.history) == sent_to_old_monitor()
    invariant replay.ticks == old_monitor_ticks()

    match entry {
      :readings(raw, interval) => replay.play_readings(raw, interval, edit monitor)
      :gap(minutes) => replay.play_gap(minutes)
      :set(setting) => {
        if setting.is_for_old { monitor.set_display(setting.estimate()) }
        replay.set(setting)
      }
    }
  }

  replay.advise()
  replay
}

fn Replay.new(passage: Passage, reserve: ReservePercent) -> Replay {
  proved require passage.has_orderly_nights() and passage.has_right_step_count()

  full = Estimate.at_start(passage.rated)
  Replay {
    rated: passage.rated,
    start: passage.start,
    loads: passage.loads,
    switchboard: passage.switchboard,
    nights: passage.nights,
    reserve,
    now: passage.start,
    displays: Displays { old_monitor: full, new_estimator: full },
    ledger: Ledger(full.charge),
    estimator: Estimator(passage.rated),
  }
}

spec fn Replay.logbook(self) -> Logbook {
  Logbook { switchboard: @switchboard, start: @start, history: @history, rated: @rated }
}

spec fn readings_of(entries: [Entry]) -> [RawReading] {
  entries.flat_map(entry => if entry is :readings(raw, _) { raw } else { [] })
}
