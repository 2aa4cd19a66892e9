// Explains the drift, which is the old monitor's charge minus the new estimator's. Every change in
// it is booked to a cause, and a run of bookings to one cause makes an event.
import ./charge { Charge, Step }
import ./sensors { seconds_per_step }
import ./ship_time { Time, minute }

// After `quiet_time` with nothing to book, a cause's next booking begins a new event. For a cause
// that makes a display jump, that's one step, so that a later jump can't hide an earlier one.
pub table Cause | description: Str               | quiet_time: Size {
  tiny_drain    | "old lost a tiny drain"        | 30 * minute
  fractions     | "old dropped fractions"        | 30 * minute
  old_limit     | "old sat at full or empty"     | 30 * minute
  new_limit     | "new sat at full"              | 30 * minute
  old_reset     | "old reset on a high voltage"  | seconds_per_step
  new_reset     | "new confirmed a full battery" | seconds_per_step
  old_learning  | "old changed its capacity"     | seconds_per_step
  new_learning  | "new measured the capacity"    | seconds_per_step
  crew_setting  | "the crew set a display"       | seconds_per_step
  new_gap       | "new allowed for a gap"        | 30 * minute
}

pub data Event { cause: Cause, from: Time, to: Time, drift: Charge }

pub type Events {
  pub readonly list: List<Event> = [],  // in the order that they began
  latest: Map<Cause, Size> = Map(),
}
  claim every _, index in @latest { index < @list.size }

// Books some drift to the step that begins at `now`.
fn Events.book(edit self, cause: Cause, now: Time, drift: Charge) {
  claim @list.sum(event => event.drift) == (old @list).sum(event => event.drift) + drift

  if drift == 0 { return }
  to = now + seconds_per_step
  if @latest.get(cause) is some(index) and now - @list[index].to < cause.quiet_time {
    @list[index].to = to
    @list[index].drift += drift
    return
  }

  @latest[cause] = @list.size
  @list.push(Event { cause, from: now, to, drift })
}

pub type Ledger {
  pub readonly old_charge: Charge,
  pub readonly new_charge: Charge,
  pub readonly events: Events = Events {},
}
  // The events explain all of the drift, and no more.
  claim @events.list.sum(event => event.drift) == @old_charge - @new_charge

pub fn Ledger.new(charge: Charge) -> Ledger {
  claim result.old_charge == charge and result.new_charge == charge

  Ledger { old_charge: charge, new_charge: charge }
}

// Why two counts of the same current moved the displays by different amounts.
fn counting_cause(old_step: Step, old_move: Charge, new_step: Step, new_move: Charge) -> Cause {
  if old_move != old_step.counted and old_move.abs() <= new_move.abs() { return :old_limit }
  if new_move != new_step.counted { return :new_limit }
  if old_step.counted == 0 and new_step.counted < 0 { :tiny_drain } else { :fractions }
}

// Books what the two did with a reading in the step that begins at `now`.
pub fn Ledger.record(edit self, now: Time, old_step: Step, new_step: Step) {
  claim @old_charge == old_step.estimate.charge and @new_charge == new_step.estimate.charge

  old_move = old_step.after_counting - @old_charge
  new_move = new_step.after_counting - @new_charge
  @events.book(counting_cause(old_step, old_move, new_step, new_move), now, old_move - new_move)

  @events.book(:old_reset, now, old_step.after_full_check - old_step.after_counting)
  @events.book(:new_reset, now, new_step.after_counting - new_step.after_full_check)
  @events.book(:old_learning, now, old_step.estimate.charge - old_step.after_full_check)
  @events.book(:new_learning, now, new_step.after_full_check - new_step.estimate.charge)

  @old_charge = old_step.estimate.charge
  @new_charge = new_step.estimate.charge
}

// Books a move of either display, or of both, that no reading made.
pub fn Ledger.record_move(
  edit self,
  cause: Cause,
  now: Time,
  old_charge: Charge,
  new_charge: Charge,
) {
  claim @old_charge == old_charge and @new_charge == new_charge

  @events.book(cause, now, (old_charge - @old_charge) - (new_charge - @new_charge))
  @old_charge = old_charge
  @new_charge = new_charge
}
