// Ship's time, in seconds since the midnight that began the passage's first day.
pub type Time = Size

pub const minute = 60
pub const hour = 60 * minute
pub const day = 24 * hour

pub type TimeOfDay = Int where 0 <= it < day

// Reads a time such as "06:20".
pub fn read_clock(text: Str) -> TimeOfDay? {
  claim if result is some(time) { time % minute == 0 }

  (hour_digits, some(minute_digits)) = text.cut(':') else return none
  if hour_digits.size != 2 or minute_digits.size != 2 { return none }
  hours = try hour_digits.parse_digits(10)
  minutes = try minute_digits.parse_digits(10)
  if hours >= 24 or minutes >= 60 { return none }
  Int(hours) * hour + Int(minutes) * minute
}

// The first time after `now` at which the clock shows `clock`.
pub fn next_at(clock: TimeOfDay, now: Time) -> Time {
  claim now < result <= now + day and result % day == clock

  today = now - now % day + clock
  if today > now { today } else { today + day }
}

pub fn clock(time: Time) -> Text {
  "{(time % day / hour).zero_pad(2)}:{(time % hour / minute).zero_pad(2)}"
}

pub fn day_and_clock(time: Time) -> Text { "day {time / day + 1} {clock(time)}" }

expect read_clock("06:20") == 6 * hour + 20 * minute
expect ["24:00", "06:60", "6:20", "0620", "+6:20"].all(text => read_clock(text) is none)
expect day_and_clock(day - 1) == "day 1 23:59" and day_and_clock(day) == "day 2 00:00"
