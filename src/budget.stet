// Limits a search by steps, which makes its result repeatable, and by the user's time limit.

// Running out is a failure, and never a result, so it can't be mistaken for "there's no solution".
pub type Stopped = out_of_steps | out_of_time

// A step takes a few nanoseconds.
const steps_between_clock_readings = 50_000

pub type Budget {
  pub readonly spent: Int = 0,
  limit: Int,
  deadline: MonotonicTime,
  next_reading: Int = 0,
}

pub fn Budget.new(steps: Int, deadline: MonotonicTime) -> Budget {
  Budget { limit: steps, deadline }
}

pub inline fn Budget.spend(edit self, steps: Int) fails Stopped {
  @spent += steps
  if @spent >= @next_reading { @check_limits() }
}

fn Budget.check_limits(edit self) fails Stopped {
  if Clock.monotonic() >= @deadline { fail :out_of_time }
  if @spent > @limit { fail :out_of_steps }
  @next_reading = min(@spent + steps_between_clock_readings, @limit + 1)
}

// Spends up to `steps` on work that's optional. Returns none if they weren't enough.
pub fn Budget.trial<T>(edit self, steps: Int, work: fn(edit Budget) -> T? fails Stopped) -> T?
    fails Stopped {
  var part = Budget.new(steps, @deadline)
  answer = work(edit part) catch :out_of_steps { none }
  @spend(part.spent)
  answer
}
