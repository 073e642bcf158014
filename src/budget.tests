import tasks

test "a budget allows exactly its steps" {
  var budget = Budget.new(100, Clock.monotonic() + 1s)
  for _ in 0..100 { budget.spend(1) }
  expect budget.spend(1) fails :out_of_steps
}

test "a budget notices its deadline soon after it passes" {
  var budget = Budget.new(1 << 40, Clock.monotonic() + 1s)
  budget.spend(1)
  _ = tasks.sleep(1s)
  expect budget.spend(steps_between_clock_readings) fails :out_of_time
}

test "a trial that runs out gives no answer, and its steps still count" {
  var budget = Budget.new(100, Clock.monotonic() + 1s)
  answer: Int? = budget.trial(10, (edit trial) => {
    trial.spend(11)
    7
  })

  expect answer is none and budget.spent == 11
}
