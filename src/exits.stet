// The ways that a run can end.

pub table Exit | code: u8 {
  passes       | 0
  impossible   | 1
  bad_input    | 2
  timed_out    | 3
  write_failed | 4
}

pub data Failure { exit: Exit, message: Text } where exit is :bad_input | :write_failed

pub fn bad_input(message: Str) -> Failure { Failure { exit: :bad_input, message } }
