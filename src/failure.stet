// Why a run stops: its exit code, and the message for standard error.

pub table Exit | code: u8 {
  impossible   | 1
  bad_input    | 2
  write_failed | 3
  report_lost  | 4
}

pub data Failure { exit: Exit, message: LogLine }
