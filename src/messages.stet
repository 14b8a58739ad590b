// What the tool says on standard error, and how a run fails.
import io
import system

// Every message begins with this. A file that does is taken for an earlier run's, and may be
// replaced (own_records.stet).
pub const prefix = "sessionize: "

pub fn warn(message: Str) { io.print_error("{prefix}{message}") }

// The ways that a run can fail, each with its message for the user, if it has one.
pub type Failure =
  | bad_option(Text)
  | read_failed(Text)
  | write_failed(Text)
  | output_closed
  | stderr_is_log  // A message would spoil the log.

// Prints the failure's message, and returns its exit code.
pub fn report_failure(failure: Failure) -> u8 {
  match failure {
    :bad_option(message) | :read_failed(message) => report_error(2, message)
    :write_failed(message) => report_error(3, message)
    :stderr_is_log => 2
    :output_closed => 141  // As if by SIGPIPE, which is how `| head` ends other tools.
  }
}

fn report_error(exit_code: u8, message: Str) -> u8 {
  io.report(exit_code, "{system.unquoted_line(prefix)}{system.unquoted_line(message)}")
}
