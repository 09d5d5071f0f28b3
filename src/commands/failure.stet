import io
import system

// The ways that a run can fail. Each one holds the message for the user.
pub type Failure = bad_input(Text) | bad_usage(Text) | write_failed(Text)

// Prints the message, and returns the exit code.
pub fn Failure.report(self) -> u8 {
  match self {
    :bad_input(message) => report_error(1, message)
    :bad_usage(message) => report_error(2, message)
    :write_failed(message) => report_error(3, message)
  }
}

fn report_error(exit_code: u8, message: Str) -> u8 {
  io.report(exit_code, "fossil: {system.unquoted_line(message)}")
}
