// Failures that any command can have. main turns each into a message and an exit code.
import system { FsError, Stdout }

// The command couldn't do its job.
pub data Trouble { message: Text }

pub data OutputLost { reason: FsError }

// Printing never fails, and the runtime would only report lost output in place of exit code 0.
pub fn flush_output() {
  if Stdout.flush() is :failed(reason) { fail OutputLost { reason } }
}
