// The processes that the user asks to have left out.
import ./applications { Process }
import ./report

// A PID if it's all digits, and otherwise a name.
pub type Exception = Text where not it.is_empty(), "can't be empty"

pub fn covers(exception: Exception, process: Process) -> Bool {
  if exception.bytes.all(byte => byte.is_digit()) { return exception.to_int() == process.pid }

  // The quotes that the report may put around a name can be typed or not.
  exception == report.printable(process.name) or exception == report.shown_name(process)
}
