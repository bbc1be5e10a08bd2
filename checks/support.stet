// What the checks in this folder share. calls.stet can't use it, as it's built outside the project.

import unix { Process }
import uphill { Cell }

// `at` is the cell that the rule was tried on, if the message should name one.
pub fn verify(holds: Bool, rule: Str, at: Cell? = none) {
  if holds { return }
  if at is some(cell) { panic("at ({cell.x}, {cell.y}), it's false that {rule}") }
  panic("it's false that {rule}")
}

// The time that all of the process's threads have run so far. A busy machine adds little to it.
pub fn processor_time() -> Duration {
  :ok(user, system, _) = Process.resource_usage() else panic("the processor time can't be read")
  (user + system) * 1us
}

// The most memory that the process has held so far.
pub fn peak_bytes() -> Int {
  :ok(_, _, peak) = Process.resource_usage() else panic("the peak memory can't be read")
  peak
}
