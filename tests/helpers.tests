import runtime
import sim
import tasks

// Returns the message that f panics with.
pub fn panic_of<R: Copy + Owned>(f: concurrent fn() -> R) -> Text? {
  sim.allow_panics(1)
  _ = tasks.isolated(f) catch _ { return runtime.last_stop()?.message }
  none
}
