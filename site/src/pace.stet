// How fast time passes for the snails.
import ./rules/weather { ticks_per_second }
import ./session

pub var is_hurrying = false

// This starts partway to a tick, so that a little jitter in the frames doesn't skip or double one.
var ticks_due = 0.25

pub fn toggle_hurry() { @is_hurrying = not @is_hurrying }

// Returns how many seconds have passed for the snails.
pub fn advance(real_seconds: F64) -> F32 {
  seconds = if @is_hurrying { real_seconds * 4.0 } else { real_seconds }
  @ticks_due += seconds * F64(ticks_per_second)
  while @ticks_due >= 1.0 {
    session.tick()
    @ticks_due -= 1.0
  }

  F32(seconds)
}
