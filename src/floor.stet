// The shop floor, where all connections share one press, and where its time passes.
import shared_state { SharedState }
import tasks
import ./barrel { tick }
import ./press { Press }

const wake_interval = 20ms
const max_ticks_at_once = 500  // After a stall, clients are answered while the press catches up.

// Woken when a shot comes out, and when a run is stopped.
pub const progressed = tasks.Notify.new()

// How many seconds pass on the press in each real one.
pub type Speed = Int where 1 <= it <= 1000

pub shared port Floor = SharedState<Press>

pub fn new() -> SharedState<Press> { shared_state.new(Press()) }

// Keeps the press's time in step with the clock, until it's canceled.
pub fn keep_time(speed: Speed) {
  started = Clock.monotonic()
  var ticks_done = 0
  loop {
    ticks_due = (Clock.monotonic() - started) * speed / tick - ticks_done
    batch = min(ticks_due, max_ticks_at_once)
    shared_state.change(Floor, (press, tx) => {
      shots_before = press.tally.shots
      for _ in 0..batch { press.advance() }
      if press.tally.shots > shots_before { tx.wake_all(progressed) }
    })

    ticks_done += batch
    pause = if batch < ticks_due { 0s } else { wake_interval }
    if tasks.sleep(pause) is not :woke { return }
  }
}
