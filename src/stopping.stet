// Turns SIGINT, SIGTERM and SIGHUP into a request to stop, which leaves time to clean up.
import sockets
import tasks
import unix

// How long the work may go on after SIGTERM or SIGHUP.
const grace = 60s

// Runs `work`, and cancels it at the first signal. Returns its result and the strongest signal.
// `sockets.until_signal` would end the program at a second Ctrl-C, so those go to a queue instead.
pub fn until_signal<R>(work: fn() -> R) -> (R, unix.SignalKind?) {
  queue = queue_ctrl_c() else return sockets.until_signal([:term, :hup], grace, work)
  ((result, was_pressed), other) = sockets.until_signal([:term, :hup], grace, () => {
    tasks.race(work, () => wait_for_press(queue, forever))
  })

  // After one press the queue stays open, so that no more of them can cut the report short.
  if was_pressed or wait_for_press(queue, 0s) {
    return (result, if other is some(:term) { :term } else { :int })
  }

  _ = Signals.release(queue, false)
  (result, other)
}

// A queue would catch even a SIGINT that was ignored at startup, as after a script's `&`. Only
// `Signals.catch` tells whether it was.
fn queue_ctrl_c() -> Int? {
  if Signals.catch([:int], mutes: false, ms: 0) is :held(level, caught) {
    _ = Signals.release(level, false)
    if caught.is_empty() { return none }
  }

  Signals.open_queue([:int])
}

fn wait_for_press(queue: Int, time: Duration) -> Bool {
  Signals.received(queue, time.ms()) is :ok(_)
}
