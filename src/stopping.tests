with Signals = sockets.FakeSignals.new()

// The fake keeps a signal in `scheduled` if nothing catches it, where a real one ends the program.
test "Ctrl-C ends the program after the work is over, unless it had been pressed already" {
  is_pressed = each(true, false)
  if is_pressed { Signals.after(1s, :int) }
  (ending, signal) = until_signal(() => tasks.sleep(1m))
  expect (ending is :woke) != is_pressed and (signal is some(:int)) == is_pressed

  Signals.after(1s, :int)
  _ = tasks.sleep(2s)
  _ = Signals.open_queue([:usr1])  // This makes the fake hand out the signals that are due.
  expect Signals.scheduled.is_empty() == is_pressed
}
