// The time to the minute, for whatever has to move on while a screen stays open.
import tab

pub var now = Clock.now()

// Timers stop while a device sleeps, and its tab isn't always hidden then, so this looks often.
task tick {
  run while tab.visible

  loop {
    latest = Clock.now()
    if latest.round_down(1m) != @now.round_down(1m) { @now = latest }
    await sleep(2s)
  }
}
