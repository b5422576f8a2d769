// The time, for whatever has to move on while a screen stays open.
pub var now = Clock.now()

task tick {
  loop {
    await sleep(1m)
    @now = Clock.now()
  }
}
