// The time, for a screen that may be left open overnight.
pub var now = Clock.now()

task keep_time {
  loop {
    await sleep(1m)
    @now = Clock.now()
  }
}
