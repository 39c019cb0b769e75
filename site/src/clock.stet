// The time, for a view that has to change as it passes.

// `now` is read afresh at each `interval`. With `on_the_minute`, it also is as each minute begins.
pub helper ticking_clock(interval: Duration, on_the_minute: Bool = false) {
  pub var now = Clock.now()

  task keep_time {
    loop {
      to_next_minute = this_minute() + 1m - Clock.now()
      await sleep(if on_the_minute { min(interval, to_next_minute) } else { interval })
      @now = Clock.now()
    }
  }
}

pub fn this_minute() -> Moment { Clock.now().round_down(1m) }
