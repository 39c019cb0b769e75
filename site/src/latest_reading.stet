// A gauge's latest reading. It's drawn small and apart from the forecast, so that nobody takes one
// for the other.
import icons { Icon }
import locale
import ../../share/heights { Height }
import ../../share/reading { Reading }
import ../../share/wording
import ../../src/gauges { Gauge }

// `forecast` is the one in force, if any.
pub view LatestReading(gauge: Gauge, latest: Reading?, forecast: Height?) {
  var now = Clock.now()
  live recent = if latest is some(it) and it.is_recent(@now) { some(it) } else { none }

  task keep_time {
    run while latest is not none

    loop {
      @now = Clock.now()
      await sleep(10s)
    }
  }

  <div class="latest">
    if @recent is some(it) {
      <p class="reading" class.above={wording.is_above(it.height, forecast)}>
        <Icon name={icons.ruler}/>
        {wording.latest_reading(it.height, locale.date_time(it.time), forecast)}
      </p>
    }
    <a class="screen-only" href="/gauges/{gauge.id}/readings">"Readings at {gauge.details.name}"</a>
  </div>
}
