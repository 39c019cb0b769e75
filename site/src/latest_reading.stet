// A gauge's latest reading. It's drawn small and apart from the forecast, so that nobody takes one
// for the other.
import icons { Icon }
import locale
import ../../share/heights { Height }
import ../../share/reading { Reading }
import ../../share/wording
import ../../src/gauges { Gauge }
import ./clock { ticking_clock }

// `forecast` is the one in force, if any.
pub view LatestReading(gauge: Gauge, latest: Reading?, forecast: Height?) {
  <div class="latest">
    if latest is some(reading) { <WhileRecent reading={reading} forecast={forecast}/> }
    <a class="screen-only" href="/gauges/{gauge.id}/readings">"Readings at {gauge.details.name}"</a>
  </div>
}

view WhileRecent(reading: Reading, forecast: Height?) {
  live clock = ticking_clock(10s)

  if reading.is_recent(@clock.now) {
    <p class="reading" class.above={wording.is_above(reading.height, forecast)}>
      <Icon name={icons.ruler}/>
      {wording.latest_reading(reading.height, locale.date_time(reading.time), forecast)}
    </p>
  }
}
