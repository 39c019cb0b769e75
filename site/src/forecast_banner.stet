// The latest bulletin for a gauge, as everyone sees it.
import icons { Icon }
import locale
import widgets/relative_time { RelativeTime }
import ../../share/bulletin { Bulletin }
import ../../share/heights { Height, meters }
import ./clock { ticking_clock }

pub view ForecastBanner(gauge_name: Str, bulletin: Bulletin?) {
  if bulletin is some(latest) and latest.height is some(height) {
    <InForce gauge_name={gauge_name} bulletin={latest} height={height}/>
  } else {
    <div class="banner calm">
      <Icon name={icons.sun}/>
      <div>
        <strong>"No flood is forecast at {gauge_name}."</strong>
        if bulletin is some(all_clear) {
          <small>
            "The all clear was given " <RelativeTime at={all_clear.posted} is_past={true}/>
          </small>
        }
      </div>
    </div>
  }
}

view InForce(gauge_name: Str, bulletin: Bulletin, height: Height) {
  <div class="banner flood">
    <p class="peak"><small>"Forecast at {gauge_name}"</small><strong>{meters(height)}</strong></p>
    <div>
      if bulletin.expected is some(expected) { <PeakTime expected={expected}/> }
      if not bulletin.message.is_blank() { <p class="message">"“{bulletin.message}”"</p> }
      <small class="screen-only">
        "Posted " <RelativeTime at={bulletin.posted} is_past={true}/>
      </small>
      <small class="paper-only">
        "Posted {locale.date_time(bulletin.posted)}. It may since have been revised."
      </small>
    </div>
  </div>
}

// A forecast doesn't lapse when its time comes, since the water is highest just then.
view PeakTime(expected: Moment) {
  live clock = ticking_clock(1m)

  <p class="when">
    if @clock.now <= expected {
      "Peak expected {locale.date_time(expected)}"
    } else {
      "The peak was expected {locale.date_time(expected)}. This warning stands until the all clear."
    }
  </p>
}
