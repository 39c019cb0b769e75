// The first screen: every village, under its gauge.
import ./forecasts
import ./forecasts { Bulletin }
import ./gauges
import ./gauges { Gauge }
import ./state { State }
import ./villages
import ./villages { Village }

pub data River { gauge: Gauge, bulletin: Bulletin?, villages: List<Village> }

export query rivers(db: State) -> List<River> by anyone {
  gauges.all(db)
    .map(gauge => River {
      gauge,
      bulletin: forecasts.latest(db, gauge.id),
      villages: villages.on_gauge(db, gauge.id),
    })
    .filter(river => not river.villages.is_empty())
}
