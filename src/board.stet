// The first screen: every village, under its gauge.
import ./gauges
import ./gauges { Gauge }
import ./state { State }
import ./villages
import ./villages { Village }

pub data River { gauge: Gauge, villages: List<Village> }

export query rivers(db: State) -> List<River> by anyone {
  gauges.all(db)
    .map(gauge => River { gauge, villages: villages.on_gauge(db, gauge.id) })
    .filter(river => not river.villages.is_empty())
}
