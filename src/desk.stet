// What a forecaster has in front of them for one gauge.
import server/backend { User }
import ./access
import ./forecasts
import ./forecasts { Bulletin }
import ./gauges
import ./gauges { Gauge }
import ./state { State }

pub data Desk { gauge: Gauge, bulletin: Bulletin? }

export query of_gauge(user: User, db: State, gauge_id: Text) -> Desk {
  access.reader(user).check(:forecast)
  Desk { gauge: gauges.find(db, gauge_id), bulletin: forecasts.latest(db, gauge_id) }
}
