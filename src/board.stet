// The first screen: every village, under its gauge.
import server/backend { User }
import ./access
import ./access { Caller }
import ./acknowledgments
import ./acknowledgments { Status }
import ./forecasts
import ./forecasts { Bulletin }
import ./gauges
import ./gauges { Gauge }
import ./state { State }
import ./villages
import ./warnings
import ./warnings { MarkedLandmark }

pub data Tile { key id: Text, name: Text, marked: List<MarkedLandmark>, status: Status? }
pub data River { gauge: Gauge, bulletin: Bulletin?, tiles: List<Tile> }

// The rivers that are under a forecast come first.
export query rivers(user: User?, db: State) -> List<River> by anyone {
  caller = access.reader(user)
  gauges.all(db)
    .map(gauge => River {
      gauge,
      bulletin: forecasts.latest(db, gauge.id),
      tiles: tiles(db, caller, gauge.id),
    })
    .filter(river => not river.tiles.is_empty())
    .sorted_by(river => river.bulletin?.height is none)
}

fn tiles(db: State, caller: Caller, gauge_id: Str) -> List<Tile> {
  villages.on_gauge(db, gauge_id).map(village => Tile {
    id: village.id,
    name: village.name,
    marked: warnings.marked_landmarks(db, village.id),
    status: acknowledgments.status(db, caller, village.id),
  })
}
