// The first screen: every village, under its gauge.
import server/backend { User }
import ../share/bulletin { Bulletin }
import ../share/outlook { Outlook }
import ../share/reading { Reading }
import ./access
import ./access { Caller }
import ./acknowledgments
import ./acknowledgments { Status }
import ./forecasts
import ./gauges
import ./gauges { Gauge }
import ./readings
import ./state { State }
import ./team
import ./villages
import ./villages { Village }
import ./warnings
import ./warnings { MarkedLandmark }

// Many people read the board on a weak signal, so a tile has only what's drawn.
pub data Tile {
  key id: Text,
  name: Text,
  outlooks: List<Outlook>,
  likely_flooded: List<Text>,
  status: Status?,
}

pub data River { gauge: Gauge, bulletin: Bulletin?, reading: Reading?, tiles: List<Tile> }

// The rivers that are under a forecast come first. This takes no user, so that after a save it's
// worked out once for all the pages that follow it. Everyone gets what a visitor would.
export query rivers(db: State) -> List<River> by anyone {
  claim if succeeds {
    every river in result { keeps_names_private(db, river.tiles) }
  }

  gauges.all(db)
    .map(gauge => River {
      gauge,
      bulletin: forecasts.latest(db, gauge.id),
      reading: readings.latest(db, gauge.id),
      tiles: tiles(db, gauge.id),
    })
    .filter(river => not river.tiles.is_empty())
    .sorted_by(river => river.bulletin?.height is none)
}

// The villages whose warning the caller has yet to acknowledge.
export query awaiting_me(user: User?, db: State) -> List<Village> by anyone {
  caller = access.reader(user)
  team.villages_of(db, caller.id, :approved)
    .filter(village => acknowledgments.status(db, caller, village.id)?.awaits_me == true)
}

spec fn keeps_names_private(db: State, tiles: [Tile]) -> Bool {
  opaque
  every shown in tiles {
    if access.is_outsider(db, none, shown.id) and shown.status is some(status) {
      acknowledgments.are_unnamed(status.standing)
    }
  }
}

fn tiles(db: State, gauge_id: Str) -> List<Tile> {
  claim keeps_names_private(db, result)

  visitor = access.reader(none)
  villages.on_gauge(db, gauge_id).map(village => tile(db, visitor, village))
}

fn tile(db: State, caller: Caller, village: Village) -> Tile {
  claim if result.status is some(status) {
    caller.may_in(db, village.id, :see_names) or acknowledgments.are_unnamed(status.standing)
  }

  claim result.id == village.id and result.name == village.name
  claim if db.is_fit_to_serve() and state.told(db.revisions, village.id) is some(warning) {
    every outlook in Outlook.all {
      result.outlooks.has(outlook) == any _, mark in warning.marks { mark == outlook }
    }
  }

  claim every name: Text {
    if db.is_fit_to_serve() {
      result.likely_flooded.has(name) == warnings.is_marked(db, village.id, name, :likely_flooded)
    }
  }

  marked = warnings.marked_landmarks(db, village.id)
  Tile {
    id: village.id,
    name: village.name,
    outlooks: marked.map(it => it.outlook),
    likely_flooded: likely_flooded(marked),
    status: acknowledgments.status(db, caller, village.id),
  }
}

fn likely_flooded(marked: [MarkedLandmark]) -> List<Text> {
  claim every name: Text {
    result.has(name) == any it in marked {
      it.outlook == :likely_flooded and it.landmark.details.name == name
    }
  }

  marked.filter(it => it.outlook is :likely_flooded).map(it => Text(it.landmark.details.name))
}
