// The river gauges that forecasts are made for.
import calls { Edit }
import unicode
import server/backend { Staff, Tx }
import ../share/heights { Height, meters }
import ./place_names
import ./state { PlaceName, State }

pub data GaugeDetails { name: PlaceName, river: PlaceName, top: Height }
pub data Gauge { key id: Text, details: GaugeDetails }

fn GaugeDetails.new(saved: state.Gauge) -> GaugeDetails {
  GaugeDetails { name: saved.name, river: saved.river, top: saved.top }
}

pub fn find(db: State, id: Str) -> Gauge {
  saved = db.gauges.get(id) else fail calls.not_found("There's no such gauge.")
  Gauge { id, details: GaugeDetails(saved) }
}

pub fn all(db: State) -> List<Gauge> {
  db.gauges.all()
    .map(row => Gauge { id: row.key(), details: GaugeDetails(row.value()) })
    .sorted_by(gauge => unicode.name_key(gauge.details.name))
}

// This is for what a gauge has read. A forecast may be above its scale.
pub fn Gauge.check_on_scale(self, height: Height) {
  if height > @details.top {
    message = "This gauge only reads up to {meters(@details.top)}. Check the reading, or ask a coordinator to extend its scale."
    fail calls.invalid(message, field: "height")
  }
}

export mutation add(_: Staff, edit db: State, edit tx: Tx, details: GaugeDetails) -> Text {
  id = tx.new_id()
  if db.gauges.has(id) { panic("a new id is never in use") }
  save(edit db, id, details)
  id
}

export mutation update(
  _: Staff,
  edit db: State,
  id: Text,
  change: Edit<GaugeDetails>,
) -> GaugeDetails {
  saved = find(db, id).details
  details = change.over(saved)
  if db.forecast_height(id) is none {
    save(edit db, id, details)
    return details
  }

  if details.name != saved.name {
    fail calls.invalid("A gauge can't be renamed until the all clear.", field: "name")
  }

  if details.river != saved.river {
    fail calls.invalid("A river can't be renamed until the all clear.", field: "river")
  }

  // `save` could refuse a name that an earlier release allowed, and that can't be mended yet.
  db.gauges.put(id, state.Gauge { name: saved.name, river: saved.river, top: details.top })
  details
}

fn save(edit db: State, id: Str, details: GaugeDetails) {
  GaugeDetails { name, river, top } = details
  place_names.check(river, field: "river")
  places = db.gauges.all().map(row => (row.key(), row.value().name))
  place_names.check_among(places, id, name, "There's already a gauge with that name.")
  db.gauges.put(id, state.Gauge { name, river, top })
}
