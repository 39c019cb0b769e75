// The villages, each of which goes by one gauge.
import calls { Edit }
import unicode
import server/backend { Staff, Tx, User }
import ../share/heights { Height }
import ./access
import ./gauges
import ./gauges { Gauge }
import ./place_names
import ./state { State }

pub type VillageName = state.PlaceName
pub type TravelHours = state.TravelHours
pub data Village { key id: Text, name: VillageName, travel_hours: TravelHours, has_landmarks: Bool }
pub data GaugeVillages { gauge: Gauge, villages: List<Village> }

// What each of a village's screens begins with.
pub data VillageHeading {
  id: Text,
  name: Text,
  gauge: Gauge,
  travel_hours: TravelHours,
  forecast: Height?,
  may_see_names: Bool,
  may_survey: Bool,
}

pub fn find(db: State, id: Str) -> state.Village {
  db.villages.get(id) else fail calls.not_found("There's no such village on this board.")
}

pub fn listed(db: State, id: Str, saved: state.Village) -> Village {
  Village {
    id,
    name: saved.name,
    travel_hours: saved.travel_hours,
    has_landmarks: db.landmarks.count_under(id) > 0,
  }
}

// The villages that go by one gauge, in the order of their names.
pub fn on_gauge(db: State, gauge_id: Str) -> List<Village> {
  db.villages
    .all_with_key(it => it.gauge, gauge_id)
    .map(row => listed(db, row.key(), row.value()))
    .sorted_by(village => unicode.name_key(village.name))
}

export query heading(user: User?, db: State, id: Text) -> VillageHeading by anyone {
  (village, caller) = (find(db, id), access.reader(user))
  VillageHeading {
    id,
    name: village.name,
    gauge: gauges.find(db, village.gauge_id),
    travel_hours: village.travel_hours,
    forecast: db.forecast_height(village.gauge_id),
    may_see_names: caller.may_in(db, id, :see_names),
    may_survey: caller.may_in(db, id, :survey),
  }
}

export query by_gauge(_: Staff, db: State) -> List<GaugeVillages> {
  gauges.all(db).map(gauge => GaugeVillages { gauge, villages: on_gauge(db, gauge.id) })
}

export mutation add(
  _: Staff,
  edit db: State,
  edit tx: Tx,
  gauge_id: Text,
  name: VillageName,
  hours: TravelHours? = none,
) -> Text {
  claim if succeeds { db.villages.row(result)?.travel_hours == some(hours else 0) }

  _ = gauges.find(db, gauge_id)
  id = tx.new_id()
  check_name(db, id, name)
  db.villages.insert(id, state.Village { name, gauge_id, travel_hours: hours else 0 })
  db.revise(id, tx.now)
  id
}

export mutation rename(_: Staff, edit db: State, id: Text, name: Edit<VillageName>) -> VillageName {
  saved = find(db, id)
  new_name = name.over(saved.name)
  if new_name != saved.name and db.forecast_height(saved.gauge_id) is not none {
    fail calls.invalid("A village can't be renamed until the all clear.", field: "name")
  }

  check_name(db, id, new_name)
  db.villages.put(id, state.Village { ..saved, name: new_name })
  new_name
}

export mutation set_travel_time(
  _: Staff,
  edit db: State,
  edit tx: Tx,
  id: Text,
  hours: Edit<TravelHours>,
) -> TravelHours {
  saved = find(db, id)
  travel_hours = hours.over(saved.travel_hours)
  if travel_hours != saved.travel_hours and db.forecast_height(saved.gauge_id) is not none {
    fail calls.invalid("A travel time can't be changed until the all clear.", field: "hours")
  }

  db.villages.put(id, state.Village { ..saved, travel_hours })
  db.revise(id, tx.now)
  travel_hours
}

// This is for a village that was added by mistake, as under the wrong gauge.
export mutation remove(_: Staff, edit db: State, edit tx: Tx, id: Text) {
  if db.landmarks.count_under(id) > 0 {
    fail calls.invalid("This village has landmarks, so it can't be removed.")
  }

  if db.villages.get(id) is some(saved) and db.forecast_height(saved.gauge_id) is not none {
    fail calls.invalid("A village can't be removed until the all clear.")
  }

  for key in db.volunteers.all().under(id).keys() { db.volunteers.remove(key) }
  db.villages.remove(id)
  db.revise(id, tx.now)
}

// Someone could act on the wrong village's warning if two had the same name.
fn check_name(db: State, id: Str, name: Str) {
  places = db.villages.all().map(row => (row.key(), row.value().name))
  if_taken = "There's already a village with that name. Add its district."
  place_names.check_among(places, id, name, if_taken)
}
