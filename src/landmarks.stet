// The places that everyone in a village knows, such as the market road or the school steps.
import calls { Edit }
import unicode
import server/backend { Tx }
import ../share/heights { Height }
import ../share/outlook { Evidence }
import ./access
import ./place_names
import ./state { Note, PlaceName, State }
import ./villages

pub type Kind = state.LandmarkKind
pub data Details { name: PlaceName, kind: Kind = :road, directions: Note = "" }
pub data Landmark { key id: Text, details: Details, is_retired: Bool, evidence: Evidence }

// A warning has to be short enough to read out, and each revision saves a mark for every landmark.
const max_on_board = 100

fn Details.new(saved: state.Landmark) -> Details {
  Details { name: saved.name, kind: saved.kind, directions: saved.directions }
}

// Whether this is one of the village's own landmarks, with its own name and its own evidence.
pub spec fn Landmark.is_true_to(self, db: State, village_id: Text) -> Bool {
  saved = db.landmarks.row((village_id, @id)) else return false
  @details.name == saved.name and @is_retired == saved.is_retired and every height: Height {
    @evidence.outlook_at(height) == db.facts().right_outlook(village_id, @id, height)
  }
}

fn Landmark.new(db: State, village_id: Str, id: Str, saved: state.Landmark) -> Landmark {
  claim result.id == id
  claim if db.landmarks.row((village_id, id)) == some(saved) { result.is_true_to(db, village_id) }

  Landmark {
    id,
    details: Details(saved),
    is_retired: saved.is_retired,
    evidence: db.evidence(village_id, id),
  }
}

pub fn find(db: State, village_id: Str, id: Str) -> state.Landmark {
  db.landmarks.get((village_id, id)) else fail calls.not_found("There's no such landmark.")
}

// They come in the order that the water is known to reach them, and then by name.
fn in_village(db: State, village_id: Str) -> List<Landmark> {
  claim every landmark in result { landmark.is_true_to(db, village_id) }
  claim every id: Text {
    if db.landmarks.row((village_id, id)) is not none {
      any landmark in result { landmark.id == id }
    }
  }

  rows = db.landmarks.all().under(village_id).to_list()
  listed = rows.map(row => Landmark(db, village_id, row.0.1, row.1))
  prove every id: Text {
    if db.landmarks.row((village_id, id)) is not none {
      rows.map(row => row.0).has((village_id, id))
    }
  }

  prove every id: Text {
    if db.landmarks.row((village_id, id)) is not none {
      any landmark in listed { landmark.id == id }
    }
  }

  listed.sorted_by(landmark => {
    wet = landmark.evidence.lowest_wet
    (wet is none, wet?.units else 0, unicode.name_key(landmark.details.name))
  })
}

pub fn on_board(db: State, village_id: Str) -> List<Landmark> {
  claim every landmark in result {
    landmark.is_true_to(db, village_id) and not landmark.is_retired
  }

  claim every id: Text {
    if db.landmarks.row((village_id, id))?.is_retired == false {
      any landmark in result { landmark.id == id }
    }
  }

  in_village(db, village_id).filter(landmark => not landmark.is_retired)
}

// This has the ones that have been taken off the board too.
export query list(db: State, village_id: Text) -> List<Landmark> by anyone {
  claim if succeeds {
    every landmark in result { landmark.is_true_to(db, village_id) }
  }

  in_village(db, village_id)
}

export query one(db: State, village_id: Text, id: Text) -> Landmark by anyone {
  Landmark(db, village_id, id, find(db, village_id, id))
}

export mutation add(edit db: State, edit tx: Tx, village_id: Text, details: Details) -> Text {
  _ = villages.find(db, village_id)
  access.writer(tx).check_in(db, village_id, :survey)
  id = tx.new_id()
  check_name(db, village_id, id, details.name)
  check_has_room(db, village_id)
  Details { name, kind, directions } = details
  db.landmarks.insert((village_id, id), state.Landmark { name, kind, directions })
  db.revise(village_id, tx.now)
  id
}

export mutation update(
  edit db: State,
  edit tx: Tx,
  village_id: Text,
  id: Text,
  change: Edit<Details>,
) -> Details {
  access.writer(tx).check_in(db, village_id, :survey)
  saved = find(db, village_id, id)
  details = change.over(Details(saved))
  if details.name != saved.name {
    if db.warning(village_id) is not none {
      fail calls.invalid("A landmark can't be renamed until the all clear.", field: "name")
    }

    check_may_redefine(db, tx, village_id, id)
    check_name(db, village_id, id, details.name)
  }

  if details.directions != saved.directions {
    if db.warning(village_id) is not none {
      fail calls.invalid("Where to look can't be changed until the all clear.", field: "directions")
    }

    check_may_redefine(db, tx, village_id, id)
  }

  Details { name, kind, directions } = details
  kept = renamed(saved, name, last_revision: db.revisions.count_under(village_id))
  db.landmarks.put((village_id, id), state.Landmark { ..kept, kind, directions })
  details
}

fn check_may_redefine(db: State, tx: Tx, village_id: Str, id: Str) {
  if not access.writer(tx).may_redefine(db, village_id, id) {
    fail calls.forbidden(
      "This landmark has reports, so only a coordinator can change its name or where to look. Ask one, or list the other place as a new landmark."
    )
  }
}

// The revisions up to `last_revision` go on using the names that they were issued with.
fn renamed(saved: state.Landmark, name: PlaceName, last_revision: Int) -> state.Landmark {
  var former_names = copy saved.former_names
  if name != saved.name and former_names.all(former => former.last_revision < last_revision) {
    former_names.push(state.FormerName { name: saved.name, last_revision })
  }

  state.Landmark { ..saved, name, former_names }
}

// A retired landmark is left out of warnings. It keeps its reports, and can be put back.
export mutation set_retired(
  edit db: State,
  edit tx: Tx,
  village_id: Text,
  id: Text,
  is_retired: Bool,
) {
  access.writer(tx).check_in(db, village_id, :survey)
  saved = find(db, village_id, id)
  if saved.is_retired == is_retired { return }
  if is_retired and db.warning(village_id) is not none {
    fail calls.invalid("A landmark can't be taken off the board until the all clear.")
  }

  if not is_retired { check_has_room(db, village_id) }
  db.landmarks.put((village_id, id), state.Landmark { ..saved, is_retired })
  db.revise(village_id, tx.now)
}

fn check_name(db: State, village_id: Str, id: Str, name: Str) {
  places = db.landmarks.all().under(village_id).map(row => (row.key().1, row.value().name))
  if_taken = "This village already has a landmark with that name."
  place_names.check_among(places, id, name, if_taken)
}

fn check_has_room(db: State, village_id: Str) {
  if db.landmarks.all().under(village_id).values().count(it => not it.is_retired) >= max_on_board {
    fail calls.invalid("A village can show {max_on_board} landmarks. Take one off the board first.")
  }
}
