// What volunteers saw: whether a landmark was wet or dry at a given gauge reading.
import calls
import time
import server/backend { Tx }
import ../share/heights { Height, meters }
import ../share/outlook { Condition, Sighting }
import ./access
import ./gauges
import ./landmarks
import ./state { Note, State }
import ./villages

pub data Observation { landmark_id: Text, condition: Condition }

// One walk around the village, or one memory of it, at a single gauge reading.
pub data Round { height: Height, day: time.Date, note: Note = "" }

export mutation add(
  edit db: State,
  edit tx: Tx,
  village_id: Text,
  observations: List<Observation>,
  round: Round,
) {
  village = villages.find(db, village_id)
  access.writer(tx).check_in(db, village_id, :survey)
  check_round(round, gauges.find(db, village.gauge_id).details.top, tx.now)
  if observations.is_empty() {
    fail calls.invalid("Mark at least one landmark as wet or dry.")
  }

  var reported = Set<Text>()
  for observation in observations {
    id = observation.landmark_id
    _ = landmarks.find(db, village_id, id)
    if reported.has(id) { fail calls.invalid("Report on each landmark only once.") }
    reported.add(id)
    sighting = Sighting { height: round.height, condition: observation.condition }
    report = state.Report { sighting, day: round.day, note: round.note, author_id: tx.user_id }
    db.reports.insert((village_id, id, tx.new_id()), report)
  }
}

// The server doesn't know a volunteer's time zone, and no zone is further ahead of UTC than this.
const furthest_ahead = 14h

fn check_round(round: Round, top: Height, now: Moment) {
  if round.height > top {
    message = "This gauge only reads up to {meters(top)}. Check the reading, or ask a coordinator to extend its scale."
    fail calls.invalid(message, field: "height")
  }

  if round.day > time.date(now + furthest_ahead) {
    fail calls.invalid("That day hasn't come yet. Report only what was seen.", field: "day")
  }
}
