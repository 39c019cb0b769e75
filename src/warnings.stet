// A village's warning, as anyone may read it.
import server/backend { User }
import ../share/outlook { Outlook }
import ./access
import ./acknowledgments
import ./acknowledgments { Status }
import ./forecasts
import ./forecasts { Bulletin }
import ./landmarks
import ./landmarks { Landmark }
import ./state { State }
import ./villages

pub data MarkedLandmark { landmark: Landmark, outlook: Outlook }

// These all come in one reply, so the revision that's acknowledged is the one that was shown.
pub data VillageWarning {
  bulletin: Bulletin?,
  marked: List<MarkedLandmark>,  // This is empty unless a forecast is in force.
  status: Status?,
  worse_since_read: List<Text>,  // The landmarks that are worse than the caller last acknowledged.
}

export query current(user: User?, db: State, village_id: Text) -> VillageWarning by anyone {
  caller = access.reader(user)
  bulletin = forecasts.latest(db, villages.find(db, village_id).gauge_id)
  marked = marked_landmarks(db, village_id)
  last_read = acknowledgments.last_read(db, caller, village_id)
  worse_since_read = marked
    .filter(it => last_read is some(known) and it.outlook.is_worse_than(known.mark(it.landmark.id)))
    .map(it => Text(it.landmark.details.name))
  VillageWarning {
    bulletin,
    marked,
    status: acknowledgments.status(db, caller, village_id),
    worse_since_read,
  }
}

pub fn marked_landmarks(db: State, village_id: Str) -> List<MarkedLandmark> {
  warning = db.warning(village_id) else return []
  landmarks.on_board(db, village_id).map(landmark => MarkedLandmark {
    landmark,
    outlook: landmark.evidence.outlook_at(warning.height),
  })
}
