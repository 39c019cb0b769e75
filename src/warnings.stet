// A village's warning, as anyone may read it.
import ../share/outlook { Outlook }
import ./forecasts
import ./forecasts { Bulletin }
import ./landmarks
import ./landmarks { Landmark }
import ./state { State }
import ./villages

pub data MarkedLandmark { landmark: Landmark, outlook: Outlook }

// `marked` is empty unless a forecast is in force.
pub data VillageWarning { bulletin: Bulletin?, marked: List<MarkedLandmark> }

export query current(db: State, village_id: Text) -> VillageWarning by anyone {
  bulletin = forecasts.latest(db, villages.find(db, village_id).gauge_id)
  VillageWarning { bulletin, marked: marked_landmarks(db, village_id) }
}

pub fn marked_landmarks(db: State, village_id: Str) -> List<MarkedLandmark> {
  warning = db.warning(village_id) else return []
  landmarks.on_board(db, village_id).map(landmark => MarkedLandmark {
    landmark,
    outlook: landmark.evidence.outlook_at(warning.height),
  })
}
