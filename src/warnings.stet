// A village's warning, as anyone may read it.
import server/backend { User }
import ../share/bulletin { Bulletin }
import ../share/outlook { Outlook, Sighting }
import ../share/reading { Reading }
import ../share/worsening { Worsening }
import ./access
import ./acknowledgments
import ./acknowledgments { Status }
import ./forecasts
import ./landmarks
import ./landmarks { Landmark }
import ./readings
import ./state { State }
import ./villages

pub data MarkedLandmark { landmark: Landmark, outlook: Outlook }

// These all come in one reply, so the revision that's acknowledged is the one that was shown.
pub data VillageWarning {
  bulletin: Bulletin?,
  reading: Reading?,
  marked: List<MarkedLandmark>,  // This is empty unless a forecast is in force.
  updated: Moment?,
  status: Status?,
  worse_since_read: List<Text>,  // The landmarks that are worse than the caller last acknowledged.
  worsening: List<Worsening>,    // And how the forecast is worse than that one.
}

export query current(user: User?, db: State, village_id: Text) -> VillageWarning by anyone {
  claim if succeeds and db.is_fit_to_serve() {
    is_warning_of(db, village_id, result.marked)
      and result.bulletin?.height == state.told(db.revisions, village_id)?.height
  }

  claim if succeeds and access.is_outsider(db, user, village_id) and result.status is some(status) {
    acknowledgments.are_unnamed(status.standing)
  }

  caller = access.reader(user)
  gauge_id = villages.find(db, village_id).gauge_id
  bulletin = forecasts.latest(db, gauge_id)
  marked = marked_landmarks(db, village_id)
  last_read = acknowledgments.last_read(db, caller, village_id)
  worse_since_read = marked
    .filter(it => last_read is some(known) and it.outlook.is_worse_than(known.mark(it.landmark.id)))
    .map(it => Text(it.landmark.details.name))
  worsening = if last_read is some(known) and db.warning(village_id) is some(latest) {
    db.worsening(village_id, known, latest)
  } else {
    []
  }

  VillageWarning {
    bulletin,
    reading: readings.latest(db, gauge_id),
    marked,
    updated: last_update(db, village_id, bulletin),
    status: acknowledgments.status(db, caller, village_id),
    worse_since_read,
    worsening,
  }
}

// When a report, a reading or a landmark last changed the warning, if one has since its forecast
// was posted.
pub fn last_update(db: State, village_id: Str, bulletin: Bulletin?) -> Moment? {
  latest = try db.latest_revision(village_id)
  if latest.warning is none or latest.issued == bulletin?.posted { return none }
  latest.issued
}

// Whether these are just the landmarks in the village's saved warning, each under its own name and
// with the mark that decides whether to ask afresh. While serving, that's the right outlook.
pub spec fn is_warning_of(db: State, village_id: Text, marked: [MarkedLandmark]) -> Bool {
  warning = state.told(db.revisions, village_id) else return marked.is_empty()
  (every it in marked {
    warning.marks.get(it.landmark.id) == some(it.outlook) and it.landmark.is_true_to(db, village_id)
  })
    and every id, _ in warning.marks {
      any it in marked { it.landmark.id == id }
    }
}

// Whether the village's saved warning has this mark for a landmark of this name.
pub spec fn is_marked(db: State, village_id: Text, name: Text, outlook: Outlook) -> Bool {
  warning = state.told(db.revisions, village_id) else return false
  any id, mark in warning.marks {
    mark == outlook and db.landmarks.row((village_id, id))?.name == name
  }
}

pub fn marked_landmarks(db: State, village_id: Str) -> List<MarkedLandmark> {
  claim if db.is_fit_to_serve() { is_warning_of(db, village_id, result) }

  prove if db.is_fit_to_serve() {
    db.facts().is_right(village_id, state.told(db.revisions, village_id))
  }

  warning = db.warning(village_id) else return []
  landmarks.on_board(db, village_id).map(landmark => MarkedLandmark {
    landmark,
    outlook: landmark.evidence.outlook_at(warning.height),
  })
}

// ## What that means for a reader

// Under a forecast for the village's gauge, each landmark on its board is shown, with the outlook
// that its own standing reports call for.
pub proof fn every_landmark_is_shown_rightly(
  db: State,
  village_id: Text,
  marked: [MarkedLandmark],
) {
  require db.is_fit_to_serve(), is_warning_of(db, village_id, marked)

  spec forecast = db.facts().forecast_for(village_id)
  claim if forecast is none { marked.is_empty() }
  claim if forecast is some(height) {
    every it in marked {
      db.facts().right_mark(village_id, it.landmark.id, height) == some(it.outlook)
    }
  }

  claim every id: Text {
    if forecast is not none and db.landmarks.row((village_id, id))?.is_retired == false {
      any it in marked { it.landmark.id == id }
    }
  }

  prove db.facts().is_right(village_id, state.told(db.revisions, village_id))
}

// The harm would be to reassure people about a place where someone has reported water, with the
// river no higher than the forecast, or at a height that isn't known yet.
pub proof fn reported_water_is_always_shown(
  db: State,
  marked: [MarkedLandmark],
  key: (Text, Text, Text),
  seen: Sighting,
) {
  require db.is_fit_to_serve(), is_warning_of(db, key.0, marked)

  spec is_wet = db.reports.row(key) is some(report)
    and report.withdrawal is none
    and report.condition == :wet
    and db.villages.row(key.0) is some(village)
    and state.counts_as(db.readings, village, report, seen)
  claim if is_wet
      and db.facts().forecast_for(key.0) is some(forecast)
      and seen.height() is some(height)
      and height <= forecast {
    every it in marked { it.landmark.id != key.1 or it.outlook == :likely_flooded }
  }

  claim if is_wet and seen.river is none {
    every it in marked {
      it.landmark.id != key.1 or it.outlook is :possibly_flooded | :likely_flooded
    }
  }

  every_landmark_is_shown_rightly(db, key.0, marked)
  prove if is_wet {
    seen.condition == :wet and db.facts().is_reported(key.0, key.1, seen)
  }
}
