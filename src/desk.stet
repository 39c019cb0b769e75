// What a forecaster has in front of them for one gauge.
import fields
import server/backend { User }
import ../share/bulletin { Bulletin }
import ../share/heights { Height }
import ../share/outlook { Evidence }
import ../share/reading { Reading }
import ./access
import ./access { Caller }
import ./account
import ./acknowledgments
import ./acknowledgments { Status }
import ./forecasts
import ./gauges
import ./gauges { Gauge }
import ./landmarks
import ./phone_calls
import ./phone_calls { LatestCall }
import ./phones
import ./readings
import ./roles { Role }
import ./state { State }
import ./team
import ./villages
import ./villages { Village }

pub data Contact { key id: Text, name: Text, phone: Text?, call: LatestCall? }

// How far a village's warning has got. The desk lists the villages in this order.
pub type Progress = to_ring | told | acknowledged | no_warning

// The page has each landmark's evidence so that it can preview a height before that's posted.
pub data DeskVillage {
  id: Text,
  name: Text,
  evidence: List<Evidence>,
  status: Status?,
  progress: Progress,
  contacts: List<Contact>,
}

pub DeskVillage is fields.Fields

// A moment at the gauge that lacks readings around it, and how many reports are waiting for those.
pub data Need { moment: Moment, reports: Int }

pub Need is fields.Fields

pub data Desk {
  gauge: Gauge,
  bulletin: Bulletin?,
  reading: Reading?,
  villages: List<DeskVillage>,
  needs: List<Need>,
}

export query of_gauge(user: User, db: State, gauge_id: Text) -> Desk {
  claim if succeeds { user.role >= Role.forecaster.rank() }

  caller = access.reader(user)
  caller.check(:forecast)
  Desk {
    gauge: gauges.find(db, gauge_id),
    bulletin: forecasts.latest(db, gauge_id),
    reading: readings.latest(db, gauge_id),
    villages: villages.on_gauge(db, gauge_id).map(village => describe(db, caller, village)),
    needs: needs(db, gauge_id),
  }
}

fn describe(db: State, caller: Caller, village: Village) -> DeskVillage {
  // A preview leaves out no landmark, and gives each the outlook that posting it would.
  claim every id: Text {
    if db.landmarks.row((village.id, id))?.is_retired == false {
      any evidence in result.evidence {
        every height: Height {
          evidence.outlook_at(height) == db.facts().right_outlook(village.id, id, height)
        }
      }
    }
  }

  // Under a warning, only an acknowledgment or someone who has been told takes it off those to
  // ring.
  claim result.progress == match result.status {
    none => Progress.no_warning
    some(status) if not status.standing.is_empty() => Progress.acknowledged
    some(_) => if any id: Text { db.has_been_told(village.id, id) } {
      Progress.told
    } else {
      Progress.to_ring
    }
  }

  status = acknowledgments.status(db, caller, village.id)
  DeskVillage {
    id: village.id,
    name: village.name,
    evidence: landmarks.on_board(db, village.id).map(landmark => landmark.evidence),
    status,
    progress: progress(db, village.id, status),
    contacts: team.approved_ids(db, village.id).map(id => Contact {
      id,
      name: account.name_of(db, id),
      phone: phones.of_user(db, caller, id),
      call: phone_calls.latest(db, village.id, id),
    }),
  }
}

fn progress(db: State, village_id: Str, status: Status?) -> Progress {
  known = status else return :no_warning
  if not known.standing.is_empty() { return :acknowledged }
  if phone_calls.is_told(db, village_id) { :told } else { :to_ring }
}

fn needs(db: State, gauge_id: Str) -> List<Need> {
  var waiting = Map<Moment, Int>()
  for (id, village) in db.villages.all_with_key(it => it.gauge, gauge_id).to_list() {
    for row in db.reports.all().under(id) {
      moment = row.read(report => waits_for(db, village, report)) else continue
      waiting.get_or_insert(moment, 0) += 1
    }
  }

  waiting.map((moment, reports) => Need { moment, reports })
}

// This is none unless the report is waiting.
fn waits_for(db: State, village: state.Village, report: state.Report) -> Moment? {
  :at_time(time) = report.occasion else return none
  if report.withdrawal is not none or db.sighting(village, report).river is not none { return none }

  village.moment_at_gauge(time)
}
