// What the server saves. Rows are held in memory, and each change is synced to a log on disk before
// the reply is sent. rules.stet has the rules that every change has to follow, and starting.stet
// the checks at a start.
part promise_proofs
part promises
part revisions
part rules
part sightings
part starting

import time
import unicode
import server/members
import server/private_rows { Private }
import server/saved_state { Tx }
import server/store
import ../share/heights { Height }
import ../share/lines { is_one_line }
import ../share/outlook { Condition, Evidence, Outlook, Sighting, Span }
import ../share/phone_numbers { is_phone_number }
import ../share/worsening { Prediction, Worsening }
import ./alerts
import ./roles { Role }
import ./warning
import ./warning { Warning }

// A form shows the message that follows each `where`.
pub type UserName = Text
  where not it.is_blank() and it.char_count() <= 100, "Enter a name of up to 100 characters."

pub type Phone = Text where is_phone_number(it), "Enter a phone number, such as +254 712 345678."

pub type PlaceName = Text
  where not it.is_blank() and it.char_count() <= 60, "Enter a name of up to 60 characters."

pub type Note = Text where it.char_count() <= 300, "Keep this to 300 characters."

// `top` is the highest reading on the gauge's scale, which catches a slip such as 85 for 8.5.
pub data Gauge { name: PlaceName, river: PlaceName, top: Height }

pub type TravelHours = Int where 0 <= it <= 72, "Enter a whole number of hours, from 0 to 72."

// `travel_hours` is how long the water takes to come from the gauge.
pub data Village { name: PlaceName, gauge_id: Text, travel_hours: TravelHours = 0 }

pub data VillageIndexes { gauge: store.Index<Text> }

pub VillageIndexes is store.Indexes<Text, Village> {
  fn add_keys(edit self, _id: Text, village: Village) { @gauge.add(village.gauge_id) }
}

pub type Standing = offered | approved

pub data VolunteerIndexes { user: store.Index<Text> }

pub VolunteerIndexes is store.Indexes<(Text, Text), Standing> {
  fn add_keys(edit self, key: (Text, Text), _standing: Standing) { @user.add(key.1) }
}

pub type LandmarkKind =
  | road
  | bridge
  | school
  | clinic
  | market
  | worship
  | well
  | homes
  | field
  | other

pub data Landmark {
  name: PlaceName,
  kind: LandmarkKind,
  directions: Note,
  is_retired: Bool = false,
  former_names: List<FormerName> = [],  // The oldest comes first.
}

// `last_revision` is the village's latest revision at the time that the name was given up.
pub data FormerName { name: PlaceName, last_revision: Int }

// What it was called in one of its village's revisions.
pub fn Landmark.name_in(self, revision: Int) -> PlaceName {
  @former_names.first_where(former => revision <= former.last_revision)?.name else @name
}

pub type Reason = Text
  where not it.is_blank() and it.char_count() <= 300, "Say why, in up to 300 characters."

pub data Withdrawal { user_id: Text, reason: Reason }

// A report by time has no saved height. sightings.stet works that out whenever it's needed.
pub type Occasion = at_reading(height: Height, day: time.Date) | at_time(Moment)

pub data Report {
  condition: Condition,
  occasion: Occasion,
  note: Note,
  author_id: Text,
  withdrawal: Withdrawal? = none,
}

pub Report is store.Row {
  version = 2

  fn upgrade(take old: ReportV1) -> Report {
    Report {
      condition: old.sighting.condition,
      occasion: :at_reading(old.sighting.height, old.day),
      note: old.note,
      author_id: old.author_id,
      withdrawal: old.withdrawal,
    }
  }
}

// A report as it was saved while every one had a typed reading.
data ReportV1 {
  sighting: SightingV1,
  day: time.Date,
  note: Note,
  author_id: Text,
  withdrawal: Withdrawal? = none,
}

pub ReportV1 is store.Row

data SightingV1 { height: Height, condition: Condition }

pub data Reading { height: Height, author_id: Text }

pub data WithdrawnReading { reading: Reading, withdrawal: Withdrawal }

// What has been logged for one minute at a gauge. The oldest withdrawal comes first.
pub data Minute { standing: Reading? = none, withdrawn: List<WithdrawnReading> = [] }

pub type Readings = store.Table<(Text, Moment), Minute>

// `height` is the forecast peak, or none for an all clear.
pub data Bulletin {
  height: Height?,
  expected: Moment? = none,
  message: Note = "",
  author_id: Text,
  posted: Moment,
}

pub type Outcome = told | no_answer

// `revision` is the one that was in force, and `phone` is the volunteer's number at that time.
pub data PhoneCall {
  outcome: Outcome,
  revision: Int,
  phone: Private<Phone>,
  author_id: Text,
  time: Moment,
}

pub data PhoneCallIndexes { revision: store.Index<(Text, Int)> }

pub PhoneCallIndexes is store.Indexes<(Text, Text, Int), PhoneCall> {
  fn add_keys(edit self, key: (Text, Text, Int), call: PhoneCall) {
    @revision.add((key.0, call.revision))
  }
}

pub type State {
  // By user.
  pub names: store.Table<Text, UserName> = store.Table(),
  pub phones: store.Table<Text, Private<Phone>> = store.Table(),

  // By id.
  pub gauges: store.Table<Text, Gauge> = store.Table(),
  pub villages: store.Table<Text, Village, store.InMemory, VillageIndexes> = store.Table(),

  // By village and user.
  pub volunteers: store.Table<(Text, Text), Standing, store.InMemory, VolunteerIndexes> =
    store.Table(),

  // By village and id.
  pub landmarks: store.Table<(Text, Text), Landmark> = store.Table(),

  // By village, landmark and id.
  pub reports: store.Table<(Text, Text, Text), Report> = store.Table(),

  // By gauge and minute.
  pub readings: Readings = store.Table(),

  // By gauge and number, which counts from 1.
  pub bulletins: store.Table<(Text, Int), Bulletin> = store.Table(),

  // By village and number, which counts from 1.
  pub revisions: Revisions = store.Table(),

  // When each was given, by village, revision and user.
  pub acknowledgments: store.Table<(Text, Int, Text), Moment> = store.Table(),

  // By village, volunteer and number, which counts from 1.
  pub phone_calls: store.Table<(Text, Text, Int), PhoneCall, store.InMemory, PhoneCallIndexes> =
    store.Table(),
}

pub State is store.Tables

pub fn State.is_volunteer(self, village_id: Str, user_id: Str) -> Bool {
  // The rules and the mutations both call this, so only this claim would notice a mistake in it.
  claim result == (@volunteers.row((village_id, user_id)) == some(:approved))

  @volunteers.get((village_id, user_id)) is some(:approved)
}

// Whether a landmark has a report that isn't withdrawn.
pub fn State.has_reports(self, village_id: Str, landmark_id: Str) -> Bool {
  claim result == any key: (Text, Text, Text) {
    key.0 == village_id
      and key.1 == landmark_id
      and @reports.row(key) is some(report)
      and report.withdrawal is none
  }

  @reports.all().under((village_id, landmark_id)).values().any(report => report.withdrawal is none)
}

// This is none unless a forecast is in force.
pub fn State.forecast_height(self, gauge_id: Str) -> Height? {
  claim result == latest(@bulletins, gauge_id)?.height

  @bulletins.get((gauge_id, @bulletins.count_under(gauge_id)))?.height
}

pub const database = saved_state.Database<State>.new()

// Users sign in with an email address that they've shown is theirs. Their session is in a cookie.
pub const store_options: saved_state.Options = saved_state.Options {
  members: members.Options {
    token_transport: :cookie,
    names: :confirmed_emails,
    // This lets a coordinator remove another who has left.
    top_role: Role.coordinator.rank(),
  },
}
