// The one world that scenes begin with. `new_valley` has just its places, and `staffed_valley` adds
// its people and some landmarks. The rest are steps that scenes share.
import calls { Edit, Seen }
import time
import server/scenarios { Checkpoint, TestClient, anonymous, wait }
import ../share/heights { Height }
import ../share/outlook { Condition }
import ../share/reading { Reading }
import ./account { joined, signed_in }
import ./acknowledgments { Status }
import ./desk
import ./forecasts { Forecast }
import ./gauges { GaugeDetails }
import ./landmarks { Details }
import ./people { id_of, invited }
import ./phone_calls { Outcome }
import ./phones
import ./readings
import ./reports { Observation, Round, TimedRound }
import ./team
import ./villages
import ./warnings

// ## The valley and its crew

// Ozi and Bare go by the gauge Bridge.
pub data Valley { admin: TestClient, gauge: Text, bare: Text, ozi: Text }

pub fn new_valley() -> Valley {
  admin = signed_in("admin")
  gauge = add_gauge(admin, "Bridge")
  ozi = admin.send(Server.villages.add(gauge, "Ozi"))
  bare = admin.send(Server.villages.add(gauge, "Bare"))
  Valley { admin, gauge, bare, ozi }
}

// Ann and Cy volunteer for Ozi, and Bo for Bare. Fay and Gus forecast.
pub data Crew { ann: TestClient, bo: TestClient, cy: TestClient, fay: TestClient, gus: TestClient }

// The valley with its crew and three landmarks, none of which has a report. Ozi has Market road and
// School steps, and Bare has Well.
pub fn staffed_valley() -> (Valley, Crew) {
  valley = new_valley()
  for name in ["Market road", "School steps"] { _ = add_landmark(valley.admin, valley.ozi, name) }
  _ = add_landmark(valley.admin, valley.bare, "Well")
  crew = Crew {
    ann: valley.volunteer("ann", valley.ozi),
    bo: valley.volunteer("bo", valley.bare),
    cy: valley.volunteer("cy", valley.ozi),
    fay: invited("fay", :forecaster).0,
    gus: invited("gus", :forecaster).0,
  }

  (valley, crew)
}

pub fn Valley.road(self) -> Text { landmark_named(@ozi, "Market road") }
pub fn Valley.steps(self) -> Text { landmark_named(@ozi, "School steps") }
pub fn Valley.well(self) -> Text { landmark_named(@bare, "Well") }

fn landmark_named(village_id: Str, name: Str) -> Text {
  listed = anonymous().send(Server.landmarks.list(village_id))
  listed.first_where(it => it.details.name == name)?.id else panic("{name} isn't listed")
}

// A time such as "06:00", on a day in the week before a scene starts.
pub fn last_week(clock: Str) -> Moment {
  time.parse("2027-02-23T{clock}:00Z") else panic("that's a time")
}

// The same, on the day that a scene starts. That's just after 09:00.
pub fn today(clock: Str) -> Moment {
  time.parse("2027-03-01T{clock}:00Z") else panic("that's a time")
}

// ## Places and people

pub fn add_gauge(admin: TestClient, name: Str) -> Text {
  admin.send(Server.gauges.add(GaugeDetails { name, river: "Tana River", top: 12 }))
}

pub fn set_travel_time(client: TestClient, village_id: Str, hours: villages.TravelHours) {
  saved = client.send(Server.villages.heading(village_id)).travel_hours
  _ = client.send(Server.villages.set_travel_time(village_id, Edit.of(saved, hours)))
}

// Has someone join, and makes them a volunteer.
pub fn Valley.volunteer(self, name: Str, village_id: Str) -> TestClient {
  add_volunteer(@admin, name, village_id)
}

pub fn add_volunteer(admin: TestClient, name: Str, village_id: Str) -> TestClient {
  person = joined(name)
  admin.send(Server.team.approve(village_id, id_of(admin, name)))
  person
}

pub fn Valley.id_of(self, name: Str) -> Text { id_of(@admin, name) }

pub fn set_phone(person: TestClient, number: phones.Phone?) {
  _ = person.send(Server.phones.set_mine(Edit.of(person.send(Server.phones.mine()), number)))
}

// ## Landmarks, reports and readings

pub fn add_landmark(volunteer: TestClient, village_id: Str, name: Str) -> Text {
  volunteer.send(Server.landmarks.add(village_id, Details { name }))
}

pub fn rename(volunteer: TestClient, village_id: Str, landmark_id: Str, name: Str) {
  saved = volunteer.send(Server.landmarks.one(village_id, landmark_id)).details
  change = Edit.of(saved, Details { ..saved, name })
  _ = volunteer.send(Server.landmarks.update(village_id, landmark_id, change))
}

pub fn redirect(volunteer: TestClient, village_id: Str, landmark_id: Str, directions: Str) {
  saved = volunteer.send(Server.landmarks.one(village_id, landmark_id)).details
  change = Edit.of(saved, Details { ..saved, directions })
  _ = volunteer.send(Server.landmarks.update(village_id, landmark_id, change))
}

pub fn report(
  volunteer: TestClient,
  village_id: Str,
  landmark_id: Str,
  condition: Condition,
  height: Height,
) {
  day = time.Date.of(2023, 11, 20) else panic("that's a date")
  seen = Observation { landmark_id, condition }
  volunteer.send(Server.reports.add(village_id, Round { height, day, observations: [seen] }))
}

pub fn report_for(
  volunteer: TestClient,
  village_id: Str,
  landmark_id: Str,
  condition: Condition,
  time: Moment,
) {
  seen = Observation { landmark_id, condition }
  volunteer.send(Server.reports.add_by_time(village_id, TimedRound { time, observations: [seen] }))
}

// The road was wet at 7 m and the steps were dry at 11 m, so no forecast between those changes a
// landmark.
pub fn Valley.report_road_and_steps(self, volunteer: TestClient) {
  report(volunteer, @ozi, @road(), :wet, 7)
  report(volunteer, @ozi, @steps(), :dry, 11)
}

// Gives Ozi a landmark with each kind of evidence.
pub fn Valley.survey_ozi(self) {
  surveyed: [(Str, Height?, Height?)] = [
    ("Market road", some(7), some(8)),
    ("School steps", some(8.2), some(9)),
    ("Clinic gate", some(10), some(9.5)),
    ("Mosque", some(10), none),
    ("Well", none, none),
  ]

  for (name, dry, wet) in surveyed {
    id = add_landmark(@admin, @ozi, name)
    if dry is some(height) { report(@admin, @ozi, id, :dry, height) }
    if wet is some(height) { report(@admin, @ozi, id, :wet, height) }
  }
}

pub fn Valley.log(self, forecaster: TestClient, height: Height, time: Moment) {
  forecaster.send(Server.readings.log(@gauge, Reading { height, time }))
}

// Withdraws the first reading that was logged for this minute.
pub fn Valley.withdraw_reading(self, forecaster: TestClient, time: Moment) {
  forecaster.send(Server.readings.withdraw(@gauge, time, 1, "A slip"))
}

// ## Warnings

pub fn Valley.forecast(self, height: Height, advice: Str = "", expected: Moment? = none) {
  forecast = Forecast { height, expected, message: advice }
  @admin.send(Server.forecasts.post(@gauge, @last_bulletin(), forecast))
}

pub fn Valley.all_clear(self) {
  @admin.send(Server.forecasts.give_all_clear(@gauge, @last_bulletin()))
}

pub fn Valley.last_bulletin(self) -> Seen<Int> {
  Seen.of(@admin.send(Server.desk.of_gauge(@gauge)).bulletin?.number else 0)
}

pub fn status_of(reader: TestClient, village_id: Str) -> Status {
  reader.send(Server.warnings.current(village_id)).status else panic("there's no warning")
}

// Reads the village's warning as it is now, and acknowledges it.
pub fn acknowledge(volunteer: TestClient, village_id: Str) {
  seen = Seen.of(status_of(volunteer, village_id).revision)
  volunteer.send(Server.acknowledgments.give(village_id, seen))
}

pub fn Valley.is_acknowledged(self, village_id: Str) -> Bool {
  count = status_of(@admin, village_id).standing.size
  expect status_of(anonymous(), village_id).standing.size == count
  count > 0
}

// Lets the mail that's waiting go, and gives what this person has been sent.
pub fn mails_to(name: Str, since: Checkpoint) -> List<Text> {
  wait(30s)
  since.outgoing_calls("MAIL {name}@example.com").map(call => Text(call.body))
}

// Notes a call from a screen that has the village's warning as it is now.
pub fn note_call(client: TestClient, village_id: Str, user_id: Str, outcome: Outcome) {
  seen = Seen.of(client.send(Server.warnings.current(village_id)).status?.revision else 0)
  match outcome {
    :told => client.send(Server.phone_calls.note_told(village_id, user_id, seen))
    :no_answer => client.send(Server.phone_calls.note_no_answer(village_id, user_id))
  }
}
