// What volunteers saw: whether a landmark was wet or dry at a given time or gauge reading.
import calls
import fields
import time
import server/backend { Tx, User }
import ../share/heights { Height }
import ../share/outlook { Condition }
import ./access
import ./account
import ./gauges
import ./landmarks
import ./readings
import ./state { Occasion, Reports, State }
import ./villages

pub type Note = state.Note

pub data Observation { key landmark_id: Text, condition: Condition }

// A landmark as it was when it was marked. This isn't in Observation, since a round that an earlier
// release kept on someone's device would lose its marks if that had another field.
pub data Spot { key landmark_id: Text, name: Text, directions: Text }

// What a round's time and day rest on, by the rule in site/src/unsaved_round.stet. One that was
// left unsaved before rounds had an `aside` has `not_yet`.
pub type Dating = not_yet | first_entry | typed

// What the page keeps in an unsaved round for the form that isn't showing. Nothing here is saved.
// `height_text` is the reading as it was typed, which may not be a height.
pub data Aside {
  dating: Dating = :not_yet,
  time: Moment? = none,
  height: Height? = none,
  height_text: Text = "",
  day: time.Date? = none,
}

// One walk around the village, or one memory of it, at a single gauge reading.
pub data Round {
  height: Height,
  day: time.Date,
  observations: List<Observation>,
  spots: List<Spot> = [],
  note: Note = "",
  aside: Aside = Aside {},
}

// The same at a single time. It's a type of its own, since a round that an earlier release kept on
// someone's device would no longer open if Round's height or day were optional.
pub data TimedRound {
  time: Moment,
  observations: List<Observation>,
  spots: List<Spot> = [],
  note: Note = "",
  aside: Aside = Aside {},
}

pub type Reason = state.Reason

// `author` and `note` are empty for someone who may not see the village's names.
pub data Report {
  key id: Text,
  height: Height?,  // This is none while it's waiting.
  condition: Condition,
  day: time.Date?,  // This is none for a report by time.
  time: Moment,     // For the others it's the start of their day, to sort by.
  is_withdrawn: Bool,
  author: Text,
  note: Text,
  may_withdraw: Bool,
}

pub Report is fields.Fields

export query list(
  user: User?,
  db: State,
  village_id: Text,
  landmark_id: Text,
) -> List<Report> by anyone {
  claim if succeeds and access.is_outsider(db, user, village_id) {
    every report in result { report.author == "" and report.note == "" }
  }

  caller = access.reader(user)
  sees_names = caller.may_in(db, village_id, :see_names)
  village = db.villages.get(village_id) else return []
  db.reports.all().under((village_id, landmark_id)).map(row => {
    saved = row.value()
    Report {
      id: row.key().2,
      height: db.sighting(village, saved).height(),
      condition: saved.condition,
      day: if saved.occasion is :at_reading(_, day) { day } else { none },
      time: match saved.occasion {
        :at_reading(_, day) => day.start_of_day()
        :at_time(moment) => moment
      },
      is_withdrawn: saved.withdrawal is not none,
      author: if sees_names { account.name_of(db, saved.author_id) } else { "" },
      note: if sees_names { full_note(db, saved) } else { "" },
      may_withdraw: saved.withdrawal is none and caller.may_withdraw(db, village_id, saved),
    }
  })
}

fn full_note(db: State, saved: state.Report) -> Text {
  withdrawal = saved.withdrawal else return saved.note
  why = account.withdrawn_by(db, withdrawal)
  if saved.note.is_blank() { why } else { "{saved.note} ({why})" }
}

export mutation add(edit db: State, edit tx: Tx, village_id: Text, round: Round) {
  spec saved = Occasion.at_reading(round.height, round.day)
  claim if succeeds {
    adds_just((old db).reports, db.reports, village_id, saved, round.observations)
  }

  Round { height, day, observations, spots, note, .. } = round
  village = villages.find(db, village_id)
  access.writer(tx).check_in(db, village_id, :survey)
  gauges.find(db, village.gauge_id).check_on_scale(height)
  check_day(day, tx.now)
  save(edit db, edit tx, village_id, :at_reading(height, day), observations, spots, note)
}

export mutation add_by_time(edit db: State, edit tx: Tx, village_id: Text, round: TimedRound) {
  spec saved = Occasion.at_time(round.time.round_down(1m))
  claim if succeeds {
    adds_just((old db).reports, db.reports, village_id, saved, round.observations)
  }

  _ = villages.find(db, village_id)
  access.writer(tx).check_in(db, village_id, :survey)
  minute = readings.past_minute(round.time, tx.now)
  save(edit db, edit tx, village_id, :at_time(minute), round.observations, round.spots, round.note)
}

fn save(
  edit db: State,
  edit tx: Tx,
  village_id: Text,
  occasion: Occasion,
  observations: [Observation],
  spots: [Spot],
  note: Note,
) {
  if observations.is_empty() {
    fail calls.invalid("Mark at least one landmark as wet or dry.")
  }

  check_spots(db, village_id, spots)
  var reported = Set<Text>()
  for done, observation in observations {
    invariant adds_each(db.reports, village_id, occasion, observations[..done])
    invariant adds_only((old db).reports, db.reports, village_id, occasion, observations)

    // The loop only adds reports, in this village and in this person's name.
    invariant every key: (Text, Text, Text) {
      db.reports.row(key) == (old db).reports.row(key)
        or ((old db).reports.row(key) is none
          and key.0 == village_id
          and db.reports.row(key)?.author_id == tx.user_id)
    }

    (id, condition) = (observation.landmark_id, observation.condition)
    _ = landmarks.find(db, village_id, id)
    if reported.has(id) { fail calls.invalid("Report on each landmark only once.") }
    reported.add(id)
    report = state.Report { condition, occasion, note, author_id: tx.user_id }
    db.reports.insert((village_id, id, tx.new_id()), report)
  }

  db.revise(village_id, tx.now)
}

// The harm would be to lose a mark, or to count a landmark that nobody looked at as dry.
spec fn adds_just(
  before: Reports,
  after: Reports,
  village_id: Text,
  occasion: Occasion,
  observations: [Observation],
) -> Bool {
  adds_each(after, village_id, occasion, observations)
    and adds_only(before, after, village_id, occasion, observations)
}

// Whether each observation has a report on this occasion, which hasn't been withdrawn.
spec fn adds_each(
  after: Reports,
  village_id: Text,
  occasion: Occasion,
  observations: [Observation],
) -> Bool {
  every seen in observations {
    any key: (Text, Text, Text) {
      key.0 == village_id and is_report_of(after, key, occasion, seen)
    }
  }
}

// Whether each report that's new or changed is one of those.
spec fn adds_only(
  before: Reports,
  after: Reports,
  village_id: Text,
  occasion: Occasion,
  observations: [Observation],
) -> Bool {
  every key: (Text, Text, Text) {
    after.row(key) == before.row(key)
      or (key.0 == village_id
        and any seen in observations { is_report_of(after, key, occasion, seen) })
  }
}

spec fn is_report_of(
  reports: Reports,
  key: (Text, Text, Text),
  occasion: Occasion,
  seen: Observation,
) -> Bool {
  key.1 == seen.landmark_id
    and reports.row(key) is some(report)
    and report.withdrawal is none
    and report.occasion == occasion
    and report.condition == seen.condition
}

// A report is never edited, so its id is enough to say what the person saw.
export mutation withdraw(
  edit db: State,
  edit tx: Tx,
  village_id: Text,
  landmark_id: Text,
  id: Text,
  reason: Reason,
) {
  spec key = (village_id, landmark_id, id)
  claim if succeeds {
    db.reports.row(key)?.withdrawal is not none
      and db.reports.differs_only_at((old db).reports, key)
  }

  saved = db.reports.get((village_id, landmark_id, id))
    else fail calls.not_found("There's no such report.")
  if not access.writer(tx).may_withdraw(db, village_id, saved) {
    fail calls.forbidden("Only the volunteer who made a report, or a coordinator, can withdraw it.")
  }

  if saved.withdrawal is not none {
    fail calls.invalid("That report has already been withdrawn.")
  }

  withdrawal = state.Withdrawal { user_id: tx.user_id, reason }
  db.reports.put((village_id, landmark_id, id), state.Report { ..saved, withdrawal })
  db.revise(village_id, tx.now)
}

// A volunteer may rename or move a landmark that has no reports, while someone's round is unsaved.
fn check_spots(db: State, village_id: Str, spots: [Spot]) {
  for seen in spots {
    landmark = landmarks.find(db, village_id, seen.landmark_id)
    if seen.name != landmark.name or seen.directions != landmark.directions {
      fail calls.invalid(
        "A landmark's name or directions have changed since you marked {seen.name}. Clear that mark, and mark {landmark.name} again only if it's the place that you saw."
      )
    }
  }
}

// The server doesn't know a volunteer's time zone, and no zone is further ahead of UTC than this.
const furthest_ahead = 14h

fn check_day(day: time.Date, now: Moment) {
  if day > time.date(now + furthest_ahead) {
    fail calls.invalid("That day hasn't come yet. Report only what was seen.", field: "day")
  }
}
