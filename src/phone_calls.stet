// The calls that forecasters make to a village's volunteers during a warning.
import calls { Seen }
import server/backend { Tx }
import ./access
import ./access { Caller }
import ./account
import ./roles { Role }
import ./state { State }
import ./team

pub type Outcome = state.Outcome

// The names and the number are none for someone who may not see them.
pub data NotedCall { time: Moment, outcome: Outcome, author: Text?, volunteer: Text?, phone: Text? }

// `is_outdated` says that a fresh acknowledgment has been needed since.
pub data LatestCall { time: Moment, outcome: Outcome, is_outdated: Bool }

// This is none unless the volunteer has been rung for this village in the flood that's under way.
pub fn latest(db: State, village_id: Str, user_id: Str) -> LatestCall? {
  claim if result is some(found) {
    db.last_call(village_id, user_id) is some(call)
      and found.time == call.time
      and found.outcome == call.outcome
  }

  call = try last_to(db, village_id, user_id)
  in_force = try db.latest_revision(village_id)
  if in_force.warning is none { return none }

  // An all clear since the call would come before `counts_from`, as every flood asks afresh.
  for revision in call.revision..in_force.counts_from {
    if db.revisions.read((village_id, revision), it => it.warning is none) == true { return none }
  }

  LatestCall {
    time: call.time,
    outcome: call.outcome,
    is_outdated: call.revision < in_force.counts_from,
  }
}

// Whether one of the village's volunteers has been told its warning.
pub fn is_told(db: State, village_id: Str) -> Bool {
  claim result == any user_id: Text { db.has_been_told(village_id, user_id) }

  in_force = db.latest_revision(village_id) else return false
  in_force.warning is not none and team.approved_ids(db, village_id).any(id => {
    last_to(db, village_id, id) is some(call)
      and call.outcome is :told
      and call.revision >= in_force.counts_from
  })
}

fn last_to(db: State, village_id: Str, user_id: Str) -> state.PhoneCall? {
  claim identical(result, db.last_call(village_id, user_id))

  db.phone_calls.get((village_id, user_id, db.phone_calls.count_under((village_id, user_id))))
}

pub spec fn are_unnamed(noted: [NotedCall]) -> Bool {
  every call in noted { call.author is none and call.volunteer is none }
}

// The calls that were noted while one revision was in force, oldest first.
pub fn noted_for(db: State, caller: Caller, village_id: Str, revision: Int) -> List<NotedCall> {
  claim caller.may_in(db, village_id, :see_names) or are_unnamed(result)

  sees_names = caller.may_in(db, village_id, :see_names)
  db.phone_calls
    .all_with_key(it => it.revision, (village_id, revision))
    .to_list()
    .map(((key, call)) => NotedCall {
      time: call.time,
      outcome: call.outcome,
      author: if sees_names { account.name_of(db, call.author_id) } else { none },
      volunteer: if sees_names { account.name_of(db, key.1) } else { none },
      phone: access.phone(caller, call.phone).map(number => Text(number)),
    })
    .sorted_by(it => it.time)
}

// `seen` is the number of the revision that was read out.
export mutation note_told(
  edit db: State,
  edit tx: Tx,
  village_id: Text,
  user_id: Text,
  seen: Seen<Int>,
) {
  claim succeeds
    == (may_note(old db, tx, village_id, user_id)
      and seen.value == (old db).revisions.count_in(:under(village_id)))
  claim if succeeds { is_noted(old db, db, village_id, user_id, :told) }

  call = new_call(db, tx, village_id, user_id, :told)
  seen.check_unchanged(
    call.revision,
    message: "This warning has changed since you saw it. Read them the new one, and then note the call.",
  )
  add(edit db, village_id, user_id, call)
}

// Nothing was read out, so it doesn't matter which revision was on the screen.
export mutation note_no_answer(edit db: State, edit tx: Tx, village_id: Text, user_id: Text) {
  claim succeeds == may_note(old db, tx, village_id, user_id)
  claim if succeeds { is_noted(old db, db, village_id, user_id, :no_answer) }

  // The harm would be for a village that nobody reached to drop off those still to ring.
  claim every village: Text {
    every user: Text {
      if db.has_been_told(village, user) { (old db).has_been_told(village, user) }
    }
  }

  add(edit db, village_id, user_id, new_call(db, tx, village_id, user_id, :no_answer))
}

spec fn may_note(db: State, tx: Tx, village_id: Text, user_id: Text) -> Bool {
  tx.role >= Role.forecaster.rank()
    and state.told(db.revisions, village_id) is not none
    and db.volunteers.row((village_id, user_id)) == some(:approved)
    and db.phones.row(user_id) is not none
}

// Whether the last call to this volunteer now has this outcome, and nothing but calls has changed.
spec fn is_noted(
  before: State,
  after: State,
  village_id: Text,
  user_id: Text,
  outcome: Outcome,
) -> Bool {
  after.last_call(village_id, user_id)?.outcome == outcome
    and identical(after, State { ..before, phone_calls: after.phone_calls })
}

fn new_call(db: State, tx: Tx, village_id: Str, user_id: Str, outcome: Outcome) -> state.PhoneCall {
  access.writer(tx).check(:forecast)
  if db.warning(village_id) is none { fail calls.invalid("There's no warning in force now.") }
  if not db.is_volunteer(village_id, user_id) {
    fail calls.invalid("That person isn't one of this village's volunteers.")
  }

  phone = db.phones.get(user_id) else fail calls.invalid("That volunteer has no phone number.")
  revision = db.revisions.count_under(village_id)
  state.PhoneCall { outcome, revision, phone, author_id: tx.user_id, time: tx.now }
}

fn add(edit db: State, village_id: Str, user_id: Str, take call: state.PhoneCall) {
  number = db.phone_calls.count_under((village_id, user_id)) + 1
  db.phone_calls.insert((village_id, user_id, number), call)
}
