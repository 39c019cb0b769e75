// A volunteer's word that they've read their village's warning, and will pass it on.
import calls { Seen }
import server/backend { Tx }
import ../share/heights { Height }
import ./access
import ./access { Caller }
import ./account
import ./state { State }
import ./warning { Warning }

// `height` is the forecast that it was given for. `name` is none for someone who may not see it.
pub data Acknowledgment { name: Text?, height: Height, given: Moment, is_mine: Bool }

// `standing` has the acknowledgments that still count, oldest first.
pub data Status { revision: Int, standing: List<Acknowledgment>, awaits_me: Bool }

// This is none unless the village is under a warning.
pub fn status(db: State, caller: Caller, village_id: Str) -> Status? {
  latest = try db.latest_revision(village_id)
  if latest.warning is none { return none }
  revision = db.revisions.count_under(village_id)
  var standing = List<Acknowledgment>()
  for number in latest.counts_from..=revision {
    standing.append(given_for(db, caller, village_id, number))
  }

  awaits_me = caller.may_in(db, village_id, :acknowledge) and not standing.any(it => it.is_mine)
  Status { revision, standing, awaits_me }
}

pub fn given_for(
  db: State,
  caller: Caller,
  village_id: Str,
  revision: Int,
) -> List<Acknowledgment> {
  warning = db.revisions.get((village_id, revision))?.warning else return []
  sees_names = caller.may_in(db, village_id, :see_names)
  db.acknowledgments.all()
    .under((village_id, revision))
    .map(row => Acknowledgment {
      name: if sees_names { account.name_of(db, row.key().2) } else { none },
      height: warning.height,
      given: row.value(),
      is_mine: row.key().2 == caller.id,
    })
    .sorted_by(it => it.given)
}

// The last warning that the caller acknowledged, if they've done so since the last all clear.
pub fn last_read(db: State, caller: Caller, village_id: Str) -> Warning? {
  for row in db.revisions.all().under(village_id).reversed() {
    warning = try row.value().warning
    if db.acknowledgments.has((village_id, row.key().1, caller.id)) { return warning }
  }

  none
}

// `seen` is the number of the revision that was on their screen.
export mutation give(edit db: State, edit tx: Tx, village_id: Text, seen: Seen<Int>) {
  claim if succeeds { seen.value == db.revisions.count_under(village_id) }

  access.writer(tx).check_in(db, village_id, :acknowledge)
  if db.warning(village_id) is none { fail calls.invalid("There's no warning in force now.") }
  revision = db.revisions.count_under(village_id)
  seen.check_unchanged(
    revision,
    message: "This warning has changed since you saw it. Read it again, and then acknowledge it.",
  )
  key = (village_id, revision, tx.user_id)
  if not db.acknowledgments.has(key) { db.acknowledgments.insert(key, tx.now) }
}
