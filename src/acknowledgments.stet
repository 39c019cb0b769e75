// A volunteer's word that they've read their village's warning, and will pass it on.
import calls { Seen }
import server/backend { Tx }
import ../share/heights { Height }
import ./access
import ./access { Caller }
import ./account
import ./state { State }
import ./warning { Warning }

// `height` is the forecast that it was given for. `name` is none for someone who may not see it.
pub data Acknowledgment { name: Text?, height: Height, given: Moment, is_mine: Bool }

// `standing` has the acknowledgments that still count, oldest first.
pub data Status { revision: Int, standing: List<Acknowledgment>, awaits_me: Bool }

// The history has everyone's acknowledgments, but only a present volunteer's can count.
pub type Givers = everyone | present_volunteers

spec fn is_among(db: State, village_id: Text, user_id: Text, givers: Givers) -> Bool {
  givers == :everyone or db.volunteers.row((village_id, user_id)) == some(:approved)
}

// Whether one of `givers` acknowledged this revision of the village's warning, at this height and
// time.
spec fn Acknowledgment.was_given_for(
  self,
  db: State,
  caller: Caller,
  village_id: Text,
  revision: Int,
  givers: Givers,
) -> Bool {
  db.revisions.row((village_id, revision))?.warning?.height == @height and any user_id: Text {
    db.acknowledgments.row((village_id, revision, user_id)) == @given
      and @is_mine == (user_id == caller.id)
      and is_among(db, village_id, user_id, givers)
  }
}

pub spec fn are_unnamed(given: [Acknowledgment]) -> Bool {
  every one in given { one.name is none }
}

// This is none unless the village is under a warning.
pub fn status(db: State, caller: Caller, village_id: Str) -> Status? {
  claim (result is none) == (state.told(db.revisions, village_id) is none)
  claim if result is some(status) { status.revision == db.revisions.count_in(:under(village_id)) }

  claim if result is some(status) {
    caller.may_in(db, village_id, :see_names) or are_unnamed(status.standing)
  }

  // An acknowledgment is shown only while its giver volunteers there, no fresh one has been needed
  // since, and no landmark is worse than they read.
  claim if db.is_fit_to_serve() and result is some(status) {
    every given in status.standing {
      any number: Int {
        given.was_given_for(db, caller, village_id, number, :present_volunteers)
          and state.latest(db.revisions, village_id) is some(latest)
          and latest.counts_from <= number
          and state.still_covers(db.revisions, village_id, number, status.revision)
      }
    }
  }

  // And a present volunteer's for the latest revision always is.
  claim every user_id: Text {
    if db.is_fit_to_serve()
        and result is some(status)
        and db.volunteers.row((village_id, user_id)) == some(:approved)
        and db.acknowledgments.row((village_id, status.revision, user_id)) is not none {
      not status.standing.is_empty() and (user_id != caller.id or not status.awaits_me)
    }
  }

  claim if result is some(status) {
    status.awaits_me
      == (db.volunteers.row((village_id, caller.id)) == some(:approved)
        and not status.standing.any(it => it.is_mine))
  }

  latest = try db.latest_revision(village_id)
  if latest.warning is none { return none }
  revision = db.revisions.count_under(village_id)
  var standing = List<Acknowledgment>()
  for number in latest.counts_from..revision + 1 {
    invariant every user_id: Text {
      if number > revision
          and latest.counts_from <= revision
          and db.volunteers.row((village_id, user_id)) == some(:approved)
          and db.acknowledgments.row((village_id, revision, user_id)) is not none {
        any given in standing { given.is_mine == (user_id == caller.id) }
      }
    }

    standing.append(given_for(db, caller, village_id, number, :present_volunteers))
  }

  prove every number in latest.counts_from..=revision {
    if db.is_fit_to_serve() {
      state.still_covers(db.revisions, village_id, number, revision)
    }
  } by {
    state.what_counts_still_covers(db, village_id, number, revision)
  }

  awaits_me = caller.may_in(db, village_id, :acknowledge) and not standing.any(it => it.is_mine)
  Status { revision, standing, awaits_me }
}

pub fn given_for(
  db: State,
  caller: Caller,
  village_id: Str,
  revision: Int,
  givers: Givers,
) -> List<Acknowledgment> {
  claim caller.may_in(db, village_id, :see_names) or are_unnamed(result)
  claim every given in result {
    given.was_given_for(db, caller, village_id, revision, givers)
  }

  claim every user_id: Text {
    if db.revisions.row((village_id, revision))?.warning is not none
        and is_among(db, village_id, user_id, givers)
        and db.acknowledgments.row((village_id, revision, user_id)) is not none {
      any given in result { given.is_mine == (user_id == caller.id) }
    }
  }

  warning = db.revisions.get((village_id, revision))?.warning else return []
  sees_names = caller.may_in(db, village_id, :see_names)
  saved = db.acknowledgments.all().under((village_id, revision)).to_list()
  rows = saved.filter(row => givers is :everyone or db.is_volunteer(village_id, row.0.2))
  listed = rows.map(row => Acknowledgment {
    name: if sees_names { account.name_of(db, row.0.2) } else { none },
    height: warning.height,
    given: row.1,
    is_mine: row.0.2 == caller.id,
  })

  prove every user_id: Text {
    if db.acknowledgments.row((village_id, revision, user_id)) is not none {
      saved.map(row => row.0).has((village_id, revision, user_id))
    }
  }

  prove every user_id: Text {
    if is_among(db, village_id, user_id, givers)
        and db.acknowledgments.row((village_id, revision, user_id)) is not none {
      any given in listed { given.is_mine == (user_id == caller.id) }
    }
  }

  prove every row in rows {
    db.acknowledgments.row((village_id, revision, row.0.2)) == some(row.1)
      and is_among(db, village_id, row.0.2, givers)
  }

  prove every i in 0..listed.size {
    listed[i].given == rows[i].1
      and listed[i].is_mine == (rows[i].0.2 == caller.id)
      and listed[i].height == warning.height
  }

  prove every given in listed {
    given.was_given_for(db, caller, village_id, revision, givers)
  }

  listed.sorted_by(it => it.given)
}

// The last warning that the caller acknowledged, if they've done so since the last all clear.
pub fn last_read(db: State, caller: Caller, village_id: Str) -> Warning? {
  for row in db.revisions.all().under(village_id).reversed() {
    warning = try row.value().warning
    if db.acknowledgments.has((village_id, row.key().1, caller.id)) { return warning }
  }

  none
}

// `seen` is the number of the revision that was on their screen.
export mutation give(edit db: State, edit tx: Tx, village_id: Text, seen: Seen<Int>) {
  claim if succeeds { seen.value == db.revisions.count_under(village_id) }
  claim if succeeds {
    db.acknowledgments.row((village_id, seen.value, tx.user_id)) is not none
      and db.acknowledgments.differs_only_at(
        (old db).acknowledgments,
        (village_id, seen.value, tx.user_id),
      )
  }

  claim if (old db).volunteers.row((village_id, tx.user_id)) == some(:approved)
      and state.told((old db).revisions, village_id) is not none
      and seen.value == (old db).revisions.count_in(:under(village_id)) {
    succeeds
  }

  access.writer(tx).check_in(db, village_id, :acknowledge)
  if db.warning(village_id) is none { fail calls.invalid("There's no warning in force now.") }
  revision = db.revisions.count_under(village_id)
  seen.check_unchanged(
    revision,
    message: "This warning has changed since you saw it. Read it again, and then acknowledge it.",
  )
  key = (village_id, revision, tx.user_id)
  if not db.acknowledgments.has(key) { db.acknowledgments.insert(key, tx.now) }
}
