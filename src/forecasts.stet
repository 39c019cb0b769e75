// What forecasters post for a gauge. Each bulletin is a forecast or an all clear, and replaces the
// one before it.
import calls { Seen }
import server/backend { Tx, User }
import ../share/bulletin { Bulletin }
import ../share/heights { Height }
import ./access
import ./account
import ./gauges
import ./roles { Role }
import ./state { Note, State }

pub data Forecast { height: Height, expected: Moment? = none, message: Note = "" }

pub data SignedBulletin { bulletin: Bulletin, author: Text }

fn as_shown(number: Int, saved: state.Bulletin) -> Bulletin {
  state.Bulletin { height, expected, message, posted, .. } = saved
  Bulletin { number, height, expected, message, posted }
}

pub fn latest(db: State, gauge_id: Str) -> Bulletin? {
  number = db.bulletins.count_under(gauge_id)
  as_shown(number, try db.bulletins.get((gauge_id, number)))
}

const history_size = 30

// The newest bulletins come first.
export query history(user: User, db: State, gauge_id: Text) -> List<SignedBulletin> {
  access.reader(user).check(:forecast)
  db.bulletins.all().under(gauge_id).reversed().limit(history_size).map(row => SignedBulletin {
    bulletin: as_shown(row.key().1, row.value()),
    author: account.name_of(db, row.value().author_id),
  })
}

// `seen` is the number of the bulletin that this replaces, or 0 if it's the gauge's first.
export mutation post(
  edit db: State,
  edit tx: Tx,
  gauge_id: Text,
  seen: Seen<Int>,
  forecast: Forecast,
) {
  claim if succeeds { is_posted(old db, db, gauge_id, seen.value, forecast.height) }
  claim if succeeds {
    state.latest(db.bulletins, gauge_id) is some(saved)
      and saved.message == forecast.message
      and saved.expected == forecast.expected
  }

  claim every id: Text {
    if succeeds and db.villages.row(id)?.gauge_id == gauge_id {
      state.asks_if_risen((old db).revisions, db.revisions, id)
    }
  }

  claim if may_post(old db, tx, gauge_id, seen.value) and forecast.expected is none { succeeds }

  check_may_replace(db, tx, gauge_id, seen)
  Forecast { height, expected, message } = forecast
  if expected is some(peak) { check_peak(peak, tx.now) }
  publish(edit db, edit tx, gauge_id, state.Bulletin {
    height,
    expected,
    message,
    author_id: tx.user_id,
    posted: tx.now,
  })
}

export mutation give_all_clear(edit db: State, edit tx: Tx, gauge_id: Text, seen: Seen<Int>) {
  claim if succeeds { is_posted(old db, db, gauge_id, seen.value, none) }

  check_may_replace(db, tx, gauge_id, seen)
  if db.forecast_height(gauge_id) is none { fail calls.invalid("There's no forecast to end.") }
  publish(edit db, edit tx, gauge_id, state.Bulletin {
    height: none,
    author_id: tx.user_id,
    posted: tx.now,
  })
}

// Whether the gauge's latest bulletin now has this height, in place of the one that was seen, and
// no other gauge's has changed.
spec fn is_posted(before: State, after: State, gauge_id: Text, seen: Int, height: Height?) -> Bool {
  seen == before.bulletins.count_in(:under(gauge_id))
    and state.latest(after.bulletins, gauge_id) is some(bulletin)
    and bulletin.height == height
    and every key: (Text, Int) {
      key.0 == gauge_id or identical(after.bulletins.row(key), before.bulletins.row(key))
    }
}

spec fn may_post(db: State, tx: Tx, gauge_id: Text, seen: Int) -> Bool {
  tx.role >= Role.forecaster.rank()
    and db.gauges.row(gauge_id) is not none
    and seen == db.bulletins.count_in(:under(gauge_id))
}

// A late or stale bulletin could otherwise lower or end a forecast that its author never saw.
fn check_may_replace(db: State, tx: Tx, gauge_id: Str, seen: Seen<Int>) {
  access.writer(tx).check(:forecast)
  _ = gauges.find(db, gauge_id)
  seen.check_unchanged(
    db.bulletins.count_under(gauge_id),
    message: "Someone has just posted for this gauge. Read that first, and then try again.",
  )
}

const longest_lead = 720h

fn check_peak(peak: Moment, now: Moment) {
  if peak < now {
    message = "That time has passed. If the river is at its peak now, leave this blank."
    fail calls.invalid(message, field: "expected")
  }

  if peak > now + longest_lead {
    fail calls.invalid("That's more than 30 days away. Check the date.", field: "expected")
  }
}

fn publish(edit db: State, edit tx: Tx, gauge_id: Str, take bulletin: state.Bulletin) {
  db.bulletins.insert((gauge_id, db.bulletins.count_under(gauge_id) + 1), bulletin)
  prove every id: Text {
    id == gauge_id or db.bulletins.count_in(:under(id)) == (old db).bulletins.count_in(:under(id))
  }

  db.revise_all(gauge_id, tx.now)
}
