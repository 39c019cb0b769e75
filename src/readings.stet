// What each gauge read, and when. Forecasters log readings, and anyone can list them.
import calls
import fields
import server/backend { Tx, User }
import ../share/heights { Height, meters }
import ../share/reading { Reading }
import ./access
import ./account
import ./gauges
import ./gauges { Gauge }
import ./roles { Role }
import ./state { State }

pub type Reason = state.Reason

// `number` tells it from others that were logged for the same minute. `author` and `note` are empty
// for someone who may not see them.
pub data Logged {
  time: Moment,
  number: Int,
  height: Height,
  is_withdrawn: Bool,
  author: Text,
  note: Text,
}

pub Logged is fields.Fields

// `next` is what to pass as `before` for the earlier readings, if there are any.
pub data ReadingsPage { gauge: Gauge, may_log: Bool, logged: List<Logged>, next: Text? }

// This is as many as the screen's table shows at once.
const page_size = 25

// The latest times come first.
export query page(user: User?, db: State, gauge_id: Text, before: Text?) -> ReadingsPage by anyone {
  claim if succeeds and (user?.role else 0) < Role.forecaster.rank() {
    every it in result.logged { it.author == "" and it.note == "" }
  }

  gauge = gauges.find(db, gauge_id)
  may_log = access.reader(user).may(:forecast)
  latest_first = db.readings.all().under(gauge_id).reversed()
  found = latest_first.page(before else "", page_size, ((_, time, number), saved) => Logged {
    time,
    number,
    height: saved.height,
    is_withdrawn: saved.withdrawal is not none,
    author: if may_log { account.name_of(db, saved.author_id) } else { "" },
    note: if may_log and saved.withdrawal is some(it) { account.withdrawn_by(db, it) } else { "" },
  })

  ReadingsPage { gauge, may_log, logged: found.items, next: found.next }
}

// The reading with the latest time, however old. A page tests its age itself, since a query that
// took the time would be run again every few seconds.
pub fn latest(db: State, gauge_id: Str) -> Reading? {
  for row in db.readings.all().under(gauge_id).reversed() {
    saved = row.value()
    if saved.withdrawal is none { return Reading { height: saved.height, time: row.key().1 } }
  }

  none
}

export mutation log(edit db: State, edit tx: Tx, gauge_id: Text, reading: Reading) {
  access.writer(tx).check(:forecast)
  gauges.find(db, gauge_id).check_on_scale(reading.height)
  minute = past_minute(reading.time, tx.now)
  count = db.readings.count_under((gauge_id, minute))
  if count > 0 {
    last = db.readings.get((gauge_id, minute, count)) else panic("a reading is never removed")
    if last.withdrawal is none {
      message = "That minute already has a reading, of {meters(last.height)}. If it's wrong, withdraw it first."
      fail calls.invalid(message, field: "time")
    }
  }

  saved = state.Reading { height: reading.height, author_id: tx.user_id }
  db.readings.insert((gauge_id, minute, count + 1), saved)
  db.revise_all(gauge_id, tx.now, is_by_reading: true)
}

// A reading is never edited, so its time and number are enough to say what the person saw.
export mutation withdraw(
  edit db: State,
  edit tx: Tx,
  gauge_id: Text,
  time: Moment,
  number: Int,
  reason: Reason,
) {
  access.writer(tx).check(:forecast)
  saved =
    db.readings.get((gauge_id, time, number)) else fail calls.not_found("There's no such reading.")
  if saved.withdrawal is not none {
    fail calls.invalid("That reading has already been withdrawn.")
  }

  withdrawal = state.Withdrawal { user_id: tx.user_id, reason }
  db.readings.put((gauge_id, time, number), state.Reading { ..saved, withdrawal })
  db.revise_all(gauge_id, tx.now, is_by_reading: true)
}

// Drops the seconds, and refuses a minute that hasn't begun.
pub fn past_minute(time: Moment, now: Moment) -> Moment {
  minute = time.round_down(1m)
  if minute > now {
    fail calls.invalid("That time hasn't come yet.", field: "time")
  }

  minute
}
