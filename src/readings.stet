// What each gauge read, and when. Forecasters log readings, and anyone can list them.
import calls
import fields
import server/backend { Tx, User }
import ../share/heights { Height, meters }
import ../share/reading { Reading }
import ./access
import ./account
import ./gauges
import ./gauges { Gauge }
import ./roles { Role }
import ./state { Minute, State, read_at }

pub type Reason = state.Reason

// `number` counts from 1 among those logged for the same minute. `author` and `note` are empty
// for someone who may not see them.
pub data Logged {
  time: Moment,
  number: Int,
  height: Height,
  is_withdrawn: Bool,
  author: Text,
  note: Text,
}

pub Logged is fields.Fields

// `next` is what to pass as `before` for the earlier readings, if there are any.
pub data ReadingsPage { gauge: Gauge, may_log: Bool, logged: List<Logged>, next: Text? }

// In minutes. The screen's table has room for a few more rows, for withdrawn readings.
const page_size = 20

// The latest times come first.
export query page(user: User?, db: State, gauge_id: Text, before: Text?) -> ReadingsPage by anyone {
  claim if succeeds and (user?.role else 0) < Role.forecaster.rank() {
    every it in result.logged { it.author == "" and it.note == "" }
  }

  gauge = gauges.find(db, gauge_id)
  may_log = access.reader(user).may(:forecast)
  latest_first = db.readings.all().under(gauge_id).reversed()
  found = latest_first.page(before else "", page_size, ((_, time), minute) => {
    some(listed(db, time, minute, sees_names: may_log))
  })

  ReadingsPage { gauge, may_log, logged: found.items.flat_map(it => copy it), next: found.next }
}

// The one that was logged last comes first.
fn listed(db: State, time: Moment, minute: Minute, sees_names: Bool) -> List<Logged> {
  claim sees_names or every it in result { it.author == "" and it.note == "" }

  var all = minute.withdrawn.map(it => (copy it.reading, some(copy it.withdrawal)))
  if minute.standing is some(saved) { all.push((saved, none)) }
  var logged = List<Logged>()
  for i, (saved, withdrawal) in reverse all {
    logged.push(Logged {
      time,
      number: i + 1,
      height: saved.height,
      is_withdrawn: withdrawal is not none,
      author: if sees_names { account.name_of(db, saved.author_id) } else { "" },
      note: if sees_names and withdrawal is some(it) { account.withdrawn_by(db, it) } else { "" },
    })
  }

  logged
}

// The reading with the latest time, however old. A page tests its age itself, since a query that
// took the time would be run again every few seconds.
pub fn latest(db: State, gauge_id: Str) -> Reading? {
  claim if result is some(found) { read_at(db.readings, gauge_id, found.time) == found.height }
  claim every time: Moment {
    read_at(db.readings, gauge_id, time) is none or (result is some(found) and time <= found.time)
  }

  for row in db.readings.all().under(gauge_id).reversed() {
    invariant every time: Moment {
      read_at(db.readings, gauge_id, time) is none or _rest.rows_left().has((gauge_id, time))
    }

    if row.read(it => it.standing?.height) is some(height) {
      return Reading { height, time: row.key().1 }
    }
  }

  none
}

export mutation log(edit db: State, edit tx: Tx, gauge_id: Text, reading: Reading) {
  spec when = reading.time.round_down(1m)
  claim if succeeds {
    when <= tx.now and db.gauges.row(gauge_id) is some(gauge) and reading.height <= gauge.top
  }

  claim if succeeds {
    read_at(db.readings, gauge_id, when) == reading.height
      and db.readings.differs_only_at((old db).readings, (gauge_id, when))
  }

  access.writer(tx).check(:forecast)
  gauges.find(db, gauge_id).check_on_scale(reading.height)
  time = past_minute(reading.time, tx.now)
  minute = db.readings.get((gauge_id, time)) else Minute {}
  if minute.standing is some(other) {
    message = "That minute already has a reading, of {meters(other.height)}. If it's wrong, withdraw it first."
    fail calls.invalid(message, field: "time")
  }

  standing = state.Reading { height: reading.height, author_id: tx.user_id }
  db.readings.put((gauge_id, time), Minute { ..minute, standing })
  db.revise_all(gauge_id, tx.now, is_by_reading: true)
}

// A reading is never edited, so its time and number are enough to say what the person saw.
export mutation withdraw(
  edit db: State,
  edit tx: Tx,
  gauge_id: Text,
  time: Moment,
  number: Int,
  reason: Reason,
) {
  claim if succeeds {
    read_at(db.readings, gauge_id, time) is none
      and db.readings.row((gauge_id, time))?.withdrawn.size == number
      and db.readings.differs_only_at((old db).readings, (gauge_id, time))
  }

  access.writer(tx).check(:forecast)
  minute = db.readings.get((gauge_id, time)) else Minute {}
  if 1 <= number <= minute.withdrawn.size {
    fail calls.invalid("That reading has already been withdrawn.")
  }

  saved = minute.standing else fail calls.not_found("There's no such reading.")
  if number != minute.withdrawn.size + 1 { fail calls.not_found("There's no such reading.") }
  withdrawal = state.Withdrawal { user_id: tx.user_id, reason }
  withdrawn = minute.withdrawn + [state.WithdrawnReading { reading: saved, withdrawal }]
  db.readings.put((gauge_id, time), Minute { withdrawn })
  db.revise_all(gauge_id, tx.now, is_by_reading: true)
}

// Drops the seconds, and refuses a minute that hasn't begun.
pub fn past_minute(time: Moment, now: Moment) -> Moment {
  minute = time.round_down(1m)
  if minute > now {
    fail calls.invalid("That time hasn't come yet.", field: "time")
  }

  minute
}
