// Each village has a numbered series of revisions of its warning. Whatever changes a forecast, a
// landmark, a report or a reading calls `revise` in the same change, and a rule checks that it has.
part of state

// `warning` is none for an all clear. An acknowledgment stands if it was given for the revision
// numbered `counts_from`, or a later one. `is_by_reading` says that logging or withdrawing a
// reading caused it.
pub data Revision {
  warning: Warning?,
  issued: Moment,
  counts_from: Int,
  is_by_reading: Bool = false,
}

pub type Revisions = store.Table<(Text, Int), Revision>

pub fn State.latest_revision(self, village_id: Str) -> Revision? {
  @revisions.get((village_id, @revisions.count_under(village_id)))
}

pub fn State.warning(self, village_id: Str) -> Warning? {
  claim identical(result, told(@revisions, village_id))

  @latest_revision(village_id)?.warning
}

// The warning that a village should be under, going by the forecast and the evidence as they stand.
fn State.due_warning(self, village_id: Str) -> Warning? {
  claim @facts().is_right(village_id, result)

  gauge_id = (try @villages.get(village_id)).gauge_id
  height = try @forecast_height(gauge_id)
  var marks = Map<Text, Outlook>()
  for row in @landmarks.all().under(village_id) {
    invariant every id: Text {
      is_done = not _rest.rows_left().has((village_id, id))
      marks.get(id) == if is_done { @facts().right_mark(village_id, id, height) } else { none }
    }

    if row.value().is_retired { continue }
    id = row.key().1
    marks[id] = @evidence(village_id, id).outlook_at(height)
  }

  Warning { bulletin: @bulletins.count_under(gauge_id), height, marks }
}

// Whether a village's saved warning is the one that's due.
fn State.is_up_to_date(self, village_id: Str) -> Bool {
  claim if result { @facts().is_right(village_id, told(@revisions, village_id)) }

  @warning(village_id) == @due_warning(village_id)
}

// The forecast that one of a village's warnings restates.
fn State.prediction(self, village_id: Str, warning: Warning) -> Prediction {
  village = @villages.get(village_id) else panic("a village under a warning is never removed")
  bulletin =
    @bulletins.get((village.gauge_id, warning.bulletin)) else panic("a bulletin is never removed")
  Prediction { height: warning.height, expected: bulletin.expected, advice: bulletin.message }
}

// How the forecast in one of a village's warnings is worse than that in an earlier one.
pub fn State.worsening(self, village_id: Str, known: Warning, next: Warning) -> List<Worsening> {
  claim result.is_empty() == not @facts().has_worse_forecast(village_id, known, next)

  worsening.between(@prediction(village_id, known), @prediction(village_id, next))
}

// `last` is none if the village wasn't under a warning.
fn State.asks_afresh(self, village_id: Str, last: Warning?, next: Warning) -> Bool {
  warning.landmarks_ask_afresh(last, next)
    or (last is some(known) and not @worsening(village_id, known, next).is_empty())
}

data Addition { village_id: Text, number: Int, revision: Revision }

// This is none if the village's warning is already the one that's due.
fn State.next_revision(self, village_id: Str, now: Moment, is_by_reading: Bool) -> Addition? {
  claim if result is some(added) {
    is_next(@revisions, @facts(), (added.village_id, added.number), added.revision)
  }

  claim match result {
    some(added) =>
      added.village_id == village_id and @facts().is_right(village_id, added.revision.warning)
    none => @facts().is_right(village_id, told(@revisions, village_id))
  }

  due = @due_warning(village_id)
  last = @latest_revision(village_id)
  if due == last?.warning { return none }

  number = @revisions.count_under(village_id) + 1
  is_fresh = due is some(next) and @asks_afresh(village_id, last?.warning, next)
  counts_from = if is_fresh { number } else { last?.counts_from else number }
  revision = Revision { warning: due, issued: now, counts_from, is_by_reading }
  Addition { village_id, number, revision }
}

pub fn State.revise(edit self, village_id: Str, now: Moment, is_by_reading: Bool = false) {
  claim identical(self, State { ..old self, revisions: @revisions })
  claim only_grows(old @revisions, @revisions, @facts())
  claim @facts().is_right(village_id, told(@revisions, village_id))
  claim asks_if_risen(old @revisions, @revisions, village_id)
  claim every other: Text {
    other == village_id or is_same_series(old @revisions, @revisions, other)
  }

  added = @next_revision(village_id, now, is_by_reading) else return
  @revisions.insert((added.village_id, added.number), added.revision)
}

// Revises the warning of every village that goes by a gauge.
pub fn State.revise_all(edit self, gauge_id: Str, now: Moment, is_by_reading: Bool = false) {
  claim identical(self, State { ..old self, revisions: @revisions })
  claim only_grows(old @revisions, @revisions, @facts())
  claim every id: Text {
    if @villages.row(id)?.gauge_id == gauge_id {
      @facts().is_right(id, told(@revisions, id)) and asks_if_risen(old @revisions, @revisions, id)
    } else {
      is_same_series(old @revisions, @revisions, id)
    }
  }

  @revise_each(@villages.all_with_key(it => it.gauge, gauge_id).keys(), now, is_by_reading)
}

fn State.revise_each(edit self, take ids: List<Text>, now: Moment, is_by_reading: Bool) {
  proved require every i in 0..ids.size { not ids[..i].has(ids[i]) }
  claim identical(self, State { ..old self, revisions: @revisions })
  claim only_grows(old @revisions, @revisions, @facts())
  claim every id: Text {
    if ids.has(id) {
      @facts().is_right(id, told(@revisions, id)) and asks_if_risen(old @revisions, @revisions, id)
    } else {
      is_same_series(old @revisions, @revisions, id)
    }
  }

  for done, village_id in ids {
    invariant only_grows(old @revisions, @revisions, @facts())
    invariant every id: Text {
      if ids[..done].has(id) {
        @facts().is_right(id, told(@revisions, id))
          and asks_if_risen(old @revisions, @revisions, id)
      } else {
        is_same_series(old @revisions, @revisions, id)
      }
    }

    @revise(village_id, now, is_by_reading)
  }
}

// This is what the rule about revisions needs of a change that adds several.
spec fn only_grows(earlier: Revisions, later: Revisions, facts: Facts) -> Bool {
  every key: (Text, Int) {
    identical(later.row(key), earlier.row(key))
      or (earlier.row(key) is none and is_next(earlier, facts, key, later.row(key)))
  }
}
