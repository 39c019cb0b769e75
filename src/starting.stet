// What a start does with the saved data, which another release may have written.
//
// 1. The store only opens if the data passes `can_start_on`. From then on `has_sound_history` is
//    true, but a warning may still be too dry.
// 2. main calls `revise_saved`, and from then on `warnings_are_right` is true as well.
// 3. Those two together are `is_fit_to_serve`, which rules.stet proves that each change keeps.
//
// The three that describe the data never run, and are at the end of promises.stet.
part of state

// ## Before `revise_saved`

fn can_start_on(db: State) -> Bool {
  claim if result { db.has_sound_history() }

  // A village that has been removed still has its revisions.
  db.villages.all().keys().all(id => is_at_worst_too_dry(db, id))
    and db.revisions.all()
      .keys()
      .all(
        key => asks_afresh_if_worse(db.revisions, key)
          and (db.villages.has(key.0) or db.is_up_to_date(key.0))
      )
}

// Earlier releases called some landmarks previously dry that are now possibly flooded.
// `revise_saved` mends those, and a warning that's wrong in any other way is refused.
fn is_at_worst_too_dry(db: State, village_id: Str) -> Bool {
  var saved = db.warning(village_id) else return db.is_up_to_date(village_id)
  due = db.due_warning(village_id) else return false
  for id, mark in due.marks {
    if mark is :possibly_flooded and saved.marks.get(id) is some(:previously_dry) {
      saved.marks[id] = mark
    }
  }

  saved == due
}

// This goes by a revision's landmarks alone. Earlier releases let an acknowledgment stand through a
// worse forecast, and those revisions stay as they were issued.
fn asks_afresh_if_worse(revisions: Revisions, key: (Text, Int)) -> Bool {
  claim result == carries_over_safely(revisions, key)

  (village_id, number) = key
  revision = revisions.get(key) else return true
  next = revision.warning else return true
  if revision.counts_from >= number { return revision.counts_from == number }
  last = revisions.get((village_id, number - 1))
  last?.counts_from == revision.counts_from
    and not warning.landmarks_ask_afresh(last?.warning, next)
}

// ## Before anyone is served

// This changes nothing if every warning is up to date.
pub fn State.revise_saved(edit self, now: Moment) {
  claim identical(self, State { ..old self, revisions: @revisions })
  claim only_grows(old @revisions, @revisions, @facts())
  claim revises_what_it_touches(old self, self)
  claim if (old self).has_sound_history() { @warnings_are_right() }

  @revise_each(@villages.all().keys(), now, false)
}
