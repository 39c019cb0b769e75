// The rules for each change to the saved data. They run whichever mutation, job or sign-up made it,
// and if one is broken then nothing is saved. Each `proved require` has the prover show that no
// change can break that rule. state.tests breaks each one on purpose.
part of state

pub State is saved_state.Stored {
  keeps_members = true
  keeps_jobs = true
  staff_role = Role.coordinator.rank()  // The lowest rank for an export that takes `Staff`.

  fn add_to_change(before: State, edit after: State, edit tx: Tx) {
    alerts.queue(before, after, edit tx)
  }

  fn rules(before: State, after: State, edit tx: Tx) {
    // A new table won't compile until it's listed here, as a reminder to give it a rule.
    State {
      names: _,
      phones: _,
      gauges: _,
      villages: _,
      volunteers: _,
      landmarks: _,
      reports: _,
      readings: _,
      bulletins: _,
      revisions: _,
      acknowledgments: _,
      phone_calls: _,
    } = after

    // People.
    tx.guard_rule(
      "only a coordinator sets someone else's name",
      user_names_are_own(before, after, tx),
    )

    kept_phones_are_own =
      tx.keeps_rule("only its owner changes a phone number", phones_are_own(before, after, tx))
    proved require kept_phones_are_own

    kept_volunteers_are_chosen = tx.keeps_rule(
      "only a coordinator approves a volunteer, or removes another",
      volunteers_are_chosen(before, after, tx),
    )
    proved require kept_volunteers_are_chosen

    // Gauges and villages.
    kept_gauges_are_set_up_and_stay = tx.keeps_rule(
      "only a coordinator sets up a gauge, and it stays",
      gauges_are_set_up_and_stay(before, after, tx),
    )
    proved require kept_gauges_are_set_up_and_stay

    kept_villages_are_set_up = tx.keeps_rule(
      "only a coordinator sets up a village, and one with landmarks stays",
      villages_are_set_up(before, after, tx),
    )
    proved require kept_villages_are_set_up

    kept_villages_keep_their_gauge =
      tx.keeps_rule("a village never changes its gauge", villages_keep_their_gauge(before, after))
    proved require kept_villages_keep_their_gauge

    kept_warned_places_stay = tx.keeps_rule(
      "no gauge, river or village is renamed or removed during a warning",
      warned_places_stay(before, after),
    )
    proved require kept_warned_places_stay

    kept_warned_travel_times_stay = tx.keeps_rule(
      "no travel time changes during a warning",
      warned_travel_times_stay(before, after),
    )
    proved require kept_warned_travel_times_stay

    kept_place_names_are_lines =
      tx.keeps_rule("a place's name is on one line", place_names_are_lines(before, after))
    proved require kept_place_names_are_lines

    // Landmarks.
    kept_landmarks_are_local = tx.keeps_rule(
      "only a village's own people list its landmarks",
      landmarks_are_local(before, after, tx),
    )
    proved require kept_landmarks_are_local

    kept_warned_landmarks_stay_on_board = tx.keeps_rule(
      "no landmark is taken off the board during a warning",
      warned_landmarks_stay_on_board(before, after),
    )
    proved require kept_warned_landmarks_stay_on_board

    kept_warned_spots_stay = tx.keeps_rule(
      "no landmark is moved or renamed during a warning",
      warned_spots_stay(before, after),
    )
    proved require kept_warned_spots_stay

    kept_seen_spots_stay = tx.keeps_rule(
      "only a coordinator moves or renames a landmark that has reports",
      seen_spots_stay(before, after, tx),
    )
    proved require kept_seen_spots_stay

    kept_history_keeps_names =
      tx.keeps_rule("an earlier warning keeps its names", history_keeps_names(before, after))
    proved require kept_history_keeps_names

    // Reports and readings.
    kept_reports_are_local = tx.keeps_rule(
      "a village's own people report, in their own names",
      reports_are_local(before, after, tx),
    )
    proved require kept_reports_are_local

    kept_reports_stay = tx.keeps_rule(
      "a report is only ever withdrawn, by its author or a coordinator",
      reports_stay(before, after, tx),
    )
    proved require kept_reports_stay

    kept_readings_are_logged_and_stay = tx.keeps_rule(
      "a forecaster logs a reading in their own name, and it's only ever withdrawn",
      readings_are_logged_and_stay(before, after, tx),
    )
    proved require kept_readings_are_logged_and_stay

    // Phone calls.
    kept_calls_are_noted_and_stay = tx.keeps_rule(
      "a forecaster notes a call in their own name, and it stays",
      calls_are_noted_and_stay(before, after, tx),
    )
    proved require kept_calls_are_noted_and_stay

    kept_calls_are_current = tx.keeps_rule(
      "a call is to a volunteer's own number, about the warning in force",
      calls_are_current(before, after, tx),
    )
    proved require kept_calls_are_current

    // Forecasts and warnings.
    kept_bulletins_are_posted_and_stay = tx.keeps_rule(
      "only a forecaster posts a bulletin, and it stays",
      bulletins_are_posted_and_stay(before, after, tx),
    )
    proved require kept_bulletins_are_posted_and_stay

    kept_revisions_follow = tx.keeps_rule(
      "a revision is only ever added, and a worse one asks afresh",
      revisions_follow(before, after),
    )
    proved require kept_revisions_follow

    kept_acknowledgments_are_fresh = tx.keeps_rule(
      "only its village's volunteers acknowledge a warning, and only the latest",
      acknowledgments_are_fresh(before, after, tx),
    )
    proved require kept_acknowledgments_are_fresh

    tx.guard_rule(
      "a warning matches the forecast and the reports",
      warnings_are_up_to_date(before, after),
    )
    if not tx.skips_proof {
      proved require revises_what_it_touches(before, after)
      proof warnings_stay_right(before, after)
      proved require if before.warnings_are_right() { after.warnings_are_right() }
    }
  }

  // A start runs this with an empty `before`, and only then does it run the checks in
  // starting.stet. The last line proves that each change keeps what they found.
  fn invariants(before: State, after: State, edit checks: saved_state.Checks) {
    is_sound = before.gauges.size() > 0 or can_start_on(after)
    checks.guard_rule(
      "every saved warning is right or only too dry, and asks afresh if a landmark is worse",
      is_sound,
    )

    proved require if before.has_sound_history() and is_sound and checks.have_passed() {
      after.has_sound_history()
    }
  }
}

fn is_coordinator(tx: Tx) -> Bool { tx.role >= Role.coordinator.rank() }

// ## People

fn user_names_are_own(before: State, after: State, tx: Tx) -> Bool {
  is_coordinator(tx) or after.names.all_changes(before.names, (id, _, _) => id == tx.user_id)
}

fn phones_are_own(before: State, after: State, tx: Tx) -> Bool {
  after.phones.all_changes(
    before.phones,
    (id, _, now) => id == tx.user_id and (now is none or now?.owner == id),
  )
}

fn volunteers_are_chosen(before: State, after: State, tx: Tx) -> Bool {
  after.volunteers.all_changes(before.volunteers, (key, _, standing) => {
    is_coordinator(tx) or (key.1 == tx.user_id and standing != some(:approved))
  })
}

// ## Gauges and villages

fn gauges_are_set_up_and_stay(before: State, after: State, tx: Tx) -> Bool {
  after.gauges.all_changes(before.gauges, (_, _, now) => is_coordinator(tx) and now is not none)
}

fn villages_are_set_up(before: State, after: State, tx: Tx) -> Bool {
  after.villages.all_changes(before.villages, (id, _, now) => {
    is_coordinator(tx) and (now is not none or after.landmarks.count_under(id) == 0)
  })
}

fn villages_keep_their_gauge(before: State, after: State) -> Bool {
  after.villages.all_changes(before.villages, (_, was, now) => {
    was is none or now is none or was?.gauge_id == now?.gauge_id
  })
}

fn warned_places_stay(before: State, after: State) -> Bool {
  keeps_gauges = after.gauges.all_changes(before.gauges, (id, was, now) => {
    saved = was else return true
    (now?.name == saved.name and now?.river == saved.river) or before.forecast_height(id) is none
  })

  keeps_gauges and after.villages.all_changes(before.villages, (_, was, now) => {
    saved = was else return true
    now?.name == saved.name or before.forecast_height(saved.gauge_id) is none
  })
}

fn warned_travel_times_stay(before: State, after: State) -> Bool {
  after.villages.all_changes(before.villages, (_, was, now) => {
    saved = was else return true
    now?.travel_hours == saved.travel_hours or before.forecast_height(saved.gauge_id) is none
  })
}

fn place_names_are_lines(before: State, after: State) -> Bool {
  after.gauges.all_new_values(before.gauges, it => it.name, name => is_one_line(name))
    and after.villages.all_new_values(before.villages, it => it.name, name => is_one_line(name))
    and after.landmarks.all_new_values(before.landmarks, it => it.name, name => is_one_line(name))
}

// ## Landmarks

fn landmarks_are_local(before: State, after: State, tx: Tx) -> Bool {
  after.landmarks.all_changes(before.landmarks, (key, _, now) => {
    now is not none and (is_coordinator(tx) or before.is_volunteer(key.0, tx.user_id))
  })
}

fn warned_landmarks_stay_on_board(before: State, after: State) -> Bool {
  after.landmarks.all_changes(before.landmarks, (key, was, now) => {
    was?.is_retired != false or now?.is_retired == false or before.warning(key.0) is none
  })
}

// Warnings and reports go by a landmark's id, but people go by its name and its directions.
fn keeps_its_spot(was: Landmark?, now: Landmark?) -> Bool {
  was is none or (now?.name == was?.name and now?.directions == was?.directions)
}

fn warned_spots_stay(before: State, after: State) -> Bool {
  after.landmarks.all_changes(before.landmarks, (key, was, now) => {
    keeps_its_spot(was, now) or before.warning(key.0) is none
  })
}

fn seen_spots_stay(before: State, after: State, tx: Tx) -> Bool {
  after.landmarks.all_changes(before.landmarks, (key, was, now) => {
    keeps_its_spot(was, now) or is_coordinator(tx) or not before.has_reports(key.0, key.1)
  })
}

fn history_keeps_names(before: State, after: State) -> Bool {
  after.landmarks.all_changes(before.landmarks, (key, was, now) => {
    (some(saved), some(edited)) = (was, now) else return true
    every number in 1..=before.revisions.count_under(key.0) {
      edited.name_in(number) == saved.name_in(number)
    }
  })
}

// ## Reports and readings

fn reports_are_local(before: State, after: State, tx: Tx) -> Bool {
  after.reports.all_changes(before.reports, (key, was, now) => {
    (was is not none or now?.author_id == tx.user_id)
      and (is_coordinator(tx) or before.is_volunteer(key.0, tx.user_id))
  })
}

fn reports_stay(before: State, after: State, tx: Tx) -> Bool {
  after.reports.all_changes(before.reports, (_, was, now) => {
    saved = was else return true
    withdrawal = now?.withdrawal else return false
    saved.withdrawal is none
      and now == Report { ..saved, withdrawal }
      and withdrawal.user_id == tx.user_id
      and (is_coordinator(tx) or saved.author_id == tx.user_id)
  })
}

fn readings_are_logged_and_stay(before: State, after: State, tx: Tx) -> Bool {
  after.readings.all_changes(before.readings, (key, was, now) => {
    tx.role >= Role.forecaster.rank()
      and (was is not none or key.1 == key.1.round_down(1m))
      and now is some(minute)
      and is_logged_or_withdrawn(was else Minute {}, minute, tx.user_id)
  })
}

fn is_logged_or_withdrawn(was: Minute, now: Minute, user_id: Str) -> Bool {
  reading =
    was.standing else return now.standing?.author_id == user_id and now.withdrawn == was.withdrawn
  last = now.withdrawn.last() else return false
  now == Minute { withdrawn: was.withdrawn + [last] }
    and last.reading == reading
    and last.withdrawal.user_id == user_id
}

// ## Phone calls

fn calls_are_noted_and_stay(before: State, after: State, tx: Tx) -> Bool {
  after.phone_calls.all_changes(before.phone_calls, (key, was, now) => {
    was is none
      and key.2 - 1 == before.phone_calls.count_under((key.0, key.1))
      and now?.author_id == tx.user_id
      and tx.role >= Role.forecaster.rank()
  })
}

fn calls_are_current(before: State, after: State, tx: Tx) -> Bool {
  after.phone_calls.all_changes(before.phone_calls, (key, _, now) => {
    (village_id, user_id, _) = key
    now is some(call)
      and before.is_volunteer(village_id, user_id)
      and before.phones.get(user_id) == call.phone
      and before.warning(village_id) is not none
      and call.revision == before.revisions.count_under(village_id)
      and call.time == tx.now
  })
}

// ## Forecasts and warnings

fn bulletins_are_posted_and_stay(before: State, after: State, tx: Tx) -> Bool {
  after.bulletins.all_changes(before.bulletins, (key, was, now) => {
    was is none
      and key.1 - 1 == before.bulletins.count_under(key.0)
      and now?.author_id == tx.user_id
      and tx.role >= Role.forecaster.rank()
  })
}

fn revisions_follow(before: State, after: State) -> Bool {
  after.revisions.all_changes(
    before.revisions,
    (key, was, now) => was is none and follows(before.revisions, after, key, now),
  )
}

// Whether this can be a village's next revision. It has the next number, and the acknowledgments
// before it stop counting exactly when it needs a fresh one.
fn follows(earlier: Revisions, after: State, key: (Text, Int), added: Revision?) -> Bool {
  claim result == is_next(earlier, after.facts(), key, added)

  (village_id, number) = key
  revision = added else return false
  count = earlier.count_under(village_id)
  last = earlier.get((village_id, count))
  is_fresh = revision.warning is some(next) and after.asks_afresh(village_id, last?.warning, next)
  number == count + 1
    and revision.counts_from == (if is_fresh { number } else { last?.counts_from else number })
}

fn acknowledgments_are_fresh(before: State, after: State, tx: Tx) -> Bool {
  after.acknowledgments.all_changes(before.acknowledgments, (key, was, _) => {
    (village_id, revision, user_id) = key
    was is none
      and user_id == tx.user_id
      and before.is_volunteer(village_id, user_id)
      and revision == after.revisions.count_under(village_id)
      and after.warning(village_id) is not none
  })
}

// This tests each village that a change touches, once, since that reads all of its reports. It
// shares `due_warning` with the mutations, so the proof goes by promises.stet instead.
fn warnings_are_up_to_date(before: State, after: State) -> Bool {
  var touched = Set<Text>()
  _ = after.villages.all_changes(before.villages, (id, _, _) => note(edit touched, [id]))
  _ = after.landmarks.all_changes(before.landmarks, (key, _, _) => note(edit touched, [key.0]))
  _ = after.reports.all_changes(before.reports, (key, _, _) => note(edit touched, [key.0]))
  _ = after.revisions.all_changes(before.revisions, (key, _, _) => note(edit touched, [key.0]))
  _ = after.bulletins.all_changes(before.bulletins, (key, _, _) => {
    note(edit touched, after.villages.all_with_key(it => it.gauge, key.0).keys())
  })

  _ = after.readings.all_changes(before.readings, (key, _, _) => {
    note(edit touched, after.villages.all_with_key(it => it.gauge, key.0).keys())
  })

  touched.all(id => after.is_up_to_date(id))
}

// Returns true, so that `all_changes` goes on to the next row.
fn note(edit touched: Set<Text>, village_ids: [Text]) -> Bool {
  for id in village_ids { touched.add(id) }
  true
}
