// The rules about saved data. They run after every change, whichever mutation, job or sign-up made
// it, and if one is broken then nothing is saved. Each `proved require` has the prover show that no
// change can break that rule. state.tests breaks each one on purpose.
part of state

pub State is saved_state.Stored {
  keeps_members = true
  keeps_jobs = true
  staff_role = Role.coordinator.rank()  // The lowest rank for an export that takes `Staff`.

  fn rules(before: State, after: State, edit tx: saved_state.Tx) {
    // A new table won't compile until it's listed here, as a reminder to give it a rule.
    State { names, gauges, villages, volunteers, landmarks, reports } = after
    is_coordinator = tx.role >= Role.coordinator.rank()

    own_name = names.all_changes(before.names, (id, _, _) => id == tx.user_id)
    tx.guard_rule("only a coordinator sets someone else's name", own_name or is_coordinator)

    gauges_set_up =
      gauges.all_changes(before.gauges, (_, _, gauge) => is_coordinator and gauge is not none)
    kept_gauges = tx.keeps_rule("only a coordinator sets up a gauge, and it stays", gauges_set_up)
    proved require kept_gauges

    villages_set_up = villages.all_changes(before.villages, (_, _, village) => {
      is_coordinator and village is not none
    })

    kept_villages =
      tx.keeps_rule("only a coordinator sets up a village, and it stays", villages_set_up)
    proved require kept_villages

    same_gauge = villages.all_changes(before.villages, (_, was, now) => {
      was is none or was?.gauge_id == now?.gauge_id
    })

    kept_same_gauge = tx.keeps_rule("a village never changes its gauge", same_gauge)
    proved require kept_same_gauge

    only_offers = volunteers.all_changes(before.volunteers, (key, _, standing) => {
      is_coordinator or (key.1 == tx.user_id and standing != some(:approved))
    })

    kept_volunteers =
      tx.keeps_rule("only a coordinator approves a volunteer, or removes another", only_offers)
    proved require kept_volunteers

    local_landmarks = landmarks.all_changes(before.landmarks, (key, _, landmark) => {
      landmark is not none and (is_coordinator or before.is_volunteer(key.0, tx.user_id))
    })

    kept_landmarks =
      tx.keeps_rule("only a village's own people list its landmarks", local_landmarks)
    proved require kept_landmarks

    local_reports = reports.all_changes(before.reports, (key, was, now) => {
      (was is not none or now?.author_id == tx.user_id)
        and (is_coordinator or before.is_volunteer(key.0, tx.user_id))
    })

    kept_reports = tx.keeps_rule("a village's own people report, in their own names", local_reports)
    proved require kept_reports

    only_withdrawn = reports.all_changes(before.reports, (_, was, now) => {
      saved = was else return true
      withdrawal = now?.withdrawal else return false
      saved.withdrawal is none
        and now == Report { ..saved, withdrawal }
        and withdrawal.user_id == tx.user_id
        and (is_coordinator or saved.author_id == tx.user_id)
    })

    kept_record = tx.keeps_rule(
      "a report is only ever withdrawn, by its author or a coordinator",
      only_withdrawn,
    )
    proved require kept_record
  }
}
