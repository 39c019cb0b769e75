// Each village has a numbered series of revisions of its warning. Whatever changes a forecast, a
// landmark or a report calls `revise` in the same change, and a rule checks that it has.
part of state

// `warning` is none for an all clear. An acknowledgment stands if it was given for the revision
// numbered `counts_from`, or a later one.
pub data Revision { warning: Warning?, issued: Moment, counts_from: Int }

pub fn State.latest_revision(self, village_id: Str) -> Revision? {
  @revisions.get((village_id, @revisions.count_under(village_id)))
}

pub fn State.warning(self, village_id: Str) -> Warning? { @latest_revision(village_id)?.warning }

// The warning that a village should be under, going by the forecast and the reports as they stand.
fn State.due_warning(self, village_id: Str) -> Warning? {
  gauge_id = (try @villages.get(village_id)).gauge_id
  height = try @forecast_height(gauge_id)
  var marks = Map<Text, Outlook>()
  for row in @landmarks.all().under(village_id) {
    if row.value().is_retired { continue }
    id = row.key().1
    marks[id] = @evidence(village_id, id).outlook_at(height)
  }

  Warning { bulletin: @bulletins.count_under(gauge_id), height, marks }
}

// Adds a revision if the village's warning is no longer the one that's due.
pub fn State.revise(edit self, village_id: Str, now: Moment) {
  due = @due_warning(village_id)
  last = @latest_revision(village_id)
  if due == last?.warning { return }

  number = @revisions.count_under(village_id) + 1
  is_fresh = due is some(next) and warning.needs_fresh_acknowledgment(last?.warning, next)
  counts_from = if is_fresh { number } else { last?.counts_from else number }
  @revisions.insert((village_id, number), Revision { warning: due, issued: now, counts_from })
}
