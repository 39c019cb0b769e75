// The lemmas that take promises.stet from one village to all of them, and from one revision to a
// run of them.
part of state

spec fn is_same_series<V: Copy + Owned>(
  earlier: store.Table<(Text, Int), V>,
  later: store.Table<(Text, Int), V>,
  id: Text,
) -> Bool {
  later.count_in(:under(id)) == earlier.count_in(:under(id)) and every number: Int {
    identical(later.row((id, number)), earlier.row((id, number)))
  }
}

spec fn has_same_readings(earlier: Readings, later: Readings, gauge_id: Text) -> Bool {
  every time: Moment {
    read_at(later, gauge_id, time) == read_at(earlier, gauge_id, time)
  }
}

proof fn sightings_give_the_right_outlook(
  facts: Facts,
  village_id: Text,
  id: Text,
  sightings: [Sighting],
  height: Height,
) {
  require every seen in sightings { facts.is_reported(village_id, id, seen) }
  require every seen: Sighting {
    if facts.is_reported(village_id, id, seen) { sightings.has(seen) }
  }

  claim Evidence(sightings).outlook_at(height) == facts.right_outlook(village_id, id, height)

  outlook.each_outlook_has_its_meaning(sightings, height)
  spec (given, right) =
    (Evidence(sightings).outlook_at(height), facts.right_outlook(village_id, id, height))
  prove (given == :likely_flooded) == (right == :likely_flooded)
  prove (given == :unknown) == (right == :unknown)
  prove if given == :previously_dry { right == :previously_dry }
  prove if right == :previously_dry { given == :previously_dry }
}

// Whatever the readings are, a report by time counts as something.
proof fn is_reported_by_time(facts: Facts, key: (Text, Text, Text), condition: Condition) {
  claim if facts.time_seen(key, condition) is some(time)
      and facts.villages.row(key.0) is some(village) {
    any seen: Sighting {
      facts.is_reported(key.0, key.1, seen)
        and seen.condition == condition
        and seen.minute == time
        and is_river_at(
          facts.readings,
          village.gauge_id,
          time - 1h * village.travel_hours,
          seen.river,
        )
    }
  }

  if facts.time_seen(key, condition) is some(time) and facts.villages.row(key.0) is some(village) {
    spec moment = time - 1h * village.travel_hours
    prove every first: Height {
      every second: Height {
        if lies_between(facts.readings, village.gauge_id, moment, first, second) {
          is_river_at(facts.readings, village.gauge_id, moment, Span {
            low: min(first, second),
            high: max(first, second),
          })
        }
      }
    }

    prove is_river_at(facts.readings, village.gauge_id, moment, none)
      or any river: Span { is_river_at(facts.readings, village.gauge_id, moment, river) }
    prove every river: Span? {
      if is_river_at(facts.readings, village.gauge_id, moment, river) {
        facts.is_reported(key.0, key.1, Sighting { river, condition, minute: time })
      }
    }
  }
}

// Whether a change has left alone everything that a village's warning is worked out from.
pub spec fn Facts.are_same_for(self, earlier: Facts, village_id: Text) -> Bool {
  gauge_id = @villages.row(village_id)?.gauge_id
  gauge_id == earlier.villages.row(village_id)?.gauge_id
    and @villages.row(village_id)?.travel_hours == earlier.villages.row(village_id)?.travel_hours
    and (if gauge_id is some(id) {
      is_same_series(earlier.bulletins, @bulletins, id)
        and has_same_readings(earlier.readings, @readings, id)
    })
    and (every id: Text {
      @landmarks.row((village_id, id))?.is_retired
        == earlier.landmarks.row((village_id, id))?.is_retired
    })
    and every key: (Text, Text, Text) {
      key.0 != village_id or identical(@reports.row(key), earlier.reports.row(key))
    }
}

proof fn counts_the_same(
  earlier: Readings,
  later: Readings,
  was: Village,
  village: Village,
  report: Report,
) {
  require village.gauge_id == was.gauge_id, village.travel_hours == was.travel_hours
  require has_same_readings(earlier, later, village.gauge_id)
  claim every seen: Sighting {
    counts_as(later, village, report, seen) == counts_as(earlier, was, report, seen)
  }
}

proof fn outlook_stays(earlier: Facts, later: Facts, village_id: Text, id: Text, height: Height) {
  require later.are_same_for(earlier, village_id)
  claim later.right_outlook(village_id, id, height) == earlier.right_outlook(village_id, id, height)

  if later.villages.row(village_id) is some(village)
      and earlier.villages.row(village_id) is some(was) {
    prove every report: Report {
      every seen: Sighting {
        counts_as(later.readings, village, report, seen)
          == counts_as(earlier.readings, was, report, seen)
      }
    } by {
      counts_the_same(earlier.readings, later.readings, was, village, report)
    }
  }

  prove every seen: Sighting {
    later.is_reported(village_id, id, seen) == earlier.is_reported(village_id, id, seen)
  }
}

proof fn stays_right(earlier: Facts, later: Facts, village_id: Text, warning: Warning?) {
  require later.are_same_for(earlier, village_id), earlier.is_right(village_id, warning)
  claim later.is_right(village_id, warning)

  if warning is some(given) {
    prove every id: Text {
      later.right_mark(village_id, id, given.height)
        == earlier.right_mark(village_id, id, given.height)
    } by {
      outlook_stays(earlier, later, village_id, id, given.height)
    }
  }
}

// Whether a change ends with the right warning for each village that it could have affected.
spec fn revises_what_it_touches(before: State, after: State) -> Bool {
  every id: Text {
    after.facts().is_right(id, told(after.revisions, id))
      or (after.facts().are_same_for(before.facts(), id)
        and identical(told(after.revisions, id), told(before.revisions, id)))
  }
}

pub proof fn warnings_stay_right(before: State, after: State) {
  spec is_kept = before.warnings_are_right() and revises_what_it_touches(before, after)
  claim if is_kept { after.warnings_are_right() }

  if is_kept {
    prove every id: Text { after.facts().is_right(id, told(after.revisions, id)) } by {
      if not after.facts().is_right(id, told(after.revisions, id)) {
        stays_right(before.facts(), after.facts(), id, told(before.revisions, id))
      }
    }
  }
}

pub proof fn what_counts_still_covers(db: State, village_id: Text, read: Int, later: Int) {
  decreases later - read

  spec counts = db.is_fit_to_serve()
    and db.revisions.row((village_id, later)) is some(revision)
    and revision.warning is not none
    and revision.counts_from <= read <= later
  claim if counts { still_covers(db.revisions, village_id, read, later) }

  if counts and read < later { what_counts_still_covers(db, village_id, read, later - 1) }
}
