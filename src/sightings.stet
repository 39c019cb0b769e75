// What each report counts as. One by time is worked out afresh from its gauge's readings, so
// nothing has to be kept in step with them but the warnings.
part of state

// Two readings that are further apart than this say too little about the river between them.
const longest_gap = 6h

pub fn State.evidence(self, village_id: Str, landmark_id: Str) -> Evidence {
  claim every height: Height {
    result.outlook_at(height) == @facts().right_outlook(village_id, landmark_id, height)
  }

  village = @villages.get(village_id) else panic("a village with landmarks is never removed")
  reports = @reports.all().under((village_id, landmark_id)).values()
  sightings =
    reports.filter(report => report.withdrawal is none).map(report => @sighting(village, report))
  prove every seen in sightings {
    any report in reports {
      report.withdrawal is none and counts_as(@readings, village, report, seen)
    }
  }

  prove every seen in sightings { @facts().is_reported(village_id, landmark_id, seen) }
  prove every seen: Sighting {
    if @facts().is_reported(village_id, landmark_id, seen) { sightings.has(seen) }
  }

  evidence = Evidence(sightings)
  prove every height: Height {
    evidence.outlook_at(height) == @facts().right_outlook(village_id, landmark_id, height)
  } by {
    sightings_give_the_right_outlook(@facts(), village_id, landmark_id, sightings, height)
  }

  evidence
}

pub fn State.sighting(self, village: Village, report: Report) -> Sighting {
  claim every seen: Sighting {
    counts_as(@readings, village, report, seen) == (seen == result)
  }

  condition = report.condition
  match report.occasion {
    :at_reading(height, _) => Sighting { river: Span { low: height, high: height }, condition }
    :at_time(minute) => {
      river = @river_at(village.gauge_id, village.moment_at_gauge(minute))
      Sighting { river, condition, minute }
    }
  }
}

// When the water that reached the village at this time was passing its gauge.
pub fn Village.moment_at_gauge(self, time: Moment) -> Moment { time - 1h * @travel_hours }

fn State.river_at(self, gauge_id: Str, moment: Moment) -> Span? {
  claim every river: Span? {
    is_river_at(@readings, gauge_id, moment, river) == (river == result)
  }

  (earlier, first) = try @last_reading_by(gauge_id, moment)
  (later, second) = try @first_reading_from(gauge_id, moment)
  if later - earlier > longest_gap { return none }
  Span { low: min(first, second), high: max(first, second) }
}

fn State.last_reading_by(self, gauge_id: Str, moment: Moment) -> (Moment, Height)? {
  claim match result {
    some((time, height)) =>
      is_last_by(@readings, gauge_id, moment, time) and read_at(@readings, gauge_id, time) == height
    none => every time: Moment { time > moment or read_at(@readings, gauge_id, time) is none }
  }

  for row in @readings.all().under(gauge_id).through((gauge_id, moment)).reversed() {
    invariant every time: Moment {
      if time <= moment and read_at(@readings, gauge_id, time) is not none {
        _rest.rows_left().has((gauge_id, time))
      }
    }

    if row.read(it => it.standing?.height) is some(height) { return (row.key().1, height) }
  }

  none
}

fn State.first_reading_from(self, gauge_id: Str, moment: Moment) -> (Moment, Height)? {
  claim match result {
    some((time, height)) => is_first_from(@readings, gauge_id, moment, time)
      and read_at(@readings, gauge_id, time) == height
    none => every time: Moment { time < moment or read_at(@readings, gauge_id, time) is none }
  }

  for row in @readings.all().under(gauge_id).from((gauge_id, moment)) {
    invariant every time: Moment {
      if time >= moment and read_at(@readings, gauge_id, time) is not none {
        _rest.rows_left().has((gauge_id, time))
      }
    }

    if row.read(it => it.standing?.height) is some(height) { return (row.key().1, height) }
  }

  none
}

// The harm would be to call a place dry at a height that the river may not have reached just then.
pub proof fn dry_is_never_above_a_reading_around_it(
  readings: Readings,
  village: Village,
  report: Report,
  seen: Sighting,
  read: Moment,
) {
  claim if report.occasion is :at_time(time)
      and report.condition == :dry
      and counts_as(readings, village, report, seen)
      and seen.height() is some(height)
      and read_at(readings, village.gauge_id, read) is some(level) {
    moment = time - 1h * village.travel_hours
    if is_last_by(readings, village.gauge_id, moment, read)
        or is_first_from(readings, village.gauge_id, moment, read) {
      height <= level
    }
  }
}

// Or to give a report any height on the strength of readings that were all long before or after it.
pub proof fn a_height_has_a_near_reading_on_each_side(
  readings: Readings,
  gauge_id: Text,
  moment: Moment,
  river: Span,
) {
  claim if is_river_at(readings, gauge_id, moment, river) {
    (any time: Moment {
      read_at(readings, gauge_id, time) is not none and 0s <= moment - time <= 6h
    })
      and any time: Moment {
        read_at(readings, gauge_id, time) is not none and 0s <= time - moment <= 6h
      }
  }
}
