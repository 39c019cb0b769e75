// What a village should be told, written from the brief and in terms of the saved rows alone.
// Nothing here runs. It calls none of the code that it judges, so that one slip can't change both.
part of state

pub type Reports = store.Table<(Text, Text, Text), Report>

// ## What a report counts as

// What a gauge read at just this time, if that reading hasn't been withdrawn.
pub spec fn read_at(readings: Readings, gauge_id: Text, time: Moment) -> Height? {
  readings.row((gauge_id, time))?.standing?.height
}

// Whether the gauge's last reading at or before a moment is the one at `time`.
pub spec fn is_last_by(readings: Readings, gauge_id: Text, moment: Moment, time: Moment) -> Bool {
  read_at(readings, gauge_id, time) is not none and time <= moment and every other: Moment {
    if time < other <= moment { read_at(readings, gauge_id, other) is none }
  }
}

// Whether its first at or after a moment is.
pub spec fn is_first_from(
  readings: Readings,
  gauge_id: Text,
  moment: Moment,
  time: Moment,
) -> Bool {
  read_at(readings, gauge_id, time) is not none and time >= moment and every other: Moment {
    if moment <= other < time { read_at(readings, gauge_id, other) is none }
  }
}

// Whether those two readings exist, are at most 6 hours apart, and have these heights.
spec fn lies_between(
  readings: Readings,
  gauge_id: Text,
  moment: Moment,
  first: Height,
  second: Height,
) -> Bool {
  any earlier: Moment {
    any later: Moment {
      is_last_by(readings, gauge_id, moment, earlier)
        and is_first_from(readings, gauge_id, moment, later)
        and later - earlier <= 6h
        and read_at(readings, gauge_id, earlier) == first
        and read_at(readings, gauge_id, later) == second
    }
  }
}

// Whether this has the lower and the higher of those heights, or is none for want of them.
spec fn is_river_at(readings: Readings, gauge_id: Text, moment: Moment, river: Span?) -> Bool {
  opaque
  (river is not none) == any first: Height {
    any second: Height {
      lies_between(readings, gauge_id, moment, first, second)
        and (river is none or river == Span { low: min(first, second), high: max(first, second) })
    }
  }
}

pub spec fn counts_as(
  readings: Readings,
  village: Village,
  report: Report,
  seen: Sighting,
) -> Bool {
  seen.condition == report.condition and match report.occasion {
    :at_reading(height, _) =>
      seen.river == Span { low: height, high: height } and seen.minute is none
    :at_time(time) => seen.minute == time
      and is_river_at(readings, village.gauge_id, time - 1h * village.travel_hours, seen.river)
  }
}

// ## A landmark's outlook

// Whether a report that hasn't been withdrawn says this of a landmark.
pub spec fn Facts.is_reported(self, village_id: Text, landmark_id: Text, seen: Sighting) -> Bool {
  village = @villages.row(village_id) else return false
  any key: (Text, Text, Text) {
    key.0 == village_id
      and key.1 == landmark_id
      and @reports.row(key) is some(report)
      and report.withdrawal is none
      and counts_as(@readings, village, report, seen)
  }
}

pub spec fn Facts.right_outlook(self, village_id: Text, id: Text, height: Height) -> Outlook {
  opaque
  was_wet = any seen: Sighting {
    @is_reported(village_id, id, seen) and seen.condition == :wet
  }

  is_wet_waiting = any seen: Sighting {
    @is_reported(village_id, id, seen) and seen.condition == :wet and seen.river is none
  }

  was_wet_this_low = any seen: Sighting {
    @is_reported(village_id, id, seen)
      and seen.condition == :wet
      and seen.river is some(river)
      and river.high <= height
  }

  was_maybe_wet_this_low = any seen: Sighting {
    @is_reported(village_id, id, seen)
      and seen.condition == :wet
      and seen.river is some(river)
      and river.low <= height
  }

  was_dry_this_high = any seen: Sighting {
    @is_reported(village_id, id, seen)
      and seen.condition == :dry
      and seen.river is some(river)
      and river.low >= height
  }

  conflict = any dry: Sighting {
    any wet: Sighting {
      @is_reported(village_id, id, dry)
        and @is_reported(village_id, id, wet)
        and dry.condition == :dry
        and wet.condition == :wet
        and ((dry.river is some(when_dry)
            and wet.river is some(when_wet)
            and when_dry.low >= when_wet.high)
          or (dry.minute is not none and dry.minute == wet.minute))
    }
  }

  if was_wet_this_low { return :likely_flooded }
  if was_maybe_wet_this_low or is_wet_waiting { return :possibly_flooded }
  if was_dry_this_high and not conflict { return :previously_dry }
  if was_wet { :possibly_flooded } else { :unknown }
}

pub proof fn a_higher_forecast_is_never_milder(
  facts: Facts,
  village_id: Text,
  id: Text,
  lower: Height,
  higher: Height,
) {
  claim if lower <= higher {
    Int(facts.right_outlook(village_id, id, lower))
      <= Int(facts.right_outlook(village_id, id, higher))
  }
}

// ## The harm of a false "Previously dry"
// These go by the saved reports and readings, and not by what a report counts as. A warning, a
// mail, the chart and the desk's preview are each proved to give `right_outlook`, so they cover
// them all.

// The time of a report by time that says this, and hasn't been withdrawn.
spec fn Facts.time_seen(self, key: (Text, Text, Text), condition: Condition) -> Moment? {
  report = try @reports.row(key)
  :at_time(time) = report.occasion else return none
  if report.condition == condition and report.withdrawal is none { time } else { none }
}

pub proof fn wet_and_dry_at_once_is_never_dry(
  facts: Facts,
  village_id: Text,
  id: Text,
  wet_id: Text,
  dry_id: Text,
  height: Height,
) {
  claim if facts.time_seen((village_id, id, wet_id), :wet) is some(time)
      and facts.time_seen((village_id, id, dry_id), :dry) == time {
    facts.right_outlook(village_id, id, height) != :previously_dry
  }

  is_reported_by_time(facts, (village_id, id, wet_id), :wet)
}

pub proof fn never_dry_from_a_reading_around_a_wet_report(
  facts: Facts,
  key: (Text, Text, Text),
  read: Moment,
  height: Height,
) {
  claim if facts.time_seen(key, :wet) is some(time)
      and facts.villages.row(key.0) is some(village)
      and read_at(facts.readings, village.gauge_id, read) is some(level)
      and level <= height {
    moment = time - 1h * village.travel_hours
    if is_last_by(facts.readings, village.gauge_id, moment, read)
        or is_first_from(facts.readings, village.gauge_id, moment, read) {
      facts.right_outlook(key.0, key.1, height) != :previously_dry
    }
  }

  is_reported_by_time(facts, key, :wet)
}

// ## A village's warning

// A gauge's latest bulletin, or a village's latest revision. The rules number each from 1.
pub spec fn latest<V: Copy + Owned>(series: store.Table<(Text, Int), V>, id: Text) -> V? {
  number = series.count_in(:under(id))
  if number <= Int.max_value() { series.row((id, number)) } else { none }
}

// The warning in a village's latest revision.
pub spec fn told(revisions: Revisions, village_id: Text) -> Warning? {
  latest(revisions, village_id)?.warning
}

// The tables that a warning is worked out from.
pub spec data Facts {
  villages: store.Table<Text, Village, store.InMemory, VillageIndexes>,
  bulletins: store.Table<(Text, Int), Bulletin>,
  landmarks: store.Table<(Text, Text), Landmark>,
  reports: Reports,
  readings: Readings,
}

pub spec fn State.facts(self) -> Facts {
  Facts {
    villages: @villages,
    bulletins: @bulletins,
    landmarks: @landmarks,
    reports: @reports,
    readings: @readings,
  }
}

// The height in the latest bulletin for the village's own gauge.
pub spec fn Facts.forecast_for(self, village_id: Text) -> Height? {
  latest(@bulletins, (try @villages.row(village_id)).gauge_id)?.height
}

// This is none for a landmark that isn't on the village's board.
pub spec fn Facts.right_mark(self, village_id: Text, id: Text, height: Height) -> Outlook? {
  if @landmarks.row((village_id, id))?.is_retired != false { return none }
  @right_outlook(village_id, id, height)
}

// Whether this has the latest forecast for the village's own gauge, and the right mark for every
// landmark. With no forecast in force, it has to be none.
pub spec fn Facts.is_right(self, village_id: Text, warning: Warning?) -> Bool {
  opaque
  village = @villages.row(village_id) else return warning is none
  height = @forecast_for(village_id) else return warning is none
  given = warning else return false
  given.height == height
    and given.bulletin == @bulletins.count_in(:under(village.gauge_id))
    and every id: Text { given.marks.get(id) == @right_mark(village_id, id, height) }
}

// ## Which acknowledgments count

// Whether the forecast in `next` is higher than that in `known`, or has other advice, or has a time
// of peak where that had none or a later one.
spec fn Facts.has_worse_forecast(self, village_id: Text, known: Warning, next: Warning) -> Bool {
  if next.height > known.height { return true }
  village = @villages.row(village_id) else return false
  was = @bulletins.row((village.gauge_id, known.bulletin)) else return false
  now = @bulletins.row((village.gauge_id, next.bulletin)) else return false
  (not now.message.is_blank() and unicode.trim(now.message) != unicode.trim(was.message))
    or (now.expected is some(peak) and not (was.expected is some(earlier) and earlier <= peak))
}

// Whether this can be a village's next revision. It has the next number, and the acknowledgments
// before it stop counting exactly when it begins a warning, or has a worse landmark or forecast.
spec fn is_next(earlier: Revisions, facts: Facts, key: (Text, Int), added: Revision?) -> Bool {
  revision = added else return false
  last = latest(earlier, key.0)
  is_fresh = revision.warning is some(next)
    and not (last?.warning is some(known)
      and warning.is_covered(next, known)
      and not facts.has_worse_forecast(key.0, known, next))
  key.1 == earlier.count_in(:under(key.0)) + 1
    and revision.counts_from == (if is_fresh { key.1 } else { last?.counts_from else key.1 })
}

// The harm would be for a village's word on a lower forecast to stand for a higher one. So after a
// rise, only an acknowledgment of the revision that has just been added can count.
pub spec fn asks_if_risen(earlier: Revisions, later: Revisions, village_id: Text) -> Bool {
  if told(earlier, village_id) is some(last)
      and told(later, village_id) is some(next)
      and last.height < next.height {
    latest(later, village_id)?.counts_from == earlier.count_in(:under(village_id)) + 1
  }
}

// Whether a revision asks afresh, or else has no worse landmark than the one before it.
spec fn carries_over_safely(revisions: Revisions, key: (Text, Int)) -> Bool {
  (village_id, number) = key
  revision = revisions.row(key) else return true
  next = revision.warning else return true
  if revision.counts_from >= number { return revision.counts_from == number }
  last = revisions.row((village_id, number - 1)) else return false
  last.counts_from == revision.counts_from
    and last.warning is some(known)
    and warning.is_covered(next, known)
}

// Whether someone who read one revision would find no worse landmark in a later one, and there was
// no all clear between them.
pub spec fn still_covers(revisions: Revisions, village_id: Text, read: Int, later: Int) -> Bool {
  opaque
  known = revisions.row((village_id, read))?.warning else return false
  now = revisions.row((village_id, later))?.warning else return false
  read <= later and warning.is_covered(now, known) and every number: Int {
    if read <= number <= later { revisions.row((village_id, number))?.warning is not none }
  }
}

// ## Which villages have been told by phone

pub spec fn State.last_call(self, village_id: Text, user_id: Text) -> PhoneCall? {
  number = @phone_calls.count_in(:under((village_id, user_id)))
  if number <= Int.max_value() { @phone_calls.row((village_id, user_id, number)) } else { none }
}

// Whether this is one of the village's volunteers, the last call to them told them its warning, and
// no fresh acknowledgment has been needed since.
pub spec fn State.has_been_told(self, village_id: Text, user_id: Text) -> Bool {
  @volunteers.row((village_id, user_id)) == some(:approved)
    and @last_call(village_id, user_id) is some(call)
    and call.outcome == :told
    and latest(@revisions, village_id) is some(in_force)
    and in_force.warning is not none
    and in_force.counts_from <= call.revision
}

// ## The saved data as a whole
// starting.stet says when each of these becomes true.

// No acknowledgment has been carried over to a worse landmark, and a village that has been removed
// has no warning. A start refuses data of which this isn't true.
pub spec fn State.has_sound_history(self) -> Bool {
  (every key: (Text, Int) { carries_over_safely(@revisions, key) }) and every id: Text {
    @villages.row(id) is not none or told(@revisions, id) is none
  }
}

// Every village has the warning that it should. `revise_saved` makes this so.
pub spec fn State.warnings_are_right(self) -> Bool {
  opaque
  every id: Text { @facts().is_right(id, told(@revisions, id)) }
}

// This is true whenever a server is serving, and the claims about what's shown rest on it.
pub spec fn State.is_fit_to_serve(self) -> Bool { @warnings_are_right() and @has_sound_history() }

pub proof fn a_new_server_is_fit_to_serve() { claim State {}.is_fit_to_serve() }
