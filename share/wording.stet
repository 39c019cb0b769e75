// The words for outlooks, evidence and revisions, which are the same wherever they're shown.
import ./heights { Height, meters }
import ./outlook { Evidence, Outlook }
import ./worsening { Worsening }

pub fn worst_first() -> List<Outlook> { Outlook.all.reversed() }

pub table label(outlook: Outlook) -> Str {
  :likely_flooded   => "Likely flooded"
  :possibly_flooded => "Possibly flooded"
  :unknown          => "Unknown"
  :previously_dry   => "Previously dry"
}

pub table meaning(outlook: Outlook) -> Str {
  :likely_flooded   => "These have been under water with the river this high, or lower."
  :possibly_flooded => "These flood, and the reports can't rule it out at this height."
  :unknown          => "Nobody has reported on these with the river this high. Don't take them as safe."
  :previously_dry   => "These stayed dry with the river at least this high. No two floods are the same."
}

pub const no_landmarks = "No landmarks are listed, so the risk is unknown."

pub fn update(time: Str) -> Text { "Landmarks updated {time}." }

pub fn travel_time(hours: Int) -> Text {
  "Travel time from the gauge: {hours.with_noun("hour", "hours")}"
}

// `forecast` is the one in force, if any.
pub fn latest_reading(height: Height, time: Str, forecast: Height?) -> Text {
  said = "Latest gauge reading: the river was read at {meters(height)} on {time}"
  if not is_above(height, forecast) { return "{said}." }
  "{said}, which is above the forecast. Landmarks are still marked for the forecast's height."
}

pub fn is_above(height: Height, forecast: Height?) -> Bool {
  forecast is some(peak) and height > peak
}

// This is a clause, so that several can be listed in one sentence.
pub fn what_changed(way: Worsening) -> Text {
  match way {
    :rise(from, to) => "the forecast has risen from {meters(from)} to {meters(to)}"
    :new_advice => "the advice is new"
    :first_time => "the peak now has a time"
    :earlier_time => "the peak is expected earlier"
  }
}

// ## The words beside a landmark

// Says what the reports show about the height at which a landmark floods. That's what was seen,
// any doubt about it, and what's missing, each of which is left out if there's nothing to say.
pub fn summary(evidence: Evidence) -> Text {
  // The range that a landmark floods in would mislead if its reports conflict.
  seen = if evidence.is_conflicting() { some(conflict(evidence)) } else { range_seen(evidence) }
  [seen, doubt_between_readings(evidence), what_is_missing(evidence)].filter_map(it => it).join(" ")
}

// Reports conflict by their heights or by being for one minute. If it's both, the heights say more.
fn conflict(evidence: Evidence) -> Text {
  if evidence.heights_conflict()
      and evidence.lowest_wet is some(wet)
      and evidence.highest_dry is some(dry) {
    return "Reports conflict: wet at {meters(wet)}, but dry at {meters(dry)}."
  }

  seen_wet = evidence.lowest_wet.map(wet => " Seen wet at {meters(wet)}.") else ""
  "Reports conflict: wet and dry for the same minute.{seen_wet}"
}

fn range_seen(evidence: Evidence) -> Text? {
  match (evidence.highest_dry, evidence.lowest_wet) {
    (none, none) => none
    (some(dry), none) => "Seen dry up to {meters(dry)}."
    (none, some(wet)) => "Seen wet at {meters(wet)}."
    (some(dry), some(wet)) => "Seen dry at {meters(dry)}, and wet at {meters(wet)}."
  }
}

fn doubt_between_readings(evidence: Evidence) -> Text? {
  low = try evidence.overruled_from()
  "It was seen wet between two gauge readings, so flooding can't be ruled out from {meters(low)}."
}

// This names one thing. A waiting wet report comes first, since it changes the mark. And while any
// report is waiting, it would be untrue to say that there are none.
fn what_is_missing(evidence: Evidence) -> Text? {
  if evidence.has_waiting_wet {
    return "A wet report is waiting for gauge readings, so flooding can't be ruled out at any height."
  }

  if evidence.has_waiting_dry {
    return "A dry report is waiting for gauge readings, and doesn't count yet."
  }

  match (evidence.highest_dry, evidence.lowest_wet) {
    (none, none) => "No reports yet."
    (some(_), none) => "No reports above that."
    (none, some(_)) => "No reports below that."
    (some(_), some(_)) => none
  }
}

expect summary(Evidence {}) == "No reports yet."
expect summary(Evidence { highest_dry: 7 }) == "Seen dry up to 7.00 m. No reports above that."
expect summary(Evidence { lowest_wet: 8.5 }) == "Seen wet at 8.50 m. No reports below that."

expect summary(Evidence { highest_dry: 7, lowest_wet: 8 })
  == "Seen dry at 7.00 m, and wet at 8.00 m."

expect summary(Evidence { highest_dry: 9, lowest_wet: 8 })
  == "Reports conflict: wet at 8.00 m, but dry at 9.00 m."
