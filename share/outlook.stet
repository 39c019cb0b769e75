// What a river height means for one landmark, going by what people have seen there before. The
// server issues warnings with this, and the page uses it to try out other heights.
import ./heights { Height }

// These are in order, from the mildest warning to the most severe.
pub type Outlook = previously_dry | unknown | possibly_flooded | likely_flooded

pub fn Outlook.is_worse_than(self, other: Outlook) -> Bool { Int(self) > Int(other) }

pub type Condition = wet | dry

// The two readings around a report by time. For a report with its own reading, both are that.
pub data Span { low: Height, high: Height }

// How a landmark was with the river somewhere in `river`, which is none while it's waiting for
// readings. `minute` is none unless it was reported by time.
pub data Sighting { river: Span?, condition: Condition, minute: Moment? = none }

// The height that it counts at, which is the one that lets it say less.
pub fn Sighting.height(self) -> Height? {
  match @condition {
    :dry => @river?.low
    :wet => @river?.high
  }
}

// A landmark floods somewhere above `highest_dry`, and at or below `lowest_wet`. But it may have
// been seen wet with the river as low as `maybe_wet_from`, since nobody knows the height between
// readings. A wet sighting that's waiting could have been at any height, and a dry one is only
// mentioned.
pub data Evidence {
  highest_dry: Height? = none,
  lowest_wet: Height? = none,
  maybe_wet_from: Height? = none,
  has_waiting_wet: Bool = false,
  has_waiting_dry: Bool = false,
  is_wet_and_dry_at_once: Bool = false,
}

pub fn Evidence.new(sightings: [Sighting]) -> Evidence {
  wet = sightings.filter(seen => seen.condition == :wet)
  dry = sightings.filter(seen => seen.condition == :dry)
  wet_minutes = Set.of(wet.filter_map(seen => seen.minute))
  Evidence {
    highest_dry: dry.filter_map(seen => seen.height()).max(),
    lowest_wet: wet.filter_map(seen => seen.height()).min(),
    maybe_wet_from: wet.filter_map(seen => seen.river?.low).min(),
    has_waiting_wet: wet.any(seen => seen.river is none),
    has_waiting_dry: dry.any(seen => seen.river is none),
    is_wet_and_dry_at_once: dry.any(
      seen => seen.minute is some(minute) and wet_minutes.has(minute)
    ),
  }
}

pub fn Evidence.is_conflicting(self) -> Bool { @is_wet_and_dry_at_once or @heights_conflict() }

// Whether it has been seen dry with the river at least as high as when it was seen wet.
pub fn Evidence.heights_conflict(self) -> Bool {
  @highest_dry is some(dry) and @lowest_wet is some(wet) and dry >= wet
}

// The height from which a wet sighting between readings overrules a dry one, if that's all that
// keeps it from being previously dry there.
pub fn Evidence.overruled_from(self) -> Height? {
  low = try @maybe_wet_from
  without_doubt = Evidence { ..self, maybe_wet_from: none }
  if without_doubt.outlook_at(low) is :previously_dry { low } else { none }
}

pub fn Evidence.outlook_at(self, height: Height) -> Outlook {
  if @lowest_wet is some(wet) and wet <= height { return :likely_flooded }
  if @maybe_wet_from is some(low) and low <= height { return :possibly_flooded }
  if @has_waiting_wet { return :possibly_flooded }
  if @highest_dry is some(dry) and height <= dry and not @is_conflicting() {
    return :previously_dry
  }

  if @lowest_wet is none { :unknown } else { :possibly_flooded }
}

// ## What's proved
// These speak of the sightings themselves, so they cover `Evidence.new` as well as `outlook_at`.

pub proof fn higher_is_never_milder(sightings: [Sighting], lower: Height, higher: Height) {
  spec evidence = Evidence(sightings)
  claim if lower <= higher {
    Int(evidence.outlook_at(lower)) <= Int(evidence.outlook_at(higher))
  }
}

pub proof fn each_outlook_has_its_meaning(sightings: [Sighting], height: Height) {
  spec outlook = Evidence(sightings).outlook_at(height)
  spec was_wet = any seen in sightings { seen.condition == :wet }
  spec is_wet_waiting = any seen in sightings { seen.condition == :wet and seen.river is none }
  spec was_wet_this_low = any seen in sightings {
    seen.condition == :wet and seen.river is some(river) and river.high <= height
  }

  spec was_maybe_wet_this_low = any seen in sightings {
    seen.condition == :wet and seen.river is some(river) and river.low <= height
  }

  spec was_dry_this_high = any seen in sightings {
    seen.condition == :dry and seen.river is some(river) and river.low >= height
  }

  spec conflict = any dry in sightings {
    any wet in sightings {
      dry.condition == :dry
        and wet.condition == :wet
        and ((dry.river is some(when_dry)
            and wet.river is some(when_wet)
            and when_dry.low >= when_wet.high)
          or (dry.minute is not none and dry.minute == wet.minute))
    }
  }

  claim (outlook == :likely_flooded) == was_wet_this_low
  claim (outlook == :previously_dry)
    == (was_dry_this_high and not conflict and not is_wet_waiting and not was_maybe_wet_this_low)
  claim (outlook == :unknown) == (not was_wet and not was_dry_this_high)

  spec evidence = Evidence(sightings)
  prove evidence.is_wet_and_dry_at_once == any dry in sightings {
    any wet in sightings {
      dry.condition == :dry
        and wet.condition == :wet
        and dry.minute is not none
        and dry.minute == wet.minute
    }
  }

  prove evidence.heights_conflict() == any dry in sightings {
    any wet in sightings {
      dry.condition == :dry
        and wet.condition == :wet
        and dry.river is some(when_dry)
        and wet.river is some(when_wet)
        and when_dry.low >= when_wet.high
    }
  }

  prove evidence.is_conflicting() == conflict
  prove (evidence.maybe_wet_from is some(low) and low <= height) == was_maybe_wet_this_low
  prove (evidence.highest_dry is some(dry) and dry >= height) == was_dry_this_high
  prove (evidence.lowest_wet is some(wet) and wet <= height) == was_wet_this_low
  prove evidence.has_waiting_wet == is_wet_waiting
}

// The harm to a village is in being reassured wrongly, so hearing of more water never does that.
pub proof fn a_wet_report_never_reassures(sightings: [Sighting], more: [Sighting], height: Height) {
  require every seen in sightings { more.has(seen) }
  require every seen in more { sightings.has(seen) or seen.condition == :wet }
  claim Int(Evidence(more).outlook_at(height)) >= Int(Evidence(sightings).outlook_at(height))

  each_outlook_has_its_meaning(sightings, height)
  each_outlook_has_its_meaning(more, height)
}

pub proof fn silence_is_not_safety(height: Height) {
  claim Evidence([]).outlook_at(height) == :unknown
}
