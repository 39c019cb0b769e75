// What a river height means for one landmark, going by what people have seen there before. The
// server issues warnings with this, and the page uses it to try out other heights.
import ./heights { Height }

// These are in order, from the mildest warning to the most severe.
pub type Outlook = previously_dry | unknown | possibly_flooded | likely_flooded

pub fn Outlook.is_worse_than(self, other: Outlook) -> Bool { Int(self) > Int(other) }

pub type Condition = wet | dry

// How a landmark was when the gauge read `height`. That's none while it's waiting for readings.
// `minute` is none unless it was reported by time.
pub data Sighting { height: Height?, condition: Condition, minute: Moment? = none }

// A landmark floods somewhere above `highest_dry`, and at or below `lowest_wet`. Each new sighting
// can only narrow that range. A wet one that's waiting could have been at any height, and a dry one
// is only mentioned.
pub data Evidence {
  highest_dry: Height? = none,
  lowest_wet: Height? = none,
  has_waiting_wet: Bool = false,
  has_waiting_dry: Bool = false,
  is_wet_and_dry_at_once: Bool = false,
}

pub fn Evidence.new(sightings: [Sighting]) -> Evidence {
  Evidence {
    highest_dry: heights_when(sightings, :dry).max(),
    lowest_wet: heights_when(sightings, :wet).min(),
    has_waiting_wet: sightings.any(seen => seen.condition == :wet and seen.height is none),
    has_waiting_dry: sightings.any(seen => seen.condition == :dry and seen.height is none),
    is_wet_and_dry_at_once: share_a_minute(sightings),
  }
}

fn heights_when(sightings: [Sighting], condition: Condition) -> List<Height> {
  sightings.filter(seen => seen.condition == condition).filter_map(seen => seen.height)
}

// Whether a wet sighting and a dry one are for the same minute.
fn share_a_minute(sightings: [Sighting]) -> Bool {
  wet = Set.of(sightings.filter(seen => seen.condition == :wet).filter_map(seen => seen.minute))
  sightings.any(seen => seen.condition == :dry and seen.minute is some(minute) and wet.has(minute))
}

pub fn Evidence.is_conflicting(self) -> Bool { @is_wet_and_dry_at_once or @heights_conflict() }

// Whether it has been seen dry with the river at least as high as when it was seen wet.
pub fn Evidence.heights_conflict(self) -> Bool {
  @highest_dry is some(dry) and @lowest_wet is some(wet) and dry >= wet
}

pub fn Evidence.outlook_at(self, height: Height) -> Outlook {
  if @lowest_wet is some(wet) and wet <= height { return :likely_flooded }
  if @has_waiting_wet { return :possibly_flooded }
  if @highest_dry is some(dry) and height <= dry and not @is_conflicting() {
    return :previously_dry
  }

  if @lowest_wet is none { :unknown } else { :possibly_flooded }
}

// ## What's proved
// These speak of the sightings themselves, so they cover `Evidence.new` as well as `outlook_at`.

pub proof fn higher_is_never_milder(sightings: [Sighting], lower: Height, higher: Height) {
  spec evidence = Evidence(sightings)
  claim if lower <= higher {
    Int(evidence.outlook_at(lower)) <= Int(evidence.outlook_at(higher))
  }
}

pub proof fn each_outlook_has_its_meaning(sightings: [Sighting], height: Height) {
  spec outlook = Evidence(sightings).outlook_at(height)
  spec was_wet = any seen in sightings { seen.condition == :wet }
  spec is_wet_waiting = any seen in sightings { seen.condition == :wet and seen.height is none }
  spec was_wet_this_low = any seen in sightings {
    seen.condition == :wet and seen.height is some(level) and level <= height
  }

  spec was_dry_this_high = any seen in sightings {
    seen.condition == :dry and seen.height is some(level) and level >= height
  }

  spec conflict = any dry in sightings {
    any wet in sightings {
      dry.condition == :dry
        and wet.condition == :wet
        and ((dry.height is some(high) and wet.height is some(low) and high >= low)
          or (dry.minute is not none and dry.minute == wet.minute))
    }
  }

  claim (outlook == :likely_flooded) == was_wet_this_low
  claim (outlook == :previously_dry) == (was_dry_this_high and not conflict and not is_wet_waiting)
  claim (outlook == :unknown) == (not was_wet and not was_dry_this_high)
}

// The harm to a village is in being reassured wrongly, so hearing of more water never does that.
pub proof fn a_wet_report_never_reassures(sightings: [Sighting], more: [Sighting], height: Height) {
  require every seen in sightings { more.has(seen) }
  require every seen in more { sightings.has(seen) or seen.condition == :wet }
  claim Int(Evidence(more).outlook_at(height)) >= Int(Evidence(sightings).outlook_at(height))

  each_outlook_has_its_meaning(sightings, height)
  each_outlook_has_its_meaning(more, height)
}

pub proof fn silence_is_not_safety(height: Height) {
  claim Evidence([]).outlook_at(height) == :unknown
}
