// The arithmetic of the chart of flood heights. Positions on it are in centimeters.
import ../../share/heights { Height, Meters }
import ../../share/outlook { Evidence, Outlook }

pub data Scale { low: Int, high: Int, tick: Int } where low < high and tick > 0

const max_ticks = 7

// A scale in whole meters, with some room on both sides of these heights.
pub fn around(heights: [Height]) -> Scale {
  lowest = heights.min()?.units else 0
  highest = heights.max()?.units else 500
  low = max(0, (lowest - 30) / 100 * 100)
  span = highest + 30 - low
  tick = span.ceil_div(max_ticks * 100) * 100
  Scale { low, high: low + span.ceil_div(tick) * tick, tick }
}

pub fn Scale.ticks(self) -> List<Int> {
  List.filled_by((@high - @low) / @tick + 1, i => @low + i * @tick)
}

pub fn Scale.percent(self, position: Int) -> F64 {
  F64((position - @low) * 100) / F64(@high - @low)
}

// A scale can run a little past the greatest height that there is.
pub fn height_at(position: Int) -> Height { Height.of(Meters.units(position)) else 9_999.99 }

// A stretch of the scale that has the same outlook all along.
pub data Band { key from: Int, to: Int, outlook: Outlook }

// The readings that decide a landmark's outlook, which the scale has to reach.
pub fn readings_in(evidence: Evidence) -> List<Height> {
  [evidence.highest_dry, evidence.overruled_from(), evidence.lowest_wet].filter_map(it => it)
}

// The outlook can only change just above the highest dry reading, or where it was or may have been
// wet.
pub fn Scale.bands(self, evidence: Evidence) -> List<Band> {
  above_dry = evidence.highest_dry.map(dry => dry.units + 1)
  edges = [some(@low), above_dry, evidence.maybe_wet_from?.units, evidence.lowest_wet?.units]
  var bands = List<Band>()
  for from in edges.filter_map(edge => edge).filter(edge => edge >= @low).sorted() {
    outlook = evidence.outlook_at(height_at(from))
    if bands.last()?.outlook == outlook { continue }
    if not bands.is_empty() { bands[bands.size - 1].to = from }
    bands.push(Band { from, to: @high, outlook })
  }

  bands
}
