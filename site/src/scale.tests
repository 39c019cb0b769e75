expect around([7, 10]).ticks() == [600, 700, 800, 900, 1000, 1100]
expect around([]) == Scale { low: 0, high: 600, tick: 100 }
expect around([2, 90]).ticks().size <= 8

test "the band that's drawn at a height has the outlook that a forecast of it would give" (
  evidence: Evidence,
  height: Height,
) {
  known = readings_in(evidence)
  for probe in known + [evidence.maybe_wet_from else height, height] {
    bands = around(known + [probe]).bands(evidence)
    drawn = bands.filter(band => band.from <= probe.units < band.to).map(band => band.outlook)
    expect drawn == [evidence.outlook_at(probe)]
  }
}
