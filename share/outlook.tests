fn wet(height: Height) -> Sighting {
  Sighting { river: Span { low: height, high: height }, condition: :wet }
}

fn dry(height: Height) -> Sighting {
  Sighting { river: Span { low: height, high: height }, condition: :dry }
}

test "each report narrows the range, in whatever order they come" {
  evidence = Evidence([wet(9.4), dry(7), wet(8.9), dry(8.2), dry(6), wet(9.1)])
  expect evidence == Evidence { highest_dry: 8.2, lowest_wet: 8.9, maybe_wet_from: 8.9 }
  expect evidence.outlook_at(each(0, 8.2)) == :previously_dry
  expect evidence.outlook_at(each(8.21, 8.89)) == :possibly_flooded
  expect evidence.outlook_at(each(8.9, 9_999.99)) == :likely_flooded
}

test "a landmark that has only been seen dry is unknown above that" {
  expect Evidence([dry(8)]).outlook_at(8) == :previously_dry
  expect Evidence([dry(8)]).outlook_at(8.01) == :unknown
}

test "a landmark that has only been seen wet is never dry" {
  expect Evidence([wet(8)]).outlook_at(each(0, 7.99)) == :possibly_flooded
}

test "conflicting reports are never dry, and a tie is a conflict" {
  evidence = Evidence([dry(5), wet(8), dry(each(8, 9))])
  expect evidence.is_conflicting()
  expect evidence.outlook_at(each(0, 5, 7.99)) == :possibly_flooded
  expect evidence.outlook_at(each(8, 9, 10)) == :likely_flooded
}

test "a waiting wet report is possible flooding, wherever others don't make it likely" {
  waiting = Sighting { river: none, condition: :wet }
  expect Evidence([waiting, dry(11)]).outlook_at(each(0, 11, 12)) == :possibly_flooded
  expect Evidence([waiting, dry(7), wet(8)]).outlook_at(each(0, 7.99)) == :possibly_flooded
  expect Evidence([waiting, dry(7), wet(8)]).outlook_at(8) == :likely_flooded
}

test "a waiting dry report is no evidence" (others: List<Sighting>, height: Height) {
  waiting = Sighting { river: none, condition: :dry }
  expect Evidence(others + [waiting]).outlook_at(height) == Evidence(others).outlook_at(height)
}

test "wet and dry for one minute conflict, and a minute apart they don't" {
  noon = Moment.epoch() + 12h
  seen_dry = Sighting { ..dry(8), minute: noon }
  at_once = Evidence([seen_dry, Sighting { ..wet(9), minute: noon }])
  expect at_once.is_conflicting() and at_once.outlook_at(each(0, 8, 8.99)) == :possibly_flooded
  expect at_once.outlook_at(9) == :likely_flooded
  expect not Evidence([seen_dry, Sighting { ..wet(9), minute: noon + 1m }]).is_conflicting()
  expect not Evidence([seen_dry, seen_dry, wet(9)]).is_conflicting()
}

test "a wet report between readings rules out dry from the lower one, and is no conflict" {
  between = Sighting { river: Span { low: 6, high: 9 }, condition: :wet }
  evidence = Evidence([dry(8.5), between, wet(8.7)])
  expect not evidence.is_conflicting() and evidence.outlook_at(5.99) == :previously_dry
  expect evidence.outlook_at(each(6, 8.5, 8.69)) == :possibly_flooded
  expect evidence.outlook_at(8.7) == :likely_flooded
  expect Evidence([dry(5), between]).outlook_at(5.01) == :possibly_flooded
  expect Evidence([dry(6), between]).overruled_from() == 6
  expect Evidence([dry(each(5.99, 9)), between]).overruled_from() is none
}
