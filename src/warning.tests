fn warning_for(road: Outlook?, height: Height = 9) -> Warning {
  var marks = Map<Text, Outlook>()
  marks["well"] = :likely_flooded
  if road is some(outlook) { marks["road"] = outlook }
  Warning { bulletin: 1, height, marks }
}

fn asks_again(last: Outlook?, next: Outlook?) -> Bool {
  landmarks_ask_afresh(warning_for(last), warning_for(next))
}

test "a landmark that becomes affected, or worse, asks again" {
  expect asks_again(each(none, :previously_dry), each(:unknown, :possibly_flooded, :likely_flooded))
  expect asks_again(:unknown, :possibly_flooded) and asks_again(:possibly_flooded, :likely_flooded)
}

test "a landmark that's no worse doesn't, whatever the height" {
  expect not asks_again(:likely_flooded, each(:likely_flooded, :possibly_flooded, :previously_dry))
  expect not asks_again(none, :previously_dry)
  expect not landmarks_ask_afresh(warning_for(:unknown), warning_for(:unknown, height: 10))
}

test "the first warning of a flood asks, even if it affects nothing" {
  expect landmarks_ask_afresh(none, Warning { bulletin: 1, height: 2, marks: Map() })
}
