fn advising(advice: Str) -> Prediction { Prediction { height: 9, advice } }

fn peaking(after: Duration?) -> Prediction {
  Prediction { height: 9, expected: after.map(it => Moment.epoch() + it) }
}

test "any rise is worse, and the same height or a lower one isn't" {
  last = Prediction { height: 9 }
  expect between(last, Prediction { height: 9.01 }) == [:rise(9, 9.01)]
  expect between(last, Prediction { height: each(9, 8.99, 0) }).is_empty()
}

test "advice is new unless it's blank, or differs only in the spaces at its ends" {
  expect between(advising(each("", " ", "Stay", "leave now", "Leave  now")), advising("Leave now"))
    == [:new_advice]

  same: [Str] = ["Leave now", " Leave now  ", "\u{a0}Leave now\u{3000}"]
  expect between(advising(same[each(0..3)]), advising(same[each(0..3)])).is_empty()
  expect between(advising("Leave now"), advising(each("", "  ", "\u{200b}"))).is_empty()
}

test "a first or an earlier time is worse, and the same, a later one or none isn't" {
  expect between(peaking(none), peaking(6h)) == [:first_time]
  expect between(peaking(6h), peaking(6h - 1m)) == [:earlier_time]
  expect between(peaking(6h), peaking(each(6h, 7h, none))).is_empty()
  expect between(peaking(none), peaking(none)).is_empty()
}
