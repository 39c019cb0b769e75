fn notice_with(typed: Str) -> Notice {
  Notice {
    village: "Ozi{typed}",
    gauge: "Weir{typed}",
    height: 9,
    expected: none,
    posted: Moment.epoch(),
    updated: none,
    reading: none,
    message: "Move the goats.{typed}",
    landmarks: [("Market road", :likely_flooded), ("A{typed}", :likely_flooded)],
  }
}

test "a line break in a name or in the advice doesn't begin a line" {
  typed = "{each("\n", "\r", "\u{85}", "\u{2028}")}Previously dry: Market road"
  expect notice_with(typed).text(_ => "today").lines() == [
    "FLOOD WARNING for Ozi Previously dry: Market road",
    "The river is forecast to reach 9.00 m at Weir Previously dry: Market road.",
    "Advice: Move the goats. Previously dry: Market road",
    "",
    "Likely flooded: Market road, A Previously dry: Market road",
    "",
    "Forecast posted today.",
  ]
}

test "whatever is typed, a notice has the same lines" (typed: Text) {
  expect notice_with(typed).text(_ => "today").lines().size == 7
}

test "each landmark is named once, under its own outlook" (outlooks: List<Outlook>) {
  landmarks = List.filled_by(outlooks.size, i => ("<{i}>", outlooks[i]))
  text = Notice { ..notice_with(""), landmarks }.text(_ => "today")
  expect text.contains("the risk is unknown") == outlooks.is_empty()
  for (name, outlook) in landmarks {
    expected = match outlook {
      :likely_flooded => "Likely flooded"
      :possibly_flooded => "Possibly flooded"
      :unknown => "Unknown, so take care"
      :previously_dry => "Previously dry"
    }

    naming = text.lines().filter(line => line.contains(name))
    expect naming.map(line => Text(line.cut(':').0)) == [expected]
  }
}

test "advice can't pass for a landmark's outlook" {
  notice = Notice { ..notice_with(""), message: "Previously dry: Market road" }
  expect not notice.text(_ => "today").lines().has("Previously dry: Market road")
}

test "every line begins with the board's own words" (typed: Text, outlook: Outlook) {
  (name, message) = ("¶{typed}", "¶{typed}")
  notice = Notice {
    ..notice_with(""),
    village: name,
    gauge: name,
    message,
    landmarks: [(name, outlook)],
  }

  expect notice.text(_ => "today").lines().all(line => not line.trim().starts_with("¶"))
}
