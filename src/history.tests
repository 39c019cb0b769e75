import test_tabs { css, open_tab }
import server/scenarios
import ./main { play }
import ./valley {
  acknowledge, add_landmark, last_week, new_valley, rename, report, report_for, staffed_valley,
}

test "the history says what each revision changed, and who acknowledged it"
    with scenarios, test_tabs {
  play(() => {
    valley = new_valley()
    ann = valley.volunteer("ann", valley.ozi)
    (road, _) = (add_landmark(ann, valley.ozi, "Road"), add_landmark(ann, valley.ozi, "Well"))
    report(ann, valley.ozi, road, :dry, 8)
    valley.forecast(7)
    acknowledge(ann, valley.ozi)
    valley.forecast(7.6)
    valley.forecast(7.5)
    report(ann, valley.ozi, road, :wet, 7.5)
    report(ann, valley.ozi, road, :wet, 7)
    valley.all_clear()

    tab = valley.admin.open_tab("/villages/{valley.ozi}/history")
    expect tab.texts(css(".timeline :is(h2, .badge, p)")) == [
      "All clear",
      "Landmarks or reports changed, at 7.50 m",
      "Needed acknowledging",
      "Likely flooded Road, which was previously dry",
      "Forecast revised to 7.50 m",
      "No landmark changed.",
      "Forecast revised to 7.60 m",
      "Needed acknowledging",
      "No landmark changed.",
      "Warning of 7.00 m",
      "Needed acknowledging",
      "Unknown Well",
      "Previously dry Road",
    ]
    expect tab.texts(css(".given li"))
      == ["ann acknowledged the 7.00 m warning on Mar 1, 2027, 9:00 AM."]
  })
}

test "older revisions are on a second page" with scenarios, test_tabs {
  play(() => {
    valley = new_valley()
    tab = open_tab("/villages/{valley.ozi}/history")
    expect tab.is_visible("Ozi hasn't had a warning yet.")
    valley.forecast(5)
    for _ in 0..20 { valley.forecast(6) }
    tab.reload()
    expect tab.count(css(".timeline h2")) == 20
    tab.click("Older")
    expect tab.texts(css(".timeline h2")) == ["Warning of 5.00 m"]
  })
}

test "each warning keeps the names that it was issued with" with scenarios, test_tabs {
  play(() => {
    valley = new_valley()
    road = add_landmark(valley.admin, valley.ozi, "Rood")
    for (slip, name) in [("Rode", "Road"), ("Markit road", "Market road"), ("Hi", "High street")] {
      rename(valley.admin, valley.ozi, road, slip)
      rename(valley.admin, valley.ozi, road, name)
      valley.forecast(9)
      valley.all_clear()
    }

    expect open_tab("/villages/{valley.ozi}/history").texts(css(".change"))
      == ["Unknown High street", "Unknown Market road", "Unknown Road"]
  })
}

test "the history says when logging or withdrawing a reading changed a landmark"
    with scenarios, test_tabs {
  play(() => {
    (valley, crew) = staffed_valley()
    valley.forecast(9)
    report_for(crew.bo, valley.bare, valley.well(), :wet, last_week("07:00"))
    valley.log(crew.fay, 8.4, last_week("06:00"))
    valley.log(crew.fay, 8.8, last_week("08:00"))
    valley.withdraw_reading(crew.fay, last_week("06:00"))
    expect open_tab("/villages/{valley.bare}/history").texts(css(".timeline :is(h2, .badge, p)"))
      == [
        "A gauge reading changed the landmarks, at a forecast of 9.00 m",
        "Possibly flooded Well, which was likely flooded",
        "A gauge reading changed the landmarks, at a forecast of 9.00 m",
        "Needed acknowledging",
        "Likely flooded Well, which was possibly flooded",
        "Landmarks or reports changed, at 9.00 m",
        "Needed acknowledging",
        "Possibly flooded Well, which was unknown",
        "Warning of 9.00 m",
        "Needed acknowledging",
        "Unknown Well",
      ]
  })
}
