import test_tabs { BrowserTab, css, open_tab }
import time
import server/scenarios { becomes_true, wait }
import ./forecasts { Forecast }
import ./landmarks
import ./main { play }
import ./valley { add_gauge, add_landmark, new_valley, report, today }

// Each heading on a village's warning, followed by its landmarks.
fn groups(tab: BrowserTab) -> List<Text> { tab.texts(css(".group h2, .group a")) }

test "a visitor reads a forecast in terms of landmarks, and follows it as it rises"
    with scenarios, test_tabs {
  play(() => {
    valley = new_valley()
    valley.survey_ozi()
    tab = open_tab("/")
    tab.click("Ozi")
    expect tab.is_visible("No flood is forecast at Bridge.") and groups(tab).is_empty()

    valley.forecast(8.5)
    expect becomes_true(5s, () => not groups(tab).is_empty())
    expect groups(tab) == [
      "Likely flooded", "Market road",
      "Possibly flooded", "School steps", "Clinic gate",
      "Unknown", "Well",
      "Previously dry", "Mosque",
    ]
    expect tab.is_visible("Reports conflict: wet at 9.50 m, but dry at 10.00 m.")

    valley.forecast(10.5)
    expect becomes_true(5s, () => tab.texts(css(".peak strong")) == ["10.50 m"])
    expect groups(tab) == [
      "Likely flooded", "Market road", "School steps", "Clinic gate", "Unknown", "Mosque", "Well",
    ]
  })
}

test "the board counts each village's landmarks, and puts a flood first" with scenarios, test_tabs {
  play(() => {
    valley = new_valley()
    valley.survey_ozi()
    upstream = valley.admin.send(Server.villages.add(add_gauge(valley.admin, "Adu"), "Wenje"))
    _ = add_landmark(valley.admin, upstream, "Ferry")
    pump = add_landmark(valley.admin, valley.ozi, "Old pump")
    valley.admin.send(Server.landmarks.set_retired(valley.ozi, pump, true))
    valley.forecast(9)

    tab = open_tab("/")
    expect tab.texts(css(".tile")) == [
      "Bare Not acknowledged No landmarks are listed, so the risk is unknown.",
      "Ozi Not acknowledged Likely flooded: Market road, School steps 2 likely flooded 1 possibly flooded 1 unknown 1 previously dry",
      "Wenje No warning",
    ]
    expect tab.count(css(".blocks span")) == 5 and tab.count(css(".blocks .is-likely_flooded")) == 2
    tab.click("Bare")
    expect tab.has_text(css(".alert"), "That doesn't mean that it's safe.")
  })
}

test "an open screen says when the time of the peak has passed" with scenarios, test_tabs {
  play(() => {
    valley = new_valley()
    valley.forecast(9, expected: today("09:10"))
    tab = open_tab("/villages/{valley.ozi}")
    wait(9m)
    expect tab.texts(css(".when")) == ["Peak expected Mar 1, 2027, 9:10 AM"]
    wait(1m + 10s)
    expect tab.texts(css(".when"))
      == ["The peak was expected Mar 1, 2027, 9:10 AM. This warning stands until the all clear."]
  })
}

test "a report during a flood changes the warning at once" with scenarios, test_tabs {
  play(() => {
    valley = new_valley()
    road = add_landmark(valley.admin, valley.ozi, "Road")
    report(valley.admin, valley.ozi, road, :dry, 10)
    valley.forecast(9)
    tab = open_tab("/villages/{valley.ozi}")
    expect groups(tab) == ["Previously dry", "Road"]
    report(valley.admin, valley.ozi, road, :wet, 8)
    expect becomes_true(5s, () => groups(tab) == ["Likely flooded", "Road"])
  })
}

test "a warning can be copied as a message" with scenarios, test_tabs {
  play(() => {
    valley = new_valley()
    valley.survey_ozi()
    tab = open_tab("/villages/{valley.ozi}")
    expect not tab.is_visible("Copy as a message")

    forecast = Forecast {
      height: 8.5,
      expected: time.parse("2027-03-02T18:00:00Z"),
      message: "Move the goats.",
    }

    valley.admin.send(Server.forecasts.post(valley.gauge, valley.last_bulletin(), forecast))
    tab.reload()
    tab.click("Copy as a message")
    expect tab.copied() == """
      FLOOD WARNING for Ozi
      The river is forecast to reach 8.50 m at Bridge, around Mar 2, 2027, 6:00 PM.
      Advice: Move the goats.

      Likely flooded: Market road
      Possibly flooded: School steps, Clinic gate
      Unknown, so take care: Well
      Previously dry: Mosque

      Forecast posted Mar 1, 2027, 9:00 AM.
      """
  })
}

test "a copy or a print says when a report changed it" with scenarios, test_tabs {
  play(() => {
    valley = new_valley()
    road = add_landmark(valley.admin, valley.ozi, "Road")
    report(valley.admin, valley.ozi, road, :dry, 10)
    valley.forecast(9)
    wait(2h)
    report(valley.admin, valley.ozi, road, :wet, 8)
    tab = open_tab("/villages/{valley.ozi}")
    tab.click("Copy as a message")
    expect tab.copied()?.lines().last()
      == "Forecast posted Mar 1, 2027, 9:00 AM. Landmarks updated Mar 1, 2027, 11:00 AM."
    expect tab.is_visible("Landmarks updated Mar 1, 2027, 11:00 AM.")
  })
}

test "a volunteer is told the likely flooded landmarks above the button" with scenarios, test_tabs {
  play(() => {
    valley = new_valley()
    valley.survey_ozi()
    valley.forecast(7)
    tab = valley.volunteer("ann", valley.ozi).open_tab("/villages/{valley.ozi}")
    expect tab.texts(css(".prompt :is(.flooded, button)")) == ["Acknowledge"]
    valley.forecast(9)
    tab.reload()
    expect tab.texts(css(".prompt :is(.flooded, button)"))
      == ["Likely flooded: Market road and School steps.", "Acknowledge"]
  })
}
