// Reports by time, and how they follow a gauge's readings.
import calls { Seen }
import test_tabs { css, open_tab }
import server/scenarios { TestClient, anonymous, checkpoint }
import ../share/reading { Reading }
import ./acknowledgments
import ./history
import ./main { play }
import ./readings
import ./reports
import ./valley {
  Crew, Valley, acknowledge, add_gauge, last_week, mails_to, rename, report, report_for,
  set_travel_time, staffed_valley, status_of, today,
}
import ./warnings
import ../share/heights { Height }

// What each report on the road, the steps and the well counts at.
fn counted(valley: Valley) -> List<Text> {
  [(valley.ozi, valley.road()), (valley.ozi, valley.steps()), (valley.bare, valley.well())]
    .flat_map(((village, id)) => anonymous().send(Server.reports.list(village, id)))
    .map(it => "{it.condition.name} {it.height.map(height => "{height}") else "waiting"}")
}

fn mark_of(valley: Valley, landmark_id: Str) -> Text {
  marked = [copy valley.ozi, copy valley.bare].flat_map(
    village => anonymous().send(Server.warnings.current(village)).marked
  )
  Text(marked.first_where(it => it.landmark.id == landmark_id)?.outlook.name else "")
}

fn revision_of(village_id: Str) -> Int { status_of(anonymous(), village_id).revision }

test "a dry report counts at the lower reading around it, and a wet one at the higher"
    with scenarios {
  play(() => {
    (valley, crew) = staffed_valley()
    valley.log(crew.fay, 8, last_week("06:00"))
    valley.log(crew.fay, 9, last_week("12:00"))
    report_for(crew.ann, valley.ozi, valley.road(), :wet, last_week("09:00"))
    report_for(crew.ann, valley.ozi, valley.steps(), :dry, last_week("09:00"))
    report_for(crew.bo, valley.bare, valley.well(), :dry, last_week("12:00"))
    expect counted(valley) == ["wet 9.00", "dry 8.00", "dry 9.00"]
    valley.forecast(8)
    expect mark_of(valley, valley.road()) == "possibly_flooded"
    expect mark_of(valley, valley.steps()) == "previously_dry"
    valley.forecast(9)
    expect mark_of(valley, valley.road()) == "likely_flooded"
      and mark_of(valley, valley.steps()) == "unknown"
    expect mark_of(valley, valley.well()) == "previously_dry"
  })
}

test "a dry report waits while its readings are over 6 hours apart" with scenarios, test_tabs {
  play(() => {
    (valley, crew) = staffed_valley()
    valley.log(crew.fay, 8, last_week("06:00"))
    valley.log(crew.fay, 9, last_week("12:01"))
    report_for(crew.ann, valley.ozi, valley.steps(), :dry, last_week("09:00"))
    tab = open_tab("/villages/{valley.ozi}/landmarks/{valley.steps()}")
    expect tab.texts(css("tbody tr")) == ["Waiting for readings dry Feb 23, 2027, 9:00 AM"]
    expect tab.is_visible("A dry report is waiting for gauge readings, and doesn't count yet.")
    desk = crew.fay.open_tab("/gauges/{valley.gauge}")
    expect desk.is_visible("1 report is waiting for readings.")
    expect rename(crew.ann, valley.ozi, valley.steps(), "Ferry") fails e and e.kind is :forbidden

    valley.forecast(7)
    expect mark_of(valley, valley.steps()) == "unknown"
    acknowledge(crew.ann, valley.ozi)
    valley.log(crew.fay, 8.6, last_week("10:00"))
    for screen in [tab, desk] { screen.reload() }
    expect desk.is_visible("No report is waiting for readings.")
    expect tab.texts(css("tbody tr")) == ["8.00 m dry Feb 23, 2027, 9:00 AM"]
    expect mark_of(valley, valley.steps()) == "previously_dry"
      and valley.is_acknowledged(valley.ozi)
  })
}

test "a waiting wet report is never dry, and the reading that settles it asks again"
    with scenarios, test_tabs {
  play(() => {
    (valley, crew) = staffed_valley()
    report(crew.ann, valley.ozi, valley.steps(), :dry, 11)
    valley.forecast(9)
    acknowledge(crew.ann, valley.ozi)
    acknowledge(crew.bo, valley.bare)
    valley.log(crew.fay, 8.4, last_week("06:00"))
    expect revision_of(valley.ozi) == 1

    report_for(crew.ann, valley.ozi, valley.steps(), :wet, last_week("07:00"))
    expect counted(valley) == ["dry 11.00", "wet waiting"]
    expect mark_of(valley, valley.steps()) == "possibly_flooded"
      and not valley.is_acknowledged(valley.ozi)
    tab = open_tab("/villages/{valley.ozi}")
    expect tab.is_visible(
      "Seen dry up to 11.00 m. A wet report is waiting for gauge readings, so flooding can't be ruled out at any height."
    )
    tab.click("Landmarks")
    expect tab.count(css(".bar span")) == 2 and tab.count(css(".bar .is-possibly_flooded")) == 1
    expect tab.count(css(".bar .is-unknown")) == 1

    acknowledge(crew.ann, valley.ozi)
    (screen, since) = (Seen.of(revision_of(valley.ozi)), checkpoint())
    valley.log(crew.fay, 8.8, last_week("08:00"))
    expect counted(valley) == ["dry 11.00", "wet 8.80"]
    expect mark_of(valley, valley.steps()) == "likely_flooded"
      and not valley.is_acknowledged(valley.ozi)
    expect mails_to("ann", since).count(it => it.contains("Likely flooded: School steps\n")) == 1
    expect crew.ann.send(Server.acknowledgments.give(valley.ozi, screen)) fails e
      and e.code == "changed_elsewhere"
    expect valley.is_acknowledged(valley.bare) and revision_of(valley.bare) == 1
  })
}

test "withdrawing a reading sets its reports waiting, and leaves the history as it was"
    with scenarios {
  play(() => {
    (valley, crew) = staffed_valley()
    both = [(copy crew.ann, copy valley.ozi), (copy crew.bo, copy valley.bare)]
    valley.log(crew.fay, 9.8, last_week("06:00"))
    valley.log(crew.fay, 10, last_week("09:00"))
    report_for(crew.ann, valley.ozi, valley.steps(), :dry, last_week("07:00"))
    report_for(crew.bo, valley.bare, valley.well(), :dry, last_week("08:00"))
    valley.forecast(9.5)
    for id in [valley.steps(), valley.well()] { expect mark_of(valley, id) == "previously_dry" }
    for (volunteer, village) in both { acknowledge(volunteer, village) }

    valley.withdraw_reading(crew.fay, last_week("06:00"))
    expect counted(valley) == ["dry waiting", "dry waiting"]
    for id in [valley.steps(), valley.well()] { expect mark_of(valley, id) == "unknown" }
    for (volunteer, village) in both {
      expect not valley.is_acknowledged(village)
      acknowledge(volunteer, village)
    }

    valley.log(crew.fay, 8.9, last_week("06:00"))
    expect counted(valley) == ["dry 8.90", "dry 8.90"]
    for id in [valley.steps(), valley.well()] { expect mark_of(valley, id) == "unknown" }
    for (_, village) in both {
      expect revision_of(village) == 2 and valley.is_acknowledged(village)
    }

    logged = anonymous().send(Server.readings.page(valley.gauge, none)).logged
    expect logged.filter(it => it.is_withdrawn).map(it => it.height) == [9.8]
    first = copy anonymous().send(Server.history.page(valley.ozi, none)).entries[1]
    expect first.changes.any(it => it.landmark == "School steps" and it.now is :previously_dry)
  })
}

test "a travel time moves its own village's reports by time, and no others" with scenarios {
  play(() => {
    (valley, crew) = staffed_valley()
    valley.log(crew.fay, 7, last_week("02:00"))
    valley.log(crew.fay, 8, last_week("06:00"))
    valley.log(crew.fay, 9, last_week("10:00"))
    valley.log(crew.fay, 9.5, last_week("14:00"))
    report(crew.ann, valley.ozi, valley.road(), :wet, 10)
    report_for(crew.ann, valley.ozi, valley.steps(), :dry, last_week("12:00"))
    report_for(crew.bo, valley.bare, valley.well(), :dry, last_week("12:00"))
    expect counted(valley) == ["wet 10.00", "dry 9.00", "dry 9.00"]
    set_travel_time(valley.admin, valley.ozi, 8)
    expect counted(valley) == ["wet 10.00", "dry 7.00", "dry 9.00"]
    valley.forecast(8.5)
    expect mark_of(valley, valley.steps()) == "unknown"
      and mark_of(valley, valley.well()) == "previously_dry"
    expect set_travel_time(valley.admin, each(valley.ozi, valley.bare), 1) fails e
      and e.kind is :invalid
  })
}

test "a falling river gives the same heights, and another gauge changes nothing" with scenarios {
  play(() => {
    (valley, crew) = staffed_valley()
    valley.log(crew.fay, 8.2, last_week("10:00"))
    valley.log(crew.fay, 9, last_week("06:00"))
    report_for(crew.ann, valley.ozi, valley.road(), :wet, last_week("08:00"))
    report_for(crew.ann, valley.ozi, valley.steps(), :dry, last_week("08:00"))
    elsewhere = Reading { height: 5, time: last_week("08:00") }
    crew.fay.send(Server.readings.log(add_gauge(valley.admin, "Weir"), elsewhere))
    expect counted(valley) == ["wet 9.00", "dry 8.20"]
    expect report_for(
      crew.ann,
      valley.ozi,
      valley.road(),
      :dry,
      each(today("09:01"), today("10:00")),
    ) fails e and e.message == "That time hasn't come yet."
    expect report_for(
      each(crew.bo, crew.fay),
      valley.ozi,
      valley.road(),
      :dry,
      today("08:00"),
    ) fails e and e.kind is :forbidden
  })
}

test "a waiting report can be withdrawn" with scenarios, test_tabs {
  play(() => {
    (valley, crew) = staffed_valley()
    report_for(crew.ann, valley.ozi, valley.road(), :wet, last_week("08:00"))
    valley.forecast(9)
    tab = crew.ann.open_tab("/villages/{valley.ozi}/landmarks/{valley.road()}")
    tab.click("Withdraw wet on Feb 23, 2027, 8:00 AM")
    tab.type("Why is it wrong?", "A puddle")
    tab.click("Withdraw it")
    expect tab.texts(css("tbody tr"))
      == ["None wet, withdrawn Feb 23, 2027, 8:00 AM ann Withdrawn by ann: A puddle"]
    expect mark_of(valley, valley.road()) == "unknown"
  })
}

// The river rose from 8 m to 9 m, and Ann saw the road dry halfway through.
fn report_both_ways(valley: Valley, crew: Crew, wet_at: Str) {
  valley.log(crew.fay, 8, last_week("06:00"))
  valley.log(crew.fay, 9, last_week("12:00"))
  report_for(crew.ann, valley.ozi, valley.road(), :dry, last_week("09:00"))
  report_for(crew.cy, valley.ozi, valley.road(), :wet, last_week(wet_at))
}

// Posts each height in turn, and gives the road's mark under it.
fn road_marks(valley: Valley, forecasts: [Height]) -> List<Text> {
  forecasts.map(height => {
    valley.forecast(height)
    mark_of(valley, valley.road())
  })
}

test "wet and dry for the same minute is a conflict, until one is withdrawn"
    with scenarios, test_tabs {
  play(() => {
    (valley, crew) = staffed_valley()
    report_both_ways(valley, crew, wet_at: "09:00")
    expect road_marks(valley, [5, 8.99, 9, 8])
      == ["possibly_flooded", "possibly_flooded", "likely_flooded", "possibly_flooded"]
    conflict = "Reports conflict: wet and dry for the same minute. Seen wet at 9.00 m."
    tab = crew.cy.open_tab("/villages/{valley.ozi}")
    expect tab.texts(css(".is-possibly_flooded small")) == [conflict]
    tab.click("Market road")
    expect tab.is_visible(conflict) and tab.has_text(css("main"), "While its reports conflict")

    tab.click("Withdraw wet on Feb 23, 2027, 9:00 AM")
    tab.type("Why is it wrong?", "That was the other road")
    tab.click("Withdraw it")
    expect mark_of(valley, valley.road()) == "previously_dry"
    expect not tab.has_text(css("main"), "conflict")
  })
}

test "wet and dry for the same minute conflict before there are any readings"
    with scenarios, test_tabs {
  play(() => {
    (valley, crew) = staffed_valley()
    report_for(crew.ann, valley.ozi, valley.road(), :wet, last_week("09:00") + 40s)
    report_for(crew.ann, valley.ozi, valley.road(), :dry, last_week("09:00"))
    report_for(crew.ann, valley.ozi, valley.steps(), :dry, last_week("09:00"))
    expect open_tab("/villages/{valley.ozi}/landmarks").texts(css(".evidence")) == [
      "Reports conflict: wet and dry for the same minute. A wet report is waiting for gauge readings, so flooding can't be ruled out at any height.",
      "A dry report is waiting for gauge readings, and doesn't count yet.",
    ]
  })
}

// What the chart and the desk's preview each make of the road at these heights. The other
// landmarks have no reports, so they're unknown.
fn tried_marks(valley: Valley, crew: Crew, tried: [Height]) -> List<Text> {
  chart = open_tab("/villages/{valley.ozi}/landmarks")
  desk = crew.fay.open_tab("/gauges/{valley.gauge}")
  tried.map(height => {
    chart.type("River height to try", "{height.units}")
    desk.type("Peak height, in meters", "{height}")
    mark = copy chart.texts(css(".verdict"))[0]
    expect desk.texts(css(".tally li:not(.is-unknown)")) == ["1 {mark.lower_ascii()}"]
    mark
  })
}

test "a wet report a minute after a dry one is no conflict, but isn't dry at its lower reading"
    with scenarios, test_tabs {
  play(() => {
    (valley, crew) = staffed_valley()
    report_both_ways(valley, crew, wet_at: "09:01")
    expect road_marks(valley, [7.99, 8, 9])
      == ["previously_dry", "possibly_flooded", "likely_flooded"]
    expect not open_tab("/villages/{valley.ozi}/landmarks/{valley.road()}")
      .has_text(css("main"), "conflict")
  })
}

test "a place isn't dry at or above the lower reading around its wet report"
    with scenarios, test_tabs {
  play(() => {
    (valley, crew) = staffed_valley()
    (first, second): (Height, Height) = each((6, 9), (9, 6))
    report(crew.ann, valley.ozi, valley.road(), :dry, 8.5)
    valley.log(crew.fay, first, last_week("06:00"))
    report_for(crew.ann, valley.ozi, valley.road(), :wet, last_week("06:05"))
    expect road_marks(valley, [8.5]) == ["possibly_flooded"]
    acknowledge(crew.ann, valley.ozi)
    valley.log(crew.fay, second, last_week("12:00"))
    expect mark_of(valley, valley.road()) == "possibly_flooded"
    expect revision_of(valley.ozi) == 1 and valley.is_acknowledged(valley.ozi)
    expect open_tab("/villages/{valley.ozi}").texts(css(".is-possibly_flooded small")) == [
      "Seen dry at 8.50 m, and wet at 9.00 m. It was seen wet between two gauge readings, so flooding can't be ruled out from 6.00 m.",
    ]

    expect tried_marks(valley, crew, [5.99, 6, 8.99, 9])
      == ["Previously dry", "Possibly flooded", "Possibly flooded", "Likely flooded"]

    // The chart runs from 5 m to 10 m.
    bar = css(".chart-row:nth-child(2) .bar .is-possibly_flooded")
    expect open_tab("/villages/{valley.ozi}/landmarks").attribute(bar, "style") == "width: 60%;"
  })
}

test "a nearer reading can make it dry, and withdrawing that asks again" with scenarios {
  play(() => {
    (valley, crew) = staffed_valley()
    report(crew.ann, valley.ozi, valley.road(), :dry, 8.5)
    valley.log(crew.fay, 6, last_week("06:00"))
    valley.log(crew.fay, 9, last_week("12:00"))
    report_for(crew.ann, valley.ozi, valley.road(), :wet, last_week("11:55"))
    expect road_marks(valley, [8.5]) == ["possibly_flooded"]
    valley.log(crew.fay, 8.8, last_week("11:00"))
    expect mark_of(valley, valley.road()) == "previously_dry"
    acknowledge(crew.ann, valley.ozi)

    since = checkpoint()
    valley.withdraw_reading(crew.fay, last_week("11:00"))
    expect mark_of(valley, valley.road()) == "possibly_flooded"
    expect status_of(crew.ann, valley.ozi).awaits_me and not valley.is_acknowledged(valley.ozi)
    expect mails_to("ann", since).count(it => it.contains("Possibly flooded: Market road\n")) == 1
  })
}

fn words_beside(valley: Valley, landmark_id: Str) -> List<Text> {
  open_tab("/villages/{valley.ozi}/landmarks/{landmark_id}").texts(css(".evidence"))
}

test "once their minute has a reading, wet and dry are said to conflict by height"
    with scenarios, test_tabs {
  play(() => {
    (valley, crew) = staffed_valley()
    report_both_ways(valley, crew, wet_at: "09:00")
    valley.log(crew.fay, 8.5, last_week("09:00"))
    expect words_beside(valley, valley.road())
      == ["Reports conflict: wet at 8.50 m, but dry at 8.50 m."]
  })
}

test "the words for a waiting wet report replace those for one between readings"
    with scenarios, test_tabs {
  play(() => {
    (valley, crew) = staffed_valley()
    steps = valley.steps()
    valley.log(crew.fay, 8.5, last_week("09:00"))
    valley.log(crew.fay, 9, last_week("12:00"))
    report(crew.ann, valley.ozi, steps, :dry, 8.6)
    report_for(crew.ann, valley.ozi, steps, :wet, last_week("10:00"))
    report_for(crew.ann, valley.ozi, steps, :dry, last_week("20:00"))
    expect words_beside(valley, steps) == [
      "Seen dry at 8.60 m, and wet at 9.00 m. It was seen wet between two gauge readings, so flooding can't be ruled out from 8.50 m. A dry report is waiting for gauge readings, and doesn't count yet.",
    ]

    report_for(crew.ann, valley.ozi, steps, :wet, last_week("21:00"))
    expect words_beside(valley, steps) == [
      "Seen dry at 8.60 m, and wet at 9.00 m. A wet report is waiting for gauge readings, so flooding can't be ruled out at any height.",
    ]
  })
}
