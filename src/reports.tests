import test_tabs { css, open_blank_tab, open_tab }
import server/scenarios { becomes_true, wait }
import ./account { sign_in_by_form }
import ./main { play }
import ./people { invited }
import ./valley { add_landmark, new_valley, redirect, rename, report }
import ./team
import ./warnings

test "each round of reports narrows what's known" with scenarios, test_tabs {
  play(() => {
    valley = new_valley()
    ann = valley.volunteer("ann", valley.ozi)
    for name in ["Road", "School", "Well"] { _ = add_landmark(ann, valley.ozi, name) }
    tab = ann.open_tab("/villages/{valley.ozi}/report")
    tab.click("By gauge reading")
    tab.type("Gauge reading, in meters", "8.4")
    tab.click("Save the reports")
    expect tab.is_visible("Mark at least one landmark as wet or dry.")
    tab.click("Road was wet")
    tab.click("School was dry")
    tab.click("Well was dry")
    tab.click("Well was dry")
    tab.click("Save the reports")
    expect tab.is_visible("Thank you. 2 reports saved.")

    tab.click("Report")
    tab.click("By gauge reading")
    tab.type("Gauge reading, in meters", "7")
    tab.type("Day", "2018-04-22")
    tab.click("Road was dry")
    tab.click("Save the reports")
    expect tab.texts(css(".evidence")) == [
      "Seen dry at 7.00 m, and wet at 8.40 m.",
      "Seen dry up to 8.40 m. No reports above that.",
      "No reports yet.",
    ]
  })
}

test "a slipped decimal point and a day in the future are explained" with scenarios, test_tabs {
  play(() => {
    valley = new_valley()
    _ = add_landmark(valley.admin, valley.ozi, "Road")
    tab = valley.admin.open_tab("/villages/{valley.ozi}/report")
    tab.click("By gauge reading")
    tab.type("Gauge reading, in meters", "84")
    tab.type("Day", "2027-03-02")
    tab.click("Road was dry")
    tab.click("Save the reports")
    expect tab.has_text(css(".field-error"), "This gauge only reads up to 12.00 m.")
    tab.type("Gauge reading, in meters", "12")
    tab.click("Save the reports")
    expect tab.has_text(css(".field-error"), "That day hasn't come yet.")
    tab.type("Day", "2027-03-01")
    tab.click("Save the reports")
    expect tab.texts(css(".evidence")) == ["Seen dry up to 12.00 m. No reports above that."]
  })
}

test "a tick stays with its landmark when another is added above it" with scenarios, test_tabs {
  play(() => {
    valley = new_valley()
    _ = add_landmark(valley.admin, valley.ozi, "Road")
    _ = add_landmark(valley.admin, valley.ozi, "Well")
    tab = valley.volunteer("ann", valley.ozi).open_tab("/villages/{valley.ozi}/report")
    tab.click("By gauge reading")
    tab.type("Gauge reading, in meters", "8")
    tab.click("Road was dry")
    tab.click("Well was wet")
    _ = add_landmark(valley.admin, valley.ozi, "Clinic")
    expect becomes_true(5s, () => tab.is_visible("Clinic"))
    wait(2s)
    tab.click("Save the reports")
    expect tab.texts(css(".evidence")) == [
      "Seen wet at 8.00 m. No reports below that.",
      "No reports yet.",
      "Seen dry up to 8.00 m. No reports above that.",
    ]
  })
}

test "nobody reports on another village's landmark" with scenarios, test_tabs {
  play(() => {
    valley = new_valley()
    road = add_landmark(valley.admin, valley.ozi, "Road")
    (neighbor, (femi, _)) = (valley.volunteer("ann", valley.bare), invited("femi", :forecaster))
    expect report(each(neighbor, femi), valley.ozi, road, :dry, 9) fails e and e.kind is :forbidden
    expect report(neighbor, valley.bare, road, :dry, 9) fails e and e.kind is :not_found
    expect neighbor.open_tab("/villages/{valley.ozi}/report")
      .is_visible("Only Ozi's volunteers can report on its landmarks.")
  })
}

test "a round that names a landmark twice saves nothing" with scenarios {
  play(() => {
    valley = new_valley()
    road = add_landmark(valley.admin, valley.ozi, "Road")
    seen = Observation { landmark_id: road, condition: :dry }
    round = Round { height: 8, day: time.date(Moment.epoch()), observations: [seen, seen] }
    expect valley.admin.send(Server.reports.add(valley.ozi, round)) fails e and e.kind is :invalid
    expect valley.admin.send(Server.landmarks.one(valley.ozi, road)).evidence.highest_dry is none
  })
}

test "withdrawing a mistaken report ends a conflict, and leaves it on record"
    with scenarios, test_tabs {
  play(() => {
    valley = new_valley()
    (ann, bo) = (valley.volunteer("ann", valley.ozi), valley.volunteer("bo", valley.ozi))
    road = add_landmark(ann, valley.ozi, "Road")
    report(bo, valley.ozi, road, :wet, 8)
    report(ann, valley.ozi, road, :dry, 10)
    report(bo, valley.ozi, road, :dry, 7)
    tab = ann.open_tab("/villages/{valley.ozi}/landmarks/{road}")
    expect tab.is_visible("Reports conflict: wet at 8.00 m, but dry at 10.00 m.")
    expect tab.texts(css("tbody button")) == ["Withdraw"]

    tab.click("Withdraw dry at 10.00 m")
    tab.type("Why is it wrong?", "That was the other road")
    tab.click("Withdraw it")
    expect tab.is_visible("Seen dry at 7.00 m, and wet at 8.00 m.")
    expect tab.texts(css("tbody tr")) == [
      "10.00 m dry, withdrawn Nov 20, 2023 ann Withdrawn by ann: That was the other road",
      "8.00 m wet Nov 20, 2023 bo",
      "7.00 m dry Nov 20, 2023 bo",
    ]

    visitor = open_tab(tab.address(), browser: "visitor")
    expect visitor.texts(css("tbody tr"))[0] == "10.00 m dry, withdrawn Nov 20, 2023"
  })
}

test "only its author or a coordinator withdraws a report, and only once" with scenarios {
  play(() => {
    valley = new_valley()
    (ann, bo) = (valley.volunteer("ann", valley.ozi), valley.volunteer("bo", valley.ozi))
    road = add_landmark(ann, valley.ozi, "Road")
    report(ann, valley.ozi, road, :wet, 8)
    id = copy ann.send(Server.reports.list(valley.ozi, road))[0].id
    withdrawing = Server.reports.withdraw(valley.ozi, road, id, "A slip")
    expect bo.send(withdrawing) fails e and e.kind is :forbidden
    valley.admin.send(withdrawing)
    expect ann.send(withdrawing) fails e and e.message == "That report has already been withdrawn."
  })
}

test "someone who has stepped down can no longer withdraw their reports" with scenarios {
  play(() => {
    valley = new_valley()
    ann = valley.volunteer("ann", valley.ozi)
    road = add_landmark(ann, valley.ozi, "Road")
    report(ann, valley.ozi, road, :wet, 8)
    ann.send(Server.team.remove(calls.Seen.of(ann.send(Server.team.list(valley.ozi))[0].place)))
    listed = copy ann.send(Server.reports.list(valley.ozi, road))[0]
    expect not listed.may_withdraw
    expect ann.send(Server.reports.withdraw(valley.ozi, road, listed.id, "Spite")) fails e
      and e.kind is :forbidden
  })
}

test "a round's marks are still there after a reload" with scenarios, test_tabs {
  play(() => {
    valley = new_valley()
    _ = add_landmark(valley.admin, valley.ozi, "Road")
    tab = valley.volunteer("ann", valley.ozi).open_tab("/villages/{valley.ozi}/report")
    tab.click("By gauge reading")
    tab.type("Gauge reading, in meters", "8.4")
    tab.click("Road was wet")
    wait(3s)
    tab.reload()
    expect tab.attribute("Road was wet", "aria-pressed") == "true"
    expect tab.value("Gauge reading, in meters") == "8.4"
  })
}

fn occasion_of(saved: Report) -> Text {
  (some(height), some(day)) = (saved.height, saved.day) else return "{saved.time}"
  "{height} {day}"
}

type Interruption = reload | link_and_back | link_and_link | closed_tab | session_ends

// Each mark is for one of three landmarks, and pressing the same one again clears it.
type Site = road | school | well
type Presses = List<(Site, Condition)> where it.size <= 4

test "whatever interrupts a round, it's saved as it was entered" (
  presses: Presses,
  interruption: Interruption,
  is_by_time: Bool,
) with scenarios, test_tabs {
  set_time_limit(5m)
  play(() => {
    valley = new_valley()
    (ann, address) = (valley.volunteer("ann", valley.ozi), "/villages/{valley.ozi}/report")
    ids = Site.all.map(spot => add_landmark(ann, valley.ozi, spot.name))
    _ = add_landmark(ann, valley.ozi, "Ferry")
    var tab = ann.open_tab(address), marks = Map<Site, Condition>()
    if is_by_time {
      tab.type("When you saw it", "2018-04-22T06:30")
    } else {
      tab.click("By gauge reading")
      tab.type("Gauge reading, in meters", "8.4")
      tab.type("Day", "2018-04-22")
    }

    tab.type("Note", "At dawn")
    tab.click("Ferry was wet")
    for (spot, condition) in presses {
      tab.click("{spot.name} was {condition.name}")
      if marks.get(spot) == condition {
        _ = marks.swap_remove(spot)
      } else {
        marks[spot] = condition
      }
    }

    wait(3s)
    _ = add_landmark(valley.admin, valley.ozi, "Clinic")
    match interruption {
      :reload => tab.reload()
      :link_and_back => {
        tab.click("Warning")
        tab.back()
      }
      :link_and_link => {
        tab.click("Warning")
        tab.click("Report")
      }
      :closed_tab => {
        tab.close()
        tab = ann.open_tab(address)
      }
      :session_ends => {
        expect ann.post("/_calls/sign_out", "").status() == 204
        wait(1m)
        sign_in_by_form(tab, "ann", "a-password")
      }
    }

    wait(3s)
    tab.click("Save the reports")
    occasion = if is_by_time { "2018-04-22T06:30:00.000Z" } else { "8.40 2018-04-22" }
    for spot in Site.all {
      saved = valley.admin.send(Server.reports.list(valley.ozi, ids[Int(spot)]))
      expect saved.map(it => "{it.condition.name} {occasion_of(it)} {it.note}").join("; ")
        == (marks.get(spot).map(mark => "{mark.name} {occasion} At dawn") else "")
    }

    // What has been saved doesn't come back in the next round.
    expect tab.address() == "/villages/{valley.ozi}/landmarks"
    tab.click("Report")
    expect tab.count(css(".choices [aria-pressed=true]")) == 0
  })
}

test "a round that's canceled doesn't come back" with scenarios, test_tabs {
  play(() => {
    valley = new_valley()
    _ = add_landmark(valley.admin, valley.ozi, "Road")
    tab = valley.admin.open_tab("/villages/{valley.ozi}/report")
    tab.click("Road was wet")
    wait(3s)
    tab.click("Cancel")
    expect tab.address() == "/villages/{valley.ozi}/landmarks"
    tab.click("Report")
    expect tab.attribute("Road was wet", "aria-pressed") == "false"
  })
}

test "marks that were left on an earlier day keep that day and its reading"
    with scenarios, test_tabs {
  play(() => {
    valley = new_valley()
    _ = add_landmark(valley.admin, valley.ozi, "Road")
    earlier = valley.admin.open_tab("/villages/{valley.ozi}/report")
    earlier.click("By gauge reading")
    earlier.type("Gauge reading, in meters", "3")
    earlier.click("Road was dry")
    wait(3s)
    earlier.close()
    wait(48h)
    tab = valley.admin.open_tab("/villages/{valley.ozi}/report")
    expect tab.attribute("Road was dry", "aria-pressed") == "false"
    tab.click("Continue here")
    expect tab.attribute("Road was dry", "aria-pressed") == "true"
    expect tab.value("Day") == "2027-03-01" and tab.value("Gauge reading, in meters") == "3"
  })
}

// Until the round is saved the landmark has no report, so another volunteer may change it.
test "a mark isn't saved for a landmark that has since become another place"
    with scenarios, test_tabs {
  play(() => {
    valley = new_valley()
    (ann, cy) = (valley.volunteer("ann", valley.ozi), valley.volunteer("cy", valley.ozi))
    id = add_landmark(ann, valley.ozi, "Mosque")
    tab = cy.open_tab("/villages/{valley.ozi}/report")
    tab.click("By gauge reading")
    tab.type("Gauge reading, in meters", "9")
    tab.click("Mosque was dry")
    wait(3s)
    name = each("Riverside road", "Mosque")
    if name == "Mosque" {
      redirect(ann, valley.ozi, id, "Down the bank")
    } else {
      rename(ann, valley.ozi, id, name)
    }

    wait(5s)
    if each(false, true) { tab.reload() }
    tab.click("Save the reports")
    expect ann.send(Server.reports.list(valley.ozi, id)).is_empty()
    expect tab.has_text(css("form"), "have changed since you marked Mosque.")

    tab.click("{name} was wet")
    tab.click("Save the reports")
    expect ann.send(Server.reports.list(valley.ozi, id)).map(it => it.condition) == [:wet]
  })
}

test "the form goes by time at first, and starts at now on the volunteer's own clock"
    with scenarios, test_tabs {
  play(() => {
    valley = new_valley()
    road = add_landmark(valley.admin, valley.ozi, "Road")
    tab = open_blank_tab(browser: "phone")
    tab.set_time_zone("Africa/Nairobi")
    tab.visit("/sign-in")
    sign_in_by_form(tab, "admin", "a-password")
    tab.visit("/villages/{valley.ozi}/report")
    expect tab.value("When you saw it") == "2027-03-01T12:00"
    expect not tab.is_visible("Gauge reading, in meters")
    wait(5m + 20s)
    tab.click("Road was wet")
    wait(5m)
    expect tab.value("When you saw it") == "2027-03-01T12:05"
    tab.type("When you saw it", "2027-03-01T13:00")
    tab.click("Save the reports")
    expect tab.has_text(css(".field-error"), "That time hasn't come yet.")
    tab.type("When you saw it", "2027-03-01T11:45")
    tab.click("Save the reports")
    expect tab.is_visible("Thank you. 1 report saved.")
    expect valley.admin.send(Server.reports.list(valley.ozi, road)).map(occasion_of)
      == ["2027-03-01T08:45:00.000Z"]
  })
}

test "an unsaved round keeps the time that it began with" with scenarios, test_tabs {
  play(() => {
    valley = new_valley()
    road = add_landmark(valley.admin, valley.ozi, "Road")
    earlier = valley.admin.open_tab("/villages/{valley.ozi}/report")
    earlier.click("Road was dry")
    wait(each(3s, 5m))
    earlier.close()
    wait(each(5m, 48h))
    tab = valley.admin.open_tab("/villages/{valley.ozi}/report")
    expect tab.attribute("Road was dry", "aria-pressed") == "false"
    tab.click("Continue here")
    if each(false, true) {
      tab.click("By gauge reading")
      tab.click("By time")
    }

    expect tab.value("When you saw it") == "2027-03-01T09:00"
    tab.click("Save the reports")
    expect valley.admin.send(Server.reports.list(valley.ozi, road)).map(occasion_of)
      == ["2027-03-01T09:00:00.000Z"]
  })
}

test "what has been entered goes along from one form to the other" with scenarios, test_tabs {
  play(() => {
    valley = new_valley()
    road = add_landmark(valley.admin, valley.ozi, "Road")
    tab = valley.admin.open_tab("/villages/{valley.ozi}/report")
    tab.click("Road was wet")
    tab.type("Note", "At dawn")
    wait(3s)
    tab.click("By gauge reading")
    tab.type("Gauge reading, in meters", "8.4")
    tab.type("Day", "2018-04-22")
    tab.click("By time")
    tab.click("By gauge reading")
    wait(3s)
    tab.reload()
    tab.click("Save the reports")
    saved = valley.admin.send(Server.reports.list(valley.ozi, road))
    expect saved.map(it => "{it.condition.name} {occasion_of(it)} {it.note}")
      == ["wet 8.40 2018-04-22 At dawn"]
    expect tab.stored_keys(:unsent).is_empty()
  })
}

// The release before reports by time kept this on a device, for a road that was wet at 7 m.
const earlier_round: Str = embed "earlier_round.json"

test "a round that an earlier release left unsaved opens, and can be saved"
    with scenarios, test_tabs {
  play(() => {
    valley = new_valley()
    road = add_landmark(valley.admin, valley.ozi, "Road")
    valley.forecast(9)
    tab = valley.volunteer("ann", valley.ozi).open_tab("/")
    kept = earlier_round.replace("VILLAGE", valley.ozi).replace("LANDMARK", road)
    tab.store(:unsent, "stet-draft/6f8149a2-b9d2-4791-a823-fa283ca921ac", kept)
    is_days_later = each(false, true)
    if is_days_later { wait(48h) }
    tab.visit("/villages/{valley.ozi}/report")
    if is_days_later {
      // A look at the other form doesn't lose it.
      for button in ["By time", "By gauge reading", "Continue here"] { tab.click(button) }
    }

    expect tab.value("Gauge reading, in meters") == "7" and tab.value("Day") == "2027-03-01"
    expect tab.attribute("Road was wet", "aria-pressed") == "true"
    tab.click("Save the reports")
    expect valley.admin.send(Server.warnings.current(valley.ozi)).marked.map(it => it.outlook)
      == [:likely_flooded]
  })
}

// The last release kept this one, for a road that was wet at 06:30, as typed at 09:00.
const earlier_timed_round: Str = embed "earlier_timed_round.json"

test "a round by time that an earlier release left unsaved keeps its time"
    with scenarios, test_tabs {
  play(() => {
    valley = new_valley()
    road = add_landmark(valley.admin, valley.ozi, "Road")
    tab = valley.admin.open_tab("/")
    kept = earlier_timed_round.replace("VILLAGE", valley.ozi).replace("LANDMARK", road)
    tab.store(:unsent, "stet-draft/b0a79d9d-ff22-4264-8f1c-414c1f7c8e95", kept)
    is_later = each(false, true)
    if is_later { wait(5m) }
    tab.visit("/villages/{valley.ozi}/report")
    if is_later { tab.click("Continue here") }
    if each(false, true) {
      tab.click("By gauge reading")
      tab.reload()
      tab.click("By time")
    }

    for button in ["Road was wet", "Road was dry"] { tab.click(button) }
    tab.click("Save the reports")
    expect valley.admin.send(Server.reports.list(valley.ozi, road)).map(occasion_of)
      == ["2027-03-01T06:30:00.000Z"]
  })
}

test "one with a reading doesn't say when it began, so a time has to be typed for it"
    with scenarios, test_tabs {
  play(() => {
    valley = new_valley()
    road = add_landmark(valley.admin, valley.ozi, "Road")
    tab = valley.admin.open_tab("/")
    kept = earlier_round.replace("VILLAGE", valley.ozi).replace("LANDMARK", road)
    tab.store(:unsent, "stet-draft/6f8149a2-b9d2-4791-a823-fa283ca921ac", kept)
    wait(3h)
    tab.visit("/villages/{valley.ozi}/report")
    tab.type("Note", "At dawn")
    tab.click("By time")
    tab.click("Save the reports")
    expect tab.value("When you saw it") == "" and tab.count(css(".field-error")) == 1
    expect tab.attribute("Road was wet", "aria-pressed") == "true"
  })
}
