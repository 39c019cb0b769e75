// Who may report and withdraw. The form has its scenes in report_form.tests.
import test_tabs { css, open_tab }
import server/scenarios
import ./main { play }
import ./people { invited }
import ./team
import ./valley { add_landmark, new_valley, report, staffed_valley, today }

test "nobody reports on another village's landmark" with scenarios, test_tabs {
  play(() => {
    valley = new_valley()
    road = add_landmark(valley.admin, valley.ozi, "Road")
    (neighbor, (femi, _)) = (valley.volunteer("ann", valley.bare), invited("femi", :forecaster))
    expect report(each(neighbor, femi), valley.ozi, road, :dry, 9) fails e and e.kind is :forbidden
    expect report(neighbor, valley.bare, road, :dry, 9) fails e and e.kind is :not_found
    expect neighbor.open_tab("/villages/{valley.ozi}/report")
      .is_visible("Only Ozi's volunteers can report on its landmarks.")
  })
}

test "a round that names a landmark twice saves nothing" with scenarios {
  play(() => {
    valley = new_valley()
    road = add_landmark(valley.admin, valley.ozi, "Road")
    seen = Observation { landmark_id: road, condition: :dry }
    round = Round { height: 8, day: time.date(Moment.epoch()), observations: [seen, seen] }
    expect valley.admin.send(Server.reports.add(valley.ozi, round)) fails e and e.kind is :invalid
    expect valley.admin.send(Server.landmarks.one(valley.ozi, road)).evidence.highest_dry is none
  })
}

test "withdrawing a mistaken report ends a conflict, and leaves it on record"
    with scenarios, test_tabs {
  play(() => {
    valley = new_valley()
    (ann, bo) = (valley.volunteer("ann", valley.ozi), valley.volunteer("bo", valley.ozi))
    road = add_landmark(ann, valley.ozi, "Road")
    report(bo, valley.ozi, road, :wet, 8)
    report(ann, valley.ozi, road, :dry, 10)
    report(bo, valley.ozi, road, :dry, 7)
    tab = ann.open_tab("/villages/{valley.ozi}/landmarks/{road}")
    expect tab.is_visible("Reports conflict: wet at 8.00 m, but dry at 10.00 m.")
    expect tab.texts(css("tbody button")) == ["Withdraw"]

    tab.click("Withdraw dry at 10.00 m")
    tab.type("Why is it wrong?", "That was the other road")
    tab.click("Withdraw it")
    expect tab.is_visible("Seen dry at 7.00 m, and wet at 8.00 m.")
    expect tab.texts(css("tbody tr")) == [
      "10.00 m dry, withdrawn Nov 20, 2023 ann Withdrawn by ann: That was the other road",
      "8.00 m wet Nov 20, 2023 bo",
      "7.00 m dry Nov 20, 2023 bo",
    ]

    visitor = open_tab(tab.address(), browser: "visitor")
    expect visitor.texts(css("tbody tr"))[0] == "10.00 m dry, withdrawn Nov 20, 2023"
  })
}

test "a withdrawal needs a reason, which only the village's own people see"
    with scenarios, test_tabs {
  play(() => {
    (valley, crew) = staffed_valley()
    seen = Observation { landmark_id: valley.road(), condition: :wet }
    day = time.date(today("09:00"))
    round = Round { height: 7, day, observations: [seen], note: "At dawn" }
    crew.ann.send(Server.reports.add(valley.ozi, round))
    tab = valley.admin.open_tab("/villages/{valley.ozi}/landmarks/{valley.road()}")
    tab.click("Withdraw wet at 7.00 m")
    tab.type("Why is it wrong?", " ")
    tab.click("Withdraw it")
    expect tab.texts(css(".field-error")) == ["Say why, in up to 300 characters."]
    tab.type("Why is it wrong?", "Wrong road")
    tab.click("Withdraw it")
    expect tab.count(css("dialog")) == 0

    withdrawn = "7.00 m wet, withdrawn Mar 1, 2027"
    expect crew.cy.open_tab(tab.address()).texts(css("tbody tr"))
      == ["{withdrawn} ann At dawn (Withdrawn by Coordinator: Wrong road)"]
    expect open_tab(tab.address(), browser: "visitor").texts(css("tbody tr")) == [withdrawn]
  })
}

test "only its author or a coordinator withdraws a report, and only once" with scenarios {
  play(() => {
    valley = new_valley()
    (ann, bo) = (valley.volunteer("ann", valley.ozi), valley.volunteer("bo", valley.ozi))
    road = add_landmark(ann, valley.ozi, "Road")
    report(ann, valley.ozi, road, :wet, 8)
    id = copy ann.send(Server.reports.list(valley.ozi, road))[0].id
    withdrawing = Server.reports.withdraw(valley.ozi, road, id, "A slip")
    expect bo.send(withdrawing) fails e and e.kind is :forbidden
    valley.admin.send(withdrawing)
    expect ann.send(withdrawing) fails e and e.message == "That report has already been withdrawn."
  })
}

test "someone who has stepped down can no longer withdraw their reports" with scenarios {
  play(() => {
    valley = new_valley()
    ann = valley.volunteer("ann", valley.ozi)
    road = add_landmark(ann, valley.ozi, "Road")
    report(ann, valley.ozi, road, :wet, 8)
    ann.send(Server.team.remove(calls.Seen.of(ann.send(Server.team.list(valley.ozi))[0].place)))
    listed = copy ann.send(Server.reports.list(valley.ozi, road))[0]
    expect not listed.may_withdraw
    expect ann.send(Server.reports.withdraw(valley.ozi, road, listed.id, "Spite")) fails e
      and e.kind is :forbidden
  })
}
