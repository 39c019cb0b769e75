import test_tabs { css, open_tab }
import server/scenarios { anonymous, becomes_true }
import ./account { joined }
import ./main { play }
import ./people { invited }
import ./reports
import ./team
import ./valley { add_landmark, new_valley, redirect, rename, report, staffed_valley }

test "a volunteer adds a landmark, corrects it, takes it off the board and puts it back"
    with scenarios, test_tabs {
  play(() => {
    valley = new_valley()
    tab = valley.volunteer("ann", valley.ozi).open_tab("/villages/{valley.ozi}/landmarks")
    tab.click("Add a landmark")
    tab.type("Name", "School step")
    tab.type("Kind", "school")
    tab.click("Save")
    tab.click("School step")
    tab.click("Edit")
    tab.type("Name", "School steps")
    tab.type("Where to look", "The bottom step")
    tab.click("Save")
    expect tab.is_visible("School steps") and tab.is_visible("The bottom step")

    tab.click("Take off the board")
    tab.click("Take it off")
    visitor = open_tab("/villages/{valley.ozi}/landmarks", browser: "visitor")
    expect visitor.texts(css(".retired a")) == ["School steps"]
    expect not visitor.is_visible("Add a landmark")
    tab.click("Put back on the board")
    visitor.reload()
    expect visitor.is_visible("School steps") and visitor.count(css(".retired")) == 0
  })
}

test "nobody from outside the village changes its landmarks" with scenarios {
  play(() => {
    valley = new_valley()
    (ozi, road) = (valley.ozi, add_landmark(valley.admin, valley.ozi, "Road"))
    (neighbor, hopeful) = (valley.volunteer("ann", valley.bare), joined("bo"))
    hopeful.send(Server.team.offer(ozi))
    change = Edit.of(Details { name: "Road" }, Details { name: "Path" })
    for outsider in [copy neighbor, hopeful, invited("femi", :forecaster).0] {
      expect add_landmark(outsider, ozi, "Well") fails e and e.kind is :forbidden
      expect outsider.send(Server.landmarks.update(ozi, road, change)) fails e
        and e.kind is :forbidden
      expect outsider.send(Server.landmarks.set_retired(ozi, road, true)) fails e
        and e.kind is :forbidden
    }

    expect neighbor.send(Server.landmarks.set_retired(valley.bare, road, true)) fails e
      and e.kind is :not_found
    expect add_landmark(anonymous(), ozi, "Well") fails e and e.kind is :signed_out
  })
}

test "names differ within a village, and it has room for 100" with scenarios {
  play(() => {
    valley = new_valley()
    (admin, ozi) = (copy valley.admin, valley.ozi)
    road = add_landmark(admin, ozi, "Road")
    _ = add_landmark(admin, valley.bare, "Road")
    expect add_landmark(admin, ozi, "road ") fails e and e.field == "name"

    for number in 2..=100 { _ = add_landmark(admin, ozi, "House {number}") }
    expect add_landmark(admin, ozi, "Well") fails e and e.message.contains("100 landmarks")
    admin.send(Server.landmarks.set_retired(ozi, road, true))
    _ = add_landmark(admin, ozi, "Well")
    expect admin.send(Server.landmarks.set_retired(ozi, road, false)) fails e
      and e.message.contains("100 landmarks")
  })
}

test "a landmark stays on the board until the all clear" with scenarios, test_tabs {
  play(() => {
    valley = new_valley()
    road = add_landmark(valley.admin, valley.ozi, "Road")
    retiring = Server.landmarks.set_retired(valley.ozi, road, true)
    valley.forecast(9)
    expect valley.admin.send(retiring) fails e and e.message.contains("until the all clear")
    expect not valley.admin.open_tab("/villages/{valley.ozi}/landmarks/{road}")
      .is_visible("Take off the board")
    valley.all_clear()
    valley.admin.send(retiring)
  })
}

test "a landmark keeps its name and its directions until the all clear, but its kind can change"
    with scenarios, test_tabs {
  play(() => {
    valley = new_valley()
    ann = valley.volunteer("ann", valley.ozi)
    steps = add_landmark(ann, valley.ozi, "School steps")
    valley.forecast(9)
    expect rename(each(ann, valley.admin), valley.ozi, steps, "Clinic") fails e
      and e.field == "name"
    expect redirect(each(ann, valley.admin), valley.ozi, steps, "The top step") fails e
      and e.field == "directions"

    tab = ann.open_tab("/villages/{valley.ozi}/landmarks/{steps}")
    tab.click("Edit")
    tab.type("Name", "Clinic")
    tab.type("Where to look", "The bottom step")
    tab.click("Save")
    expect tab.is_visible("A landmark can't be renamed until the all clear.")
    tab.type("Name", "School steps")
    tab.click("Save")
    expect tab.is_visible("Where to look can't be changed until the all clear.")
    tab.type("Where to look", "")
    tab.type("Kind", "school")
    tab.click("Save")
    expect ann.send(Server.landmarks.one(valley.ozi, steps)).details
      == Details { name: "School steps", kind: :school }

    valley.all_clear()
    rename(ann, valley.ozi, steps, "Clinic")
    redirect(ann, valley.ozi, steps, "The gate")
    expect ann.send(Server.landmarks.one(valley.ozi, steps)).details
      == Details { name: "Clinic", kind: :school, directions: "The gate" }
  })
}

test "only a coordinator renames or moves a landmark that has a report" with scenarios, test_tabs {
  play(() => {
    (valley, crew) = staffed_valley()
    valley.report_road_and_steps(crew.ann)
    steps = valley.steps()
    tab = crew.ann.open_tab("/villages/{valley.ozi}/landmarks/{steps}")
    (field, saved) = each(("Name", "School steps"), ("Where to look", ""))
    tab.click("Edit")
    tab.type(field, "Down the bank")
    tab.click("Save")
    expect tab.has_text(css("dialog"), "Ask one, or list the other place as a new landmark.")
    tab.type(field, saved)
    tab.type("Kind", "school")
    tab.click("Save")
    anns = crew.ann.send(Server.landmarks.one(valley.ozi, steps)).details
    expect anns == Details { name: "School steps", kind: :school }

    mended = Details { name: "Clinic steps", kind: :clinic, directions: "The bottom step" }
    _ = valley.admin.send(Server.landmarks.update(valley.ozi, steps, Edit.of(anns, mended)))
    tab.reload()
    expect tab.texts(css("main hgroup h2, main hgroup h2 + p, .evidence"))
      == ["Clinic steps", "The bottom step", "Seen dry up to 11.00 m. No reports above that."]
  })
}

test "a volunteer renames a landmark until it's reported on, and again once that's withdrawn"
    with scenarios {
  play(() => {
    (valley, crew) = staffed_valley()
    valley.report_road_and_steps(crew.ann)
    (ann, ozi) = (copy crew.ann, valley.ozi)
    well = add_landmark(ann, ozi, "Wel")
    rename(ann, ozi, well, "Well")
    report(ann, ozi, well, :dry, 9)
    expect rename(ann, ozi, well, "Pump") fails e and e.kind is :forbidden
    id = copy ann.send(Server.reports.list(ozi, well))[0].id
    ann.send(Server.reports.withdraw(ozi, well, id, "A slip"))
    rename(ann, ozi, well, "Pump")

    valley.forecast(9)
    expect redirect(
      each(ann, valley.admin),
      ozi,
      each(well, valley.steps()),
      "Down the bank",
    ) fails e and e.message.contains("until the all clear")
  })
}

test "the chart draws each landmark's range, and tries other heights" with scenarios, test_tabs {
  play(() => {
    valley = new_valley()
    valley.survey_ozi()
    tab = open_tab("/villages/{valley.ozi}/landmarks")
    expect tab.is_visible("This isn't a forecast. Slide to try any height.")
    valley.forecast(9)
    expect becomes_true(5s, () => tab.is_visible("If the river reaches 9.00 m"))
    expect tab.texts(css(".chart-name a"))
      == ["Market road", "School steps", "Clinic gate", "Mosque", "Well"]
    expect tab.texts(css(".verdict"))
      == ["Likely flooded", "Likely flooded", "Possibly flooded", "Previously dry", "Unknown"]

    // The scale runs from 6 m to 11 m, and the market road is wet from 8 m.
    expect tab.texts(css(".ticks span")) == ["6 m", "7 m", "8 m", "9 m", "10 m", "11 m"]
    road = ".chart-row:nth-child(2) .bar"
    expect tab.attribute(css("{road} .is-likely_flooded"), "style") == "width: 60%;"
    expect tab.attribute(css("{road} i"), "style") == "left: 60%;"
    expect tab.count(css(".chart-row:nth-child(4) .bar .is-previously_dry")) == 0

    tab.type("River height to try", "700")
    expect tab.texts(css(".verdict"))
      == ["Previously dry", "Previously dry", "Possibly flooded", "Previously dry", "Unknown"]
    tab.click("Go back to 9.00 m")
    expect tab.is_visible("That's the forecast. Slide to try another height.")
  })
}
