import test_tabs { css, open_tab }
import server/scenarios
import ./account { joined }
import ./board
import ./main { play }
import ./valley { add_gauge, add_landmark, new_valley, set_travel_time, staffed_valley, status_of }

test "a visitor sees each village under its own gauge" with scenarios, test_tabs {
  play(() => {
    visitor = open_tab("/", browser: "visitor")
    expect visitor.is_visible("This board hasn't been set up yet.")

    admin = new_valley().admin
    _ = (add_gauge(admin, "Hola"), add_gauge(admin, "Unused"))
    tab = admin.open_tab("/places")
    tab.click("Add a village to Hola")
    tab.type("Village name", "Wenge")
    tab.click("Save")
    tab.click("Rename Wenge")
    tab.type("Village name", "Wenje")
    tab.click("Save")

    visitor.reload()
    expect visitor.texts(css(".river h2, .river h3")) == ["Bridge", "Bare", "Ozi", "Hola", "Wenje"]
  })
}

test "a village needs a real gauge, and a name of its own" with scenarios {
  play(() => {
    valley = new_valley()
    expect valley.admin.send(Server.villages.add("nowhere", "Mnazini")) fails e
      and e.kind is :not_found
    expect valley.admin.send(Server.villages.add(valley.gauge, "OZI")) fails e and e.field == "name"
    renaming = Server.villages.rename(valley.bare, Edit.of("Bare", "Ozi"))
    expect valley.admin.send(renaming) fails e and e.field == "name"
  })
}

test "a member can't open the coordinator's screen of places" with scenarios, test_tabs {
  play(() => {
    tab = joined("ann").open_tab("/places")
    expect tab.is_visible("Go to the board") and not tab.is_visible("Add a gauge")
  })
}

test "a village can be removed only until it has a landmark" with scenarios, test_tabs {
  play(() => {
    valley = new_valley()
    ann = valley.volunteer("ann", valley.bare)
    _ = add_landmark(valley.admin, valley.ozi, "Road")
    valley.forecast(9)
    valley.all_clear()
    tab = valley.admin.open_tab("/places")
    expect not tab.is_visible("Remove Ozi")
    expect valley.admin.send(Server.villages.remove(valley.ozi)) fails e and e.kind is :invalid

    tab.click("Remove Bare")
    tab.click("Remove it")
    expect ann.send(Server.board.rivers())[0].tiles.map(tile => copy tile.name) == ["Ozi"]
    expect ann.open_tab("/villages/{valley.bare}", browser: "phone")
      .is_visible("There's no such village on this board.")
  })
}

test "a village keeps its name and its place until the all clear" with scenarios, test_tabs {
  play(() => {
    valley = new_valley()
    admin = copy valley.admin
    wenje = admin.send(Server.villages.add(add_gauge(admin, "Adu"), "Wenge"))
    valley.forecast(9)
    tab = admin.open_tab("/places")
    tab.click("Remove Bare")
    tab.click("Remove it")
    expect tab.has_text(css("body"), "A village can't be removed until the all clear.")
    tab.click("Rename Ozi")
    tab.type("Village name", "Ozi Hill")
    tab.click("Save")
    expect tab.is_visible("A village can't be renamed until the all clear.")

    _ = admin.send(Server.villages.rename(wenje, Edit.of("Wenge", "Wenje")))
    added = admin.send(Server.villages.add(valley.gauge, "Mnazini"))
    expect status_of(admin, added).standing.is_empty()

    valley.all_clear()
    tab.click("Save")
    admin.send(Server.villages.remove(valley.bare))
    expect open_tab("/", browser: "visitor").texts(css(".river h3"))
      == ["Wenje", "Mnazini", "Ozi Hill"]
  })
}

test "a coordinator sets a travel time of up to 72 hours, but not during a warning"
    with scenarios, test_tabs {
  play(() => {
    (valley, crew) = staffed_valley()
    admin = copy valley.admin
    visitor = open_tab("/villages/{valley.ozi}", browser: "visitor")
    expect visitor.is_visible("Travel time from the gauge: 0 hours")
    for person in [copy crew.fay, copy crew.ann] {
      expect set_travel_time(person, valley.ozi, 8) fails e and e.kind is :forbidden
    }

    tab = admin.open_tab("/places")
    tab.click("Travel time to Ozi")
    for hours in ["73", "-1"] {
      tab.type("Travel time, in hours", hours)
      tab.click("Save")
      expect tab.is_visible("Enter a whole number of hours, from 0 to 72.")
    }

    tab.type("Travel time, in hours", "72")
    tab.click("Save")
    _ = admin.send(Server.villages.rename(valley.ozi, Edit.of("Ozi", "Ozi Hill")))
    visitor.reload()
    expect visitor.is_visible("Travel time from the gauge: 72 hours")

    valley.forecast(9)
    tab.click("Travel time to Bare")
    tab.type("Travel time, in hours", "1")
    tab.click("Save")
    expect tab.is_visible("A travel time can't be changed until the all clear.")
    valley.all_clear()
    tab.click("Save")
    expect tab.texts(css("li small"))
      == ["Travel time from the gauge: 1 hour", "Travel time from the gauge: 72 hours"]
  })
}

test "a village is given its travel time as it's added, even during a warning"
    with scenarios, test_tabs {
  play(() => {
    (valley, crew) = staffed_valley()
    valley.forecast(9)
    tab = valley.admin.open_tab("/places")
    tab.click("Add a village to Bridge")
    tab.type("Village name", "Kipini")
    for hours in ["73", "-1"] {
      tab.type("Travel time, in hours", hours)
      tab.click("Save")
      expect tab.is_visible("Enter a whole number of hours, from 0 to 72.")
    }

    tab.type("Travel time, in hours", "1.5")
    tab.click("Save")
    expect tab.is_visible("Enter a whole number.")
    tab.type("Travel time, in hours", "8")
    tab.click("Save")
    tab.click("Add a village to Bridge")
    tab.type("Village name", "Mnazini")
    tab.click("Save")
    expect tab.texts(css("li > div"))[1..3] == [
      "Kipini Travel time from the gauge: 8 hours",
      "Mnazini Travel time from the gauge: 0 hours",
    ]

    tab.click("Travel time to Kipini")
    tab.type("Travel time, in hours", "9")
    tab.click("Save")
    expect tab.is_visible("A travel time can't be changed until the all clear.")
    tab.click("Cancel")
    tab.click("Kipini")
    expect tab.is_visible("Travel time from the gauge: 8 hours")
  })
}
