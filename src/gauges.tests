import test_tabs { css, open_tab }
import server/scenarios { becomes_true }
import ./account { signed_in }
import ./main { play }

test "a coordinator adds a gauge and corrects it, and a visitor sees it" with scenarios, test_tabs {
  play(() => {
    visitor = open_tab("/", browser: "visitor")
    expect visitor.is_visible("This board hasn't been set up yet.")

    tab = signed_in("admin").open_tab("/places")
    tab.click("Add a gauge")
    tab.type("Gauge name", "Garsen Brige")
    tab.type("River", "Tana River")
    tab.type("Top of its scale, in meters", "-12")
    tab.click("Save")
    expect tab.is_visible("Enter a height in meters, such as 8.45.")
    tab.type("Top of its scale, in meters", "12")
    tab.click("Save")
    tab.click("Edit Garsen Brige")
    tab.type("Gauge name", "Garsen Bridge")
    tab.click("Save")
    expect tab.is_visible("Tana River · reads up to 12.00 m")
    expect becomes_true(5s, () => visitor.texts(css("main h2")) == ["Garsen Bridge"])
  })
}

test "two gauges can't have the same name" with scenarios {
  play(() => {
    admin = signed_in("admin")
    _ = admin.send(Server.gauges.add(GaugeDetails { name: "Weir", river: "Tana", top: 9 }))
    again = GaugeDetails { name: " weir", river: "Athi", top: 5 }
    expect admin.send(Server.gauges.add(again)) fails e and e.field == "name"
  })
}
