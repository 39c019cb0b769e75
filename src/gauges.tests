import test_tabs
import server/scenarios
import ./account { signed_in }
import ./main { play }
import ./valley { new_valley }

test "a coordinator adds a gauge and corrects it" with scenarios, test_tabs {
  play(() => {
    tab = signed_in("admin").open_tab("/places")
    tab.click("Add a gauge")
    tab.type("Gauge name", "Garsen Brige")
    tab.type("River", "Tana River")
    tab.type("Top of its scale, in meters", "-12")
    tab.click("Save")
    expect tab.is_visible("Enter a height in meters, such as 8.45.")
    tab.type("Top of its scale, in meters", "12")
    tab.click("Save")
    tab.click("Edit Garsen Brige")
    tab.type("Gauge name", "Garsen Bridge")
    tab.click("Save")
    expect tab.is_visible("Tana River · reads up to 12.00 m")
  })
}

test "two gauges can't have the same name" with scenarios {
  play(() => {
    admin = signed_in("admin")
    _ = admin.send(Server.gauges.add(GaugeDetails { name: "Weir", river: "Tana", top: 9 }))
    again = GaugeDetails { name: " weir", river: "Athi", top: 5 }
    expect admin.send(Server.gauges.add(again)) fails e and e.field == "name"
  })
}

test "during a warning, only the top of a gauge's scale can change" with scenarios, test_tabs {
  play(() => {
    valley = new_valley()
    valley.forecast(9)
    tab = valley.admin.open_tab("/places")
    tab.click("Edit Bridge")
    tab.type("Gauge name", "Old bridge")
    tab.click("Save")
    expect tab.is_visible("A gauge can't be renamed until the all clear.")
    tab.type("Gauge name", "Bridge")
    tab.type("River", "Tana")
    tab.click("Save")
    expect tab.is_visible("A river can't be renamed until the all clear.")
    tab.type("River", "Tana River")
    tab.type("Top of its scale, in meters", "15")
    tab.click("Save")
    expect tab.is_visible("Tana River · reads up to 15.00 m")

    valley.all_clear()
    tab.click("Edit Bridge")
    tab.type("Gauge name", "Old bridge")
    tab.type("River", "Tana")
    tab.click("Save")
    expect tab.is_visible("Old bridge") and tab.is_visible("Tana · reads up to 15.00 m")
  })
}
