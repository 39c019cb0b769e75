import test_tabs
import server/scenarios
import ./account { signed_in }
import ./main { play }

test "a coordinator adds a gauge and corrects it" with scenarios, test_tabs {
  play(() => {
    tab = signed_in("admin").open_tab("/places")
    tab.click("Add a gauge")
    tab.type("Gauge name", "Garsen Brige")
    tab.type("River", "Tana River")
    tab.type("Top of its scale, in meters", "-12")
    tab.click("Save")
    expect tab.is_visible("Enter a height in meters, such as 8.45.")
    tab.type("Top of its scale, in meters", "12")
    tab.click("Save")
    tab.click("Edit Garsen Brige")
    tab.type("Gauge name", "Garsen Bridge")
    tab.click("Save")
    expect tab.is_visible("Tana River · reads up to 12.00 m")
  })
}

test "two gauges can't have the same name" with scenarios {
  play(() => {
    admin = signed_in("admin")
    _ = admin.send(Server.gauges.add(GaugeDetails { name: "Weir", river: "Tana", top: 9 }))
    again = GaugeDetails { name: " weir", river: "Athi", top: 5 }
    expect admin.send(Server.gauges.add(again)) fails e and e.field == "name"
  })
}
