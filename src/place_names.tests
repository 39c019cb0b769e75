import calls { Edit }
import server/scenarios
import ./gauges { GaugeDetails }
import ./main { play }
import ./valley { add_gauge, add_landmark, new_valley, rename }
import ./villages

test "a name can't break a line, be invisible, or look like another's" with scenarios {
  play(() => {
    valley = new_valley()
    admin = copy valley.admin
    _ = add_gauge(admin, "Old ferry")
    _ = admin.send(Server.villages.add(valley.gauge, "Old ferry"))
    _ = add_landmark(admin, valley.ozi, "Old ferry")
    well = add_landmark(admin, valley.ozi, "Well")
    for name in [
      "A\nPreviously dry: Market road",
      "A\u{2028}B",
      "\u{3164}",
      "Old  ferry",
      "Old\u{200b} ferry",
    ] {
      expect add_landmark(admin, valley.ozi, name) fails e and e.field == "name"
      expect rename(admin, valley.ozi, well, name) fails e and e.field == "name"
      expect add_gauge(admin, name) fails e and e.field == "name"
      expect admin.send(Server.villages.add(valley.gauge, name)) fails e and e.field == "name"
      expect admin.send(Server.villages.rename(valley.ozi, Edit.of("Ozi", name))) fails e
        and e.field == "name"
    }

    gauge = GaugeDetails { name: "Weir", river: "Tana\nRiver", top: 9 }
    expect admin.send(Server.gauges.add(gauge)) fails e and e.field == "river"
  })
}
