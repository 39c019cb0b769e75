import calls { Edit }
import server/scenarios
import ./gauges { GaugeDetails }
import ./landmarks
import ./main { play }
import ./valley { add_gauge, add_landmark, new_valley, rename, staffed_valley }
import ./villages

test "a name can't break a line, be invisible, or look like another's" with scenarios {
  play(() => {
    valley = new_valley()
    admin = copy valley.admin
    _ = add_gauge(admin, "Old ferry")
    _ = admin.send(Server.villages.add(valley.gauge, "Old ferry"))
    _ = add_landmark(admin, valley.ozi, "Old ferry")
    well = add_landmark(admin, valley.ozi, "Well")
    for name in [
      "A\nPreviously dry: Market road",
      "A\u{2028}B",
      "\u{3164}",
      "Old  ferry",
      "Old\u{200b} ferry",
    ] {
      expect add_landmark(admin, valley.ozi, name) fails e and e.field == "name"
      expect rename(admin, valley.ozi, well, name) fails e and e.field == "name"
      expect add_gauge(admin, name) fails e and e.field == "name"
      expect admin.send(Server.villages.add(valley.gauge, name)) fails e and e.field == "name"
      expect admin.send(Server.villages.rename(valley.ozi, Edit.of("Ozi", name))) fails e
        and e.field == "name"
    }

    gauge = GaugeDetails { name: "Weir", river: "Tana\nRiver", top: 9 }
    expect admin.send(Server.gauges.add(gauge)) fails e and e.field == "river"
  })
}

test "a name is taken by any other place of its kind, and never by its own" with scenarios {
  play(() => {
    (valley, crew) = staffed_valley()
    admin = copy valley.admin
    expect admin.send(Server.villages.add(add_gauge(admin, "Weir"), "OZI")) fails e
      and e.message == "There's already a village with that name. Add its district."
    expect add_gauge(admin, "bridge") fails e
      and e.message == "There's already a gauge with that name."
    expect admin.send(Server.villages.rename(valley.bare, Edit.of("Bare", "BARE"))) == "BARE"
    rename(crew.ann, valley.ozi, valley.road(), "MARKET ROAD")

    ferry = add_landmark(crew.ann, valley.ozi, "Ferry")
    crew.ann.send(Server.landmarks.set_retired(valley.ozi, ferry, true))
    expect add_landmark(crew.ann, valley.ozi, "ferry") fails e
      and e.message == "This village already has a landmark with that name."
  })
}
