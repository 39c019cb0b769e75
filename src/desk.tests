import calls
import test_tabs { css }
import time
import server/scenarios { becomes_true }
import ./account { joined }
import ./main { play }
import ./people { invited }
import ./reports
import ./valley {
  acknowledge, add_gauge, add_landmark, last_week, new_valley, report, report_for, set_travel_time,
  staffed_valley,
}

test "the desk previews a height, and puts the villages to ring first" with scenarios, test_tabs {
  play(() => {
    valley = new_valley()
    valley.survey_ozi()
    (ann, bo) = (valley.volunteer("ann", valley.ozi), valley.volunteer("bo", valley.bare))
    joined("cy").send(Server.team.offer(valley.ozi))
    account = ann.open_tab("/account")
    account.type("Phone number", "0712 345678")
    account.click("Save the number")

    tab = invited("femi", :forecaster).0.open_tab("/gauges/{valley.gauge}")
    expect tab.texts(css("tbody tr"))
      == ["Bare 0 landmarks None bo", "Ozi 5 landmarks None ann 0712 345678"]
    expect tab.attribute("0712 345678", "href") == "tel:0712345678"
    tab.type("Peak height, in meters", "9.5")
    expect tab.texts(css(".tally li")) == ["3 likely flooded", "1 unknown", "1 previously dry"]
    expect tab.is_visible("This is a preview of 9.50 m, which hasn't been posted.")

    tab.type("Peak height, in meters", "8")
    tab.click("Post")
    tab.click("Post it")
    expect tab.is_visible("0 of 2 have acknowledged.")
    acknowledge(bo, valley.bare)
    expect becomes_true(5s, () => tab.is_visible("1 of 2 have acknowledged."))
    expect tab.texts(css("tbody tr")) == [
      "Ozi 1 likely flooded 1 possibly flooded 1 unknown 2 previously dry Not acknowledged ann 0712 345678 Note a call",
      "Bare No landmarks are listed, so the risk is unknown. Acknowledged at 8.00 m bo",
    ]
  })
}

test "a phone number is checked, and can be removed" with scenarios, test_tabs {
  play(() => {
    ann = joined("ann")
    _ = ann.send(Server.phones.set_mine(calls.Edit.of(none, some("0712 345678"))))
    tab = ann.open_tab("/account")
    tab.type("Phone number", "ask Bo")
    tab.click("Save the number")
    expect tab.is_visible("Enter a phone number, such as +254 712 345678.")
    tab.type("Phone number", "")
    tab.click("Save the number")
    expect ann.send(Server.phones.mine()) is none
  })
}

test "a number's link dials it as a phone would need" with scenarios, test_tabs {
  play(() => {
    valley = new_valley()
    typed = "+254 (0)712 345-678"
    ann = valley.volunteer("ann", valley.ozi)
    _ = ann.send(Server.phones.set_mine(calls.Edit.of(none, some(typed))))
    tab = valley.admin.open_tab("/gauges/{valley.gauge}")
    expect tab.attribute(typed, "href") == "tel:+254712345678"
  })
}

test "however a number is written, its link has just what's dialed" with scenarios, test_tabs {
  play(() => {
    valley = new_valley()
    ann = valley.volunteer("ann", valley.ozi)
    var last: Text? = none
    for (start, dialed) in [
      ("0", "0"), ("(0)", "0"), ("+254", "+254"), (" (+254)", "+254"), ("+254 (0)", "+254"),
      ("00254 (0)", "00254"),
    ] {
      for gap in ["", " ", "-", "."] {
        typed = "{start}{gap}712{gap}305{gap}670"
        last = ann.send(Server.phones.set_mine(calls.Edit.of(last, some(typed))))
        tab = valley.admin.open_tab("/gauges/{valley.gauge}")
        expect tab.attribute(css(".contacts a"), "href") == "tel:{dialed}712305670"
        tab.close()
      }
    }
  })
}

test "the desk counts its waiting reports, by the moment at the gauge" with scenarios, test_tabs {
  play(() => {
    (valley, crew) = staffed_valley()
    admin = copy valley.admin
    wenje = admin.send(Server.villages.add(add_gauge(admin, "Weir"), "Wenje"))
    report_for(admin, wenje, add_landmark(admin, wenje, "Ferry"), :wet, last_week("07:00"))
    set_travel_time(admin, valley.ozi, 3)
    report(crew.ann, valley.ozi, valley.road(), :wet, 8)
    report_for(crew.ann, valley.ozi, valley.road(), :wet, last_week("10:00"))
    report_for(crew.ann, valley.ozi, valley.steps(), :dry, last_week("10:00"))
    for clock in ["07:00", "10:00", "20:00"] {
      report_for(crew.bo, valley.bare, valley.well(), :dry, last_week(clock))
    }

    slip = copy admin.send(Server.reports.list(valley.bare, valley.well()))[2].id
    admin.send(Server.reports.withdraw(valley.bare, valley.well(), slip, "A slip"))
    tab = crew.fay.open_tab("/gauges/{valley.gauge}")
    expect tab.is_visible("4 reports are waiting for readings.")
    expect tab.texts(css(".waiting tbody tr"))
      == ["Feb 23, 2027, 10:00 AM 1", "Feb 23, 2027, 7:00 AM 3"]

    tab.type("What the gauge read, in meters", "8")
    tab.type("When it was read", "2027-02-23T07:00")
    tab.click("Log it")
    expect tab.texts(css(".waiting tbody tr")) == ["Feb 23, 2027, 10:00 AM 1"]
  })
}

// These are the first date that can be typed, and the first moment that can be sent. A travel time
// goes back from there.
test "a report for the earliest time that there is can't break the desk" with scenarios, test_tabs {
  play(() => {
    (valley, crew) = staffed_valley()
    set_travel_time(valley.admin, valley.ozi, 72)
    earliest = Moment.from_ms(each(time.min_millis, -576_460_752_303_423))
    report_for(crew.ann, valley.ozi, valley.road(), :wet, earliest)
    tab = crew.fay.open_tab("/gauges/{valley.gauge}")
    expect tab.is_visible("1 report is waiting for readings.")
    expect tab.count(css(".waiting tbody tr")) == 1
    tab.visit("/villages/{valley.ozi}/landmarks/{valley.road()}")
    expect tab.count(css("tbody tr")) == 1
  })
}
