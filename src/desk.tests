import calls
import test_tabs { css }
import server/scenarios { becomes_true }
import ./account { joined }
import ./main { play }
import ./people { invited }
import ./valley { acknowledge, new_valley }

test "the desk previews a height, and puts the villages to ring first" with scenarios, test_tabs {
  play(() => {
    valley = new_valley()
    valley.survey_ozi()
    (ann, bo) = (valley.volunteer("ann", valley.ozi), valley.volunteer("bo", valley.kipini))
    joined("cy").send(Server.team.offer(valley.ozi))
    account = ann.open_tab("/account")
    account.type("Phone number", "0712 345678")
    account.click("Save the number")

    tab = invited("femi", :forecaster).0.open_tab("/gauges/{valley.gauge}")
    expect tab.texts(css("tbody tr"))
      == ["Kipini 0 landmarks None bo", "Ozi 5 landmarks None ann 0712 345678"]
    expect tab.attribute("0712 345678", "href") == "tel:0712345678"
    tab.type("Peak height, in meters", "9.5")
    expect tab.texts(css(".tally li")) == ["3 likely flooded", "1 unknown", "1 previously dry"]
    expect tab.is_visible("This is a preview of 9.50 m, which hasn't been posted.")

    tab.type("Peak height, in meters", "8")
    tab.click("Post")
    tab.click("Post it")
    expect tab.is_visible("0 of 2 have acknowledged.")
    acknowledge(bo, valley.kipini)
    expect becomes_true(5s, () => tab.is_visible("1 of 2 have acknowledged."))
    expect tab.texts(css("tbody tr")) == [
      "Ozi 1 likely flooded 1 possibly flooded 1 unknown 2 previously dry Not acknowledged ann 0712 345678",
      "Kipini 0 landmarks Acknowledged at 8.00 m bo",
    ]
  })
}

test "a phone number is checked, and can be removed" with scenarios, test_tabs {
  play(() => {
    ann = joined("ann")
    _ = ann.send(Server.phones.set_mine(calls.Edit.of(none, some("0712 345678"))))
    tab = ann.open_tab("/account")
    tab.type("Phone number", "ask Bo")
    tab.click("Save the number")
    expect tab.is_visible("Enter a phone number, such as +254 712 345678.")
    tab.type("Phone number", "")
    tab.click("Save the number")
    expect ann.send(Server.phones.mine()) is none
  })
}

test "a number's link dials it as a phone would need" with scenarios, test_tabs {
  play(() => {
    valley = new_valley()
    typed = "+254 (0)712 345-678"
    ann = valley.volunteer("ann", valley.ozi)
    _ = ann.send(Server.phones.set_mine(calls.Edit.of(none, some(typed))))
    tab = valley.admin.open_tab("/gauges/{valley.gauge}")
    expect tab.attribute(typed, "href") == "tel:+254712345678"
  })
}

test "however a number is written, its link has just what's dialed" with scenarios, test_tabs {
  play(() => {
    valley = new_valley()
    ann = valley.volunteer("ann", valley.ozi)
    var last: Text? = none
    for (start, dialed) in [
      ("0", "0"), ("(0)", "0"), ("+254", "+254"), (" (+254)", "+254"), ("+254 (0)", "+254"),
      ("00254 (0)", "00254"),
    ] {
      for gap in ["", " ", "-", "."] {
        typed = "{start}{gap}712{gap}305{gap}670"
        last = ann.send(Server.phones.set_mine(calls.Edit.of(last, some(typed))))
        tab = valley.admin.open_tab("/gauges/{valley.gauge}")
        expect tab.attribute(css(".contacts a"), "href") == "tel:{dialed}712305670"
        tab.close()
      }
    }
  })
}
