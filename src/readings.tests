import tasks
import test_tabs { css, open_tab }
import server/scenarios { anonymous, becomes_true, checkpoint, wait }
import ./main { play }
import ./valley { add_gauge, last_week, mails_to, staffed_valley, today }

test "readings are logged in any order, and only forecasters see who by" with scenarios, test_tabs {
  play(() => {
    (valley, crew) = staffed_valley()
    tab = crew.fay.open_tab("/gauges/{valley.gauge}")
    for (height, clock) in [("8.2", "10:00"), ("9", "06:00")] {
      tab.type("What the gauge read, in meters", height)
      tab.type("When it was read", "2027-02-23T{clock}")
      tab.click("Log it")
    }

    elsewhere = Reading { height: 5, time: last_week("06:00") }
    valley.admin.send(Server.readings.log(add_gauge(valley.admin, "Weir"), elsewhere))
    tab.click("List or withdraw readings")
    expect tab.texts(css("tbody tr"))
      == ["Feb 23, 2027, 10:00 AM 8.20 m fay Withdraw", "Feb 23, 2027, 6:00 AM 9.00 m fay Withdraw"]

    tab.click("Withdraw 9.00 m on Feb 23, 2027, 6:00 AM")
    tab.type("Why is it wrong?", "Misheard")
    tab.click("Withdraw it")
    expect tab.texts(css("tbody tr"))[1]
      == "Feb 23, 2027, 6:00 AM 9.00 m withdrawn fay Withdrawn by fay: Misheard"

    for outsider in [
      open_tab(tab.address(), browser: "visitor"),
      crew.ann.open_tab(tab.address()),
    ] {
      expect outsider.texts(css("tbody tr"))
        == ["Feb 23, 2027, 10:00 AM 8.20 m", "Feb 23, 2027, 6:00 AM 9.00 m withdrawn"]
      expect not outsider.received_text().contains(each("fay", "Misheard"))
    }
  })
}

test "a reading is refused above the scale, in the future, or for a minute that has one"
    with scenarios {
  play(() => {
    (valley, crew) = staffed_valley()
    valley.log(crew.fay, 12, last_week("06:00"))
    valley.log(crew.fay, 0, today("09:00"))
    expect valley.log(crew.fay, 12.01, last_week("07:00")) fails e and e.field == "height"
    expect valley.log(crew.fay, 9, each(today("09:01"), today("10:00"))) fails e
      and e.message == "That time hasn't come yet."
    expect valley.log(crew.fay, 9, last_week("06:00") + each(0s, 59s)) fails e
      and e.message.starts_with("That minute already has a reading, of 12.00 m.")
    expect crew.fay.send(Server.readings.log("nowhere", Reading {
      height: 9,
      time: today("06:00"),
    })) fails e and e.kind is :not_found

    valley.log(crew.fay, 9, last_week("06:01") + 30s)
    expect anonymous().send(Server.readings.page(valley.gauge, none)).logged.map(it => it.time)
      == [today("09:00"), last_week("06:01"), last_week("06:00")]
  })
}

test "a volunteer can't log or withdraw a reading" with scenarios {
  play(() => {
    (valley, crew) = staffed_valley()
    (gauge, time) = (copy valley.gauge, last_week("06:00"))
    expect crew.ann.send(Server.readings.log(gauge, Reading { height: 9, time })) fails e
      and e.kind is :forbidden
    valley.log(crew.fay, 9, time)
    expect crew.ann.send(Server.readings.withdraw(gauge, time, 1, "No")) fails e
      and e.kind is :forbidden
    valley.admin.send(Server.readings.withdraw(gauge, time, 1, "A slip"))
  })
}

test "a withdrawal frees its minute, and an old screen can't withdraw the next reading"
    with scenarios {
  play(() => {
    (valley, crew) = staffed_valley()
    time = last_week("06:00")
    valley.log(crew.fay, 9.8, time)
    valley.withdraw_reading(crew.fay, time)
    valley.log(crew.fay, 8.9, time)
    expect valley.withdraw_reading(crew.fay, time) fails e
      and e.message == "That reading has already been withdrawn."
    expect valley.log(crew.fay, 8.8, time) fails e and e.field == "time"
    logged = anonymous().send(Server.readings.page(valley.gauge, none)).logged
    expect logged.map(it => "{it.height} {it.is_withdrawn}") == ["8.90 false", "9.80 true"]
  })
}

test "of several people who log one minute at once, just one does" with scenarios {
  play(() => {
    (valley, crew) = staffed_valley()
    logging = Server.readings.log(valley.gauge, Reading { height: 9, time: last_week("06:00") })
    replies = simulate(only: [], () => {
      tasks.map_index(3, i => {
        if i == 0 { valley.admin.post_call(logging) } else { crew.fay.post_call(logging) }
      })
    })

    expect replies.count(reply => reply.status() == 200) == 1
    expect replies.count(reply => reply.contains("already has a reading")) == 2
  })
}

test "earlier readings are on a second page" with scenarios, test_tabs {
  play(() => {
    (valley, crew) = staffed_valley()
    tab = open_tab("/gauges/{valley.gauge}/readings")
    expect tab.is_visible("No readings have been logged.")
    for minutes in 0..21 { valley.log(crew.fay, 8, last_week("06:00") + 1m * minutes) }
    tab.reload()
    expect tab.count(css("tbody tr")) == 20
    tab.click("Earlier")
    expect tab.texts(css("tbody tr")) == ["Feb 23, 2027, 6:00 AM 8.00 m"]
  })
}

test "every screen and message gives the latest reading, until it's a day old"
    with scenarios, test_tabs {
  play(() => {
    (valley, crew) = staffed_valley()
    since = checkpoint()
    valley.log(crew.fay, 9.2, today("08:00"))
    valley.log(crew.fay, 9.9, today("06:00"))
    (board, desk) = (open_tab("/"), crew.fay.open_tab("/gauges/{valley.gauge}"))
    ozi = crew.ann.open_tab("/villages/{valley.ozi}")
    said = "Latest gauge reading: the river was read at 9.20 m on Mar 1, 2027, 8:00 AM"
    mailed = "Latest gauge reading: the river was read at 9.20 m on Mar 1, 08:00 UTC"
    expect board.texts(css(".reading")) == ["{said}."]
    expect board.texts(css(".tile")) == ["Bare No warning", "Ozi No warning"]
    expect mails_to("ann", since).is_empty() and mails_to("bo", since).is_empty()

    endings: [(Height, Str)] = [
      (9, ", which is above the forecast. Landmarks are still marked for the forecast's height."),
      (9.2, "."),
    ]
    for i, (forecast, ending) in endings {
      valley.forecast(forecast)
      expect mails_to("ann", since)[i].contains("at Bridge.\n{mailed}{ending}\n")
      for tab in [board, desk, ozi] {
        expect tab.texts(css(".reading")) == ["{said}{ending}"]
        expect tab.texts(css(".peak strong")) == ["{forecast} m"]
      }

      ozi.click("Copy as a message")
      expect ozi.copied()?.lines().get(2) == "{said}{ending}"
    }

    for tab in [board, desk] { tab.close() }
    wait(22h + 57m)
    expect ozi.count(css(".reading")) == 1
    wait(3m)
    ozi.click("Copy as a message")
    expect ozi.count(css(".reading")) == 0 and ozi.copied()?.contains("reading") == false
    for address in ["/", "/gauges/{valley.gauge}"] {
      expect crew.fay.open_tab(address).count(css(".reading")) == 0
    }

    valley.forecast(9.3)
    expect not mails_to("ann", since)[2].contains("reading")
    ozi.click("Readings at Bridge")
    expect ozi.texts(css("tbody tr"))
      == ["Mar 1, 2027, 8:00 AM 9.20 m", "Mar 1, 2027, 6:00 AM 9.90 m"]
  })
}

test "a withdrawn reading isn't the latest, and nor is another gauge's" with scenarios, test_tabs {
  play(() => {
    (valley, crew) = staffed_valley()
    elsewhere = Reading { height: 5, time: today("08:30") }
    crew.fay.send(Server.readings.log(add_gauge(valley.admin, "Weir"), elsewhere))
    valley.log(crew.fay, 8, today("06:00"))
    valley.log(crew.fay, 11, today("08:00"))
    tab = open_tab("/villages/{valley.ozi}")
    expect tab.has_text(css(".reading"), "11.00 m")
    valley.withdraw_reading(crew.fay, today("08:00"))
    expect becomes_true(5s, () => tab.has_text(css(".reading"), "8.00 m on Mar 1, 2027, 6:00 AM."))
  })
}
