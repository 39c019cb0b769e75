import tasks
import test_tabs { css, open_tab }
import server/scenarios { becomes_true, wait }
import ./board
import ./main { play }
import ./people { invited }
import ./valley { new_valley }
import ./desk

test "a forecaster posts, revises and ends a forecast, and a visitor follows"
    with scenarios, test_tabs {
  play(() => {
    _ = new_valley()
    visitor = open_tab("/", browser: "visitor")
    expect visitor.is_visible("No flood is forecast at Bridge.")
    expect not visitor.is_visible("Forecast desk")

    tab = invited("femi", :forecaster).0.open_tab("/")
    tab.click("Forecast desk for Bridge")
    tab.type("Peak height, in meters", "90")
    tab.click("Post")
    expect tab.is_visible("This begins a new warning. It's above the top of this gauge, 12.00 m.")
    tab.click("Cancel")
    tab.type("Peak height, in meters", "9")
    tab.type("Advice for the villages (optional)", "Move the goats")
    tab.click("Post")
    tab.click("Post it")
    expect becomes_true(5s, () => visitor.texts(css(".peak strong")) == ["9.00 m"])
    expect visitor.is_visible("“Move the goats”")

    tab.type("Peak height, in meters", "10.2")
    tab.click("Post")
    expect tab.is_visible(
      "That's 1.20 m higher than the last forecast. Every village will be asked to acknowledge again, as the forecast has risen from 9.00 m to 10.20 m."
    )
    tab.click("Cancel")
    tab.type("Peak height, in meters", "8.75")
    tab.click("Post")
    expect tab.is_visible("That's 0.25 m lower than the last forecast.")
    tab.click("Post it")
    tab.click("Give the all clear")
    tab.click("End the warning")
    expect tab.texts(css(".bulletins strong")) == ["All clear", "8.75 m", "9.00 m"]
    expect becomes_true(5s, () => visitor.is_visible("No flood is forecast at Bridge."))
  })
}

test "a peak can't be in the past, but a forecast outlasts its peak" with scenarios, test_tabs {
  play(() => {
    valley = new_valley()
    tab = valley.admin.open_tab("/gauges/{valley.gauge}")
    tab.type("Peak height, in meters", "9")
    for (time, refusal) in [
      ("2027-03-01T08:00", "has passed"), ("2028-03-01T10:00", "30 days away"),
    ] {
      tab.type("When it's expected (optional)", time)
      tab.click("Post")
      tab.click("Post it")
      expect tab.has_text(css("body"), refusal)
    }

    tab.type("When it's expected (optional)", "2027-03-01T10:00")
    tab.click("Post")
    tab.click("Post it")
    expect tab.is_visible("Peak expected Mar 1, 2027, 10:00 AM")
    wait(2h)
    expect tab.has_text(css(".when"), "This warning stands until the all clear.")
    expect tab.texts(css(".peak strong")) == ["9.00 m"]
  })
}

test "of three forecasters who post at once, one is heard and the others are told" with scenarios {
  play(() => {
    simulate(only: [], () => {
      valley = new_valley()
      forecasters = ["femi", "gita", "hal"].map(name => invited(name, :forecaster).0)
      posting = Server.forecasts.post(valley.gauge, Seen.of(0), Forecast { height: 9 })
      replies = tasks.map_index(3, i => forecasters[i].post_call(posting))
      expect replies.count(reply => reply.status() == 200) == 1
      expect replies.count(reply => reply.contains("Someone has just posted")) == 2
    })
  })
}

test "an all clear can't end a forecast that its author hasn't seen" with scenarios {
  play(() => {
    valley = new_valley()
    expect valley.all_clear() fails e and e.message == "There's no forecast to end."
    valley.forecast(8)
    valley.forecast(10)
    expect valley.admin.send(Server.forecasts.give_all_clear(valley.gauge, Seen.of(1))) fails e
      and e.code == "changed_elsewhere"
    expect valley.admin.send(Server.board.rivers())[0].bulletin?.height == 10
  })
}

test "a volunteer can't post a forecast, end one or open the desk" with scenarios {
  play(() => {
    valley = new_valley()
    (ann, gauge) = (valley.volunteer("ann", valley.ozi), valley.gauge)
    valley.forecast(9)
    expect ann.send(Server.forecasts.post(gauge, Seen.of(1), Forecast { height: 2 })) fails e
      and e.message == "Only a forecaster can do that."
    expect ann.send(Server.forecasts.give_all_clear(gauge, Seen.of(1))) fails e
      and e.kind is :forbidden
    expect ann.send(Server.desk.of_gauge(gauge)) fails e and e.kind is :forbidden
  })
}
