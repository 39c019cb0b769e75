// What happens in a bad night: people acting at once, a weak signal, and a server that crashes.
import calls { Edit, Seen }
import tasks
import test_tabs { css }
import server/scenarios { checkpoint, kill, start, wait }
import ../share/reading { Reading }
import ./account { joined }
import ./acknowledgments
import ./desk
import ./forecasts { Forecast }
import ./history
import ./landmarks { Details }
import ./main { play }
import ./phone_calls
import ./readings
import ./reports { Observation, TimedRound }
import ./team
import ./villages
import ./valley {
  acknowledge, add_landmark, last_week, new_valley, set_phone, staffed_valley, status_of,
}

test "acknowledgments that race a worse forecast never count for it" with scenarios {
  play(() => {
    simulate(only: [], () => {
      valley = new_valley()
      valley.survey_ozi()
      volunteers = ["ann", "bo", "cy"].map(name => valley.volunteer(name, valley.ozi))
      valley.forecast(8)
      giving = Server.acknowledgments.give(valley.ozi, Seen.of(1))
      posting = Server.forecasts.post(valley.gauge, Seen.of(1), Forecast { height: 9 })
      replies = tasks.map_index(4, i => {
        if i == 1 { valley.admin.post_call(posting) } else { volunteers[i % 3].post_call(giving) }
      })

      expect replies.all(
        reply => reply.status() == 200 or reply.contains("This warning has changed")
      )
      status = status_of(valley.admin, valley.ozi)
      expect status.revision == 2 and status.standing.is_empty()
    })
  })
}

test "a rename and an approval that race a forecast leave one name, and one mail" with scenarios {
  play(() => {
    (valley, _) = (new_valley(), joined("ann"))
    road = add_landmark(valley.admin, valley.ozi, "Road")
    change = Edit.of(Details { name: "Road" }, Details { name: "Path" })
    renaming = Server.landmarks.update(valley.ozi, road, change)
    approving = Server.team.approve(valley.ozi, valley.id_of("ann"))
    posting = Server.forecasts.post(valley.gauge, Seen.of(0), Forecast { height: 9 })
    since = checkpoint()
    replies = simulate(only: [], () => {
      tasks.map_index(3, i => match i {
        0 => valley.admin.post_call(renaming)
        1 => valley.admin.post_call(posting)
        else => valley.admin.post_call(approving)
      })
    })

    expect replies[1..].all(reply => reply.status() == 200)
    name = if replies[0].status() == 200 { "Path" } else { "Road" }
    expect name == "Path" or replies[0].contains("until the all clear")
    entries = valley.admin.send(Server.history.page(valley.ozi, none)).entries
    expect entries.size == 1 and entries[0].changes.map(it => copy it.landmark) == [name]
    wait(30s)
    mails = since.outgoing_calls("MAIL ann@example.com")
    expect mails.size == 1 and mails[0].body.contains("take care: {name}\n")
  })
}

test "a village whose removal races a forecast is either gone or warned" with scenarios {
  play(() => {
    valley = new_valley()
    _ = valley.volunteer("bo", valley.bare)
    posting = Server.forecasts.post(valley.gauge, Seen.of(0), Forecast { height: 9 })
    replies = simulate(only: [], () => {
      tasks.map_index(2, i => match i {
        0 => valley.admin.post_call(Server.villages.remove(valley.bare))
        else => valley.admin.post_call(posting)
      })
    })

    expect replies[1].status() == 200
    entries = valley.admin.send(Server.history.page(valley.bare, none)).entries
    if replies[0].status() == 200 {
      expect entries.is_empty()
    } else {
      expect replies[0].contains("until the all clear")
      expect entries.map(it => it.event) == [:warned(9)]
    }
  })
}

test "a forecast reaches every village once, even if the server crashes or its disk fails"
    with scenarios {
  play(() => {
    valley = new_valley()
    same_call = valley.admin.with_header("idempotency-key", "first-forecast")
    posting = Server.forecasts.post(valley.gauge, Seen.of(0), Forecast { height: 9 })
    _ = simulate(() => same_call.post_call(posting))
    same_call.send(posting)
    for village in [copy valley.ozi, copy valley.bare] {
      expect status_of(valley.admin, village).revision == 1
    }
  })
}

test "after a restart, an acknowledgment stands and an old screen is still old" with scenarios {
  play(() => {
    valley = new_valley()
    valley.survey_ozi()
    (ann, bo) = (valley.volunteer("ann", valley.ozi), valley.volunteer("bo", valley.ozi))
    valley.forecast(8)
    valley.forecast(9)
    acknowledge(ann, valley.ozi)
    kill()
    start([])
    expect bo.send(Server.acknowledgments.give(valley.ozi, Seen.of(1))) fails e
      and e.code == "changed_elsewhere"
    expect status_of(bo, valley.ozi).standing.map(it => copy it.name) == [some("ann")]
    expect status_of(bo, valley.ozi).awaits_me and not status_of(ann, valley.ozi).awaits_me
  })
}

test "a report and an acknowledgment are each saved once, whatever the network does"
    with scenarios, test_tabs {
  play(() => {
    valley = new_valley()
    ann = valley.volunteer("ann", valley.ozi)
    road = add_landmark(ann, valley.ozi, "Road")
    valley.forecast(9)
    fault = each(0, 1, 2)
    tab = ann.open_tab("/villages/{valley.ozi}/report")
    if each(false, true) {
      tab.click("By gauge reading")
      tab.type("Gauge reading, in meters", "8")
    }

    tab.click("Road was wet")
    for button in ["Save the reports", "Acknowledge"] {
      tab.set_network(match fault {
        0 => :lost_request(1)
        1 => :lost_reply(1)
        else => :repeat(5s)
      })

      tab.click(button)
      wait(45s)
      tab.set_network(:ok)
      tab.click("Warning")
    }

    expect ann.send(Server.reports.list(valley.ozi, road)).size == 1
    expect tab.count(css(".given li")) == 1
  })
}

test "a screen that has lost its signal says so, and can't acknowledge what it missed"
    with scenarios, test_tabs {
  play(() => {
    valley = new_valley()
    valley.survey_ozi()
    ann = valley.volunteer("ann", valley.ozi)
    valley.forecast(8)
    tab = ann.open_tab("/villages/{valley.ozi}")
    tab.set_network(:offline)
    valley.forecast(9)
    wait(1m)
    expect tab.has_text(css("body"), "up to date")
    tab.click("Acknowledge")
    tab.set_network(:ok)
    wait(1m)
    expect tab.texts(css(".peak strong")) == ["9.00 m"]
    expect status_of(ann, valley.ozi).standing.is_empty()
  })
}

test "a report, its readings and an acknowledgment that race end in one warning" with scenarios {
  play(() => {
    (valley, crew) = staffed_valley()
    valley.log(crew.fay, 8, last_week("06:00"))
    valley.log(crew.fay, 11, last_week("09:00"))
    valley.forecast(9)
    (gauge, seen) = (copy valley.gauge, Observation { landmark_id: valley.road(), condition: :wet })
    round = TimedRound { time: last_week("07:00"), observations: [seen] }
    settling = Reading { height: 8.8, time: last_week("10:00") }
    replies = simulate(only: [], () => {
      tasks.map_index(4, i => match i {
        0 => crew.ann.post_call(Server.reports.add_by_time(valley.ozi, round))
        1 => crew.fay.post_call(Server.readings.withdraw(gauge, last_week("09:00"), 1, "A slip"))
        2 => valley.admin.post_call(Server.readings.log(gauge, settling))
        else => crew.ann.post_call(Server.acknowledgments.give(valley.ozi, Seen.of(1)))
      })
    })

    expect replies[..3].all(reply => reply.status() == 200)
    kill()
    start([])
    expect crew.ann.send(Server.reports.list(valley.ozi, valley.road())).map(it => it.height)
      == [some(8.8)]
    latest = copy crew.ann.send(Server.history.page(valley.ozi, none)).entries[0]
    expect latest.changes.map(it => it.now) == [:likely_flooded]
    expect status_of(crew.ann, valley.ozi).standing.is_empty()
  })
}

test "calls that race each other and a worse forecast are all kept, and never count for it"
    with scenarios {
  play(() => {
    (valley, crew) = staffed_valley()
    set_phone(crew.ann, "+254 700 000001")
    valley.forecast(9)
    posting = Server.forecasts.post(valley.gauge, Seen.of(1), Forecast { height: 10 })
    ann_id = valley.id_of("ann")
    telling = Server.phone_calls.note_told(valley.ozi, ann_id, Seen.of(1))
    replies = simulate(only: [], () => {
      tasks.map_index(4, i => match i {
        0 => valley.admin.post_call(posting)
        1 => crew.fay.post_call(Server.phone_calls.note_no_answer(valley.ozi, ann_id))
        2 => crew.gus.post_call(telling)
        else => crew.fay.post_call(telling)
      })
    })

    expect replies[..2].all(reply => reply.status() == 200)
    expect replies.all(reply => reply.status() == 200 or reply.contains("This warning has changed"))
    entries = crew.fay.send(Server.history.page(valley.ozi, none)).entries
    expect entries.sum(entry => entry.calls.size) == replies[1..].count(one => one.status() == 200)
    expect entries[0].calls.all(call => call.outcome is :no_answer)
    expect crew.fay.send(Server.desk.of_gauge(valley.gauge)).villages
      .all(village => village.progress is :to_ring)
  })
}

test "a call is noted once, whatever the network does" with scenarios, test_tabs {
  play(() => {
    (valley, crew) = staffed_valley()
    set_phone(crew.ann, "+254 700 000001")
    valley.forecast(9)
    tab = crew.fay.open_tab("/gauges/{valley.gauge}")
    tab.click("Note a call to ann for Ozi")
    tab.set_network(each(:lost_request(1), :lost_reply(1), :repeat(5s)))
    tab.click(each("Told them", "No answer"))
    wait(45s)
    expect crew.fay.send(Server.history.page(valley.ozi, none)).entries[0].calls.size == 1
  })
}
