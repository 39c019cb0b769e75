import test_tabs { open_blank_tab, open_tab }
import server/scenarios { Checkpoint, PeerResponse, checkpoint, kill, set_peer, start, wait }
import ../share/heights { Height, Meters }
import ./account { joined }
import ./main { play }
import ./valley {
  Valley, acknowledge, add_landmark, mails_to, new_valley, report, staffed_valley, today,
}

test "volunteers are mailed a new warning, a worse one and the all clear, and no others"
    with scenarios {
  play(() => {
    valley = new_valley()
    valley.survey_ozi()
    _ = valley.volunteer("ann", valley.ozi)
    joined("bo").send(Server.team.offer(valley.ozi))
    since = checkpoint()
    valley.forecast(8)
    first = mails_to("ann", since)
    expect first.size == 1 and first[0].contains("Likely flooded: Market road\n")
    expect first[0].contains("Forecast posted Mar 1, 09:00 UTC.")
    expect first[0].contains("https://app.example/villages/{valley.ozi}")

    valley.forecast(7.9)
    expect mails_to("ann", since).size == 1
    valley.forecast(9)
    expect mails_to("ann", since)[1].contains("Likely flooded: Market road, School steps\n")
    valley.all_clear()
    expect mails_to("ann", since)[2].contains("The flood warning for Ozi has ended.")
    expect mails_to("bo", since).is_empty()
  })
}

fn goats_notice(peak: Str, read: Str, posted: Str, updated: Str) -> Text {
  """
    FLOOD WARNING for Ozi
    The river is forecast to reach 9.00 m at Bridge, around {peak}.
    Latest gauge reading: the river was read at 9.20 m on {read}, which is above the forecast. Landmarks are still marked for the forecast's height.
    Advice: Move the goats

    Likely flooded: Market road
    Previously dry: School steps

    Forecast posted {posted}. Landmarks updated {updated}.
    """
}

test "a mail and a copied message differ only in how they give times" with scenarios, test_tabs {
  play(() => {
    (valley, crew) = staffed_valley()
    report(crew.ann, valley.ozi, valley.steps(), :dry, 11)
    valley.log(crew.fay, 9.2, today("08:00"))
    valley.forecast(9, advice: "Move the goats", expected: today("18:00"))
    wait(30m)
    since = checkpoint()
    report(crew.ann, valley.ozi, valley.road(), :wet, 7)
    mailed =
      goats_notice("Mar 1, 18:00 UTC", "Mar 1, 08:00 UTC", "Mar 1, 09:00 UTC", "Mar 1, 09:30 UTC")
    expect mails_to("ann", since).map(body => body.starts_with("{mailed}\n\n")) == [true]

    tab = open_blank_tab(browser: "phone")
    tab.set_time_zone("Africa/Nairobi")
    tab.visit("/villages/{valley.ozi}")
    tab.click("Copy as a message")
    day = "Mar 1, 2027"
    expect tab.copied()
      == goats_notice("{day}, 9:00 PM", "{day}, 11:00 AM", "{day}, 12:00 PM", "{day}, 12:30 PM")
  })
}

test "someone who's approved during a warning is mailed it, once" with scenarios {
  play(() => {
    valley = new_valley()
    valley.survey_ozi()
    ann = valley.volunteer("ann", valley.ozi)
    since = checkpoint()
    valley.forecast(8.2)
    valley.forecast(8.1)
    if each(false, true) { acknowledge(ann, valley.ozi) }
    joined("bo").send(Server.team.offer(valley.ozi))
    (anns, bo_id) = (mails_to("ann", since), valley.id_of("bo"))
    approval = checkpoint()
    for _ in 0..2 { valley.admin.send(Server.team.approve(valley.ozi, bo_id)) }
    bos = mails_to("bo", approval)
    expect bos.size == 1 and bos[0].contains("reach 8.10 m")
    expect mails_to("ann", since) == anns
  })
}

test "someone who's approved after the all clear isn't mailed" with scenarios {
  play(() => {
    valley = new_valley()
    valley.forecast(8)
    valley.all_clear()
    _ = joined("ann")
    since = checkpoint()
    valley.admin.send(Server.team.approve(valley.ozi, valley.id_of("ann")))
    expect mails_to("ann", since).is_empty()
  })
}

test "an alert outlasts a crash" with scenarios {
  play(() => {
    valley = new_valley()
    _ = valley.volunteer("ann", valley.ozi)
    since = checkpoint()
    valley.forecast(8)
    kill()
    start([])
    expect mails_to("ann", since).any(body => body.contains("FLOOD WARNING for Ozi"))
  })
}

fn post(edit db: State, height: Height?) {
  bulletin = state.Bulletin { height, author_id: "femi", posted: Moment.epoch() }
  db.bulletins.put(("weir", db.bulletins.size() + 1), bulletin)
  db.revise("ozi", Moment.epoch())
}

test "an alert that was held up gives the latest warning, to those who haven't acknowledged it" {
  var db = State {}
  db.gauges.put("weir", state.Gauge { name: "Weir", river: "Tana", top: 12 })
  db.villages.put("ozi", state.Village { name: "Ozi", gauge_id: "weir" })
  for name in ["ann", "bo"] { db.volunteers.put(("ozi", name), :approved) }
  heights: [Height?] = [some(8), none, some(10), some(9.5)]
  for height in heights { post(edit db, height) }
  db.acknowledgments.put(("ozi", 4, "bo"), Moment.epoch())
  expect compose(
    db,
    Alert { village_id: "ozi", revision: each(1, 2), user_id: "ann" },
    Moment.epoch(),
  ) is none
  expect compose(
    db,
    Alert { village_id: "ozi", revision: 3, user_id: each("bo", "gone") },
    Moment.epoch(),
  ) is none
  expect compose(db, Alert { village_id: "ozi", revision: 3, user_id: "ann" }, Moment.epoch())
      is some((_, body))
    and body.contains("reach 9.50 m")
}

// Names like this could be saved before they were refused, and mail can't have one in its subject.
test "a line break in a saved name stays out of the mail" {
  var db = State {}
  db.gauges.put("weir", state.Gauge { name: "Weir", river: "Tana", top: 12 })
  db.villages.put("ozi", state.Village { name: "Ozi\nHill", gauge_id: "weir" })
  db.volunteers.put(("ozi", "ann"), :approved)
  alert = Alert { village_id: "ozi", revision: 1, user_id: "ann" }
  post(edit db, 9)
  expect compose(db, alert, Moment.epoch())?.0 == "Flood warning for Ozi Hill"
  post(edit db, none)
  expect compose(db, Alert { ..alert, revision: 2 }, Moment.epoch()) == some(
    (
      "All clear for Ozi Hill",
      "The flood warning for Ozi Hill has ended. The all clear was given Jan 1, 00:00 UTC.",
    )
  )
}

test "a warning that the relay refuses, as at its sending limit, is sent again" with scenarios {
  play(() => {
    valley = new_valley()
    _ = valley.volunteer("ann", valley.ozi)
    set_peer("smtp", :status(550))
    valley.forecast(9)
    wait(1m)
    set_peer("smtp", :ok)
    since = checkpoint()
    wait(15m)
    expect mails_to("ann", since).count(body => body.contains("FLOOD WARNING for Ozi")) == 1
  })
}

test "whatever the relay does, each volunteer gets the latest news once it works again"
    with scenarios {
  set_time_limit(5m)
  play(() => {
    valley = new_valley()
    _ = (valley.volunteer("ann", valley.ozi), valley.volunteer("bo", valley.bare))
    var troubles: List<PeerResponse> = [:down, :stall, :drop]
    for code in [421, 450, 451, 452, 550, 551, 552, 553, 554] { troubles.push(:status(code)) }
    set_peer("smtp", troubles[each(0..12)])
    valley.forecast(9)
    wait(3h)
    has_ended = each(false, true)
    if has_ended { valley.all_clear() }
    wait(1m)
    since = checkpoint()
    set_peer("smtp", :ok)
    wait(30m)
    news = if has_ended { "has ended" } else { "reach 9.00 m" }
    for name in ["ann", "bo"] {
      expect mails_to(name, since).map(body => body.contains(news)) == [true]
    }
  })
}

// Mail can arrive late, or out of order.
test "an all clear says when it was given, even if it's sent later" with scenarios {
  play(() => {
    valley = new_valley()
    _ = valley.volunteer("ann", valley.ozi)
    valley.forecast(9)
    wait(2h)
    set_peer("smtp", :down)
    valley.all_clear()
    wait(1h)
    since = checkpoint()
    set_peer("smtp", :ok)
    wait(15m)
    expect mails_to("ann", since)[0].contains("The all clear was given Mar 1, 11:00 UTC.")
  })
}

type Level = Int where 7 <= it <= 10
type News = forecast(Level) | all_clear | seen_wet(Level) | seen_dry(Level) | new_landmark
type Day = List<News> where it.size <= 12

fn hear(valley: Valley, news: News, road: Str, hour: Int) {
  match news {
    :forecast(level) => valley.forecast(Meters.units(level * 100))
    :all_clear => _ = valley.all_clear() catch _ {}
    :seen_wet(level) => report(valley.admin, valley.ozi, road, :wet, Meters.units(level * 100))
    :seen_dry(level) => report(valley.admin, valley.ozi, road, :dry, Meters.units(level * 100))
    :new_landmark => _ = add_landmark(valley.admin, valley.ozi, "House {hour}")
  }
}

// One thing happens each hour, so a message that's new has to have that hour in it.
test "each mail and copy says when it became true" (day: Day) with scenarios, test_tabs {
  set_time_limit(5m)
  play(() => {
    valley = new_valley()
    _ = valley.volunteer("ann", valley.ozi)
    road = add_landmark(valley.admin, valley.ozi, "Road")
    var last_copy: Text? = none
    opening: List<News> = [:forecast(9), :new_landmark]
    for i, news in opening + day {
      (hour, since) = (9 + i, checkpoint())
      hear(valley, news, road, hour)
      expect mails_to("ann", since).all(body => body.contains(" {hour.zero_pad(2)}:"))

      tab = open_tab("/villages/{valley.ozi}")
      if tab.is_visible("Copy as a message") {
        tab.click("Copy as a message")
        expect tab.copied() == last_copy
          or tab.copied()?.contains(" {(hour - 1) % 12 + 1}:") == true
        last_copy = tab.copied()
      }

      tab.close()
      wait(1h)
    }
  })
}
