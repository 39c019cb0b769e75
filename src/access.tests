import calls { Edit, Seen }
import time
import server/access_test { Customer }
import server/scenarios { Reply, TestClient, anonymous, checkpoint }
import server/two_worlds
import ../share/reading { Reading }
import ./account { joined, mailed_code, signed_in }
import ./forecasts { Forecast }
import ./main { play }
import ./people { id_of, invited }
import ./phone_calls { Outcome }
import ./valley {
  Valley, acknowledge, add_gauge, add_landmark, add_volunteer, last_week, new_valley, note_call,
  report, set_phone,
}
import ./readings
import ./reports { Observation, Round, Spot, TimedRound }
import ./reset
import ./villages
import ./team
import ./phones
import ./acknowledgments

// This fails if a user can see or change what's another's, or use what's only for coordinators.
// It finds each export by itself. The board is public, so what reads it is listed as shared.
test "each route keeps villages apart" with scenarios {
  set_time_limit(5m)
  access_test.run(play, set_up_village, [
    :shared("/_calls/account/join"),
    :shared("/_calls/reset/*"),
    :shared("/_calls/team/offer"),
    :shared("/_calls/landmarks/list"),
    :shared("/_calls/landmarks/one"),
    :shared("/_calls/readings/page"),
    :shared("/_calls/reports/list"),
    :shared("/_calls/warnings/*"),
    :shared("/_calls/history/*"),
    :shared("/_calls/board/*"),
    :shared("/_calls/villages/heading"),
  ])
}

// The test above lets a `:shared` route send anything. This one plays a scene twice, changing only
// a secret, and fails if any route then sends an outsider something different. These scenes leave
// out the valley's crew, since two_worlds tries every id with every other, up to a limit.
test "only a coordinator can tell what a member's email address is" with scenarios {
  set_time_limit(5m)
  two_worlds.run(play, worlds => {
    (admin, (bo, _)) = (signed_in("admin"), invited("bo"))
    _ = worlds.secretly_either(
      owner: admin,
      outsiders: [bo, anonymous()],
      () => admin.post_call(Server.people.invite("Ann", "ann@example.com", :member)),
      () => admin.post_call(Server.people.invite("Ann", "amy@example.com", :member)),
    )

    // two_worlds can't make up an offer or a revision, so the scene has to show it those calls.
    ozi = admin.send(Server.villages.add(add_gauge(admin, "Weir"), "Ozi"))
    bo.send(Server.team.offer(ozi))
    accepting = Server.team.accept_offer(Seen.of(admin.send(Server.team.offers())[0].place))
    for outsider in [bo, anonymous()] {
      _ = outsider.post_call(accepting)
      _ = outsider.post_call(Server.acknowledgments.give(ozi, Seen.of(0)))
      try_noting_calls(outsider, ozi, id_of(admin, "bo"))
    }
  })
}

test "only forecasters and coordinators can tell a volunteer's phone number" with scenarios {
  set_time_limit(5m)
  two_worlds.run(play, worlds => {
    valley = new_valley()
    (ann, bo) = (valley.volunteer("ann", valley.ozi), valley.volunteer("bo", valley.ozi))
    _ = worlds.secretly(
      owner: ann,
      outsiders: [bo, anonymous()],
      () => ann.post_call(Server.phones.set_mine(Edit.of(none, some("0712 345678")))),
    )

    reset_a_password(bo)
  })
}

test "outsiders can't tell who reported and acknowledged, or what their note says" with scenarios {
  set_time_limit(5m)
  two_worlds.run(play, worlds => {
    valley = new_valley()
    (ann, bo) = (valley.volunteer("ann", valley.ozi), valley.volunteer("bo", valley.ozi))
    neighbor = valley.volunteer("cy", valley.bare)
    seen = Observation { landmark_id: add_landmark(ann, valley.ozi, "Road"), condition: :wet }
    round = Round {
      height: 8,
      day: time.date(Moment.epoch()),
      observations: [seen],
      note: "By my house",
    }

    valley.forecast(9)
    _ = worlds.secretly_either(
      owner: ann,
      outsiders: [neighbor, anonymous()],
      () => report_and_acknowledge(ann, valley.ozi, round),
      () => report_and_acknowledge(bo, valley.ozi, Round { ..round, note: "By the shop" }),
    )

    reset_a_password(neighbor)
  })
}

test "outsiders can't tell who withdrew a reading, or why" with scenarios {
  set_time_limit(5m)
  two_worlds.run(play, worlds => {
    valley = new_valley()
    (ann, _) = (valley.volunteer("ann", valley.ozi), valley.volunteer("bo", valley.bare))
    (fay, _) = invited("fay", :forecaster)
    _ = (add_landmark(ann, valley.ozi, "Road"), add_landmark(valley.admin, valley.bare, "Well"))
    (gauge, time) = (copy valley.gauge, last_week("06:00"))
    valley.log(fay, 9, time)
    _ = worlds.secretly_either(
      owner: fay,
      outsiders: [copy ann, anonymous()],
      () => fay.post_call(Server.readings.withdraw(gauge, time, 1, "Misheard")),
      () => valley.admin.post_call(Server.readings.withdraw(gauge, time, 1, "A slip")),
    )

    reset_a_password(ann)
    try_noting_calls(ann, valley.bare, valley.id_of("bo"))
  })
}

test "outsiders can't tell who rang, or who was rung" with scenarios {
  set_time_limit(5m)
  two_worlds.run(play, worlds => {
    valley = new_valley()
    for name in ["ann", "cy"] {
      set_phone(valley.volunteer(name, valley.ozi), "0712 34567{name.size}")
    }

    bo = valley.volunteer("bo", valley.bare)
    ((fay, _), (gus, _)) = (invited("fay", :forecaster), invited("gus", :forecaster))
    warn_of_a_wet_road(valley)
    (to_ann, to_cy) = (valley.id_of("ann"), valley.id_of("cy"))
    _ = worlds.secretly_either(
      owner: fay,
      outsiders: [copy bo, anonymous()],
      () => fay.post_call(Server.phone_calls.note_told(valley.ozi, to_ann, Seen.of(1))),
      () => gus.post_call(Server.phone_calls.note_told(valley.ozi, to_cy, Seen.of(1))),
    )

    reset_a_password(bo)
  })
}

test "nor can another of the village's volunteers tell the number that was rung" with scenarios {
  set_time_limit(5m)
  two_worlds.run(play, worlds => {
    valley = new_valley()
    (ann, cy) = (valley.volunteer("ann", valley.ozi), valley.volunteer("cy", valley.ozi))
    set_phone(cy, "0700 000003")
    (fay, _) = invited("fay", :forecaster)
    warn_of_a_wet_road(valley)
    telling = Server.phone_calls.note_told(valley.ozi, valley.id_of("ann"), Seen.of(1))
    _ = worlds.secretly_either(
      owner: fay,
      outsiders: [copy cy, anonymous()],
      () => {
        set_phone(ann, "0712 345678")
        fay.post_call(telling)
      },
      () => {
        set_phone(ann, "0798 765432")
        fay.post_call(telling)
      },
    )

    reset_a_password(cy)
  })
}

fn warn_of_a_wet_road(valley: Valley) {
  report(valley.admin, valley.ozi, add_landmark(valley.admin, valley.ozi, "Road"), :wet, 7)
  valley.forecast(9)
}

fn try_noting_calls(outsider: TestClient, village_id: Str, user_id: Str) {
  _ = outsider.post_call(Server.phone_calls.note_told(village_id, user_id, Seen.of(1)))
  _ = outsider.post_call(Server.phone_calls.note_no_answer(village_id, user_id))
}

// two_worlds can't make up a call that needs a mailed code, so the scene has to show it one.
fn reset_a_password(outsider: TestClient) {
  _ = joined("eve")
  since = checkpoint()
  outsider.send(Server.reset.send_link("eve@example.com"))
  outsider.send(Server.reset.set_password(mailed_code("eve", since), "a-new-password"))
}

fn report_and_acknowledge(volunteer: TestClient, village_id: Str, round: Round) -> Reply {
  volunteer.send(Server.reports.add(village_id, round))
  volunteer.post_call(Server.acknowledgments.give(village_id, Seen.of(2)))
}

// What a role may use is listed after `except`, so that a route that's added later is refused too.
const only_for_coordinators = """
  /_calls/people/* /_calls/gauges/* /_calls/villages/* /_calls/team/approve /_calls/team/offers
  /_calls/team/accept_offer except /_calls/villages/heading
  """

// This is called for each of two villages, on one server.
fn set_up_village(name: Str) -> Customer {
  admin = signed_in("admin")
  gauge = add_gauge(admin, "Gauge {name.size}")
  village = admin.send(Server.villages.add(gauge, "Village {name.size}"))
  volunteer = add_volunteer(admin, name, village)
  volunteer.send(Server.team.offer(village))
  report(volunteer, village, add_landmark(volunteer, village, "Road"), :wet, 8)
  spots = ["Well", "Ferry"].map(place => Spot {
    landmark_id: add_landmark(volunteer, village, place),
    name: place,
    directions: "",
  })

  observations = spots.map(it => Observation { landmark_id: it.landmark_id, condition: :dry })
  round = TimedRound { time: last_week("06:00"), observations, spots }
  volunteer.send(Server.reports.add_by_time(village, round))
  admin.send(Server.forecasts.post(gauge, Seen.of(0), Forecast { height: 9 }))
  for clock in ["06:00", "07:00"] {
    admin.send(Server.readings.log(gauge, Reading { height: 8, time: last_week(clock) }))
  }

  admin.send(Server.readings.withdraw(gauge, last_week("07:00"), 1, "A slip"))
  acknowledge(volunteer, village)
  _ = volunteer.send(Server.phones.set_mine(Edit.of(none, some("0712 34567{name.size}"))))
  for outcome in Outcome.all { note_call(admin, village, id_of(admin, name), outcome) }
  signed_out = joined("old-{name}")
  expect signed_out.post("/_calls/sign_out", "").status() == 204
  ((forecaster, _), (leaver, leaver_id)) =
    (invited("forecaster-{name}", :forecaster), invited("left-{name}", :coordinator))
  Customer {
    people: [volunteer],
    staff: [copy admin, copy forecaster],
    staff_only: [
      "/_calls/people/*",
      "/_calls/desk/*",
      "/_calls/forecasts/*",
      "/_calls/gauges/*",
      "/_calls/phone_calls/*",
      "/_calls/readings/log",
      "/_calls/readings/withdraw",
      "/_calls/villages/add",
      "/_calls/villages/rename",
      "/_calls/villages/set_travel_time",
      "/_calls/villages/remove",
      "/_calls/villages/by_gauge",
      "/_calls/team/approve",
      "/_calls/team/accept_offer",
      "/_calls/team/offers",
    ],
    refused: [(signed_out, "/_calls/team/*"), (forecaster, only_for_coordinators)],
    leavers: [(leaver, admin.new_call(Server.people.set_disabled(leaver_id, true)))],
  }
}
