// These tests break each rule in rules.stet on purpose. The mutations never do, so nothing else
// would notice if a rule were weakened or removed.

// Cora coordinates, Femi forecasts, and everyone else is a member. Ann and Di volunteer in Ozi, and
// Bo has only offered to.
table role_of(user_id: Str) -> Role {
  "cora" => :coordinator
  "femi" => :forecaster
  else   => :member
}

fn bridge() -> Gauge { Gauge { name: "Bridge", river: "Tana", top: 12 } }

fn road() -> Landmark { Landmark { name: "Road", kind: :road, directions: "" } }

fn at_reading(height: Height) -> Occasion { :at_reading(height, time.date(Moment.epoch())) }

fn report_by(author_id: Str) -> Report {
  Report { condition: :wet, occasion: at_reading(8), note: "", author_id }
}

fn logged_by(author_id: Str, height: Height = 8) -> Minute {
  Minute { standing: Reading { height, author_id } }
}

fn bulletin_by(author_id: Str) -> Bulletin {
  Bulletin { height: 9, author_id, posted: Moment.epoch() }
}

fn phone_of(user_id: Str) -> Private<Phone> { Private<Phone>.new(user_id, "0700 000000") }

fn call_by(author_id: Str, to: Str = "eve") -> PhoneCall {
  PhoneCall { outcome: :told, revision: 1, phone: phone_of(to), author_id, time: Moment.epoch() }
}

// Ozi is dry, and Wenje is under a warning. Eve and Flo volunteer there, and Flo has
// acknowledged it. Eve has been rung, and Flo has no number.
fn sample_state() -> State {
  var sample = State {}
  sample.gauges.insert("bridge", bridge())
  sample.villages.insert("ozi", Village { name: "Ozi", gauge_id: "bridge" })
  sample.volunteers.insert(("ozi", "ann"), :approved)
  sample.volunteers.insert(("ozi", "di"), :approved)
  sample.volunteers.insert(("ozi", "bo"), :offered)
  sample.landmarks.insert(("ozi", "road"), road())
  sample.reports.insert(("ozi", "road", "1"), report_by("ann"))
  sample.readings.insert(("bridge", Moment.epoch()), logged_by("femi"))
  sample.readings.insert(("bridge", Moment.epoch() + 1h), withdrawn_reading("femi"))
  sample.gauges.insert("weir", bridge())
  sample.bulletins.insert(("weir", 1), bulletin_by("femi"))
  sample.villages.insert("wenje", Village { name: "Wenje", gauge_id: "weir" })
  sample.landmarks.insert(("wenje", "road"), road())
  waiting = Report { ..report_by("eve"), condition: :dry, occasion: :at_time(Moment.epoch()) }
  sample.reports.insert(("wenje", "road", "0"), waiting)
  sample.revise("wenje", Moment.epoch())
  for user_id in ["eve", "flo"] { sample.volunteers.insert(("wenje", user_id), :approved) }
  sample.acknowledgments.insert(("wenje", 1, "flo"), Moment.epoch())
  for user_id in ["ann", "eve"] { sample.phones.insert(user_id, phone_of(user_id)) }
  sample.phone_calls.insert(("wenje", "eve", 1), call_by("femi"))
  sample
}

// Returns the name of the first rule that this edit breaks, or "" if it's allowed.
fn broken_by(user_id: Str, make_edit: fn(edit State)) -> Text {
  before = sample_state()
  var after = copy before
  var tx = saved_state.fake_tx(user_id, Moment.epoch(), role_of(user_id).rank())
  make_edit(edit after)
  saved_state.run_rules(before, after, edit tx)
  tx.broken_rule.map(rule => "{rule}") else ""
}

test "only a coordinator sets someone else's name" {
  expect broken_by(each("ann", "cora"), db => db.names.put("ann", "Ann")) == ""
  expect broken_by("femi", db => db.names.put("ann", "Ann")).contains("someone else's name")
}

test "only a coordinator sets up a gauge, and it stays" {
  expect broken_by("cora", db => db.gauges.put("dam", bridge())) == ""
  expect broken_by("femi", db => db.gauges.put("dam", bridge())).contains("sets up a gauge")
  expect broken_by("cora", db => db.gauges.remove("bridge")).contains("sets up a gauge")
}

test "only a coordinator sets up a village, and one with landmarks stays" {
  village = Village { name: "Kipini", gauge_id: "bridge" }
  expect broken_by("cora", db => db.villages.put(each("ozi", "kipini"), village)) == ""
  expect broken_by("ann", db => db.villages.put("ozi", village)).contains("sets up a village")
  expect broken_by("cora", db => db.villages.remove("ozi")).contains("sets up a village")
}

test "a village never changes its gauge" {
  moved = Village { name: "Ozi", gauge_id: "weir" }
  expect broken_by("cora", db => db.villages.put("ozi", moved)).contains("changes its gauge")
}

test "no gauge, river or village is renamed or removed during a warning" {
  rule = "renamed or removed during a warning"
  gauge = each(Gauge { ..bridge(), name: "Dam" }, Gauge { ..bridge(), river: "Athi" })
  expect broken_by("cora", db => db.gauges.put("bridge", gauge)) == ""
  expect broken_by("cora", db => db.gauges.put("weir", gauge)).contains(rule)
  expect broken_by("cora", db => db.gauges.put("weir", Gauge { ..bridge(), top: 15 })) == ""
  expect broken_by("cora", db => db.villages.put("wenje", Village { name: "W", gauge_id: "weir" }))
    .contains(rule)

  expect broken_by("cora", db => {
    db.villages.remove("wenje")
    db.landmarks.remove(("wenje", "road"))
  }).contains(rule)
}

test "no travel time changes during a warning" {
  (ozi, wenje) = (
    Village { name: "Ozi", gauge_id: "bridge", travel_hours: 8 },
    Village { name: "Wenje", gauge_id: "weir", travel_hours: 8 },
  )
  expect broken_by("cora", db => db.villages.put("ozi", ozi)) == ""
  expect broken_by("femi", db => db.villages.put("ozi", ozi)).contains("sets up a village")
  expect broken_by("cora", db => db.villages.put("wenje", wenje)).contains("no travel time changes")
}

test "a place's name is on one line" {
  (name, rule) = ("A\nB", "on one line")
  village = Village { name, gauge_id: "bridge" }
  expect broken_by("cora", db => db.gauges.put("dam", Gauge { ..bridge(), name })).contains(rule)
  expect broken_by("cora", db => db.villages.put("ozi", village)).contains(rule)
  expect broken_by("cora", db => db.landmarks.put(("ozi", "road"), Landmark { ..road(), name }))
    .contains(rule)
}

test "only a coordinator approves a volunteer, or removes another" {
  expect broken_by("cy", db => db.volunteers.put(("ozi", "cy"), :offered)) == ""
  expect broken_by(each("ann", "cora"), db => db.volunteers.remove(("ozi", "ann"))) == ""
  expect broken_by("cora", db => db.volunteers.put(("ozi", "bo"), :approved)) == ""
  expect broken_by(each("bo", "ann", "femi"), db => db.volunteers.put(("ozi", "bo"), :approved))
    .contains("approves a volunteer")
  expect broken_by("bo", db => db.volunteers.remove(("ozi", "ann"))).contains("removes another")
}

test "only a village's own people list its landmarks" {
  rule = "list its landmarks"
  expect broken_by(each("ann", "cora"), db => db.landmarks.put(("ozi", "2"), road())) == ""
  expect broken_by(each("bo", "femi"), db => db.landmarks.put(("ozi", "2"), road())).contains(rule)
  expect broken_by("ann", db => db.landmarks.put(("kipini", "2"), road())).contains(rule)
  expect broken_by("cora", db => db.landmarks.remove(("ozi", "road"))).contains(rule)
}

test "a village's own people report, in their own names" {
  key: (Text, Text, Text) = ("ozi", "road", "2")
  rule = "in their own names"
  (insider, outsider) = (each("ann", "cora"), each("bo", "femi"))
  expect broken_by(insider, db => db.reports.put(key, report_by(insider))) == ""
  expect broken_by(outsider, db => db.reports.put(key, report_by(outsider))).contains(rule)
  expect broken_by(insider, db => db.reports.put(key, report_by(outsider))).contains(rule)
}

fn withdrawn_by(user_id: Str) -> Report {
  Report { ..report_by("ann"), withdrawal: Withdrawal { user_id, reason: "A slip" } }
}

test "a report is only ever withdrawn, by its author or a coordinator" {
  key: (Text, Text, Text) = ("ozi", "road", "1")
  (allowed, rule) = (each("ann", "cora"), "only ever withdrawn")
  expect broken_by(allowed, db => db.reports.put(key, withdrawn_by(allowed))) == ""
  expect broken_by("di", db => db.reports.put(key, withdrawn_by("di"))).contains(rule)
  expect broken_by("cora", db => db.reports.put(key, withdrawn_by("ann"))).contains(rule)
  expect broken_by(allowed, db => db.reports.remove(key)).contains(rule)

  reworded = Report { ..withdrawn_by(allowed), note: "It was only damp" }
  expect broken_by(allowed, db => db.reports.put(key, reworded)).contains(rule)
}

test "a forecaster logs a reading in their own name, for a whole minute" {
  key: (Text, Moment) = ("bridge", Moment.epoch() + 1m)
  (allowed, rule) = (each("femi", "cora"), "logs a reading")
  expect broken_by(allowed, db => db.readings.put(key, logged_by(allowed))) == ""
  expect broken_by("ann", db => db.readings.put(key, logged_by("ann"))).contains(rule)
  expect broken_by("cora", db => db.readings.put(key, logged_by("femi"))).contains(rule)
  expect broken_by(allowed, db => db.readings.put(("bridge", key.1 + 30s), logged_by(allowed)))
    .contains(rule)
}

fn withdrawn_reading(user_id: Str, height: Height = 8) -> Minute {
  withdrawal = Withdrawal { user_id, reason: "A slip" }
  Minute {
    withdrawn: [WithdrawnReading { reading: Reading { height, author_id: "femi" }, withdrawal }],
  }
}

test "a reading is only ever withdrawn" {
  key: (Text, Moment) = ("bridge", Moment.epoch())
  (allowed, rule) = (each("femi", "cora"), "only ever withdrawn")
  expect broken_by(allowed, db => db.readings.put(key, withdrawn_reading(allowed))) == ""
  expect broken_by(each("ann", allowed), db => db.readings.put(key, withdrawn_reading("ann")))
    .contains(rule)
  expect broken_by(allowed, db => db.readings.remove(key)).contains(rule)

  edited = each(logged_by(allowed, height: 9), withdrawn_reading(allowed, height: 9), Minute {})
  expect broken_by(allowed, db => db.readings.put(key, edited)).contains(rule)
}

test "a withdrawn reading stays on record when its minute is logged again" {
  key: (Text, Moment) = ("bridge", Moment.epoch() + 1h)
  again = Minute { ..withdrawn_reading("femi"), standing: logged_by("femi").standing }
  expect broken_by("femi", db => db.readings.put(key, again)) == ""
  expect broken_by("femi", db => db.readings.put(key, logged_by("femi")))
    .contains("only ever withdrawn")
}

test "only a forecaster posts a bulletin, and it stays" {
  rule = "posts a bulletin"
  expect broken_by("femi", db => {
    db.bulletins.put(("weir", 2), bulletin_by("femi"))
    db.revise("wenje", Moment.epoch())
  }) == ""

  expect broken_by("ann", db => db.bulletins.put(("weir", 2), bulletin_by("ann"))).contains(rule)
  expect broken_by("cora", db => db.bulletins.put(("weir", 2), bulletin_by("femi"))).contains(rule)
  expect broken_by("cora", db => db.bulletins.put(("weir", each(1, 3)), bulletin_by("cora")))
    .contains(rule)
  expect broken_by("femi", db => db.bulletins.remove(("weir", 1))).contains(rule)
}

// Wenje's road goes from unknown to likely flooded.
fn report_flooded_road(edit db: State) { db.reports.put(("wenje", "road", "1"), report_by("cora")) }

fn add_revision(edit db: State, number: Int, counts_from: Int) {
  revision = Revision { warning: db.due_warning("wenje"), issued: Moment.epoch(), counts_from }
  db.revisions.put(("wenje", number), revision)
}

test "a revision is only ever added, and a worse one asks afresh" {
  (number, counts_from) = (each(1, 2, 3), each(1, 2, 3))
  broken = broken_by("cora", db => {
    report_flooded_road(edit db)
    add_revision(edit db, number, counts_from)
  })

  expect if number == 2 and counts_from == 2 {
    broken == ""
  } else {
    broken.contains("asks afresh")
  }

  expect broken_by("cora", db => db.revisions.remove(("wenje", 1))).contains("only ever added")
}

test "a revision asks afresh if its forecast is worse, and not otherwise" {
  same = bulletin_by("femi")
  (bulletin, due_from) = each(
    (Bulletin { ..same, height: 9.01 }, 2),
    (Bulletin { ..same, message: "Leave now" }, 2),
    (Bulletin { ..same, expected: Moment.epoch() }, 2),
    (Bulletin { ..same, height: 8.99 }, 1),
  )

  counts_from = each(1, 2)
  broken = broken_by("femi", db => {
    db.bulletins.put(("weir", 2), bulletin)
    add_revision(edit db, 2, counts_from)
  })

  expect if counts_from == due_from { broken == "" } else { broken.contains("asks afresh") }
}

test "no landmark is taken off the board during a warning" {
  retired = Landmark { ..road(), is_retired: true }
  expect broken_by("cora", db => db.landmarks.put(("ozi", "road"), retired)) == ""
  expect broken_by("cora", db => db.landmarks.put(("wenje", "road"), retired))
    .contains("during a warning")
}

fn another_spot() -> Landmark {
  each(Landmark { ..road(), name: "Path" }, Landmark { ..road(), directions: "Up" })
}

test "no landmark is moved or renamed during a warning" {
  (moved, bridged) = (another_spot(), Landmark { ..road(), kind: :bridge })
  expect broken_by("cora", db => db.landmarks.put(("ozi", "road"), moved)) == ""
  expect broken_by("eve", db => db.landmarks.put(("wenje", "road"), bridged)) == ""
  expect broken_by(each("cora", "eve"), db => db.landmarks.put(("wenje", "road"), moved))
    .contains("renamed during a warning")
}

test "only a coordinator moves or renames a landmark that has reports" {
  (moved, bridged) = (another_spot(), Landmark { ..road(), kind: :bridge })
  expect broken_by("ann", db => db.landmarks.put(("ozi", "road"), bridged)) == ""
  expect broken_by(each("ann", "di"), db => db.landmarks.put(("ozi", "road"), moved))
    .contains("that has reports")
}

test "an earlier warning keeps its names" {
  former = FormerName { name: "Path", last_revision: each(0, 1, 2) }
  broken = broken_by("cora", db => {
    db.landmarks.put(("wenje", "road"), Landmark { ..road(), former_names: [former] })
  })

  expect if former.last_revision == 0 { broken == "" } else { broken.contains("keeps its names") }
}

test "a warning matches the forecast and the reports" {
  rule = "matches the forecast"
  (village, all_clear) = (
    Village { name: "New", gauge_id: "weir" },
    Revision { warning: none, issued: Moment.epoch(), counts_from: 1 },
  )
  expect broken_by("cora", db => report_flooded_road(edit db)).contains(rule)
  expect broken_by("cora", db => db.landmarks.put(("wenje", "2"), road())).contains(rule)
  expect broken_by("cora", db => db.villages.put("new", village)).contains(rule)
  expect broken_by("cora", db => db.bulletins.put(("weir", 2), bulletin_by("cora"))).contains(rule)
  expect broken_by("cora", db => db.revisions.put(("wenje", 2), all_clear)).contains(rule)

  settling = logged_by("femi", height: 9)
  expect broken_by("femi", db => db.readings.put(("weir", Moment.epoch()), settling)).contains(rule)
}

fn acknowledging(user_id: Str, village_id: Str, revision: Int, name: Str) -> Text {
  broken_by(user_id, db => db.acknowledgments.put((village_id, revision, name), Moment.epoch()))
}

test "only its village's volunteers acknowledge a warning, and only the latest" {
  (outsider, rule) = (each("ann", "cora"), "acknowledge a warning")
  expect acknowledging("eve", "wenje", 1, "eve") == ""
  expect acknowledging("eve", "wenje", each(0, 2), "eve").contains(rule)
  expect acknowledging(outsider, "wenje", 1, outsider).contains(rule)
  expect acknowledging("flo", "wenje", 1, "eve").contains(rule)
  expect acknowledging("ann", "ozi", 0, "ann").contains(rule)
  expect broken_by("flo", db => db.acknowledgments.remove(("wenje", 1, "flo"))).contains(rule)
}

fn noting(user_id: Str, call: PhoneCall, key: (Text, Text, Int) = ("wenje", "eve", 2)) -> Text {
  broken_by(user_id, db => db.phone_calls.put(key, call))
}

test "a forecaster notes a call in their own name, and it stays" {
  (allowed, rule) = (each("femi", "cora"), "notes a call")
  expect noting(allowed, call_by(allowed)) == ""
  expect noting("flo", call_by("flo")).contains(rule)
  expect noting("cora", call_by("femi")).contains(rule)

  corrected = PhoneCall { ..call_by(allowed), outcome: :no_answer }
  expect noting(allowed, corrected, ("wenje", "eve", each(0, 1, 3))).contains(rule)
  expect broken_by(allowed, db => db.phone_calls.remove(("wenje", "eve", 1))).contains(rule)
}

test "a call is to a volunteer's own number, about the warning in force" {
  (call, to_ann, rule) = (call_by("femi"), call_by("femi", to: "ann"), "volunteer's own number")
  wrong = each(
    PhoneCall { ..call, phone: Private<Phone>.new("eve", "0700 000009") },
    PhoneCall { ..call, revision: 0 },
    PhoneCall { ..call, revision: 2 },
    PhoneCall { ..call, time: Moment.epoch() - 1m },
  )

  expect noting("femi", wrong).contains(rule)
  expect noting("femi", call_by("femi", to: "flo"), ("wenje", "flo", 1)).contains(rule)
  expect noting("femi", to_ann, ("wenje", "ann", 1)).contains(rule)
  expect noting("femi", PhoneCall { ..to_ann, revision: 0 }, ("ozi", "ann", 1)).contains(rule)
}

test "only its owner changes a phone number" {
  (anns, rule) = (Private<Phone>.new("ann", "0712 345678"), "changes a phone number")
  expect broken_by("ann", db => db.phones.put("ann", anns)) == ""
  expect broken_by("cora", db => db.phones.put(each("ann", "cora"), anns)).contains(rule)
}

// Wenje's second revision has its road as likely flooded, and this says which acknowledgments
// count.
fn can_start_counting_from(counts_from: Int) -> Bool {
  var db = sample_state()
  report_flooded_road(edit db)
  add_revision(edit db, 2, counts_from)
  can_start_on(db)
}

test "a start refuses a saved warning that's out of date, or that should have asked afresh" {
  expect can_start_counting_from(2) and not can_start_counting_from(each(1, 3))

  var stale = sample_state(), orphaned = sample_state()
  report_flooded_road(edit stale)
  orphaned.villages.remove("wenje")
  expect not can_start_on(stale) and not can_start_on(orphaned)
  orphaned.revise("wenje", Moment.epoch())
  expect can_start_on(orphaned)
}

test "a start takes a warning that's only too dry, and revises it" {
  var db = sample_state()
  db.reports.put(("wenje", "road", "1"), Report {
    ..report_by("cora"),
    condition: :dry,
    occasion: at_reading(10),
  })

  db.revise("wenje", Moment.epoch())
  var flooded = copy db
  flooded.reports.put(("wenje", "road", "2"), report_by("cora"))
  expect not can_start_on(flooded)

  db.reports.put(("wenje", "road", "2"), Report { ..report_by("cora"), occasion: at_reading(10) })
  expect can_start_on(db) and not db.is_up_to_date("wenje")
  for _ in 0..2 { db.revise_saved(Moment.epoch()) }
  expect db.is_up_to_date("wenje") and db.revisions.count_under("wenje") == 3
  expect db.latest_revision("wenje")?.counts_from == 3 and db.revisions.count_under("ozi") == 0
}

// Flo acknowledged 9 m, and an earlier release let that stand through a rise to 10.90 m.
test "a rise that was saved without asking afresh still starts, and the next one asks" {
  var db = sample_state()
  db.bulletins.put(("weir", 2), Bulletin { ..bulletin_by("femi"), height: 10.9 })
  add_revision(edit db, 2, counts_from: 1)
  expect can_start_on(db)

  dry = Report { ..report_by("cora"), condition: :dry, occasion: at_reading(12) }
  db.reports.put(("wenje", "road", "1"), dry)
  db.revise("wenje", Moment.epoch())
  expect db.revisions.get(("wenje", 3))?.counts_from == 1

  db.bulletins.put(("weir", 3), Bulletin { ..bulletin_by("femi"), height: 10.95 })
  db.revise("wenje", Moment.epoch())
  expect db.revisions.get(("wenje", 4))?.counts_from == 4 and can_start_on(db)
}

test "a report that an earlier release saved keeps all that it said" (saved: ReportV1) {
  report = Report.upgrade(saved)
  expect report.occasion == :at_reading(saved.sighting.height, saved.day)
  expect (report.condition, report.note) == (saved.sighting.condition, saved.note)
  expect (report.author_id, report.withdrawal) == (saved.author_id, saved.withdrawal)
}
