// The report form, and what it makes of changes of form, reloads and the passing of time.
import test_tabs { BrowserTab, css, open_blank_tab }
import server/scenarios { becomes_true, checkpoint, wait }
import ../share/outlook { Condition }
import ./account { sign_in_by_form }
import ./main { play }
import ./reports { Report }
import ./valley { Crew, Valley, add_landmark, new_valley, redirect, rename, staffed_valley, today }
import ./warnings

fn open_form(valley: Valley, crew: Crew) -> BrowserTab {
  crew.ann.open_tab("/villages/{valley.ozi}/report")
}

fn count_marks(tab: BrowserTab) -> Int { tab.count(css(".choices [aria-pressed=true]")) }

fn speaks_of_unsaved(tab: BrowserTab) -> Bool { tab.has_text(css("main"), "hasn't been saved") }

fn road_times(valley: Valley) -> List<Moment> {
  valley.admin.send(Server.reports.list(valley.ozi, valley.road())).map(it => it.time)
}

fn scene_time() -> Moment {
  Moment.checked_from_ms(checkpoint().at) else panic("that's a time")
}

fn occasion_of(saved: Report) -> Text {
  (some(height), some(day)) = (saved.height, saved.day) else return "{saved.time}"
  "{height} {day}"
}

fn road_reports(valley: Valley) -> List<Text> {
  valley.admin.send(Server.reports.list(valley.ozi, valley.road()))
    .map(it => "{it.condition.name} {occasion_of(it)} {it.note}")
}

// ## Filling it in

test "each round of reports narrows what's known" with scenarios, test_tabs {
  play(() => {
    valley = new_valley()
    ann = valley.volunteer("ann", valley.ozi)
    for name in ["Road", "School", "Well"] { _ = add_landmark(ann, valley.ozi, name) }
    tab = ann.open_tab("/villages/{valley.ozi}/report")
    tab.click("By gauge reading")
    tab.type("Gauge reading, in meters", "8.4")
    tab.click("Save the reports")
    expect tab.is_visible("Mark at least one landmark as wet or dry.")
    tab.click("Road was wet")
    tab.click("School was dry")
    tab.click("Well was dry")
    tab.click("Well was dry")
    tab.click("Save the reports")
    expect tab.is_visible("Thank you. 2 reports saved.")

    tab.click("Report")
    tab.click("By gauge reading")
    tab.type("Gauge reading, in meters", "7")
    tab.type("Day", "2018-04-22")
    tab.click("Road was dry")
    tab.click("Save the reports")
    expect tab.texts(css(".evidence")) == [
      "Seen dry at 7.00 m, and wet at 8.40 m.",
      "Seen dry up to 8.40 m. No reports above that.",
      "No reports yet.",
    ]
  })
}

test "a slipped decimal point and a day in the future are explained" with scenarios, test_tabs {
  play(() => {
    valley = new_valley()
    _ = add_landmark(valley.admin, valley.ozi, "Road")
    tab = valley.admin.open_tab("/villages/{valley.ozi}/report")
    tab.click("By gauge reading")
    tab.type("Gauge reading, in meters", "84")
    tab.type("Day", "2027-03-02")
    tab.click("Road was dry")
    tab.click("Save the reports")
    expect tab.has_text(css(".field-error"), "This gauge only reads up to 12.00 m.")
    tab.type("Gauge reading, in meters", "12")
    tab.click("Save the reports")
    expect tab.has_text(css(".field-error"), "That day hasn't come yet.")
    tab.type("Day", "2027-03-01")
    tab.click("Save the reports")
    expect tab.texts(css(".evidence")) == ["Seen dry up to 12.00 m. No reports above that."]
  })
}

test "a tick stays with its landmark when another is added above it" with scenarios, test_tabs {
  play(() => {
    valley = new_valley()
    _ = add_landmark(valley.admin, valley.ozi, "Road")
    _ = add_landmark(valley.admin, valley.ozi, "Well")
    tab = valley.volunteer("ann", valley.ozi).open_tab("/villages/{valley.ozi}/report")
    tab.click("By gauge reading")
    tab.type("Gauge reading, in meters", "8")
    tab.click("Road was dry")
    tab.click("Well was wet")
    _ = add_landmark(valley.admin, valley.ozi, "Clinic")
    expect becomes_true(5s, () => tab.is_visible("Clinic"))
    wait(2s)
    tab.click("Save the reports")
    expect tab.texts(css(".evidence")) == [
      "Seen wet at 8.00 m. No reports below that.",
      "No reports yet.",
      "Seen dry up to 8.00 m. No reports above that.",
    ]
  })
}

// Until the round is saved the landmark has no report, so another volunteer may change it.
test "a mark isn't saved for a landmark that has since become another place"
    with scenarios, test_tabs {
  play(() => {
    valley = new_valley()
    (ann, cy) = (valley.volunteer("ann", valley.ozi), valley.volunteer("cy", valley.ozi))
    id = add_landmark(ann, valley.ozi, "Mosque")
    tab = cy.open_tab("/villages/{valley.ozi}/report")
    tab.click("By gauge reading")
    tab.type("Gauge reading, in meters", "9")
    tab.click("Mosque was dry")
    wait(3s)
    name = each("Riverside road", "Mosque")
    if name == "Mosque" {
      redirect(ann, valley.ozi, id, "Down the bank")
    } else {
      rename(ann, valley.ozi, id, name)
    }

    wait(5s)
    if each(false, true) { tab.reload() }
    tab.click("Save the reports")
    expect ann.send(Server.reports.list(valley.ozi, id)).is_empty()
    expect tab.has_text(css("form"), "have changed since you marked Mosque.")

    tab.click("{name} was wet")
    tab.click("Save the reports")
    expect ann.send(Server.reports.list(valley.ozi, id)).map(it => it.condition) == [:wet]
  })
}

// ## A round's time

test "the form goes by time at first, and starts at now on the volunteer's own clock"
    with scenarios, test_tabs {
  play(() => {
    valley = new_valley()
    road = add_landmark(valley.admin, valley.ozi, "Road")
    tab = open_blank_tab(browser: "phone")
    tab.set_time_zone("Africa/Nairobi")
    tab.visit("/sign-in")
    sign_in_by_form(tab, "admin", "a-password")
    tab.visit("/villages/{valley.ozi}/report")
    expect tab.value("When you saw it") == "2027-03-01T12:00"
    expect not tab.is_visible("Gauge reading, in meters")
    wait(5m + 20s)
    tab.click("Road was wet")
    wait(5m)
    expect tab.value("When you saw it") == "2027-03-01T12:05"
    tab.type("When you saw it", "2027-03-01T13:00")
    tab.click("Save the reports")
    expect tab.has_text(css(".field-error"), "That time hasn't come yet.")
    tab.type("When you saw it", "2027-03-01T11:45")
    tab.click("Save the reports")
    expect tab.is_visible("Thank you. 1 report saved.")
    expect valley.admin.send(Server.reports.list(valley.ozi, road)).map(occasion_of)
      == ["2027-03-01T08:45:00.000Z"]
  })
}

test "an unsaved round keeps the time that it began with" with scenarios, test_tabs {
  play(() => {
    valley = new_valley()
    road = add_landmark(valley.admin, valley.ozi, "Road")
    earlier = valley.admin.open_tab("/villages/{valley.ozi}/report")
    earlier.click("Road was dry")
    wait(each(3s, 5m))
    earlier.close()
    wait(each(5m, 48h))
    tab = valley.admin.open_tab("/villages/{valley.ozi}/report")
    expect tab.attribute("Road was dry", "aria-pressed") == "false"
    tab.click("Continue here")
    if each(false, true) {
      tab.click("By gauge reading")
      tab.click("By time")
    }

    expect tab.value("When you saw it") == "2027-03-01T09:00"
    tab.click("Save the reports")
    expect valley.admin.send(Server.reports.list(valley.ozi, road)).map(occasion_of)
      == ["2027-03-01T09:00:00.000Z"]
  })
}

test "the time follows the clock again once every entry is taken back" with scenarios, test_tabs {
  play(() => {
    (valley, crew) = staffed_valley()
    tab = open_form(valley, crew)
    tab.click("By gauge reading")
    tab.type("Gauge reading, in meters", "8.4")
    tab.click("Market road was wet")
    wait(2m)
    is_mark_last = each(false, true)
    if not is_mark_last { tab.click("Market road was wet") }
    tab.type("Gauge reading, in meters", "")
    if is_mark_last { tab.click("Market road was wet") }
    wait(3s)
    expect tab.stored_keys(:unsent).is_empty()
    tab.click("By time")
    expect tab.value("When you saw it") == "2027-03-01T09:02"
  })
}

// It's 09:01 after this.
fn look_at_both_forms(valley: Valley, crew: Crew) -> BrowserTab {
  tab = open_form(valley, crew)
  tab.click("By gauge reading")
  wait(1m)
  tab.click("By time")
  tab
}

test "after a look at the other form, the time follows the clock until the first entry"
    with scenarios, test_tabs {
  play(() => {
    (valley, crew) = staffed_valley()
    tab = look_at_both_forms(valley, crew)
    wait(3h)
    tab.click("Market road was dry")
    wait(29m)
    expect tab.value("When you saw it") == "2027-03-01T12:01"
    tab.click("Save the reports")
    expect road_times(valley) == [today("12:01")]
  })
}

test "a look at the other form leaves no unsaved round" with scenarios, test_tabs {
  play(() => {
    (valley, crew) = staffed_valley()
    earlier = look_at_both_forms(valley, crew)
    wait(179m)
    earlier.close()
    wait(1h)
    tab = open_form(valley, crew)
    expect tab.value("When you saw it") == "2027-03-01T13:00" and not speaks_of_unsaved(tab)
    tab.click("Market road was dry")
    tab.reload()
    expect speaks_of_unsaved(tab)
  })
}

test "a round that's refused for its reading can be saved for the minute that it began"
    with scenarios, test_tabs {
  play(() => {
    (valley, crew) = staffed_valley()
    tab = open_form(valley, crew)
    tab.click("By gauge reading")
    wait(10m)
    tab.type("Gauge reading, in meters", "84")
    wait(20m)
    tab.click("Market road was wet")
    tab.click("Save the reports")
    expect tab.has_text(css(".field-error"), "This gauge only reads up to 12.00 m.")
    tab.click("By time")
    expect tab.value("When you saw it") == "2027-03-01T09:10"
    tab.click("Save the reports")
    saved = crew.ann.send(Server.reports.list(valley.ozi, valley.road()))
    expect saved.map(it => (it.time, it.height)) == [(today("09:10"), none)]
  })
}

// ## An unsaved round

test "each village has its own, and Cancel ends it on both forms" with scenarios, test_tabs {
  play(() => {
    (valley, _) = staffed_valley()
    tab = valley.admin.open_tab("/villages/{valley.ozi}/report")
    tab.click("By gauge reading")
    tab.type("Gauge reading, in meters", "8.4")
    tab.click("Market road was wet")

    tab.visit("/villages/{valley.bare}/report")
    expect tab.is_visible("When you saw it") and count_marks(tab) == 0
    tab.click("Well was dry")
    tab.click("Save the reports")
    expect tab.is_visible("Thank you. 1 report saved.")

    tab.visit("/villages/{valley.ozi}/report")
    expect tab.value("Gauge reading, in meters") == "8.4"
    expect tab.attribute("Market road was wet", "aria-pressed") == "true"
    tab.click("By time")
    tab.click("Cancel")
    tab.click("Report")
    expect tab.is_visible("When you saw it") and count_marks(tab) == 0
    tab.click("By gauge reading")
    expect tab.value("Gauge reading, in meters") == "" and count_marks(tab) == 0
    expect tab.stored_keys(:unsent).is_empty() and road_reports(valley).is_empty()
  })
}

test "a round's marks are still there after a reload" with scenarios, test_tabs {
  play(() => {
    valley = new_valley()
    _ = add_landmark(valley.admin, valley.ozi, "Road")
    tab = valley.volunteer("ann", valley.ozi).open_tab("/villages/{valley.ozi}/report")
    tab.click("By gauge reading")
    tab.type("Gauge reading, in meters", "8.4")
    tab.click("Road was wet")
    wait(3s)
    tab.reload()
    expect tab.attribute("Road was wet", "aria-pressed") == "true"
    expect tab.value("Gauge reading, in meters") == "8.4"
  })
}

type Interruption = reload | link_and_back | link_and_link | closed_tab | session_ends

// Each mark is for one of three landmarks, and pressing the same one again clears it.
type Site = road | school | well
type Presses = List<(Site, Condition)> where it.size <= 4

test "whatever interrupts a round, it's saved as it was entered" (
  presses: Presses,
  interruption: Interruption,
  is_by_time: Bool,
) with scenarios, test_tabs {
  set_time_limit(5m)
  play(() => {
    valley = new_valley()
    (ann, address) = (valley.volunteer("ann", valley.ozi), "/villages/{valley.ozi}/report")
    ids = Site.all.map(spot => add_landmark(ann, valley.ozi, spot.name))
    _ = add_landmark(ann, valley.ozi, "Ferry")
    var tab = ann.open_tab(address), marks = Map<Site, Condition>()
    if is_by_time {
      tab.type("When you saw it", "2018-04-22T06:30")
    } else {
      tab.click("By gauge reading")
      tab.type("Gauge reading, in meters", "8.4")
      tab.type("Day", "2018-04-22")
    }

    tab.type("Note", "At dawn")
    tab.click("Ferry was wet")
    for (spot, condition) in presses {
      tab.click("{spot.name} was {condition.name}")
      if marks.get(spot) == condition {
        _ = marks.swap_remove(spot)
      } else {
        marks[spot] = condition
      }
    }

    wait(3s)
    _ = add_landmark(valley.admin, valley.ozi, "Clinic")
    match interruption {
      :reload => tab.reload()
      :link_and_back => {
        tab.click("Warning")
        tab.back()
      }
      :link_and_link => {
        tab.click("Warning")
        tab.click("Report")
      }
      :closed_tab => {
        tab.close()
        tab = ann.open_tab(address)
      }
      :session_ends => {
        expect ann.post("/_calls/sign_out", "").status() == 204
        wait(1m)
        sign_in_by_form(tab, "ann", "a-password")
      }
    }

    wait(3s)
    tab.click("Save the reports")
    occasion = if is_by_time { "2018-04-22T06:30:00.000Z" } else { "8.40 2018-04-22" }
    for spot in Site.all {
      saved = valley.admin.send(Server.reports.list(valley.ozi, ids[Int(spot)]))
      expect saved.map(it => "{it.condition.name} {occasion_of(it)} {it.note}").join("; ")
        == (marks.get(spot).map(mark => "{mark.name} {occasion} At dawn") else "")
    }

    // What has been saved doesn't come back in the next round.
    expect tab.address() == "/villages/{valley.ozi}/landmarks"
    tab.click("Report")
    expect count_marks(tab) == 0
  })
}

test "a round that's canceled doesn't come back" with scenarios, test_tabs {
  play(() => {
    valley = new_valley()
    _ = add_landmark(valley.admin, valley.ozi, "Road")
    tab = valley.admin.open_tab("/villages/{valley.ozi}/report")
    tab.click("Road was wet")
    wait(3s)
    tab.click("Cancel")
    expect tab.address() == "/villages/{valley.ozi}/landmarks"
    tab.click("Report")
    expect tab.attribute("Road was wet", "aria-pressed") == "false"
  })
}

test "marks that were left on an earlier day keep that day and its reading"
    with scenarios, test_tabs {
  play(() => {
    valley = new_valley()
    _ = add_landmark(valley.admin, valley.ozi, "Road")
    earlier = valley.admin.open_tab("/villages/{valley.ozi}/report")
    earlier.click("By gauge reading")
    earlier.type("Gauge reading, in meters", "3")
    earlier.click("Road was dry")
    wait(3s)
    earlier.close()
    wait(48h)
    tab = valley.admin.open_tab("/villages/{valley.ozi}/report")
    expect tab.attribute("Road was dry", "aria-pressed") == "false"
    tab.click("Continue here")
    expect tab.attribute("Road was dry", "aria-pressed") == "true"
    expect tab.value("Day") == "2027-03-01" and tab.value("Gauge reading, in meters") == "3"
  })
}

test "what has been entered goes along from one form to the other" with scenarios, test_tabs {
  play(() => {
    valley = new_valley()
    road = add_landmark(valley.admin, valley.ozi, "Road")
    tab = valley.admin.open_tab("/villages/{valley.ozi}/report")
    tab.click("Road was wet")
    tab.type("Note", "At dawn")
    wait(3s)
    tab.click("By gauge reading")
    tab.type("Gauge reading, in meters", "8.4")
    tab.type("Day", "2018-04-22")
    tab.click("By time")
    tab.click("By gauge reading")
    wait(3s)
    tab.reload()
    tab.click("Save the reports")
    saved = valley.admin.send(Server.reports.list(valley.ozi, road))
    expect saved.map(it => "{it.condition.name} {occasion_of(it)} {it.note}")
      == ["wet 8.40 2018-04-22 At dawn"]
    expect tab.stored_keys(:unsent).is_empty()
  })
}

test "a round keeps what was typed on both forms through reloads, and the next starts empty"
    with scenarios, test_tabs {
  play(() => {
    (valley, crew) = staffed_valley()
    tab = open_form(valley, crew)
    tab.type("When you saw it", "2027-03-01T06:30")
    tab.click("Market road was dry")
    tab.click("By gauge reading")
    tab.type("Gauge reading, in meters", "8.4")
    wait(each(0s, 5m))
    tab.reload()
    tab.click("By time")
    expect tab.value("When you saw it") == "2027-03-01T06:30"
    expect tab.attribute("Market road was dry", "aria-pressed") == "true"
    tab.reload()
    tab.click("By gauge reading")
    expect tab.value("Gauge reading, in meters") == "8.4"
    tab.click("By time")
    tab.click("Save the reports")
    expect road_times(valley) == [today("06:30")]

    wait(today("09:10") - scene_time())
    tab.click("Report")
    expect tab.value("When you saw it") == "2027-03-01T09:10"
    tab.click("By gauge reading")
    expect tab.value("Gauge reading, in meters") == "" and not speaks_of_unsaved(tab)
    expect count_marks(tab) == 0
  })
}

test "what's kept for the other form is read in the volunteer's own zone and language"
    with scenarios, test_tabs {
  play(() => {
    (valley, crew) = staffed_valley()
    tab = open_blank_tab(browser: "phone")
    tab.set_time_zone("Africa/Nairobi")
    tab.set_language("fr")
    tab.visit("/sign-in")
    sign_in_by_form(tab, "ann", "a-password")
    tab.visit("/villages/{valley.ozi}/report")
    tab.type("When you saw it", "2027-03-01T06:30")
    tab.click("By gauge reading")
    tab.type("Gauge reading, in meters", "8,4")
    tab.click("Market road was dry")
    tab.click("By time")
    tab.reload()
    expect tab.value("When you saw it") == "2027-03-01T06:30"
    tab.click("By gauge reading")
    tab.reload()
    expect tab.value("Gauge reading, in meters") == "8,4"
    is_by_time = each(false, true)
    if is_by_time { tab.click("By time") }
    tab.click("Save the reports")
    saved = crew.ann.send(Server.reports.list(valley.ozi, valley.road()))
    expect saved.map(it => (it.time, it.height))
      == [if is_by_time { (today("03:30"), none) } else { (today("00:00"), some(8.4)) }]
  })
}

test "a round that's waiting to be continued isn't mixed with another" with scenarios, test_tabs {
  play(() => {
    (valley, crew) = staffed_valley()
    tab = open_form(valley, crew)
    tab.click("Market road was dry")
    wait(5m)
    tab.reload()
    tab.click("By gauge reading")
    tab.click("School steps was wet")
    tab.click("By time")
    expect tab.value("When you saw it") == "2027-03-01T09:05"
    tab.click("Save the reports")
    expect road_times(valley).is_empty()
    tab.click("Report")
    tab.click("Continue here")
    tab.click("Save the reports")
    expect road_times(valley) == [today("09:00")]
  })
}

// ## Rounds that earlier releases left unsaved
// Each folder in samples/ is named for the commit whose program saved its files.

// This is from before reports by time. It has the road as wet at 7 m.
const first_round: Str = embed "samples/4875cbb/round.json"

// This is from before rounds had an `aside`. It has the road as wet at 06:30, as typed at 09:00.
const first_timed_round: Str = embed "samples/3433f5b/timed_round.json"

// These have an `aside`. Each was begun at 09:10 by gauge reading, with the road wet at 8.4 m. The
// second was then given the day February 28, the note "At dawn" and the time 06:30.
const round_with_aside: Str = embed "samples/774bcdc/round.json"
const timed_round_with_aside: Str = embed "samples/774bcdc/timed_round.json"

// Opens the board on Ann's device, and leaves a sample there as a round for Ozi's market road,
// which the older samples call Road.
fn device_with(sample: Str, valley: Valley, crew: Crew) -> BrowserTab {
  tab = crew.ann.open_tab("/")
  id = sample.split('"').list()[3]
  kept = sample.replace("VILLAGE", valley.ozi).replace("LANDMARK", valley.road())
  tab.store(:unsent, "stet-draft/{id}", kept.replace(`"Road"`, `"Market road"`))
  tab
}

test "a round that an earlier release left unsaved opens, and can be saved"
    with scenarios, test_tabs {
  play(() => {
    (valley, crew) = staffed_valley()
    valley.forecast(9)
    is_days_later = each(false, true)
    if is_days_later { wait(48h) }
    tab = device_with(first_round, valley, crew)
    tab.visit("/villages/{valley.ozi}/report")
    if is_days_later {
      // A look at the other form doesn't lose it.
      for button in ["By time", "By gauge reading", "Continue here"] { tab.click(button) }
    }

    expect tab.value("Gauge reading, in meters") == "7" and tab.value("Day") == "2027-03-01"
    expect tab.attribute("Market road was wet", "aria-pressed") == "true"
    tab.click("Save the reports")
    expect valley.admin.send(Server.warnings.current(valley.ozi)).marked.map(it => it.outlook)
      == [:likely_flooded, :unknown]
  })
}

test "a round by time that an earlier release left unsaved keeps its time"
    with scenarios, test_tabs {
  play(() => {
    (valley, crew) = staffed_valley()
    tab = device_with(first_timed_round, valley, crew)
    is_later = each(false, true)
    if is_later { wait(5m) }
    tab.visit("/villages/{valley.ozi}/report")
    if is_later { tab.click("Continue here") }
    if each(false, true) {
      tab.click("By gauge reading")
      tab.reload()
      tab.click("By time")
    }

    for button in ["Market road was wet", "Market road was dry"] { tab.click(button) }
    tab.click("Save the reports")
    expect road_reports(valley) == ["dry 2027-03-01T06:30:00.000Z "]
  })
}

test "one with a reading and no aside doesn't say when it began, so a time has to be typed for it"
    with scenarios, test_tabs {
  play(() => {
    (valley, crew) = staffed_valley()
    tab = device_with(first_round, valley, crew)
    wait(3h)
    tab.visit("/villages/{valley.ozi}/report")
    tab.type("Note", "At dawn")
    tab.click("By time")
    tab.click("Save the reports")
    expect tab.value("When you saw it") == "" and tab.count(css(".field-error")) == 1
    expect tab.attribute("Market road was wet", "aria-pressed") == "true"
  })
}

test "one with an aside keeps its reading and the minute that it began" with scenarios, test_tabs {
  play(() => {
    (valley, crew) = staffed_valley()
    tab = device_with(round_with_aside, valley, crew)
    wait(3h)
    tab.visit("/villages/{valley.ozi}/report")

    // With the mark taken back, the reading is its only entry.
    for button in ["Market road was wet", "Market road was dry"] { tab.click(button) }
    is_by_time = each(false, true)
    if is_by_time { tab.click("By time") }
    tab.click("Save the reports")
    expect road_reports(valley)
      == [if is_by_time { "dry 2027-03-01T09:10:00.000Z " } else { "dry 8.40 2027-03-01 " }]
  })
}

test "one by time with an aside keeps what was typed on both forms" with scenarios, test_tabs {
  play(() => {
    (valley, crew) = staffed_valley()
    tab = device_with(timed_round_with_aside, valley, crew)
    is_later = each(false, true)
    wait(if is_later { 3h } else { 10m })
    tab.visit("/villages/{valley.ozi}/report")
    if is_later { tab.click("Continue here") }
    is_by_time = each(false, true)
    if not is_by_time { tab.click("By gauge reading") }
    tab.click("Save the reports")
    occasion = if is_by_time { "2027-03-01T06:30:00.000Z" } else { "8.40 2027-02-28" }
    expect road_reports(valley) == ["wet {occasion} At dawn"]
  })
}

// ## Any run of steps, against a plain model

type Minutes = Int where 1 <= it <= 3
type Place = road | steps
type Typed = Int where 0 <= it <= 2

type Step =
  | change_forms
  | reload
  | reopen
  | let_pass(Minutes)
  | mark(Place, Condition)
  | type_time_or_reading(Typed)
  | type_note_or_day(Typed)

type Steps = List<Step> where it.size <= 14

// `began` is the minute of the first entry, and is none while there's no unsaved round.
data Expected {
  is_by_time: Bool = true,
  began: Moment? = none,
  time: Moment? = none,
  reading: Text = "",
  day: Text? = none,
  note: Text = "",
  marks: Map<Place, Condition> = Map(),
}

fn this_minute() -> Moment { scene_time().round_down(1m) }

fn in_field(time: Moment) -> Text { Text("{time}".first_bytes(16)) }

fn button_for(place: Place, condition: Condition) -> Text {
  "{if place is :road { "Market road" } else { "School steps" }} was {condition.name}"
}

fn Expected.round_time(self) -> Moment { @time else @began else this_minute() }

fn Expected.take_step(edit self, valley: Valley, crew: Crew, edit tab: BrowserTab, step: Step) {
  match step {
    :change_forms => {
      @is_by_time = not @is_by_time
      tab.click(if @is_by_time { "By time" } else { "By gauge reading" })
    }
    :reload | :reopen => {
      if step is :reopen {
        wait(3s)
        tab.close()
        tab = open_form(valley, crew)
      } else {
        tab.reload()
      }

      expect speaks_of_unsaved(tab) == (@began is not none)
      if tab.is_visible("Continue here") { tab.click("Continue here") }
      if @began is none { @is_by_time = true }
    }
    :let_pass(minutes) => wait(this_minute() + 1m * minutes + 1s - scene_time())
    :mark(place, condition) => {
      tab.click(button_for(place, condition))
      if @marks.get(place) == condition {
        _ = @marks.swap_remove(place)
      } else {
        @marks[place] = condition
      }
    }
    :type_time_or_reading(choice) if @is_by_time => {
      @time = this_minute() - 150m * choice
      tab.type("When you saw it", in_field(@round_time()))
    }
    :type_time_or_reading(choice) => {
      @reading = ["", "8.4", "8.x"][choice]
      tab.type("Gauge reading, in meters", @reading)
    }
    :type_note_or_day(2) if not @is_by_time => {
      @day = "2018-04-22"
      tab.type("Day", "2018-04-22")
    }
    :type_note_or_day(choice) => {
      @note = "Mud".repeat(choice)
      tab.type("Note", @note)
    }
  }

  is_empty = @time is none and @day is none and @reading == "" and @note == "" and @marks.is_empty()
  @began = if is_empty { none } else { @began else this_minute() }
}

fn Expected.compare(self, tab: BrowserTab) {
  if @is_by_time {
    expect tab.value("When you saw it") == in_field(@round_time())
  } else {
    expect tab.value("Gauge reading, in meters") == @reading
    expect tab.value("Day") == (@day else "2027-03-01")
  }

  expect tab.value("Note") == @note
  expect count_marks(tab) == @marks.size
  for place, condition in @marks {
    expect tab.attribute(button_for(place, condition), "aria-pressed") == "true"
  }
}

test "a round keeps every entry, and is saved for the time typed or the minute that it began" (
  steps: Steps,
) with scenarios, test_tabs {
  set_time_limit(5m)
  play(() => {
    (valley, crew) = staffed_valley()
    var tab = open_form(valley, crew), expected = Expected {}
    for step in steps {
      expected.take_step(valley, crew, edit tab, step)
      expected.compare(tab)
    }

    if not expected.is_by_time { expected.take_step(valley, crew, edit tab, :change_forms) }
    if not expected.marks.has(:road) {
      expected.take_step(valley, crew, edit tab, :mark(:road, :dry))
    }

    wait(2m)
    tab.click("Save the reports")
    expect road_times(valley) == [expected.round_time()]
    expect tab.stored_keys(:unsent).is_empty()
  })
}
