// What the report form makes of changes of form, reloads and the passing of time.
import test_tabs { BrowserTab, css, open_blank_tab }
import server/scenarios { checkpoint, wait }
import ../share/outlook { Condition }
import ./account { sign_in_by_form }
import ./main { play }
import ./reports
import ./valley { Crew, Valley, staffed_valley, today }

fn open_form(valley: Valley, crew: Crew) -> BrowserTab {
  crew.ann.open_tab("/villages/{valley.ozi}/report")
}

fn speaks_of_unsaved(tab: BrowserTab) -> Bool { tab.has_text(css("main"), "hasn't been saved") }

fn road_times(valley: Valley) -> List<Moment> {
  valley.admin.send(Server.reports.list(valley.ozi, valley.road())).map(it => it.time)
}

fn scene_time() -> Moment {
  Moment.checked_from_ms(checkpoint().at) else panic("that's a time")
}

// It's 09:01 after this.
fn look_at_both_forms(valley: Valley, crew: Crew) -> BrowserTab {
  tab = open_form(valley, crew)
  tab.click("By gauge reading")
  wait(1m)
  tab.click("By time")
  tab
}

test "after a look at the other form, the time follows the clock until the first entry"
    with scenarios, test_tabs {
  play(() => {
    (valley, crew) = staffed_valley()
    tab = look_at_both_forms(valley, crew)
    wait(3h)
    tab.click("Market road was dry")
    wait(29m)
    expect tab.value("When you saw it") == "2027-03-01T12:01"
    tab.click("Save the reports")
    expect road_times(valley) == [today("12:01")]
  })
}

test "a look at the other form leaves no unsaved round" with scenarios, test_tabs {
  play(() => {
    (valley, crew) = staffed_valley()
    earlier = look_at_both_forms(valley, crew)
    wait(179m)
    earlier.close()
    wait(1h)
    tab = open_form(valley, crew)
    expect tab.value("When you saw it") == "2027-03-01T13:00" and not speaks_of_unsaved(tab)
    tab.click("Market road was dry")
    tab.reload()
    expect speaks_of_unsaved(tab)
  })
}

test "a round keeps what was typed on both forms through reloads, and the next starts empty"
    with scenarios, test_tabs {
  play(() => {
    (valley, crew) = staffed_valley()
    tab = open_form(valley, crew)
    tab.type("When you saw it", "2027-03-01T06:30")
    tab.click("Market road was dry")
    tab.click("By gauge reading")
    tab.type("Gauge reading, in meters", "8.4")
    wait(each(0s, 5m))
    tab.reload()
    tab.click("By time")
    expect tab.value("When you saw it") == "2027-03-01T06:30"
    expect tab.attribute("Market road was dry", "aria-pressed") == "true"
    tab.reload()
    tab.click("By gauge reading")
    expect tab.value("Gauge reading, in meters") == "8.4"
    tab.click("By time")
    tab.click("Save the reports")
    expect road_times(valley) == [today("06:30")]

    wait(today("09:10") - scene_time())
    tab.click("Report")
    expect tab.value("When you saw it") == "2027-03-01T09:10"
    tab.click("By gauge reading")
    expect tab.value("Gauge reading, in meters") == "" and not speaks_of_unsaved(tab)
    expect tab.count(css(".choices [aria-pressed=true]")) == 0
  })
}

test "what's kept for the other form is read in the volunteer's own zone and language"
    with scenarios, test_tabs {
  play(() => {
    (valley, crew) = staffed_valley()
    tab = open_blank_tab(browser: "phone")
    tab.set_time_zone("Africa/Nairobi")
    tab.set_language("fr")
    tab.visit("/sign-in")
    sign_in_by_form(tab, "ann", "a-password")
    tab.visit("/villages/{valley.ozi}/report")
    tab.type("When you saw it", "2027-03-01T06:30")
    tab.click("By gauge reading")
    tab.type("Gauge reading, in meters", "8,4")
    tab.click("Market road was dry")
    tab.click("By time")
    tab.reload()
    expect tab.value("When you saw it") == "2027-03-01T06:30"
    tab.click("By gauge reading")
    tab.reload()
    expect tab.value("Gauge reading, in meters") == "8,4"
    is_by_time = each(false, true)
    if is_by_time { tab.click("By time") }
    tab.click("Save the reports")
    saved = crew.ann.send(Server.reports.list(valley.ozi, valley.road()))
    expect saved.map(it => (it.time, it.height))
      == [if is_by_time { (today("03:30"), none) } else { (today("00:00"), some(8.4)) }]
  })
}

test "a round that's waiting to be continued isn't mixed with another" with scenarios, test_tabs {
  play(() => {
    (valley, crew) = staffed_valley()
    tab = open_form(valley, crew)
    tab.click("Market road was dry")
    wait(5m)
    tab.reload()
    tab.click("By gauge reading")
    tab.click("School steps was wet")
    tab.click("By time")
    expect tab.value("When you saw it") == "2027-03-01T09:05"
    tab.click("Save the reports")
    expect road_times(valley).is_empty()
    tab.click("Report")
    tab.click("Continue here")
    tab.click("Save the reports")
    expect road_times(valley) == [today("09:00")]
  })
}

// ## Any run of steps, against a plain model

type Minutes = Int where 1 <= it <= 3
type Place = road | steps
type Typed = Int where 0 <= it <= 2

type Step =
  | change_forms
  | reload
  | reopen
  | let_pass(Minutes)
  | mark(Place, Condition)
  | type_time_or_reading(Typed)
  | type_note_or_day(Typed)

type Steps = List<Step> where it.size <= 14

// `began` is the minute of the first entry, and is none while there's no unsaved round.
data Expected {
  is_by_time: Bool = true,
  began: Moment? = none,
  time: Moment? = none,
  reading: Text = "",
  day: Text? = none,
  note: Text = "",
  marks: Map<Place, Condition> = Map(),
}

fn this_minute() -> Moment { scene_time().round_down(1m) }

fn in_field(time: Moment) -> Text { Text("{time}".first_bytes(16)) }

fn button_for(place: Place, condition: Condition) -> Text {
  "{if place is :road { "Market road" } else { "School steps" }} was {condition.name}"
}

fn Expected.round_time(self) -> Moment { @time else @began else this_minute() }

fn Expected.take_step(edit self, valley: Valley, crew: Crew, edit tab: BrowserTab, step: Step) {
  match step {
    :change_forms => {
      @is_by_time = not @is_by_time
      tab.click(if @is_by_time { "By time" } else { "By gauge reading" })
    }
    :reload | :reopen => {
      if step is :reopen {
        wait(3s)
        tab.close()
        tab = open_form(valley, crew)
      } else {
        tab.reload()
      }

      expect speaks_of_unsaved(tab) == (@began is not none)
      if tab.is_visible("Continue here") { tab.click("Continue here") }
      if @began is none { @is_by_time = true }
    }
    :let_pass(minutes) => wait(this_minute() + 1m * minutes + 1s - scene_time())
    :mark(place, condition) => {
      tab.click(button_for(place, condition))
      if @marks.get(place) == condition {
        _ = @marks.swap_remove(place)
      } else {
        @marks[place] = condition
      }
    }
    :type_time_or_reading(choice) if @is_by_time => {
      @time = this_minute() - 150m * choice
      tab.type("When you saw it", in_field(@round_time()))
    }
    :type_time_or_reading(choice) => {
      @reading = ["", "8.4", "8.x"][choice]
      tab.type("Gauge reading, in meters", @reading)
    }
    :type_note_or_day(2) if not @is_by_time => {
      @day = "2018-04-22"
      tab.type("Day", "2018-04-22")
    }
    :type_note_or_day(choice) => {
      @note = "Mud".repeat(choice)
      tab.type("Note", @note)
    }
  }

  is_empty = @time is none and @day is none and @reading == "" and @note == "" and @marks.is_empty()
  @began = if is_empty { none } else { @began else this_minute() }
}

fn Expected.compare(self, tab: BrowserTab) {
  if @is_by_time {
    expect tab.value("When you saw it") == in_field(@round_time())
  } else {
    expect tab.value("Gauge reading, in meters") == @reading
    expect tab.value("Day") == (@day else "2027-03-01")
  }

  expect tab.value("Note") == @note
  expect tab.count(css(".choices [aria-pressed=true]")) == @marks.size
  for place, condition in @marks {
    expect tab.attribute(button_for(place, condition), "aria-pressed") == "true"
  }
}

test "a round keeps every entry, and is saved for the time typed or the minute that it began" (
  steps: Steps,
) with scenarios, test_tabs {
  set_time_limit(5m)
  play(() => {
    (valley, crew) = staffed_valley()
    var tab = open_form(valley, crew), expected = Expected {}
    for step in steps {
      expected.take_step(valley, crew, edit tab, step)
      expected.compare(tab)
    }

    if not expected.is_by_time { expected.take_step(valley, crew, edit tab, :change_forms) }
    if not expected.marks.has(:road) {
      expected.take_step(valley, crew, edit tab, :mark(:road, :dry))
    }

    wait(2m)
    tab.click("Save the reports")
    expect road_times(valley) == [expected.round_time()]
    expect tab.stored_keys(:unsent).is_empty()
  })
}
