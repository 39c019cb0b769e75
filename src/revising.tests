// Revised forecasts that change no landmark.
import calls { Seen }
import test_tabs { css, open_blank_tab }
import time
import server/scenarios { Checkpoint, TestClient, checkpoint, wait }
import ./account { sign_in_by_form }
import ./acknowledgments
import ./main { play }
import ./valley { acknowledge, mails_to, staffed_valley, status_of }
import ./villages
import ./warnings

// Lets the mail that's waiting go first.
fn from_now() -> Checkpoint {
  wait(30s)
  checkpoint()
}

fn tomorrow_at(clock: Str) -> Moment {
  time.parse("2027-03-02T{clock}:00Z") else panic("that's a time")
}

test "a rise asks every village again, even one with no landmarks" with scenarios {
  play(() => {
    (valley, crew) = staffed_valley()
    valley.report_road_and_steps(crew.ann)
    wenje = valley.admin.send(Server.villages.add(valley.gauge, "Wenje"))
    di = valley.volunteer("di", wenje)
    valley.forecast(7.5)
    acknowledge(crew.ann, valley.ozi)
    acknowledge(di, wenje)
    (old_screen, since) = (Seen.of(status_of(crew.ann, valley.ozi).revision), from_now())
    valley.forecast(10.9)
    expect crew.ann.send(Server.acknowledgments.give(valley.ozi, old_screen)) fails e
      and e.code == "changed_elsewhere"
    expect not valley.is_acknowledged(valley.ozi) and not valley.is_acknowledged(wenje)
    for name in ["ann", "bo", "cy", "di"] {
      expect mails_to(name, since).map(body => body.contains("reach 10.90 m")) == [true]
    }
  })
}

test "new advice or the least rise asks again, and a fall or dropped advice doesn't"
    with scenarios {
  play(() => {
    (valley, crew) = staffed_valley()
    valley.report_road_and_steps(crew.ann)
    valley.forecast(9, advice: "Move livestock")
    acknowledge(crew.ann, valley.ozi)
    since = from_now()
    for advice in ["Move livestock", " Move livestock ", ""] {
      valley.forecast(8, advice)
      expect valley.is_acknowledged(valley.ozi)
    }

    expect ["ann", "bo", "cy"].all(name => mails_to(name, since).is_empty())
    valley.forecast(8.01)
    expect not valley.is_acknowledged(valley.ozi)
    acknowledge(crew.ann, valley.ozi)
    valley.forecast(7.5, advice: "Leave now")
    expect not valley.is_acknowledged(valley.ozi)
  })
}

test "an earlier or a first time asks again, and a later or a dropped one doesn't" with scenarios {
  play(() => {
    (valley, crew) = staffed_valley()
    valley.report_road_and_steps(crew.ann)
    valley.forecast(9, expected: tomorrow_at("18:00"))
    acknowledge(crew.bo, valley.bare)
    since = from_now()
    valley.forecast(9, expected: tomorrow_at("20:00"))
    expect valley.is_acknowledged(valley.bare)
    valley.forecast(9, expected: tomorrow_at("06:00"))
    expect not valley.is_acknowledged(valley.bare)
    expect mails_to("bo", since).map(body => body.contains("Mar 2, 06:00 UTC")) == [true]

    acknowledge(crew.bo, valley.bare)
    valley.forecast(9)
    expect valley.is_acknowledged(valley.bare)
    valley.forecast(9, expected: tomorrow_at("06:00"))
    expect not valley.is_acknowledged(valley.bare)
  })
}

fn prompt_of(volunteer: TestClient, village_id: Str) -> List<Text> {
  volunteer.open_tab("/villages/{village_id}").texts(css(".prompt p:not(.flooded)"))
}

test "a prompt says how the forecast is worse than the one that its reader acknowledged"
    with scenarios, test_tabs {
  play(() => {
    (valley, crew) = staffed_valley()
    valley.report_road_and_steps(crew.ann)
    (ann, ozi) = (copy crew.ann, valley.ozi)
    valley.forecast(7.5)
    acknowledge(ann, ozi)
    valley.forecast(9)
    valley.forecast(10.9)
    expect prompt_of(ann, ozi)
      == ["Since you last acknowledged it, the forecast has risen from 7.50 m to 10.90 m."]
    plain = "That tells the forecasters that you'll pass it on in the village."
    expect prompt_of(crew.cy, ozi) == [plain]

    acknowledge(ann, ozi)
    valley.forecast(7.5, advice: "Leave now")
    expect prompt_of(ann, ozi) == ["Since you last acknowledged it, the advice is new."]

    acknowledge(ann, ozi)
    valley.forecast(7.5, advice: "Leave now", expected: tomorrow_at("18:00"))
    expect prompt_of(ann, ozi) == ["Since you last acknowledged it, the peak now has a time."]

    acknowledge(ann, ozi)
    valley.forecast(11.5, advice: "Go uphill", expected: tomorrow_at("06:00"))
    expect prompt_of(ann, ozi) == [
      "Since you last acknowledged it, the forecast has risen from 7.50 m to 11.50 m, the advice is new, and the peak is expected earlier.",
      "Worse since you last acknowledged it: School steps.",
    ]

    acknowledge(ann, ozi)
    valley.forecast(8)
    valley.forecast(8.01)
    expect prompt_of(ann, ozi) == [plain]
  })
}

const advice_field = "Advice for the villages (optional)"
const time_field = "When it's expected (optional)"

test "a revision starts with the advice and the time in force, so it asks nobody needlessly"
    with scenarios, test_tabs {
  play(() => {
    (valley, crew) = staffed_valley()
    valley.report_road_and_steps(crew.ann)
    tab = open_blank_tab("desk")
    tab.set_time_zone("Africa/Nairobi")
    tab.visit("/gauges/{valley.gauge}")
    sign_in_by_form(tab, "admin", "a-password")
    tab.type("Peak height, in meters", "9")
    tab.type(time_field, "2027-03-02T21:00")
    tab.type(advice_field, "Move livestock")
    tab.click("Post")
    expect tab.is_visible("This begins a new warning.")
    tab.click("Post it")
    acknowledge(crew.ann, valley.ozi)
    if each(false, true) { tab.reload() }
    expect tab.value(advice_field) == "Move livestock"
    expect tab.value(time_field) == "2027-03-02T21:00"

    tab.type("Peak height, in meters", "8")
    tab.click("Post")
    expect tab.is_visible("That's 1.00 m lower than the last forecast.")
    tab.click("Post it")
    posted = crew.ann.send(Server.warnings.current(valley.ozi)).bulletin else panic("it was posted")
    expect posted.height == 8 and posted.message == "Move livestock"
    expect posted.expected == tomorrow_at("18:00") and valley.is_acknowledged(valley.ozi)

    tab.type("Peak height, in meters", "8")
    for field in [time_field, advice_field] { tab.type(field, "") }
    tab.click("Post")
    expect tab.is_visible("That's the same height as the last forecast.")
    tab.click("Post it")
    expect tab.value(advice_field) == "" and tab.value(time_field) == ""
    expect valley.is_acknowledged(valley.ozi)
  })
}

test "the form follows another forecaster, and drops a time that has passed"
    with scenarios, test_tabs {
  play(() => {
    (valley, crew) = staffed_valley()
    valley.report_road_and_steps(crew.ann)
    tab = valley.admin.open_tab("/gauges/{valley.gauge}")
    valley.forecast(9, advice: "Move livestock", expected: time.parse("2027-03-01T10:00:00Z"))
    wait(5s)
    expect tab.value(advice_field) == "Move livestock"
    expect tab.value(time_field) == "2027-03-01T10:00"
    wait(61m)
    if each(false, true) { tab.reload() }
    expect tab.value(advice_field) == "Move livestock" and tab.value(time_field) == ""
    valley.all_clear()
    wait(5s)
    expect tab.value(advice_field) == ""
  })
}

test "the forecaster is told when new advice or a time will ask again" with scenarios, test_tabs {
  play(() => {
    (valley, crew) = staffed_valley()
    valley.report_road_and_steps(crew.ann)
    valley.forecast(9)
    tab = valley.admin.open_tab("/gauges/{valley.gauge}")
    for (field, typed, reason) in [
      (advice_field, "Leave now", "the advice is new"),
      (time_field, "2027-03-02T18:00", "the peak now has a time"),
      (time_field, "2027-03-02T06:00", "the peak is expected earlier"),
    ] {
      tab.type("Peak height, in meters", "9")
      tab.type(field, typed)
      tab.click("Post")
      expect tab.has_text(css("dialog"), "will be asked to acknowledge again, as {reason}.")
      tab.click("Post it")
    }
  })
}
