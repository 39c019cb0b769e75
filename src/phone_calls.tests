import test_tabs { BrowserTab, css, open_tab }
import server/scenarios { TestClient, anonymous, checkpoint, kill, start, wait }
import ../share/reading { Reading }
import ./main { play }
import ./team { Place }
import ./valley {
  Crew, Valley, acknowledge, add_landmark, note_call, set_phone, staffed_valley, status_of, today,
}
import ./people
import ./villages
import ./board
import ./readings

// Ann, Bo and Cy have given their numbers, and Di, who volunteers for a third village, hasn't.
// The road and the steps have been reported on, and 9 m has just been posted.
fn warned_valley() -> (Valley, Crew) {
  (valley, crew) = staffed_valley()
  _ = valley.volunteer("di", valley.admin.send(Server.villages.add(valley.gauge, "Wenje")))
  set_phone(crew.ann, "+254 700 000001")
  set_phone(crew.bo, "+254 700 000002")
  set_phone(crew.cy, "+254 700 000003")
  valley.report_road_and_steps(crew.ann)
  valley.forecast(9)
  (valley, crew)
}

fn in_history(reader: TestClient, village_id: Str) -> List<Text> {
  reader.open_tab("/villages/{village_id}/history").texts(css(".calls li"))
}

test "a village's history lists its own calls, in the order that they were noted"
    with scenarios, test_tabs {
  play(() => {
    (valley, crew) = warned_valley()
    note_call(crew.fay, valley.ozi, valley.id_of("ann"), :no_answer)
    wait(5m)
    note_call(crew.gus, valley.ozi, valley.id_of("cy"), :told)
    wait(5m)
    note_call(crew.fay, valley.ozi, valley.id_of("ann"), :no_answer)
    expect in_history(crew.fay, valley.ozi) == [
      "fay rang ann at +254 700 000001 on Mar 1, 2027, 9:00 AM. No answer.",
      "gus rang cy at +254 700 000003 on Mar 1, 2027, 9:05 AM. Told them.",
      "fay rang ann at +254 700 000001 on Mar 1, 2027, 9:10 AM. No answer.",
    ]
    expect in_history(crew.fay, valley.bare).is_empty()
  })
}

test "the history shows each reader only the names and numbers that they may see"
    with scenarios, test_tabs {
  play(() => {
    (valley, crew) = warned_valley()
    note_call(crew.fay, valley.ozi, valley.id_of("ann"), :told)
    ending = "on Mar 1, 2027, 9:00 AM. Told them."
    for reader in [copy crew.gus, copy valley.admin, copy crew.ann] {
      expect in_history(reader, valley.ozi) == ["fay rang ann at +254 700 000001 {ending}"]
    }

    expect in_history(crew.cy, valley.ozi) == ["fay rang ann {ending}"]
    expect in_history(crew.bo, valley.ozi) == ["Someone rang a volunteer {ending}"]
    expect open_tab("/villages/{valley.ozi}/history", browser: "visitor").texts(css(".calls li"))
      == ["Someone rang a volunteer {ending}"]
  })
}

test "a forecaster or a coordinator notes a call, to a village's own volunteer with a number"
    with scenarios, test_tabs {
  play(() => {
    (valley, crew) = warned_valley()
    wenje = copy anonymous().send(Server.board.rivers())[0].tiles[2].id
    outcome = each(Outcome.told, Outcome.no_answer)
    expect note_call(crew.ann, valley.ozi, valley.id_of("cy"), outcome) fails e
      and e.kind is :forbidden
    expect note_call(anonymous(), valley.ozi, valley.id_of("cy"), outcome) fails e
      and e.kind is :signed_out
    expect note_call(crew.fay, wenje, valley.id_of("di"), outcome) fails e
      and e.message == "That volunteer has no phone number."

    // An offer doesn't make him one.
    crew.bo.send(Server.team.offer(valley.ozi))
    expect note_call(crew.fay, valley.ozi, valley.id_of("bo"), outcome) fails e
      and e.message == "That person isn't one of this village's volunteers."

    note_call(valley.admin, valley.bare, valley.id_of("bo"), outcome)
    expect [copy valley.bare, copy valley.ozi, wenje].map(id => in_history(crew.fay, id).size)
      == [1, 0, 0]
  })
}

test "a call keeps its number and its place in the history, whatever happens later"
    with scenarios, test_tabs {
  play(() => {
    (valley, crew) = warned_valley()
    note_call(crew.fay, valley.bare, valley.id_of("bo"), :no_answer)
    set_phone(crew.bo, "+254 700 000009")
    valley.forecast(10)
    note_call(crew.fay, valley.bare, valley.id_of("bo"), :told)
    valley.all_clear()
    expect note_call(
      crew.fay,
      valley.bare,
      valley.id_of("bo"),
      each(Outcome.told, Outcome.no_answer),
    ) fails e and e.message == "There's no warning in force now."

    set_phone(crew.bo, none)
    valley.admin.send(Server.people.set_disabled(valley.id_of("bo"), true))
    expect crew.fay.open_tab("/villages/{valley.bare}/history")
        .texts(css(".timeline :is(h2, li li)"))
      == [
        "All clear",
        "Forecast revised to 10.00 m",
        "fay rang bo at +254 700 000009 on Mar 1, 2027, 9:00 AM. Told them.",
        "Warning of 9.00 m",
        "fay rang bo at +254 700 000002 on Mar 1, 2027, 9:00 AM. No answer.",
      ]
  })
}

// ## At the desk

fn open_desk(valley: Valley, crew: Crew) -> BrowserTab {
  crew.gus.open_tab("/gauges/{valley.gauge}")
}

// The count of those still to ring, and then each village and how far its warning has got.
fn overview(desk: BrowserTab) -> Text {
  wait(5s)
  desk.texts(css(".to-ring, tbody a[href^='/villages'], tbody .badge")).join(" | ")
}

fn latest_calls(desk: BrowserTab) -> List<Text> { desk.texts(css(".latest-call")) }

const all_to_ring = "3 villages are still to ring. | Bare | Not acknowledged | Ozi | Not acknowledged | Wenje | Not acknowledged"
const ozi_told = "2 villages are still to ring. | Bare | Not acknowledged | Wenje | Not acknowledged | Ozi | Told by phone"

test "a village is told once one volunteer is, whoever else doesn't answer"
    with scenarios, test_tabs {
  play(() => {
    (valley, crew) = warned_valley()
    desk = open_desk(valley, crew)
    note_call(crew.fay, valley.ozi, valley.id_of("ann"), :no_answer)
    expect overview(desk) == all_to_ring
    note_call(crew.gus, valley.ozi, valley.id_of("cy"), :told)
    expect overview(desk) == ozi_told
    wait(5m)
    note_call(crew.fay, valley.ozi, valley.id_of("ann"), :no_answer)
    expect overview(desk) == ozi_told
    expect latest_calls(desk)
      == ["No answer, Mar 1, 2027, 9:05 AM", "Told them, Mar 1, 2027, 9:00 AM"]
  })
}

test "a slip is put right by noting another call" with scenarios, test_tabs {
  play(() => {
    (valley, crew) = warned_valley()
    note_call(crew.fay, valley.bare, valley.id_of("bo"), :told)
    note_call(crew.fay, valley.bare, valley.id_of("bo"), :no_answer)
    desk = open_desk(valley, crew)
    expect overview(desk) == all_to_ring
    expect latest_calls(desk) == ["No answer, Mar 1, 2027, 9:00 AM"]
    expect in_history(crew.fay, valley.bare) == [
      "fay rang bo at +254 700 000002 on Mar 1, 2027, 9:00 AM. Told them.",
      "fay rang bo at +254 700 000002 on Mar 1, 2027, 9:00 AM. No answer.",
    ]
  })
}

test "the desk lists those to ring, the told and the acknowledged, after a restart too"
    with scenarios, test_tabs {
  play(() => {
    (valley, crew) = warned_valley()
    note_call(crew.fay, valley.ozi, valley.id_of("ann"), :told)
    note_call(crew.fay, valley.bare, valley.id_of("bo"), :told)
    acknowledge(crew.bo, valley.bare)
    if each(false, true) {
      kill()
      start([])
    }

    expect overview(open_desk(valley, crew))
      == "1 village is still to ring. | Wenje | Not acknowledged | Ozi | Told by phone | Bare | Acknowledged at 9.00 m"
    expect in_history(crew.fay, valley.ozi).size == 1
  })
}

test "a village is to be rung again when its warning gets worse, and not when it eases"
    with scenarios, test_tabs {
  play(() => {
    (valley, crew) = warned_valley()
    desk = open_desk(valley, crew)
    note_call(crew.fay, valley.ozi, valley.id_of("ann"), :told)
    valley.forecast(8)
    expect overview(desk) == ozi_told

    match each(0, 1, 2) {
      0 => valley.forecast(8.01)
      1 => valley.forecast(8, advice: "Leave now")
      else => _ = add_landmark(crew.ann, valley.ozi, "Well")
    }

    expect overview(desk) == all_to_ring
    expect latest_calls(desk) == ["Told them, Mar 1, 2027, 9:00 AM, before the warning got worse"]
    note_call(crew.fay, valley.ozi, valley.id_of("ann"), :no_answer)
    expect overview(desk) == all_to_ring
    note_call(crew.fay, valley.ozi, valley.id_of("ann"), :told)
    expect overview(desk) == ozi_told
  })
}

test "an earlier flood's calls aren't at the desk" with scenarios, test_tabs {
  play(() => {
    (valley, crew) = warned_valley()
    desk = open_desk(valley, crew)
    note_call(crew.fay, valley.ozi, valley.id_of("ann"), :told)
    note_call(crew.fay, valley.bare, valley.id_of("bo"), :no_answer)
    valley.all_clear()
    expect overview(desk) == "Bare | Ozi | Wenje" and latest_calls(desk).is_empty()
    valley.forecast(9)
    expect overview(desk) == all_to_ring and latest_calls(desk).is_empty()
  })
}

test "a call counts for its own village, and only while its volunteer is one there"
    with scenarios, test_tabs {
  play(() => {
    (valley, crew) = warned_valley()
    desk = open_desk(valley, crew)
    valley.admin.send(Server.team.approve(valley.bare, valley.id_of("ann")))
    note_call(crew.fay, valley.ozi, valley.id_of("ann"), :told)
    expect overview(desk) == ozi_told and latest_calls(desk).size == 1
    note_call(crew.fay, valley.bare, valley.id_of("ann"), :no_answer)
    expect overview(desk) == ozi_told

    place = Place { village_id: valley.ozi, user_id: valley.id_of("ann"), standing: :approved }
    crew.ann.send(Server.team.remove(Seen.of(place)))
    expect overview(desk) == all_to_ring
    valley.admin.send(Server.team.approve(valley.ozi, valley.id_of("ann")))
    expect overview(desk) == ozi_told
  })
}

test "a village that's added during a warning is still to ring" with scenarios, test_tabs {
  play(() => {
    (valley, crew) = warned_valley()
    _ = valley.admin.send(Server.villages.add(valley.gauge, "Kipini", 8))
    expect open_desk(valley, crew).is_visible("4 villages are still to ring.")
  })
}

// ## Noting one

fn ring_ann(valley: Valley, crew: Crew) -> BrowserTab {
  tab = crew.fay.open_tab("/gauges/{valley.gauge}")
  tab.click("Note a call to ann for Ozi")
  tab
}

test "a forecaster reads the warning out, and only the desk and the history change"
    with scenarios, test_tabs {
  play(() => {
    (valley, crew) = warned_valley()
    desk = open_desk(valley, crew)
    expect overview(desk) == all_to_ring
    tab = ring_ann(valley, crew)
    expect tab.texts(css(".script")) == [
      "FLOOD WARNING for Ozi The river is forecast to reach 9.00 m at Bridge. Likely flooded: Market road Previously dry: School steps Forecast posted Mar 1, 2027, 9:00 AM.",
    ]

    wait(3m)
    expect tab.count(css("dialog .alert")) == 0
    (board, since) = (anonymous().send(Server.board.rivers()), checkpoint())
    tab.click("Told them")
    expect tab.count(css("dialog")) == 0
    expect overview(desk) == ozi_told
    expect desk.texts(css("tbody tr:last-child .contacts > span")) == [
      "ann +254 700 000001 Note a call Told them, Mar 1, 2027, 9:03 AM",
      "cy +254 700 000003 Note a call",
    ]

    wait(1m)
    expect since.outgoing_calls("MAIL {each("ann", "cy")}@example.com").is_empty()
    expect anonymous().send(Server.board.rivers()) == board
    expect status_of(crew.ann, valley.ozi).revision == 1
    expect crew.ann.open_tab("/villages/{valley.ozi}").is_visible("Acknowledge")
  })
}

test "what's read out is the copied message, even while another height is previewed"
    with scenarios, test_tabs {
  play(() => {
    (valley, crew) = warned_valley()
    valley.forecast(9, advice: "Move the goats.", expected: today("18:00"))
    reading = Reading { height: 9.2, time: today("08:00") - each(0h, 24h) }
    crew.fay.send(Server.readings.log(valley.gauge, reading))
    _ = add_landmark(crew.ann, valley.ozi, "Well")
    tab = crew.fay.open_tab("/villages/{valley.ozi}")
    tab.click("Copy as a message")
    copied = tab.copied() else panic("it was just copied")

    tab.visit("/gauges/{valley.gauge}")
    tab.type("Peak height, in meters", "6")
    tab.click("Note a call to ann for Ozi")
    expect tab.texts(css(".script")) == [copied.replace("\n\n", " ").replace("\n", " ")]
  })
}

test "the desk offers a call only to someone with a number, and only during a warning"
    with scenarios, test_tabs {
  play(() => {
    (valley, crew) = warned_valley()
    tab = ring_ann(valley, crew)
    tab.click("Cancel")
    expect tab.count(css(".contacts button")) == 3
    expect not tab.is_visible("Note a call to di for Wenje")
    tab.click("Note a call to bo for Bare")
    tab.click("No answer")
    expect overview(tab) == all_to_ring
    expect latest_calls(tab) == ["No answer, Mar 1, 2027, 9:00 AM"]

    tab.click("Note a call to bo for Bare")
    valley.all_clear()
    wait(5s)
    expect tab.is_visible("There's no warning in force now.") and tab.count(css(".script")) == 0
    expect tab.is_disabled("Told them") and tab.is_disabled("No answer")
    tab.click("Cancel")
    expect tab.count(css(".contacts button")) == 0
  })
}

test "a revision during a call stops “Told them” once, whether or not the screen has had it"
    with scenarios, test_tabs {
  play(() => {
    (valley, crew) = warned_valley()
    (desk, tab) = (open_desk(valley, crew), ring_ann(valley, crew))
    if each(false, true) { tab.set_network(:offline) }
    if each(false, true) { valley.all_clear() }
    wait(5s)
    valley.forecast(10)
    wait(5s)
    tab.click("Told them")
    tab.set_network(:ok)
    wait(1m)
    expect overview(desk) == all_to_ring and latest_calls(desk).is_empty()
    expect tab.has_text(css(".script"), "10.00 m") and tab.has_text(css("body"), "changed")
    expect tab.has_text(css("dialog .alert.warning"), "Read them the new one.")

    tab.click("Told them")
    expect overview(desk) == ozi_told
  })
}

test "but it doesn't stop “No answer”" with scenarios, test_tabs {
  play(() => {
    (valley, crew) = warned_valley()
    tab = ring_ann(valley, crew)
    valley.forecast(10)
    wait(5s)
    tab.click("No answer")
    expect latest_calls(tab) == ["No answer, Mar 1, 2027, 9:00 AM"]
  })
}

test "a call stays open when someone else's moves its village to the next page"
    with scenarios, test_tabs {
  play(() => {
    (valley, crew) = warned_valley()
    for i in 0..25 {
      _ = valley.admin.send(Server.villages.add(valley.gauge, "Ziwa {i}"))
    }

    tab = ring_ann(valley, crew)
    note_call(crew.gus, valley.ozi, valley.id_of("cy"), :told)
    set_phone(crew.ann, "+254 700 000009")
    wait(5s)
    expect tab.count(css("tbody .badge.warning")) == 0
    expect tab.attribute(css("dialog a"), "href") == "tel:+254700000009"
    tab.click("Told them")
    expect in_history(crew.fay, valley.ozi).last()
      == "fay rang ann at +254 700 000009 on Mar 1, 2027, 9:00 AM. Told them."
  })
}

test "nor does a slow save close the call that was opened after it" with scenarios, test_tabs {
  play(() => {
    (valley, crew) = warned_valley()
    tab = ring_ann(valley, crew)
    tab.set_network(:late_request(10s))
    tab.click("No answer")
    tab.click("Cancel")
    tab.click("Note a call to cy for Ozi")
    wait(1m)
    expect latest_calls(tab).size == 1 and tab.is_visible("Call to cy")
  })
}
