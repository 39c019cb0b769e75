import test_tabs { BrowserTab, css, open_tab }
import server/scenarios { TestClient, anonymous, checkpoint, kill, start, wait }
import ../share/reading { Reading }
import ./main { play }
import ./team { Place }
import ./valley {
  Switchboard, acknowledge, add_landmark, status_of, today, new_switchboard, note_call, set_phone,
}
import ./people
import ./villages
import ./board
import ./readings

fn in_history(reader: TestClient, village_id: Str) -> List<Text> {
  reader.open_tab("/villages/{village_id}/history").texts(css(".calls li"))
}

test "a village's history lists its own calls, in the order that they were noted"
    with scenarios, test_tabs {
  play(() => {
    it = new_switchboard()
    note_call(it.fay, it.ozi, it.ann.id, :no_answer)
    wait(5m)
    note_call(it.gus, it.ozi, it.cy.id, :told)
    wait(5m)
    note_call(it.fay, it.ozi, it.ann.id, :no_answer)
    expect in_history(it.fay, it.ozi) == [
      "fay rang ann at +254 700 000001 on Mar 1, 2027, 9:00 AM. No answer.",
      "gus rang cy at +254 700 000003 on Mar 1, 2027, 9:05 AM. Told them.",
      "fay rang ann at +254 700 000001 on Mar 1, 2027, 9:10 AM. No answer.",
    ]
    expect in_history(it.fay, it.bare).is_empty()
  })
}

test "the history shows each reader only the names and numbers that they may see"
    with scenarios, test_tabs {
  play(() => {
    it = new_switchboard()
    note_call(it.fay, it.ozi, it.ann.id, :told)
    ending = "on Mar 1, 2027, 9:00 AM. Told them."
    for reader in [copy it.gus, copy it.valley.admin, copy it.ann.client] {
      expect in_history(reader, it.ozi) == ["fay rang ann at +254 700 000001 {ending}"]
    }

    expect in_history(it.cy.client, it.ozi) == ["fay rang ann {ending}"]
    expect in_history(it.bo.client, it.ozi) == ["Someone rang a volunteer {ending}"]
    expect open_tab("/villages/{it.ozi}/history", browser: "visitor").texts(css(".calls li"))
      == ["Someone rang a volunteer {ending}"]
  })
}

test "a forecaster or a coordinator notes a call, to a village's own volunteer with a number"
    with scenarios, test_tabs {
  play(() => {
    it = new_switchboard()
    outcome = each(Outcome.told, Outcome.no_answer)
    expect note_call(it.ann.client, it.ozi, it.cy.id, outcome) fails e and e.kind is :forbidden
    expect note_call(anonymous(), it.ozi, it.cy.id, outcome) fails e and e.kind is :signed_out
    expect note_call(it.fay, it.wenje, it.di.id, outcome) fails e
      and e.message == "That volunteer has no phone number."

    // An offer doesn't make him one.
    it.bo.client.send(Server.team.offer(it.ozi))
    expect note_call(it.fay, it.ozi, it.bo.id, outcome) fails e
      and e.message == "That person isn't one of this village's volunteers."

    note_call(it.valley.admin, it.bare, it.bo.id, outcome)
    expect [copy it.bare, copy it.ozi, copy it.wenje].map(id => in_history(it.fay, id).size)
      == [1, 0, 0]
  })
}

test "a call keeps its number and its place in the history, whatever happens later"
    with scenarios, test_tabs {
  play(() => {
    it = new_switchboard()
    note_call(it.fay, it.bare, it.bo.id, :no_answer)
    set_phone(it.bo.client, "+254 700 000009")
    it.valley.forecast(10)
    note_call(it.fay, it.bare, it.bo.id, :told)
    it.valley.all_clear()
    expect note_call(it.fay, it.bare, it.bo.id, each(Outcome.told, Outcome.no_answer)) fails e
      and e.message == "There's no warning in force now."

    set_phone(it.bo.client, none)
    it.valley.admin.send(Server.people.set_disabled(it.bo.id, true))
    expect it.fay.open_tab("/villages/{it.bare}/history").texts(css(".timeline :is(h2, li li)"))
      == [
        "All clear",
        "Forecast revised to 10.00 m",
        "fay rang bo at +254 700 000009 on Mar 1, 2027, 9:00 AM. Told them.",
        "Warning of 9.00 m",
        "fay rang bo at +254 700 000002 on Mar 1, 2027, 9:00 AM. No answer.",
      ]
  })
}

// ## At the desk

fn open_desk(it: Switchboard) -> BrowserTab { it.gus.open_tab("/gauges/{it.valley.gauge}") }

// The count of those still to ring, and then each village and how far its warning has got.
fn overview(desk: BrowserTab) -> Text {
  wait(5s)
  desk.texts(css(".to-ring, tbody a[href^='/villages'], tbody .badge")).join(" | ")
}

fn latest_calls(desk: BrowserTab) -> List<Text> { desk.texts(css(".latest-call")) }

const all_to_ring = "3 villages are still to ring. | Bare | Not acknowledged | Ozi | Not acknowledged | Wenje | Not acknowledged"
const ozi_told = "2 villages are still to ring. | Bare | Not acknowledged | Wenje | Not acknowledged | Ozi | Told by phone"

test "a village is told once one volunteer is, whoever else doesn't answer"
    with scenarios, test_tabs {
  play(() => {
    it = new_switchboard()
    desk = open_desk(it)
    note_call(it.fay, it.ozi, it.ann.id, :no_answer)
    expect overview(desk) == all_to_ring
    note_call(it.gus, it.ozi, it.cy.id, :told)
    expect overview(desk) == ozi_told
    wait(5m)
    note_call(it.fay, it.ozi, it.ann.id, :no_answer)
    expect overview(desk) == ozi_told
    expect latest_calls(desk)
      == ["No answer, Mar 1, 2027, 9:05 AM", "Told them, Mar 1, 2027, 9:00 AM"]
  })
}

test "a slip is put right by noting another call" with scenarios, test_tabs {
  play(() => {
    it = new_switchboard()
    note_call(it.fay, it.bare, it.bo.id, :told)
    note_call(it.fay, it.bare, it.bo.id, :no_answer)
    desk = open_desk(it)
    expect overview(desk) == all_to_ring
    expect latest_calls(desk) == ["No answer, Mar 1, 2027, 9:00 AM"]
    expect in_history(it.fay, it.bare) == [
      "fay rang bo at +254 700 000002 on Mar 1, 2027, 9:00 AM. Told them.",
      "fay rang bo at +254 700 000002 on Mar 1, 2027, 9:00 AM. No answer.",
    ]
  })
}

test "the desk lists those to ring, the told and the acknowledged, after a restart too"
    with scenarios, test_tabs {
  play(() => {
    it = new_switchboard()
    note_call(it.fay, it.ozi, it.ann.id, :told)
    note_call(it.fay, it.bare, it.bo.id, :told)
    acknowledge(it.bo.client, it.bare)
    if each(false, true) {
      kill()
      start([])
    }

    expect overview(open_desk(it))
      == "1 village is still to ring. | Wenje | Not acknowledged | Ozi | Told by phone | Bare | Acknowledged at 9.00 m"
    expect in_history(it.fay, it.ozi).size == 1
  })
}

test "a village is to be rung again when its warning gets worse, and not when it eases"
    with scenarios, test_tabs {
  play(() => {
    it = new_switchboard()
    desk = open_desk(it)
    note_call(it.fay, it.ozi, it.ann.id, :told)
    it.valley.forecast(8)
    expect overview(desk) == ozi_told

    match each(0, 1, 2) {
      0 => it.valley.forecast(8.01)
      1 => it.valley.forecast(8, advice: "Leave now")
      else => _ = add_landmark(it.ann.client, it.ozi, "Well")
    }

    expect overview(desk) == all_to_ring
    expect latest_calls(desk) == ["Told them, Mar 1, 2027, 9:00 AM, before the warning got worse"]
    note_call(it.fay, it.ozi, it.ann.id, :no_answer)
    expect overview(desk) == all_to_ring
    note_call(it.fay, it.ozi, it.ann.id, :told)
    expect overview(desk) == ozi_told
  })
}

test "an earlier flood's calls aren't at the desk" with scenarios, test_tabs {
  play(() => {
    it = new_switchboard()
    desk = open_desk(it)
    note_call(it.fay, it.ozi, it.ann.id, :told)
    note_call(it.fay, it.bare, it.bo.id, :no_answer)
    it.valley.all_clear()
    expect overview(desk) == "Bare | Ozi | Wenje" and latest_calls(desk).is_empty()
    it.valley.forecast(9)
    expect overview(desk) == all_to_ring and latest_calls(desk).is_empty()
  })
}

test "a call counts for its own village, and only while its volunteer is one there"
    with scenarios, test_tabs {
  play(() => {
    it = new_switchboard()
    desk = open_desk(it)
    it.valley.admin.send(Server.team.approve(it.bare, it.ann.id))
    note_call(it.fay, it.ozi, it.ann.id, :told)
    expect overview(desk) == ozi_told and latest_calls(desk).size == 1
    note_call(it.fay, it.bare, it.ann.id, :no_answer)
    expect overview(desk) == ozi_told

    place = Place { village_id: it.ozi, user_id: it.ann.id, standing: :approved }
    it.ann.client.send(Server.team.remove(Seen.of(place)))
    expect overview(desk) == all_to_ring
    it.valley.admin.send(Server.team.approve(it.ozi, it.ann.id))
    expect overview(desk) == ozi_told
  })
}

test "a village that's added during a warning is still to ring" with scenarios, test_tabs {
  play(() => {
    it = new_switchboard()
    _ = it.valley.admin.send(Server.villages.add(it.valley.gauge, "Kipini", 8))
    expect open_desk(it).is_visible("4 villages are still to ring.")
  })
}

// ## Noting one

fn ring_ann(it: Switchboard) -> BrowserTab {
  tab = it.fay.open_tab("/gauges/{it.valley.gauge}")
  tab.click("Note a call to ann for Ozi")
  tab
}

test "a forecaster reads the warning out, and only the desk and the history change"
    with scenarios, test_tabs {
  play(() => {
    it = new_switchboard()
    desk = open_desk(it)
    expect overview(desk) == all_to_ring
    tab = ring_ann(it)
    expect tab.texts(css(".script")) == [
      "FLOOD WARNING for Ozi The river is forecast to reach 9.00 m at Bridge. Likely flooded: Market road Forecast posted Mar 1, 2027, 9:00 AM.",
    ]

    wait(3m)
    expect tab.count(css("dialog .alert")) == 0
    (board, since) = (anonymous().send(Server.board.rivers()), checkpoint())
    tab.click("Told them")
    expect tab.count(css("dialog")) == 0
    expect overview(desk) == ozi_told
    expect desk.texts(css("tbody tr:last-child .contacts > span")) == [
      "ann +254 700 000001 Note a call Told them, Mar 1, 2027, 9:03 AM",
      "cy +254 700 000003 Note a call",
    ]

    wait(1m)
    expect since.outgoing_calls("MAIL {each("ann", "cy")}@example.com").is_empty()
    expect anonymous().send(Server.board.rivers()) == board
    expect status_of(it.ann.client, it.ozi).revision == 1
    expect it.ann.client.open_tab("/villages/{it.ozi}").is_visible("Acknowledge")
  })
}

test "what's read out is the copied message, even while another height is previewed"
    with scenarios, test_tabs {
  play(() => {
    it = new_switchboard()
    it.valley.forecast(9, advice: "Move the goats.", expected: today("18:00"))
    reading = Reading { height: 9.2, time: today("08:00") - each(0h, 24h) }
    it.fay.send(Server.readings.log(it.valley.gauge, reading))
    _ = add_landmark(it.ann.client, it.ozi, "Well")
    tab = it.fay.open_tab("/villages/{it.ozi}")
    tab.click("Copy as a message")
    copied = tab.copied() else panic("it was just copied")

    tab.visit("/gauges/{it.valley.gauge}")
    tab.type("Peak height, in meters", "6")
    tab.click("Note a call to ann for Ozi")
    expect tab.texts(css(".script")) == [copied.replace("\n\n", " ").replace("\n", " ")]
  })
}

test "the desk offers a call only to someone with a number, and only during a warning"
    with scenarios, test_tabs {
  play(() => {
    it = new_switchboard()
    tab = ring_ann(it)
    tab.click("Cancel")
    expect tab.count(css(".contacts button")) == 3
    expect not tab.is_visible("Note a call to di for Wenje")
    tab.click("Note a call to bo for Bare")
    tab.click("No answer")
    expect overview(tab) == all_to_ring
    expect latest_calls(tab) == ["No answer, Mar 1, 2027, 9:00 AM"]

    tab.click("Note a call to bo for Bare")
    it.valley.all_clear()
    wait(5s)
    expect tab.is_visible("There's no warning in force now.") and tab.count(css(".script")) == 0
    expect tab.is_disabled("Told them") and tab.is_disabled("No answer")
    tab.click("Cancel")
    expect tab.count(css(".contacts button")) == 0
  })
}

test "a revision during a call stops “Told them” once, whether or not the screen has had it"
    with scenarios, test_tabs {
  play(() => {
    it = new_switchboard()
    (desk, tab) = (open_desk(it), ring_ann(it))
    if each(false, true) { tab.set_network(:offline) }
    if each(false, true) { it.valley.all_clear() }
    wait(5s)
    it.valley.forecast(10)
    wait(5s)
    tab.click("Told them")
    tab.set_network(:ok)
    wait(1m)
    expect overview(desk) == all_to_ring and latest_calls(desk).is_empty()
    expect tab.has_text(css(".script"), "10.00 m") and tab.has_text(css("body"), "changed")
    expect tab.has_text(css("dialog .alert.warning"), "Read them the new one.")

    tab.click("Told them")
    expect overview(desk) == ozi_told
  })
}

test "but it doesn't stop “No answer”" with scenarios, test_tabs {
  play(() => {
    it = new_switchboard()
    tab = ring_ann(it)
    it.valley.forecast(10)
    wait(5s)
    tab.click("No answer")
    expect latest_calls(tab) == ["No answer, Mar 1, 2027, 9:00 AM"]
  })
}

test "a call stays open when someone else's moves its village to the next page"
    with scenarios, test_tabs {
  play(() => {
    it = new_switchboard()
    for i in 0..25 {
      _ = it.valley.admin.send(Server.villages.add(it.valley.gauge, "Ziwa {i}"))
    }

    tab = ring_ann(it)
    note_call(it.gus, it.ozi, it.cy.id, :told)
    set_phone(it.ann.client, "+254 700 000009")
    wait(5s)
    expect tab.count(css("tbody .badge.warning")) == 0
    expect tab.attribute(css("dialog a"), "href") == "tel:+254700000009"
    tab.click("Told them")
    expect in_history(it.fay, it.ozi).last()
      == "fay rang ann at +254 700 000009 on Mar 1, 2027, 9:00 AM. Told them."
  })
}

test "nor does a slow save close the call that was opened after it" with scenarios, test_tabs {
  play(() => {
    it = new_switchboard()
    tab = ring_ann(it)
    tab.set_network(:late_request(10s))
    tab.click("No answer")
    tab.click("Cancel")
    tab.click("Note a call to cy for Ozi")
    wait(1m)
    expect latest_calls(tab).size == 1 and tab.is_visible("Call to cy")
  })
}
