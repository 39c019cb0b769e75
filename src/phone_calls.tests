import test_tabs { css, open_tab }
import server/scenarios { TestClient, anonymous, wait }
import ./main { play }
import ./people { invited }
import ./team { Place }
import ./valley { new_switchboard, note_call, set_phone }

fn in_history(reader: TestClient, village_id: Str) -> List<Text> {
  reader.open_tab("/villages/{village_id}/history").texts(css(".calls li"))
}

test "a village's history lists its own calls, in the order that they were noted"
    with scenarios, test_tabs {
  play(() => {
    it = new_switchboard()
    note_call(it.fay, it.ozi, it.ann.id, :no_answer)
    wait(5m)
    note_call(it.gus, it.ozi, it.cy.id, :told)
    wait(5m)
    note_call(it.fay, it.ozi, it.ann.id, :no_answer)
    expect in_history(it.fay, it.ozi) == [
      "fay rang ann at +254 700 000001 on Mar 1, 2027, 9:00 AM. No answer.",
      "gus rang cy at +254 700 000003 on Mar 1, 2027, 9:05 AM. Told them.",
      "fay rang ann at +254 700 000001 on Mar 1, 2027, 9:10 AM. No answer.",
    ]
    expect in_history(it.fay, it.bare).is_empty()
  })
}

test "the history shows each reader only the names and numbers that they may see"
    with scenarios, test_tabs {
  play(() => {
    it = new_switchboard()
    note_call(it.fay, it.ozi, it.ann.id, :told)
    ending = "on Mar 1, 2027, 9:00 AM. Told them."
    for reader in [copy it.gus, copy it.valley.admin, copy it.ann.client] {
      expect in_history(reader, it.ozi) == ["fay rang ann at +254 700 000001 {ending}"]
    }

    expect in_history(it.cy.client, it.ozi) == ["fay rang ann {ending}"]
    expect in_history(it.bo.client, it.ozi) == ["Someone rang a volunteer {ending}"]
    expect open_tab("/villages/{it.ozi}/history", browser: "visitor").texts(css(".calls li"))
      == ["Someone rang a volunteer {ending}"]
  })
}

test "a forecaster or a coordinator notes a call, to a village's own volunteer with a number"
    with scenarios, test_tabs {
  play(() => {
    it = new_switchboard()
    outcome = each(Outcome.told, Outcome.no_answer)
    expect note_call(it.ann.client, it.ozi, it.cy.id, outcome) fails e and e.kind is :forbidden
    expect note_call(anonymous(), it.ozi, it.cy.id, outcome) fails e and e.kind is :signed_out
    expect note_call(it.fay, it.wenje, it.di.id, outcome) fails e
      and e.message == "That volunteer has no phone number."

    // An offer doesn't make him one.
    it.bo.client.send(Server.team.offer(it.ozi))
    expect note_call(it.fay, it.ozi, it.bo.id, outcome) fails e
      and e.message == "That person isn't one of this village's volunteers."

    note_call(it.valley.admin, it.bare, it.bo.id, outcome)
    expect [copy it.bare, copy it.ozi, copy it.wenje].map(id => in_history(it.fay, id).size)
      == [1, 0, 0]
  })
}

test "a call keeps its number and its place in the history, whatever happens later"
    with scenarios, test_tabs {
  play(() => {
    it = new_switchboard()
    note_call(it.fay, it.bare, it.bo.id, :no_answer)
    set_phone(it.bo.client, "+254 700 000009")
    it.valley.forecast(10)
    note_call(it.fay, it.bare, it.bo.id, :told)
    it.valley.all_clear()
    expect note_call(it.fay, it.bare, it.bo.id, each(Outcome.told, Outcome.no_answer)) fails e
      and e.message == "There's no warning in force now."

    set_phone(it.bo.client, none)
    it.valley.admin.send(Server.people.set_disabled(it.bo.id, true))
    expect it.fay.open_tab("/villages/{it.bare}/history").texts(css(".timeline :is(h2, li li)"))
      == [
        "All clear",
        "Forecast revised to 10.00 m",
        "fay rang bo at +254 700 000009 on Mar 1, 2027, 9:00 AM. Told them.",
        "Warning of 9.00 m",
        "fay rang bo at +254 700 000002 on Mar 1, 2027, 9:00 AM. No answer.",
      ]
  })
}
