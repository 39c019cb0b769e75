import test_tabs { css, open_tab }
import server/scenarios { TestClient, becomes_true, checkpoint, wait }
import ./account { joined }
import ./history
import ./main { play }
import ./people { id_of, invited }
import ./team { Place }
import ./valley { Valley, acknowledge, add_landmark, new_valley, report, staffed_valley, status_of }
import ./landmarks

// Ozi is under a warning of 8.10 m, at which its school steps are still dry. Ann volunteers there.
fn warned_valley() -> (Valley, TestClient) {
  valley = new_valley()
  valley.survey_ozi()
  ann = valley.volunteer("ann", valley.ozi)
  valley.forecast(8.1)
  (valley, ann)
}

test "a volunteer acknowledges, and is asked again only when the warning is worse"
    with scenarios, test_tabs {
  play(() => {
    (valley, ann) = warned_valley()
    tab = ann.open_tab("/")
    expect tab.texts(css(".tile .badge")) == ["Not acknowledged", "Not acknowledged"]
    tab.click("Read Ozi's warning")
    tab.click("Acknowledge")
    expect tab.has_text(css(".given"), "You acknowledged the 8.10 m warning on Mar 1, 2027")

    valley.forecast(8)
    expect becomes_true(5s, () => tab.texts(css(".peak strong")) == ["8.00 m"])
    expect not tab.is_visible("Acknowledge")
    visitor = open_tab("/", browser: "visitor")
    expect visitor.texts(css(".tile .badge")) == ["Not acknowledged", "Acknowledged at 8.10 m"]
    visitor.click("Ozi")
    expect visitor.has_text(css(".given"), "A volunteer acknowledged the 8.10 m warning")

    valley.forecast(8.5)
    valley.forecast(10.5)
    expect becomes_true(5s, () => tab.texts(css(".peak strong")) == ["10.50 m"])
    expect tab.is_visible(
      "Worse since you last acknowledged it: School steps, Clinic gate, and Mosque."
    )
    expect tab.count(css(".given li")) == 0 and not valley.is_acknowledged(valley.ozi)
  })
}

test "an acknowledgment that's overtaken by a revision is refused" with scenarios, test_tabs {
  play(() => {
    (valley, ann) = warned_valley()
    tab = ann.open_tab("/villages/{valley.ozi}")
    tab.set_network(:late_request(3s))
    tab.click("Acknowledge")
    valley.forecast(8.5)
    wait(15s)
    expect tab.has_text(css("body"), "This warning has changed since you saw it.")
    expect not valley.is_acknowledged(valley.ozi)
    tab.set_network(:ok)
    tab.click("Acknowledge")
    expect status_of(ann, valley.ozi).standing.map(it => it.height) == [8.5]
  })
}

test "a revision that slips onto the screen stops the next press" with scenarios, test_tabs {
  play(() => {
    (valley, ann) = warned_valley()
    tab = ann.open_tab("/villages/{valley.ozi}")
    valley.forecast(8.5)
    wait(5s)
    tab.click("Acknowledge")
    expect tab.has_text(css("body"), "has changed since") and not valley.is_acknowledged(valley.ozi)
    tab.click("Acknowledge")
    expect valley.is_acknowledged(valley.ozi)
  })
}

test "a landmark that's dropped and then added again needs a fresh acknowledgment" with scenarios {
  play(() => {
    (valley, ann) = warned_valley()
    old_screen = Seen.of(status_of(ann, valley.ozi).revision)
    acknowledge(ann, valley.ozi)
    valley.forecast(7)
    expect valley.is_acknowledged(valley.ozi)
    valley.forecast(8.1)
    expect ann.send(Server.acknowledgments.give(valley.ozi, old_screen)) fails e
      and e.code == "changed_elsewhere"
    expect not valley.is_acknowledged(valley.ozi)
  })
}

test "a new landmark, a worrying report and a new flood each ask again" with scenarios {
  play(() => {
    (valley, ann) = warned_valley()
    acknowledge(ann, valley.ozi)
    ferry = add_landmark(ann, valley.ozi, "Ferry")
    expect not valley.is_acknowledged(valley.ozi)

    acknowledge(ann, valley.ozi)
    report(ann, valley.ozi, ferry, :dry, 9)
    expect valley.is_acknowledged(valley.ozi)
    report(ann, valley.ozi, ferry, :wet, 9)
    expect not valley.is_acknowledged(valley.ozi)

    acknowledge(ann, valley.ozi)
    last = Seen.of(status_of(ann, valley.ozi).revision)
    valley.all_clear()
    expect ann.send(Server.acknowledgments.give(valley.ozi, last)) fails e
      and e.message == "There's no warning in force now."
    valley.forecast(2)
    expect not valley.is_acknowledged(valley.ozi)
  })
}

test "only the village's own volunteers can acknowledge" with scenarios, test_tabs {
  play(() => {
    (valley, _) = warned_valley()
    hopeful = joined("bo")
    hopeful.send(Server.team.offer(valley.ozi))
    neighbor = valley.volunteer("cy", valley.bare)
    for outsider in [hopeful, neighbor, invited("femi", :forecaster).0, copy valley.admin] {
      expect acknowledge(outsider, valley.ozi) fails e and e.kind is :forbidden
      expect not outsider.open_tab("/villages/{valley.ozi}").is_visible("Acknowledge")
    }
  })
}

test "each volunteer is listed in turn, and the board gives the latest height"
    with scenarios, test_tabs {
  play(() => {
    (valley, ann) = warned_valley()
    (bo, cy) = (valley.volunteer("bo", valley.ozi), valley.volunteer("cy", valley.ozi))
    for volunteer in [ann, cy] {
      acknowledge(volunteer, valley.ozi)
      wait(1m)
    }

    valley.forecast(8)
    acknowledge(bo, valley.ozi)
    tab = valley.admin.open_tab("/")
    expect tab.is_visible("Acknowledged at 8.00 m")
    tab.click("Ozi")
    expect tab.texts(css(".given li")) == [
      "ann acknowledged the 8.10 m warning on Mar 1, 2027, 9:00 AM.",
      "cy acknowledged the 8.10 m warning on Mar 1, 2027, 9:01 AM.",
      "bo acknowledged the 8.00 m warning on Mar 1, 2027, 9:02 AM.",
    ]
  })
}

test "a new flood isn't shown as a revision of the last one" with scenarios, test_tabs {
  play(() => {
    (valley, ann) = warned_valley()
    acknowledge(ann, valley.ozi)
    valley.all_clear()
    valley.forecast(10)
    expect ann.open_tab("/villages/{valley.ozi}")
      .is_visible("Please read this warning, and acknowledge it.")
  })
}

test "a landmark that's off the board asks for nothing until it's put back" with scenarios {
  play(() => {
    valley = new_valley()
    ann = valley.volunteer("ann", valley.ozi)
    pump = add_landmark(ann, valley.ozi, "Old pump")
    ann.send(Server.landmarks.set_retired(valley.ozi, pump, true))
    valley.forecast(9)
    acknowledge(ann, valley.ozi)
    report(ann, valley.ozi, pump, :wet, 8)
    expect valley.is_acknowledged(valley.ozi)
    ann.send(Server.landmarks.set_retired(valley.ozi, pump, false))
    expect not valley.is_acknowledged(valley.ozi)
  })
}

fn leave_ozi(valley: Valley, name: Str, remover: TestClient) {
  place = Place { village_id: valley.ozi, user_id: valley.id_of(name), standing: :approved }
  remover.send(Server.team.remove(Seen.of(place)))
}

test "an acknowledgment counts only while its giver volunteers there" with scenarios, test_tabs {
  play(() => {
    (valley, crew) = staffed_valley()
    valley.report_road_and_steps(crew.ann)
    (admin, ozi) = (copy valley.admin, valley.ozi)
    valley.forecast(9)
    acknowledge(crew.ann, ozi)
    acknowledge(crew.cy, ozi)
    leave_ozi(valley, "ann", remover: each(crew.ann, admin))
    expect status_of(admin, ozi).standing.map(it => copy it.name) == [some("cy")]

    admin.send(Server.people.set_disabled(id_of(admin, "cy"), true))
    expect admin.open_tab("/gauges/{valley.gauge}").texts(css("tbody tr"))[1]
      == "Ozi 1 likely flooded 1 previously dry Not acknowledged No volunteers"
    visitor = open_tab("/", browser: "visitor")
    expect visitor.texts(css(".tile .badge")) == ["Not acknowledged", "Not acknowledged"]
    visitor.click("Ozi")
    expect visitor.is_visible("No volunteer has acknowledged this warning yet.")
    expect admin.send(Server.history.page(ozi, none)).entries[0].given.map(it => copy it.name)
      == [some("ann"), some("cy")]

    crew.ann.send(Server.team.offer(ozi))
    admin.send(Server.team.approve(valley.bare, id_of(admin, "ann")))
    expect not valley.is_acknowledged(valley.ozi)

    wait(30s)
    since = checkpoint()
    admin.send(Server.team.approve(ozi, id_of(admin, "ann")))
    wait(30s)
    expect valley.is_acknowledged(valley.ozi) and not status_of(crew.ann, ozi).awaits_me
    expect since.outgoing_calls("MAIL ann@example.com").is_empty()
  })
}

test "it doesn't count again if a fresh one was needed while they were away" with scenarios {
  play(() => {
    (valley, ann) = warned_valley()
    acknowledge(ann, valley.ozi)
    leave_ozi(valley, "ann", remover: ann)
    valley.forecast(9)
    wait(30s)
    since = checkpoint()
    valley.admin.send(Server.team.approve(valley.ozi, valley.id_of("ann")))
    wait(30s)
    expect not valley.is_acknowledged(valley.ozi) and status_of(ann, valley.ozi).awaits_me
    expect since.outgoing_calls("MAIL ann@example.com").size == 1
  })
}
