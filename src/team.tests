import test_tabs { css, role }
import server/scenarios { becomes_true, wait }
import ./account { joined }
import ./main { play }
import ./people { invited }
import ./valley { new_valley }

test "a newcomer offers, a coordinator approves, and they later step down"
    with scenarios, test_tabs {
  play(() => {
    valley = new_valley()
    _ = (valley.volunteer("bo", valley.bare), valley.volunteer("cy", valley.ozi))
    tab = joined("ann").open_tab("/villages/{valley.bare}/volunteers")
    expect tab.count(css(".list .name")) == 0
    tab.click("Offer to volunteer")
    expect tab.is_visible("Waiting for a coordinator to approve")
    expect tab.texts(css(".list .name")) == ["ann"]

    office = valley.admin.open_tab("/people")
    expect office.texts(css(".offers li > div")) == ["ann, for Bare ann@example.com"]
    office.click("Approve ann for Bare")
    expect becomes_true(5s, () => tab.texts(css(".list .name")) == ["ann", "bo"])
    expect not tab.is_visible("Remove bo")

    wait(2s)
    tab.click("Step down")
    tab.click("Yes")
    expect tab.is_visible("Offer to volunteer")
  })
}

test "a coordinator adds someone who hasn't offered" with scenarios, test_tabs {
  play(() => {
    (valley, _) = (new_valley(), joined("ann"))
    tab = valley.admin.open_tab("/villages/{valley.ozi}/volunteers")
    expect tab.is_visible("Ozi has no volunteers, so nobody can acknowledge its warnings.")
    tab.type("Person to add", "ann")
    tab.click(role(:option, "ann (ann@example.com)"))
    tab.click("Add as a volunteer")
    expect tab.texts(css(".list .name")) == ["ann"]
  })
}

test "a volunteer can't approve or remove another, and a late offer changes nothing"
    with scenarios {
  play(() => {
    valley = new_valley()
    (ann, bo) = (valley.volunteer("ann", valley.ozi), joined("bo"))
    bo.send(Server.team.offer(valley.ozi))
    ann.send(Server.team.offer(valley.ozi))
    places = ann.send(Server.team.list(valley.ozi)).map(volunteer => copy volunteer.place)
    expect places.map(place => place.standing) == [:approved, :offered]

    approving = Server.team.approve(valley.ozi, places[1].user_id)
    expect each(ann, bo).send(approving) fails e and e.kind is :forbidden
    expect bo.send(Server.team.accept_offer(Seen.of(places[1]))) fails e and e.kind is :forbidden
    expect ann.send(Server.team.remove(Seen.of(places[1]))) fails e and e.kind is :forbidden
  })
}

test "declining from an old screen doesn't remove someone who has since been approved"
    with scenarios {
  play(() => {
    valley = new_valley()
    joined("ann").send(Server.team.offer(valley.ozi))
    seen = copy valley.admin.send(Server.team.offers())[0].place
    valley.admin.send(Server.team.approve(valley.ozi, seen.user_id))
    expect valley.admin.send(Server.team.remove(Seen.of(seen))) fails e
      and e.code == "changed_elsewhere"
  })
}

test "someone whose account is disabled is no longer a volunteer" with scenarios {
  play(() => {
    valley = new_valley()
    _ = valley.volunteer("ann", valley.ozi)
    ann_id = valley.id_of("ann")
    valley.admin.send(Server.people.set_disabled(ann_id, true))
    expect valley.admin.send(Server.team.list(valley.ozi)).is_empty()
    expect valley.admin.send(Server.team.approve(valley.ozi, ann_id)) fails e and e.kind is :invalid
  })
}

test "a newcomer is shown the way, and then gets a link to their village"
    with scenarios, test_tabs {
  play(() => {
    valley = new_valley()
    tab = joined("ann").open_tab("/")
    expect tab.is_visible("To volunteer, open your village below, and then choose Volunteers.")
    tab.click("Ozi")
    tab.click("Volunteers")
    tab.click("Offer to volunteer")
    tab.click("Board")
    expect tab.has_text(css(".alert"), "Thank you for offering")
    expect tab.texts(css("header nav a")) == ["Board"]

    valley.admin.send(Server.team.approve(valley.ozi, valley.id_of("ann")))
    expect becomes_true(5s, () => tab.texts(css("header nav a")) == ["Board", "Ozi"])
    expect tab.count(css(".alert")) == 0
  })
}

test "a late approval doesn't make a volunteer of someone who has withdrawn"
    with scenarios, test_tabs {
  play(() => {
    (valley, ann) = (new_valley(), joined("ann"))
    ann.send(Server.team.offer(valley.ozi))
    office = valley.admin.open_tab("/people")
    office.set_network(:late_request(5s))
    office.click("Approve ann for Ozi")
    ann.send(Server.team.remove(Seen.of(ann.send(Server.team.list(valley.ozi))[0].place)))
    wait(30s)
    expect valley.admin.send(Server.team.list(valley.ozi)).is_empty()
    expect office.has_text(css("body"), "That offer has been")
  })
}

type Meanwhile = withdrawn | declined | approved | approved_and_removed

test "a decision on an offer that's no longer waiting changes nothing" with scenarios, test_tabs {
  play(() => {
    (valley, ann) = (new_valley(), joined("ann"))
    (other, _) = invited("cora", :coordinator)
    ann.send(Server.team.offer(valley.ozi))
    offer = copy other.send(Server.team.offers())[0].place
    office = valley.admin.open_tab("/people")
    office.set_network(:late_request(5s))
    office.click("{each("Approve", "Decline")} ann for Ozi")
    match Meanwhile.all[each(0..4)] {
      :withdrawn => ann.send(Server.team.remove(Seen.of(offer)))
      :declined => other.send(Server.team.remove(Seen.of(offer)))
      :approved => other.send(Server.team.approve(valley.ozi, offer.user_id))
      :approved_and_removed => {
        other.send(Server.team.approve(valley.ozi, offer.user_id))
        other.send(Server.team.remove(Seen.of(Place { ..offer, standing: :approved })))
      }
    }

    settled = other.send(Server.team.list(valley.ozi))
    wait(30s)
    expect other.send(Server.team.list(valley.ozi)) == settled
  })
}
