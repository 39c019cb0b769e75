// A start on what an earlier release saved, in the middle of a warning.
import server/scenarios { anonymous, checkpoint, kill, set_disk_fault, start, start_build, wait }
import ./account { signed_in }
import ./board
import ./desk
import ./history
import ./main { play, play_on }
import ./valley { acknowledge, mails_to, new_valley, status_of }

// The program at commit 3433f5b saved this, with 8 m in force, and 8 m read at 06:00 and 9 m at
// 12:00. It went only by the heights that reports count at, so it left two landmarks too dry.
// - Ozi's market road is dry for 09:00 by Ann, and wet for 09:00 by Cy. Ann has acknowledged.
// - Wenje's ferry is dry at 8.5 m, and wet for 06:05. Di has been told by phone.
// - Bare has no landmarks, and Bo has acknowledged.
const journal: [u8] = embed "samples/3433f5b/state.0"
const spare_journal: [u8] = embed "samples/3433f5b/state.1"

// The newest revision comes first.
fn history_of(village_id: Str) -> List<Text> {
  anonymous().send(Server.history.page(village_id, none)).entries.map(entry => {
    marks = entry.changes.map(it => "{it.landmark} {it.now.name}").join(", ")
    "{entry.number}: {marks}; asked {entry.asked_afresh}, acknowledged {entry.given.size}"
  })
}

test "a warning that an earlier release left too mild is revised at the start, once"
    with scenarios {
  play_on([("data/state.0", journal), ("data/state.1", spare_journal)], () => {
    wait(1h)
    since = checkpoint()
    for _ in 0..2 {
      start_build(1, [])
      river = copy anonymous().send(Server.board.rivers())[0]
      [bare, ozi, wenje] = river.tiles.map(it => copy it.id) else panic("there are three")
      expect history_of(ozi) == [
        "2: Market road possibly_flooded; asked true, acknowledged 0",
        "1: Market road previously_dry; asked true, acknowledged 1",
      ]
      expect history_of(wenje) == [
        "2: Ferry possibly_flooded; asked true, acknowledged 0",
        "1: Ferry previously_dry; asked true, acknowledged 0",
      ]
      expect history_of(bare) == ["1: ; asked true, acknowledged 1"]
      at_desk = signed_in("admin").send(Server.desk.of_gauge(river.gauge.id))
      expect at_desk.villages.map(it => it.progress) == [:acknowledged, :to_ring, :to_ring]
      for name in ["ann", "cy"] {
        expect mails_to(name, since).map(it => it.contains("Possibly flooded: Market road\n"))
          == [true]
      }

      expect mails_to("di", since).size == 1 and mails_to("bo", since).is_empty()
      kill()
    }

    start_build(1, [])
    ozi = copy anonymous().send(Server.board.rivers())[0].tiles[1].id

    // A scene's usual keys are among those that the saved data has used.
    acknowledge(signed_in("cy").with_header("idempotency-key", "after-the-upgrade"), ozi)
    expect status_of(anonymous(), ozi).standing.size == 1
  })
}

test "a start that has nothing to revise needs no room on the disk" with scenarios {
  play(() => {
    valley = new_valley()
    valley.survey_ozi()
    valley.forecast(9)
    kill()
    set_disk_fault(:full, optional: true)
    start([])
    expect status_of(anonymous(), valley.ozi).revision == 1
  })
}
