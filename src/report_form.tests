// What the report form makes of changes of form, reloads and the passing of time.
import test_tabs { BrowserTab, css }
import server/scenarios { checkpoint, wait }
import ./main { play }
import ./reports
import ./valley { Basin, new_basin, today }

fn open_form(basin: Basin) -> BrowserTab { basin.ann.open_tab("/villages/{basin.ozi}/report") }

fn speaks_of_unsaved(tab: BrowserTab) -> Bool { tab.has_text(css("main"), "hasn't been saved") }

fn road_times(basin: Basin) -> List<Moment> {
  basin.ann.send(Server.reports.list(basin.ozi, basin.road)).map(it => it.time)
}

fn scene_time() -> Moment {
  Moment.checked_from_ms(checkpoint().at) else panic("that's a time")
}

// It's 09:01 after this.
fn look_at_both_forms(basin: Basin) -> BrowserTab {
  tab = open_form(basin)
  tab.click("By gauge reading")
  wait(1m)
  tab.click("By time")
  tab
}

test "after a look at the other form, the time follows the clock until the first entry"
    with scenarios, test_tabs {
  play(() => {
    basin = new_basin()
    tab = look_at_both_forms(basin)
    wait(3h)
    tab.click("Market road was dry")
    wait(29m)
    expect tab.value("When you saw it") == "2027-03-01T12:01"
    tab.click("Save the reports")
    expect road_times(basin) == [today("12:01")]
  })
}

test "a look at the other form leaves no unsaved round" with scenarios, test_tabs {
  play(() => {
    basin = new_basin()
    earlier = look_at_both_forms(basin)
    wait(179m)
    earlier.close()
    wait(1h)
    tab = open_form(basin)
    expect tab.value("When you saw it") == "2027-03-01T13:00" and not speaks_of_unsaved(tab)
    tab.click("Market road was dry")
    tab.reload()
    expect speaks_of_unsaved(tab)
  })
}

test "a round keeps what was typed on both forms through reloads, and the next starts empty"
    with scenarios, test_tabs {
  play(() => {
    basin = new_basin()
    tab = open_form(basin)
    tab.type("When you saw it", "2027-03-01T06:30")
    tab.click("Market road was dry")
    tab.click("By gauge reading")
    tab.type("Gauge reading, in meters", "8.4")
    wait(each(0s, 5m))
    tab.reload()
    tab.click("By time")
    expect tab.value("When you saw it") == "2027-03-01T06:30"
    expect tab.attribute("Market road was dry", "aria-pressed") == "true"
    tab.reload()
    tab.click("By gauge reading")
    expect tab.value("Gauge reading, in meters") == "8.4"
    tab.click("By time")
    tab.click("Save the reports")
    expect road_times(basin) == [today("06:30")]

    wait(today("09:10") - scene_time())
    tab.click("Report")
    expect tab.value("When you saw it") == "2027-03-01T09:10"
    tab.click("By gauge reading")
    expect tab.value("Gauge reading, in meters") == "" and not speaks_of_unsaved(tab)
    expect tab.count(css(".choices [aria-pressed=true]")) == 0
  })
}
