// A village's earlier warnings.
import locale
import ../../share/heights { meters }
import ../../share/wording
import ../../src/history { Change, Entry, Event }
import ../../src/villages
import ./acknowledging { AcknowledgmentList }
import ./call_views { CallList }
import ./layout { Shell }
import ./outlook_views { OutlookLabel }
import ./village_header { VillageHeader }

view HistoryScreen(id: Text, before: Text? = none) at "/villages/{id}/history" in Shell {
  live village = await Server.villages.heading(id)
  live page = await Server.history.page(id, before)

  <VillageHeader village={@village}/>
  if @page.entries.is_empty() {
    <p class="empty">"{@village.name} hasn't had a warning yet."</p>
  }
  <ol class="timeline">
    for entry in @page.entries { <EntryItem entry={entry}/> }
  </ol>
  <nav class="row" aria-label="Pages">
    if before is not none { <a href="/villages/{id}/history">"Newest"</a> }
    if @page.next is some(next) {
      <a class="end" href="/villages/{id}/history?before={next}">"Older"</a>
    }
  </nav>
}

fn title(event: Event) -> Text {
  match event {
    :warned(height) => "Warning of {meters(height)}"
    :forecast_revised(height) => "Forecast revised to {meters(height)}"
    :evidence_changed(height) => "Landmarks or reports changed, at {meters(height)}"
    :readings_changed(height) =>
      "A gauge reading changed the landmarks, at a forecast of {meters(height)}"
    :all_clear => "All clear"
  }
}

view EntryItem(entry: Entry) {
  <li>
    <div class="row">
      <h2>{title(entry.event)}</h2>
      if entry.asked_afresh { <span class="badge primary">"Needed acknowledging"</span> }
    </div>
    <small class="muted">{locale.date_time(entry.issued)}</small>
    if entry.changes.is_empty() and entry.event is :forecast_revised(_) {
      <p class="muted">"No landmark changed."</p>
    }
    for i, change in entry.changes key i { <ChangeLine change={change}/> }
    if not entry.calls.is_empty() { <CallList noted={entry.calls}/> }
    <AcknowledgmentList given={entry.given}/>
  </li>
}

view ChangeLine(change: Change) {
  <p class="change">
    <OutlookLabel outlook={change.now}/>
    <span>
      {change.landmark}
      if change.was is some(was) {
        <span class="muted">", which was {wording.label(was).lower_ascii()}"</span>
      }
    </span>
  </p>
}
