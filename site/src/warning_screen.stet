// A village's first screen: the forecast, in terms of its own landmarks.
import locale
import ../../share/outlook { Outlook }
import ../../share/wording
import ../../src/villages
import ../../src/warnings { MarkedLandmark }
import ./acknowledging { AcknowledgePrompt, AcknowledgmentList }
import ./forecast_banner { ForecastBanner }
import ./landmark_forms { KindIcon }
import ./latest_reading { LatestReading }
import ./layout { Shell }
import ./outlook_views { OutlookIcon }
import ./passing_on { PassOnButtons }
import ./village_header { VillageHeader }

view WarningScreen(id: Text) at "/villages/{id}" in Shell {
  live village = await Server.villages.heading(id)
  live warning = await Server.warnings.current(id)
  live likely_flooded = @warning.marked
    .filter(it => it.outlook is :likely_flooded)
    .map(it => Text(it.landmark.details.name))

  <VillageHeader village={@village}>
    if @warning.status is not none { <PassOnButtons village={@village} warning={@warning}/> }
  </VillageHeader>
  <ForecastBanner gauge_name={@village.gauge.details.name} bulletin={@warning.bulletin}/>
  <LatestReading
    gauge={@village.gauge}
    latest={@warning.reading}
    forecast={@warning.bulletin?.height}
  />
  if @warning.status is some(status) {
    if status.awaits_me {
      <AcknowledgePrompt
        village_id={id}
        revision={status.revision}
        likely_flooded={@likely_flooded}
        worse_since_read={@warning.worse_since_read}
        worsening={@warning.worsening}
      />
    }
    if not status.standing.is_empty() {
      <AcknowledgmentList given={status.standing}/>
    } else if not status.awaits_me {
      <p class="status danger">"No volunteer has acknowledged this warning yet."</p>
    }
  }
  if @warning.status is none {
    <p>
      "When a flood is forecast, this screen shows what it means for each of "
      <a href="/villages/{id}/landmarks">"{@village.name}'s landmarks"</a>
      "."
    </p>
  } else if @warning.marked.is_empty() {
    <p class="alert warning">
      "{@village.name} has no landmarks listed, so this board can't say how far the water will come. That doesn't mean that it's safe."
    </p>
  }
  if @warning.updated is some(time) {
    <p class="muted">{wording.update(locale.date_time(time))}</p>
  }
  for outlook in wording.worst_first() key outlook {
    marked = @warning.marked.filter(it => it.outlook == outlook)
    if not marked.is_empty() {
      <OutlookGroup village_id={id} outlook={outlook} marked={marked}/>
    }
  }
}

view OutlookGroup(village_id: Text, outlook: Outlook, marked: List<MarkedLandmark>) {
  <article class="group is-{outlook.name}">
    <header>
      <h2><OutlookIcon outlook={outlook}/>{wording.label(outlook)}</h2>
      <p>{wording.meaning(outlook)}</p>
    </header>
    <ul>
      for MarkedLandmark { landmark, .. } in marked key landmark.id {
        <li>
          <KindIcon kind={landmark.details.kind}/>
          <div>
            <a href="/villages/{village_id}/landmarks/{landmark.id}">{landmark.details.name}</a>
            <small>{wording.summary(landmark.evidence)}</small>
          </div>
        </li>
      }
    </ul>
  </article>
}
