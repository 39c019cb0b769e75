// The top of each of a village's screens: its name, and links to the others.
import router
import ../../share/wording
import ../../src/villages { VillageHeading }

pub view VillageHeader(village: VillageHeading, children: view()) {
  live gauge = village.gauge.details

  <title>"{village.name} · Flood Board"</title>
  <header>
    <hgroup>
      <h1>{village.name}</h1>
      <p>"{@gauge.river}, by the gauge at {@gauge.name}"</p>
      <p>{wording.travel_time(village.travel_hours)}</p>
    </hgroup>
    children()
  </header>
  <nav class="sections screen-only" aria-label="About {village.name}">
    <SectionLink village_id={village.id} section="" label="Warning"/>
    <SectionLink village_id={village.id} section="landmarks" label="Landmarks"/>
    if village.may_survey {
      <SectionLink village_id={village.id} section="report" label="Report"/>
    }
    <SectionLink village_id={village.id} section="history" label="History"/>
    <SectionLink village_id={village.id} section="volunteers" label="Volunteers"/>
  </nav>
}

view SectionLink(village_id: Str, section: Str, label: Str) {
  live is_current = (router.segments().get(2) else "") == section
  live address: Href = if section == "" {
    "/villages/{village_id}"
  } else {
    "/villages/{village_id}/{section}"
  }

  <a href={@address} aria-current={if @is_current { "page" }}>
    {label}
  </a>
}
