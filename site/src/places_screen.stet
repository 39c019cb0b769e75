// Where a coordinator sets up the gauges and the villages.
import icons { Icon }
import widgets/dialog
import ../../share/heights { meters }
import ../../share/wording
import ../../src/gauges { Gauge }
import ../../src/villages { Village }
import ./gauge_forms { GaugeEditor, NewGauge }
import ./layout { Shell }
import ./village_forms { NewVillage, TravelTimeEditor, VillageEditor }

view PlacesScreen() at "/places" in Shell {
  live places = await Server.villages.by_gauge()
  var is_adding = false

  <title>"Places"</title>
  <header>
    <hgroup>
      <h1>"Places"</h1>
      <p>"Add each gauge that gets a forecast, and then the villages that depend on it."</p>
    </hgroup>
    <button class="primary" on.click={@is_adding = true}>
      <Icon name={icons.plus}/>
      "Add a gauge"
    </button>
  </header>
  if @places.is_empty() { <p class="empty">"There are no gauges yet."</p> }
  for place in @places key place.gauge.id {
    <GaugeCard gauge={place.gauge} its_villages={place.villages}/>
  }
  if @is_adding { <NewGauge on.close={@is_adding = false}/> }
}

view GaugeCard(gauge: Gauge, its_villages: List<Village>) {
  live details = gauge.details
  var is_editing = false
  var is_adding = false

  <article class="card stack">
    <div class="row">
      <hgroup>
        <h2>{@details.name}</h2>
        <p>"{@details.river} · reads up to {meters(@details.top)}"</p>
      </hgroup>
      <button class="ghost end" aria-label="Edit {@details.name}" on.click={@is_editing = true}>
        "Edit"
      </button>
      <button aria-label="Add a village to {@details.name}" on.click={@is_adding = true}>
        "Add a village"
      </button>
    </div>
    if its_villages.is_empty() { <p class="muted">"No village goes by this gauge yet."</p> }
    <ul class="list">
      for village in its_villages { <VillageRow village={village}/> }
    </ul>
    if @is_adding {
      <NewVillage gauge={gauge} on.close={@is_adding = false}/>
    }
    if @is_editing {
      <GaugeEditor gauge={gauge} on.close={@is_editing = false}/>
    }
  </article>
}

view VillageRow(village: Village) {
  var is_renaming = false
  var is_timing = false

  <li>
    <div>
      <a href="/villages/{village.id}">{village.name}</a>
      <small class="travel">{wording.travel_time(village.travel_hours)}</small>
    </div>
    if not village.has_landmarks {
      <button
        class="ghost small"
        aria-label="Remove {village.name}"
        on.click={
          detail = "It will no longer get warnings."
          if await dialog.confirm(
            "Remove {village.name} from the board?",
            detail,
            accept: "Remove it",
            is_destructive: true,
          ) {
            await Server.villages.remove(village.id)
          }
        }
      >
        "Remove"
      </button>
    }
    <button class="ghost small" aria-label="Rename {village.name}" on.click={@is_renaming = true}>
      "Rename"
    </button>
    <button
      class="ghost small"
      aria-label="Travel time to {village.name}"
      on.click={@is_timing = true}
    >
      "Travel time"
    </button>
    if @is_timing {
      <TravelTimeEditor village={village} on.close={@is_timing = false}/>
    }
    if @is_renaming {
      <VillageEditor village={village} on.close={@is_renaming = false}/>
    }
  </li>
}
