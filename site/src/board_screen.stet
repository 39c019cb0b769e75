// The first screen, which anyone can read.
import icons { Icon }
import ../../share/wording
import ../../src/account { Me }
import ../../src/board { River, Tile }
import ./acknowledging { StatusBadge }
import ./forecast_banner { ForecastBanner }
import ./latest_reading { LatestReading }
import ./layout { Shell }
import ./outlook_views { Tally }

view BoardScreen() at "/" in Shell {
  live rivers = await Server.board.rivers()
  live awaiting = await Server.board.awaiting_me()
  live me = await Server.account.me()

  <hgroup>
    <h1>"What the river means for your village"</h1>
    <p>
      "Each forecast is put in terms of places that you know, from what volunteers saw in earlier floods."
    </p>
  </hgroup>
  for village in @awaiting {
    <div class="prompt">
      <Icon name={icons.bell_ring}/>
      <div><strong>"{village.name}'s warning needs your acknowledgment."</strong></div>
      <a class="button primary" href="/villages/{village.id}">"Read {village.name}'s warning"</a>
    </div>
  }
  if @rivers.is_empty() {
    <div class="empty">
      <Icon name={icons.waves}/>
      <p>"This board hasn't been set up yet."</p>
      if @me?.may_coordinate == true {
        <a class="button primary" href="/places">"Add a gauge and its villages"</a>
      }
    </div>
  } else if @me is some(person) and person.villages.is_empty() and not person.may_forecast {
    <NewcomerHint me={person}/>
  }
  for river in @rivers key river.gauge.id {
    <RiverSection river={river} may_forecast={@me?.may_forecast == true}/>
  }
}

view NewcomerHint(me: Me) {
  <p class="alert primary">
    if me.has_offered {
      "Thank you for offering to volunteer. A coordinator will look at it."
    } else {
      "To volunteer, open your village below, and then choose Volunteers."
    }
  </p>
}

view RiverSection(river: River, may_forecast: Bool) {
  live gauge = river.gauge.details

  <section class="river stack">
    <div class="row">
      <hgroup><h2>{@gauge.name}</h2><p>{@gauge.river}</p></hgroup>
      if may_forecast {
        <a
          class="button end"
          href="/gauges/{river.gauge.id}"
          aria-label="Forecast desk for {@gauge.name}"
        >
          "Forecast desk"
        </a>
      }
    </div>
    <ForecastBanner gauge_name={@gauge.name} bulletin={river.bulletin}/>
    <LatestReading gauge={river.gauge} latest={river.reading} forecast={river.bulletin?.height}/>
    <div class="tiles">
      for tile in river.tiles {
        <VillageTile tile={tile}/>
      }
    </div>
  </section>
}

view VillageTile(tile: Tile) {
  <article class="card stack tile">
    <div class="row">
      <h3><a href="/villages/{tile.id}">{tile.name}</a></h3>
      if tile.status is some(status) { <StatusBadge status={status}/> }
    </div>
    if tile.status is none {
      <p class="muted">"No warning"</p>
    } else if tile.outlooks.is_empty() {
      <p class="muted">{wording.no_landmarks}</p>
    } else {
      if not tile.likely_flooded.is_empty() {
        <p><strong class="danger">"Likely flooded: "</strong>{first_few(tile.likely_flooded)}</p>
      }
      <Tally outlooks={tile.outlooks}/>
    }
  </article>
}

fn first_few(names: [Text]) -> Text {
  if names.size <= 4 { return names.join(", ") }
  "{names[..3].join(", ")}, and {names.size - 3} more"
}

expect first_few(["A", "B", "C", "D", "E"]) == "A, B, C, and 2 more"
