// The first screen, which anyone can read.
import ../../src/account
import ../../src/board { River }
import ../../src/villages { Village }
import ./forecast_banner { ForecastBanner }
import ./layout { Shell }

view BoardScreen() at "/" in Shell {
  live rivers = await Server.board.rivers()
  live me = await Server.account.me()

  <h1>"What the river means for your village"</h1>
  if @rivers.is_empty() { <p class="empty">"This board hasn't been set up yet."</p> }
  for river in @rivers key river.gauge.id {
    <RiverSection river={river} may_forecast={@me?.may_forecast == true}/>
  }
}

view RiverSection(river: River, may_forecast: Bool) {
  live gauge = river.gauge.details

  <section class="river stack">
    <div class="row">
      <hgroup><h2>{@gauge.name}</h2><p>{@gauge.river}</p></hgroup>
      if may_forecast {
        <a
          class="button end"
          href="/gauges/{river.gauge.id}"
          aria-label="Forecast desk for {@gauge.name}"
        >
          "Forecast desk"
        </a>
      }
    </div>
    <ForecastBanner gauge_name={@gauge.name} bulletin={river.bulletin}/>
    <div class="tiles">
      for village in river.villages { <VillageTile village={village}/> }
    </div>
  </section>
}

view VillageTile(village: Village) {
  <article class="card stack tile">
    <h3><a href="/villages/{village.id}">{village.name}</a></h3>
  </article>
}
