// The first screen, which anyone can read.
import ../../src/board { River }
import ../../src/villages { Village }
import ./layout { Shell }

view BoardScreen() at "/" in Shell {
  live rivers = await Server.board.rivers()

  <h1>"What the river means for your village"</h1>
  if @rivers.is_empty() { <p class="empty">"This board hasn't been set up yet."</p> }
  for river in @rivers key river.gauge.id { <RiverSection river={river}/> }
}

view RiverSection(river: River) {
  <section class="river stack">
    <hgroup><h2>{river.gauge.details.name}</h2><p>{river.gauge.details.river}</p></hgroup>
    <div class="tiles">
      for village in river.villages { <VillageTile village={village}/> }
    </div>
  </section>
}

view VillageTile(village: Village) {
  <article class="card stack tile">
    <h3><a href="/villages/{village.id}">{village.name}</a></h3>
  </article>
}
