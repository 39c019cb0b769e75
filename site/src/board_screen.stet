// The first screen, which anyone can read.
import ../../src/gauges
import ./layout { Shell }

view BoardScreen() at "/" in Shell {
  live all_gauges = await Server.gauges.list()

  <h1>"What the river means for your village"</h1>
  if @all_gauges.is_empty() { <p class="empty">"This board hasn't been set up yet."</p> }
  for gauge in @all_gauges { <h2>{gauge.details.name}</h2> }
}
