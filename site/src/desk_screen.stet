// The forecaster's screen for one gauge.
import locale
import ../../share/heights { meters }
import ../../src/desk
import ../../src/forecasts { SignedBulletin }
import ./forecast_banner { ForecastBanner }
import ./forecast_form { ForecastForm }
import ./layout { Shell }

view DeskScreen(id: Text) at "/gauges/{id}" in Shell {
  live at_gauge = await Server.desk.of_gauge(id)
  live history = await Server.forecasts.history(id)
  live gauge = @at_gauge.gauge.details

  <title>"Forecast desk, {@gauge.name}"</title>
  <hgroup><h1>{@gauge.name}</h1><p>"Forecast desk for {@gauge.river}"</p></hgroup>
  <ForecastBanner gauge_name={@gauge.name} bulletin={@at_gauge.bulletin}/>
  <ForecastForm at_gauge={@at_gauge}/>
  if not @history.is_empty() {
    <section>
      <h2>"Recent bulletins"</h2>
      <ul class="list bulletins">
        for signed in @history key signed.bulletin.number { <BulletinRow signed={signed}/> }
      </ul>
    </section>
  }
}

view BulletinRow(signed: SignedBulletin) {
  live bulletin = signed.bulletin

  <li>
    <div>
      <strong>{@bulletin.height.map(height => meters(height)) else "All clear"}</strong>
      <small>{@bulletin.message}</small>
    </div>
    <span class="muted">"{signed.author}, {locale.date_time(@bulletin.posted)}"</span>
  </li>
}
