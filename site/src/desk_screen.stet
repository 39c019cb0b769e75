// The forecaster's screen for one gauge.
import locale
import ../../share/heights { Height, meters }
import ../../src/desk
import ../../src/forecasts { SignedBulletin }
import ./desk_table { DeskTable }
import ./forecast_banner { ForecastBanner }
import ./forecast_form { ForecastForm }
import ./latest_reading { LatestReading }
import ./layout { PersonName, Shell }
import ./reading_forms { ReadingForm }
import ./waiting_reports { WaitingReports }

view DeskScreen(id: Text) at "/gauges/{id}" in Shell {
  live at_gauge = await Server.desk.of_gauge(id)
  live history = await Server.forecasts.history(id)
  live gauge = @at_gauge.gauge.details
  live in_force = @at_gauge.bulletin?.height
  live villages = @at_gauge.villages
  var typed: Height? = none

  <title>"Forecast desk, {@gauge.name}"</title>
  <hgroup><h1>{@gauge.name}</h1><p>"Forecast desk for {@gauge.river}"</p></hgroup>
  <ForecastBanner gauge_name={@gauge.name} bulletin={@at_gauge.bulletin}/>
  <LatestReading gauge={@at_gauge.gauge} latest={@at_gauge.reading} forecast={@in_force}/>
  <ForecastForm at_gauge={@at_gauge} typed={edit @typed}/>
  <section>
    <hgroup>
      <h2>"Villages"</h2>
      if @in_force is not none {
        acknowledged = @villages.count(it => it.progress is :acknowledged)
        to_ring = @villages.count(it => it.progress is :to_ring)
        <p>"{acknowledged} of {@villages.size} have acknowledged."</p>
        <p class="to-ring">
          <strong>"{to_ring.with_noun("village is", "villages are")} still to ring."</strong>
        </p>
      }
    </hgroup>
    if @typed is some(height) and @typed != @in_force {
      <p class="alert primary">
        "This is a preview of {meters(height)}, which hasn't been posted."
      </p>
    }
    <DeskTable villages={@villages} height={if @typed is none { @in_force } else { @typed }}/>
  </section>
  <section>
    <header>
      <h2>"Readings"</h2>
      <a href="/gauges/{id}/readings">"List or withdraw readings"</a>
    </header>
    <ReadingForm gauge_id={id}/>
    <WaitingReports needs={@at_gauge.needs}/>
  </section>
  if not @history.is_empty() {
    <section>
      <h2>"Recent bulletins"</h2>
      <ul class="list bulletins">
        for signed in @history key signed.bulletin.number { <BulletinRow signed={signed}/> }
      </ul>
    </section>
  }
}

view BulletinRow(signed: SignedBulletin) {
  live bulletin = signed.bulletin

  <li>
    <div>
      <strong>{@bulletin.height.map(height => meters(height)) else "All clear"}</strong>
      <span class="message">" {@bulletin.message}"</span>
      <small><PersonName name={signed.author}/>", {locale.date_time(@bulletin.posted)}"</small>
    </div>
  </li>
}
