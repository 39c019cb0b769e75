// Where a coordinator sets up the gauges.
import editing { Draft }
import icons { Icon }
import ../../share/heights { meters }
import ../../src/gauges { Gauge, GaugeDetails }
import ./layout { Field, FormButtons, FormDialog, Shell }

view PlacesScreen() at "/places" in Shell {
  live all_gauges = await Server.gauges.list()
  var is_adding = false

  <title>"Places"</title>
  <header>
    <hgroup>
      <h1>"Places"</h1>
      <p>"Add each gauge that gets a forecast, and then the villages that depend on it."</p>
    </hgroup>
    <button class="primary" on.click={@is_adding = true}>
      <Icon name={icons.plus}/>
      "Add a gauge"
    </button>
  </header>
  if @all_gauges.is_empty() { <p class="empty">"There are no gauges yet."</p> }
  for gauge in @all_gauges { <GaugeCard gauge={gauge}/> }
  if @is_adding { <NewGauge on.close={@is_adding = false}/> }
}

view GaugeCard(gauge: Gauge) {
  live details = gauge.details
  var is_editing = false

  <article class="card stack">
    <header class="row">
      <hgroup>
        <h2>{@details.name}</h2>
        <p>"{@details.river} · reads up to {meters(@details.top)}"</p>
      </hgroup>
      <button class="ghost end" aria-label="Edit {@details.name}" on.click={@is_editing = true}>
        "Edit"
      </button>
    </header>
    if @is_editing {
      <GaugeEditor gauge={gauge} on.close={@is_editing = false}/>
    }
  </article>
}

view NewGauge(on.close) {
  var draft = Draft<GaugeDetails>.blank()

  <FormDialog heading="New gauge" on.close={on.close()}>
    <form
      edits={edit @draft}
      key={1}
      on.submit={
        _ = await Server.gauges.add(form)
        on.close()
      }
    >
      <GaugeFields gauge={edit @draft}/>
      <FormButtons on.cancel={on.close()}/>
    </form>
  </FormDialog>
}

view GaugeEditor(gauge: Gauge, on.close) {
  var draft = Draft.of(gauge.details)

  <FormDialog heading="Edit the gauge" on.close={on.close()}>
    <form
      edits={edit @draft}
      key={gauge.id}
      on.submit={
        await Server.gauges.update(gauge.id, form)
        on.close()
      }
    >
      <GaugeFields gauge={edit @draft}/>
      <FormButtons on.cancel={on.close()}/>
    </form>
  </FormDialog>
}

view GaugeFields(edit gauge: Draft<GaugeDetails>) {
  <Field label="Gauge name" value={edit @gauge.name} required/>
  <Field label="River" value={edit @gauge.river} required/>
  <Field
    label="Top of its scale, in meters"
    hint="A report above this is refused, which catches a slip such as 85 for 8.5."
    inputmode="decimal"
    value={edit @gauge.top}
    required
  />
}
