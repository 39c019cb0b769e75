// The coordinator's forms for a gauge.
import editing { Draft }
import ../../src/gauges { Gauge, GaugeDetails }
import ./layout { Field, FormButtons, FormDialog }

pub view NewGauge(on.close) {
  var draft = Draft<GaugeDetails>.blank()

  <FormDialog heading="New gauge" on.close={on.close()}>
    <form
      edits={edit @draft}
      key={1}
      on.submit={
        _ = await Server.gauges.add(form)
        on.close()
      }
    >
      <GaugeFields gauge={edit @draft}/>
      <FormButtons on.cancel={on.close()}/>
    </form>
  </FormDialog>
}

pub view GaugeEditor(gauge: Gauge, on.close) {
  var draft = Draft.of(gauge.details)

  <FormDialog heading="Edit the gauge" on.close={on.close()}>
    <form
      edits={edit @draft}
      key={gauge.id}
      on.submit={
        await Server.gauges.update(gauge.id, form)
        on.close()
      }
    >
      <GaugeFields gauge={edit @draft}/>
      <FormButtons on.cancel={on.close()}/>
    </form>
  </FormDialog>
}

view GaugeFields(edit gauge: Draft<GaugeDetails>) {
  <Field label="Gauge name" value={edit @gauge.name} required/>
  <Field label="River" value={edit @gauge.river} required/>
  <Field
    label="Top of its scale, in meters"
    hint="A report above this is refused, which catches a slip such as 85 for 8.5."
    inputmode="decimal"
    value={edit @gauge.top}
    required
  />
}
