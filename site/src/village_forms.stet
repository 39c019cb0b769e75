// The coordinator's forms for a village.
import editing { Draft }
import ../../src/gauges { Gauge }
import ../../src/villages { Village }
import ./layout { Field, FormButtons, FormDialog }

pub view NewVillage(gauge: Gauge, on.close) {
  <FormDialog heading="New village" on.close={on.close()}>
    <form
      on.submit={
        _ = await Server.villages.add(gauge.id, form)
        on.close()
      }
    >
      <Field
        label="Village name"
        hint="It will go by the gauge at {gauge.details.name}. That can't be changed later."
        name="name"
        required
      />
      <Field
        label="Travel time, in hours"
        hint="How long the water takes to come from the gauge. It's 0 if you leave it out, and can't be changed during a warning."
        name="hours"
        inputmode="numeric"
      />
      <FormButtons on.cancel={on.close()}/>
    </form>
  </FormDialog>
}

pub view VillageEditor(village: Village, on.close) {
  var draft = Draft.of(village.name)

  <FormDialog heading="Rename the village" on.close={on.close()}>
    <form
      edits={edit @draft}
      key={village.id}
      on.submit={
        await Server.villages.rename(village.id, form)
        on.close()
      }
    >
      <Field label="Village name" value={edit @draft} required/>
      <FormButtons on.cancel={on.close()}/>
    </form>
  </FormDialog>
}

pub view TravelTimeEditor(village: Village, on.close) {
  var draft = Draft.of(village.travel_hours)

  <FormDialog heading="Travel time to {village.name}" on.close={on.close()}>
    <form
      edits={edit @draft}
      key={village.id}
      on.submit={
        await Server.villages.set_travel_time(village.id, form)
        on.close()
      }
    >
      <Field
        label="Travel time, in hours"
        hint="How long the water takes to come from the gauge. Every report here that gives a time goes by this, including earlier ones."
        value={edit @draft}
        inputmode="numeric"
        required
      />
      <FormButtons on.cancel={on.close()}/>
    </form>
  </FormDialog>
}
