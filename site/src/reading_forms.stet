// The forecaster's form for logging a reading.
import widgets/toasts
import ../../src/readings
import ./layout { Field }

// The time starts blank, since a reading is often passed on well after it was taken.
pub view ReadingForm(gauge_id: Text) {
  <form
    class="card full-width"
    on.submit={
      await Server.readings.log(gauge_id, form)
      toasts.show("The reading has been logged.", kind: :success)
      form.reset()
    }
  >
    <h3>"Log a reading"</h3>
    <div class="pair">
      <Field
        label="What the gauge read, in meters"
        name="height"
        inputmode="decimal"
        autocomplete="off"
        required
      />
      <Field label="When it was read" name="time" type="datetime-local" required/>
    </div>
    <footer><button>"Log it"</button></footer>
  </form>
}
