// The forecaster's forms for logging a reading, and for withdrawing one.
import locale
import widgets/toasts
import ../../share/heights { meters }
import ../../src/readings { Logged }
import ./layout { Field, FormButtons, FormDialog }

// The time starts blank, since a reading is often passed on well after it was taken.
pub view ReadingForm(gauge_id: Text) {
  <form
    class="card full-width"
    on.submit={
      await Server.readings.log(gauge_id, form)
      toasts.show("The reading has been logged.", kind: :success)
      form.reset()
    }
  >
    <h3>"Log a reading"</h3>
    <div class="pair">
      <Field
        label="What the gauge read, in meters"
        name="height"
        inputmode="decimal"
        autocomplete="off"
        required
      />
      <Field label="When it was read" name="time" type="datetime-local" required/>
    </div>
    <footer><button>"Log it"</button></footer>
  </form>
}

pub fn describe(reading: Logged) -> Text {
  "{meters(reading.height)} on {locale.date_time(reading.time)}"
}

pub view ReadingWithdrawal(gauge_id: Text, reading: Logged, on.close) {
  <FormDialog heading="Withdraw “{describe(reading)}”?" on.close={on.close()}>
    <form
      on.submit={
        await Server.readings.withdraw(gauge_id, reading.time, reading.number, form)
        on.close()
      }
    >
      <p>"It stays on record, but counts for nothing. Its minute can then be logged again."</p>
      <Field label="Why is it wrong?" name="reason" required autocomplete="off"/>
      <FormButtons label="Withdraw it" on.cancel={on.close()}/>
    </form>
  </FormDialog>
}
