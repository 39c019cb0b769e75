// Where a forecaster reads a village's warning out, and notes how the call went.
import calls
import ../../share/phone_numbers { dial_link }
import ../../src/desk { Contact }
import ../../src/phone_calls
import ../../src/villages { VillageHeading }
import ../../src/warnings { VillageWarning }
import ./call_views { label }
import ./layout { FormDialog }
import ./warning_text { warning_text }

pub view CallDialog(village_id: Text, contact: Contact, on.close) {
  live village = Server.villages.heading(village_id)
  live warning = Server.warnings.current(village_id)

  <FormDialog heading="Call to {contact.name}" on.close={on.close()}>
    if contact.phone is some(phone) { <p><a href={dial_link(phone)}>{phone}</a></p> }
    if @village is some(village) and @warning is some(warning) {
      <CallScript village={village} warning={warning} user_id={contact.id} on.close={on.close()}/>
    } else {
      <p class="muted">"Fetching the warning…"</p>
      <footer><button on.click={on.close()}>"Cancel"</button></footer>
    }
  </FormDialog>
}

// If a revision arrives during the call, the next "Told them" is stopped, since they may have been
// read the one before. `on.close` isn't awaited, or a slow save could close the next call's dialog.
view CallScript(village: VillageHeading, warning: VillageWarning, user_id: Text, on.close) {
  var opened = Clock.now()
  var first_shown = warning.status?.revision
  live script = warning_text(village, warning, @opened)
  live decision = calls.deciding_on(warning.status?.revision else 0)

  if @script is some(text) {
    <p class="script">{text}</p>
    if warning.status?.revision != @first_shown {
      <p class="alert warning" role="alert">
        "This warning has been revised since you opened it. Read them the new one."
      </p>
    }
  } else {
    <p class="alert">"There's no warning in force now."</p>
  }
  <footer>
    <button
      class="primary"
      disabled={@script is none}
      on.click={
        await Server.phone_calls.note_told(village.id, user_id, @decision.seen)
        on.close()
      }
    >
      {label(:told)}
    </button>
    <button
      disabled={@script is none}
      on.click={
        await Server.phone_calls.note_no_answer(village.id, user_id)
        on.close()
      }
    >
      {label(:no_answer)}
    </button>
    <button class="ghost" on.click={on.close()}>"Cancel"</button>
  </footer>
}
