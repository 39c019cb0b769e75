// Asks why a report or a reading is wrong, before it's withdrawn.
import ./layout { Field, FormButtons, FormDialog }

// The caller's `on.submit` is the form's, whose one field is `reason`.
pub view WithdrawalDialog(what: Str, effect: Str, on.close, ...form) {
  <FormDialog heading="Withdraw “{what}”?" on.close={on.close()}>
    <form ...>
      <p>{effect}</p>
      <Field label="Why is it wrong?" name="reason" required autocomplete="off"/>
      <FormButtons label="Withdraw it" on.cancel={on.close()}/>
    </form>
  </FormDialog>
}
