// Asks why a report or a reading is wrong, before it's withdrawn.
import ../../src/reports { Reason }
import ./layout { Field, FormButtons, FormDialog }

pub data Withdrawal { reason: Reason }

pub view WithdrawalDialog(what: Str, effect: Str, on.withdraw: Withdrawal, on.close) {
  <FormDialog heading="Withdraw “{what}”?" on.close={on.close()}>
    <form
      on.submit={
        await on.withdraw(form)
        on.close()
      }
    >
      <p>{effect}</p>
      <Field label="Why is it wrong?" name="reason" required autocomplete="off"/>
      <FormButtons label="Withdraw it" on.cancel={on.close()}/>
    </form>
  </FormDialog>
}
