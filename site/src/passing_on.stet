// The buttons for passing a warning on to people who aren't looking at this board.
import icons { Icon }
import widgets/toasts
import ../../src/villages { VillageHeading }
import ../../src/warnings { VillageWarning }
import ./warning_text { warning_text }

pub view PassOnButtons(village: VillageHeading, warning: VillageWarning) {
  action copy_notice() {
    skip if running

    text = warning_text(village, warning, Clock.now()) else return
    if await Clipboard.write(text) {
      toasts.show("Copied. Paste it into a text or a group chat.", kind: :success)
    } else {
      toasts.show("Your browser wouldn't let this page copy it.", kind: :error)
    }
  }

  <div class="row screen-only">
    <button on.click={copy_notice()}>
      <Icon name={icons.message_square_text}/>"Copy as a message"
    </button>
    <button class="ghost" on.click={Window.print()}><Icon name={icons.printer}/>"Print"</button>
  </div>
}
