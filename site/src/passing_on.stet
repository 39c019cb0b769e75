// The buttons for passing a warning on to people who aren't looking at this board.
import icons { Icon }
import locale
import widgets/toasts
import ../../share/notice { Notice }
import ../../src/villages { VillageHeading }
import ../../src/warnings { VillageWarning }

pub view PassOnButtons(village: VillageHeading, warning: VillageWarning) {
  action copy_notice() {
    skip if running

    notice = notice_for(village, warning, Clock.now()) else return
    if await Clipboard.write(notice.text()) {
      toasts.show("Copied. Paste it into a text or a group chat.", kind: :success)
    } else {
      toasts.show("Your browser wouldn't let this page copy it.", kind: :error)
    }
  }

  <div class="row screen-only">
    <button on.click={copy_notice()}>
      <Icon name={icons.message_square_text}/>"Copy as a message"
    </button>
    <button class="ghost" on.click={Window.print()}><Icon name={icons.printer}/>"Print"</button>
  </div>
}

pub fn notice_for(village: VillageHeading, warning: VillageWarning, now: Moment) -> Notice? {
  bulletin = try warning.bulletin
  Notice {
    village: village.name,
    gauge: village.gauge.details.name,
    height: try bulletin.height,
    expected: bulletin.expected.map(time => locale.date_time(time)),
    posted: locale.date_time(bulletin.posted),
    updated: warning.updated.map(time => locale.date_time(time)),
    reading: if warning.reading is some(it) and it.is_recent(now) {
      (it.height, locale.date_time(it.time))
    } else {
      none
    },
    message: bulletin.message,
    landmarks: warning.marked.map(it => (Text(it.landmark.details.name), it.outlook)),
  }
}
