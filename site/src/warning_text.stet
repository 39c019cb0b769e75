// A village's warning as a message, to copy or to read out. Its times are the reader's own.
import locale
import ../../share/notice
import ../../src/villages { VillageHeading }
import ../../src/warnings { VillageWarning }

// This is none unless a forecast is in force.
pub fn warning_text(village: VillageHeading, warning: VillageWarning, now: Moment) -> Text? {
  shown = try notice.of(
    village.name,
    village.gauge.details.name,
    try warning.bulletin,
    updated: warning.updated,
    latest: warning.reading,
    landmarks: warning.marked.map(it => (Text(it.landmark.details.name), it.outlook)),
    now,
  )

  shown.text(time => locale.date_time(time))
}
