// A village's warning as plain text, to send as a message or to read out.
import ./bulletin { Bulletin }
import ./heights { Height, meters }
import ./lines { one_line }
import ./outlook { Outlook }
import ./reading { Reading }
import ./wording

pub data Notice {
  village: Text,
  gauge: Text,
  height: Height,
  expected: Moment?,
  posted: Moment,
  updated: Moment?,   // When its landmarks last changed, if that was after the forecast.
  reading: Reading?,  // The gauge's latest, if that's recent.
  message: Text,
  landmarks: List<(Text, Outlook)>,
}

// This is none after an all clear.
pub fn of(
  village: Str,
  gauge: Str,
  bulletin: Bulletin,
  updated: Moment?,
  latest: Reading?,
  take landmarks: List<(Text, Outlook)>,
  now: Moment,
) -> Notice? {
  Bulletin { height, expected, posted, message, .. } = bulletin
  reading = if latest?.is_recent(now) == true { latest } else { none }
  Notice {
    village,
    gauge,
    height: try height,
    expected,
    posted,
    updated,
    reading,
    message,
    landmarks,
  }
}

// The caller words the times, since only the page knows its reader's time zone.
pub fn Notice.text(self, in_words: fn(Moment) -> Text) -> Text {
  when = @expected.map(time => ", around {in_words(time)}") else ""
  var lines: List<Text> = [
    "FLOOD WARNING for {@village}",
    "The river is forecast to reach {meters(@height)} at {@gauge}{when}.",
  ]

  if @reading is some(it) {
    lines.push(wording.latest_reading(it.height, in_words(it.time), @height))
  }

  if not @message.is_blank() { lines.push("Advice: {@message}") }
  lines.push("")
  if @landmarks.is_empty() { lines.push(wording.no_landmarks) }
  for outlook in wording.worst_first() {
    names = @landmarks.filter(it => it.1 == outlook).map(it => copy it.0)
    if not names.is_empty() { lines.push("{heading(outlook)}: {names.join(", ")}") }
  }

  // A message may be forwarded long after it has been revised.
  lines.push("")
  update = @updated.map(time => " {wording.update(in_words(time))}") else ""
  lines.push("Forecast posted {in_words(@posted)}.{update}")
  lines.map(line => one_line(line)).join("\n")
}

// A message travels without the screen's explanations, and "unknown" alone can sound harmless.
fn heading(outlook: Outlook) -> Text {
  if outlook is :unknown { "Unknown, so take care" } else { wording.label(outlook) }
}
