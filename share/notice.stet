// A village's warning as plain text, to send as a message or to read out.
import ./heights { Height, meters }
import ./lines { one_line }
import ./outlook { Outlook }
import ./wording

// The times are already in words, since only the page knows the reader's time zone.
pub data Notice {
  village: Text,
  gauge: Text,
  height: Height,
  expected: Text?,
  posted: Text,
  updated: Text?,            // When its landmarks last changed, if that was after the forecast.
  reading: (Height, Text)?,  // The gauge's latest and its time, if that's recent.
  message: Text,
  landmarks: List<(Text, Outlook)>,
}

pub fn Notice.text(self) -> Text {
  when = @expected.map(time => ", around {time}") else ""
  var lines: List<Text> = [
    "FLOOD WARNING for {@village}",
    "The river is forecast to reach {meters(@height)} at {@gauge}{when}.",
  ]

  if @reading is some((height, time)) { lines.push(wording.latest_reading(height, time, @height)) }
  if not @message.is_blank() { lines.push("Advice: {@message}") }
  lines.push("")
  if @landmarks.is_empty() {
    lines.push("No landmarks are listed, so the risk is unknown.")
  }

  for outlook in wording.worst_first() {
    names = @landmarks.filter(it => it.1 == outlook).map(it => copy it.0)
    if not names.is_empty() { lines.push("{heading(outlook)}: {names.join(", ")}") }
  }

  // A message may be forwarded long after it has been revised.
  lines.push("")
  update = @updated.map(time => " {wording.update(time)}") else ""
  lines.push("Forecast posted {@posted}.{update}")
  lines.map(line => one_line(line)).join("\n")
}

// A message travels without the screen's explanations, and "unknown" alone can sound harmless.
fn heading(outlook: Outlook) -> Text {
  if outlook is :unknown { "Unknown, so take care" } else { wording.label(outlook) }
}
