// A mailed or copied warning is made of lines, so nothing that people type may begin a new one.

// These are the control characters, the separators of lines and of paragraphs, and the marks that
// make the rest of a line run backward.
fn breaks_line(c: Char) -> Bool {
  c is '\u{0}'..='\u{1f}' | '\u{7f}'..='\u{9f}' | '\u{2028}'..='\u{202e}' | '\u{2066}'..='\u{2069}'
}

pub fn is_one_line(text: Str) -> Bool {
  // The rule about names and the mutations both call this, so it needs a claim of its own.
  claim if result {
    every c in text.chars { c != '\n' and c != '\r' }
  }

  text.chars.all(c => not breaks_line(c))
}

// Puts a space in place of each character that could break the line.
pub fn one_line(text: Str) -> Text {
  claim is_one_line(result)

  var line = ""
  for c in text.chars {
    line.push_char(if breaks_line(c) { ' ' } else { c })
  }

  line
}

expect is_one_line(each("St. Mary's, Ozi", "Café", "مدرسة", "می\u{200c}دان"))
expect not is_one_line("A{each("\n", "\r", "\u{b}", "\u{c}", "\u{85}", "\u{2028}", "\u{202e}")}B")
expect one_line("Café\r\nroad\u{2029}") == "Café  road "
