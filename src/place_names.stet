// The names of gauges, rivers, villages and landmarks, which people act on as they read them.
import calls
import unicode
import ../share/lines { is_one_line }
import ./state { PlaceName }

// PlaceName can't ask for this, since names that were saved earlier have to stay readable.
pub fn check(name: Str, field: Str = "name") {
  if not is_one_line(name) or as_read(name).is_empty() {
    fail calls.invalid("Enter a name on one line.", field)
  }
}

// The same, for a place that mustn't be mistaken for another of its kind. `places` has the id and
// the name of each, and may have its own.
pub fn check_among(places: [(Text, PlaceName)], id: Str, name: Str, if_taken: Str) {
  check(name)
  wanted = as_read(name)
  if places.any(((other_id, other_name)) => other_id != id and as_read(other_name) == wanted) {
    fail calls.invalid(if_taken, field: "name")
  }
}

// Two names that give the same answer here would look alike on the board, but for their case.
pub fn as_read(name: Str) -> Text {
  var visible = ""
  for c in name.chars {
    if not unicode.is_default_ignorable(c) { visible.push_char(c) }
  }

  unicode.name_key(unicode.words(visible).join(" "))
}

expect as_read(each(" MARKET  road", "Market\u{a0}road", "Mar\u{200b}ket road")) == "market road"
expect as_read("Marketroad") != as_read("Market road")
