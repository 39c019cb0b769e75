// How a round of reports is kept until it's saved, and which time it's saved for.
//
// A round is all in the draft of the form that's showing, which the device keeps. That's a
// TimedRound or a Round, and its `aside` has what was entered on the other form.
import editing { Draft }
import form_state
import ../../src/reports { Aside, Round, TimedRound }
import ./clock { this_minute }

// ## A round's time
// It's the time that was typed, or else the minute of the first entry on either form. Until that
// entry it follows the clock, and it does so again if every entry is taken back. Changing forms is
// no entry.

pub const form_id = "round"

// A round from a release that had no `aside` is only known by its form being dirty. While the first
// entry's handlers run, the form doesn't yet count as that.
pub fn has_begun(aside: Draft<Aside>) -> Bool {
  aside.dating.value() is not some(:not_yet) or form_state.is_dirty(form_id)
}

// A round's aside as its first entry is made.
pub fn begun_now() -> Aside { Aside { dating: :first_entry, time: this_minute() } }

// A time or a day that has been typed is an entry that can't be taken back.
pub fn with_typed_date(aside: Draft<Aside>) -> Aside {
  so_far = if has_begun(aside) { value_of(aside) } else { begun_now() }
  Aside { ..so_far, dating: :typed }
}

// Whether every entry has been taken back. The form is then reset, or the time of the first would
// stay behind as an unsaved round.
pub fn is_taken_back(aside: Draft<Aside>, reading: Str, marks: Int, note: Str) -> Bool {
  aside.dating.value() is some(:first_entry)
    and reading.is_empty()
    and marks == 0
    and note.is_empty()
}

// ## Changing forms
// The fields of the form that's left go into the aside, and those of the other come out of it.

pub fn bring_to_reading(from: Draft<TimedRound>, edit to: Draft<Round>) {
  aside = Aside { ..value_of(from.aside), time: from.time.value() }
  to.aside.set(aside)
  if aside.height is some(height) {
    editing.enter(edit to.height, "{height}", shown: aside.height_text)
  } else if not aside.height_text.is_empty() {
    editing.enter_invalid(edit to.height, aside.height_text)
  }

  if aside.day is some(day) { to.day.set(day) }
  to.observations = from.observations
  to.spots = from.spots
  to.note = from.note
}

pub fn bring_to_time(from: Draft<Round>, edit to: Draft<TimedRound>) {
  aside = Aside {
    ..value_of(from.aside),
    height: from.height.value(),
    height_text: from.height.text(),
    day: from.day.value(),
  }

  to.aside.set(aside)
  editing.enter(edit to.time, aside.time.map(time => "{time}") else "")
  to.observations = from.observations
  to.spots = from.spots
  to.note = from.note
}

fn value_of(aside: Draft<Aside>) -> Aside { aside.value() else panic("no field is tied to it") }
