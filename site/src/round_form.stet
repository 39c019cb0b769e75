// All that the two report forms share. Each gives this its draft, and the fields that say when.
import editing { Draft }
import icons { Icon }
import router
import ../../share/outlook { Condition }
import ../../src/landmarks { Landmark }
import ../../src/reports { Aside, Note, Observation, Spot }
import ./landmark_forms { KindIcon }
import ./layout { Field }
import ./unsaved_round

pub table Way | label: Str {
  by_time     | "By time"
  by_reading  | "By gauge reading"
}

// `typed_reading` gives the gauge reading's text, on whichever form it's kept. `on.begin` is the
// round's first entry. `on.leave` is a change of form, and says if there's a round to bring along.
pub view RoundForm(
  way: Way,
  village_id: Text,
  on_board: List<Landmark>,
  edit observations: Draft<List<Observation>>,
  edit spots: Draft<List<Spot>>,
  edit note: Draft<Note>,
  edit aside: Draft<Aside>,
  typed_reading: fn() -> Text,
  children: view(),
  on.begin,
  on.leave: Bool,
  ...form,
) {
  fn note_entry() {
    if unsaved_round.has_begun(@aside) { return }
    @aside.set(unsaved_round.begun_now())
    on.begin()
  }

  fn is_taken_back() -> Bool {
    unsaved_round.is_taken_back(@aside, typed_reading(), @observations.size, @note.text())
  }

  <form
    id={unsaved_round.form_id}
    class="card round"
    on.input={
      note_entry()
      if is_taken_back() { form.reset() }
    }
    ...
  >
    <hgroup>
      <h2>"What did you see?"</h2>
      <p>
        "It can be from today or from an earlier flood. Mark only the landmarks that you saw, dry ones included."
      </p>
    </hgroup>
    <div class="segmented" role="group" aria-label="What you know">
      for choice in Way.all key choice {
        <button
          type="button"
          aria-pressed={choice == way}
          on.click={
            if choice == way { return }
            on.leave(unsaved_round.has_begun(@aside))
            form.reset()
          }
        >
          {choice.label}
        </button>
      }
    </div>
    children()
    <Marks
      on_board={on_board}
      observations={edit @observations}
      spots={edit @spots}
      is_taken_back={is_taken_back}
      on.mark={note_entry()}
    />
    <Field label="Note" hint="This is optional, and the public can't see it." value={edit @note}/>
    <footer>
      <button class="primary">"Save the reports"</button>
      <button
        type="button"
        on.click={
          form.reset()
          router.push("/villages/{village_id}/landmarks")
        }
      >
        "Cancel"
      </button>
    </footer>
  </form>
}

view Marks(
  on_board: List<Landmark>,
  edit observations: Draft<List<Observation>>,
  edit spots: Draft<List<Spot>>,
  is_taken_back: fn() -> Bool,
  on.mark,
) {
  live marked = @observations.filter_map(it => it.value())

  fn choose(landmark: Landmark, choice: Condition?) {
    (landmark_id, details) = (landmark.id, landmark.details)
    @observations.retain(it => it.landmark_id.value() != landmark_id)
    @spots.retain(it => it.landmark_id.value() != landmark_id)
    if choice is some(condition) {
      @observations.add().set(Observation { landmark_id, condition })
      @spots.add().set(Spot { landmark_id, name: details.name, directions: details.directions })
    }

    on.mark()
  }

  <ul class="list">
    for landmark in on_board {
      <ObservationRow
        landmark={landmark}
        chosen={@marked.first_where(it => it.landmark_id == landmark.id)?.condition}
        is_taken_back={is_taken_back}
        on.choose={choose(landmark, value)}
      />
    }
  </ul>
}

// Pressing the chosen button again clears it. A press isn't an input event, and only an element's
// own handler can reset a form, so this does that if it was the round's last entry.
view ObservationRow(
  landmark: Landmark,
  chosen: Condition?,
  is_taken_back: fn() -> Bool,
  on.choose: Condition?,
) {
  <li>
    <KindIcon kind={landmark.details.kind}/>
    <div>{landmark.details.name}<small>{landmark.details.directions}</small></div>
    <span class="choices">
      for condition in Condition.all key condition {
        <button
          type="button"
          aria-label="{landmark.details.name} was {condition.name}"
          aria-pressed={chosen == condition}
          on.click={
            on.choose(if chosen == condition { none } else { condition })
            if is_taken_back() { form.reset() }
          }
        >
          match condition {
            :wet => <Icon name={icons.waves}/>
            :dry => <Icon name={icons.sun}/>
          }
          {condition.name}
        </button>
      }
    </span>
  </li>
}
