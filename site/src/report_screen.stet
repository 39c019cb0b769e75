// The forms for reporting which landmarks were wet and which were dry, at one time or gauge
// reading.
import drafts
import editing { Draft }
import form_state
import icons { Icon }
import locale
import router
import widgets/toasts
import ../../share/outlook { Condition }
import ../../src/landmarks { Landmark }
import ../../src/reports { Aside, Note, Observation, Round, Spot, TimedRound }
import ../../src/villages { VillageHeading }
import ./clock { this_minute, ticking_clock }
import ./landmark_forms { KindIcon }
import ./layout { Field, Shell }
import ./village_header { VillageHeader }

view ReportScreen(id: Text) at "/villages/{id}/report" in Shell {
  live village = await Server.villages.heading(id)
  live listed = await Server.landmarks.list(id)
  live on_board = @listed.filter(landmark => not landmark.is_retired)

  <VillageHeader village={@village}/>
  if not @village.may_survey {
    <p class="empty">"Only {@village.name}'s volunteers can report on its landmarks."</p>
  } else if @on_board.is_empty() {
    <p class="empty">"Add a landmark first, and then report what you saw there."</p>
  } else {
    <RoundForms village={@village} on_board={@on_board}/>
  }
}

// All that a round has, on both forms. It goes along when the person changes forms.
data Entered { aside: Aside, observations: List<Observation>, spots: List<Spot>, note: Text }

fn Entered.new(
  aside: Aside,
  observations: Draft<List<Observation>>,
  spots: Draft<List<Spot>>,
  note: Draft<Note>,
) -> Entered {
  Entered {
    aside,
    observations: observations.filter_map(it => it.value()),
    spots: spots.filter_map(it => it.value()),
    note: note.text(),
  }
}

// Whether every entry has been taken back. The form is then reset, so that the time of the first
// doesn't stay behind as an unsaved round.
fn Entered.is_cleared(self) -> Bool {
  @aside.dating is :first_entry
    and @aside.height_text.is_empty()
    and @observations.is_empty()
    and @note.is_empty()
}

fn aside_in(draft: Draft<Aside>) -> Aside { draft.value() else panic("no field is tied to it") }

// A round is marked on a walk round the village, so it's kept on the device. It's all in the draft
// of the form that's showing, and a change of form moves it to the other's.
view RoundForms(village: VillageHeading, on_board: List<Landmark>) {
  var is_by_time = drafts.exists("timed round") or not drafts.exists("round")
  var brought: Entered? = none

  fn change_forms(so_far: Entered?) {
    @brought = so_far
    @is_by_time = not @is_by_time
  }

  if @is_by_time {
    <TimeForm
      village={village}
      on_board={on_board}
      brought={@brought}
      on.leave={change_forms(value)}
    />
  } else {
    <HeightForm
      village={village}
      on_board={on_board}
      brought={@brought}
      on.leave={change_forms(value)}
    />
  }
}

view TimeForm(
  village: VillageHeading,
  on_board: List<Landmark>,
  brought: Entered?,
  on.leave: Entered?,
) {
  // The form may lie open for hours, so its time follows the clock until the first entry. A timer
  // stops while its device sleeps, so the waits are short, and that entry reads the clock itself.
  live clock = ticking_clock(10s, on_the_minute: true)
  live minute = @clock.now.round_down(1m)
  var draft = Draft<TimedRound>.blank().preset((edit new) => new.time.set(@minute))
  live aside = Aside { ..aside_in(@draft.aside), time: @draft.time.value() }
  live entered = Entered(@aside, @draft.observations, @draft.spots, @draft.note)
  live has_begun = @aside.dating is not :not_yet or form_state.is_dirty("round")

  // While the first entry's handlers run, the form doesn't yet count as dirty.
  fn begin() {
    if @has_begun { return }
    @draft.time.set(this_minute())
    @draft.aside.dating.set(:first_entry)
  }

  fn take_over(so_far: Entered) {
    @draft.aside.set(so_far.aside)
    editing.enter(edit @draft.time, so_far.aside.time.map(moment => "{moment}") else "")
    @draft.observations.set(so_far.observations)
    @draft.spots.set(so_far.spots)
    editing.enter(edit @draft.note, so_far.note)
  }

  <form
    id="round"
    class="card round"
    edits={edit @draft}
    key={village.id}
    on.mount={if brought is some(so_far) { take_over(so_far) }}
    on.input={
      begin()
      if @entered.is_cleared() { form.reset() }
    }
    on.submit={
      count = @draft.observations.size
      await Server.reports.add_by_time(village.id, form)
      form.reset()
      thank(village.id, count)
    }
  >
    <RoundHeading
      is_by_time={true}
      on.click={
        on.leave(if @has_begun { @entered } else { none })
        form.reset()
      }
    />
    <drafts.Autosave name="timed round"/>
    <Field
      label="When you saw it"
      hint="The board works out what {village.gauge.details.name} read."
      type="datetime-local"
      value={edit @draft.time}
      on.input={@draft.aside.dating.set(:typed)}
      required
    />
    <div role="presentation" on.click={if @entered.is_cleared() { form.reset() }}>
      <Marks
        on_board={on_board}
        observations={edit @draft.observations}
        spots={edit @draft.spots}
        on.mark={begin()}
      />
    </div>
    <NoteField note={edit @draft.note}/>
    <RoundButtons
      on.click={
        form.reset()
        router.push("/villages/{village.id}/landmarks")
      }
    />
  </form>
}

view HeightForm(
  village: VillageHeading,
  on_board: List<Landmark>,
  brought: Entered?,
  on.leave: Entered?,
) {
  var today = locale.local_date(Clock.now())
  var draft = Draft<Round>.blank().preset((edit new) => if @today is some(day) { new.day.set(day) })
  live aside = Aside {
    ..aside_in(@draft.aside),
    height: @draft.height.value(),
    height_text: @draft.height.text(),
    day: @draft.day.value(),
  }

  live entered = Entered(@aside, @draft.observations, @draft.spots, @draft.note)
  live has_begun = @aside.dating is not :not_yet or form_state.is_dirty("round")

  fn begin() {
    if @has_begun { return }
    @draft.aside.time.set(this_minute())
    @draft.aside.dating.set(:first_entry)
  }

  fn take_over(so_far: Entered) {
    Aside { height, height_text, day, .. } = so_far.aside
    @draft.aside.set(so_far.aside)
    if height is some(reading) {
      editing.enter(edit @draft.height, "{reading}", shown: height_text)
    } else if not height_text.is_empty() {
      editing.enter_invalid(edit @draft.height, height_text)
    }

    if day is some(chosen) { @draft.day.set(chosen) }
    @draft.observations.set(so_far.observations)
    @draft.spots.set(so_far.spots)
    editing.enter(edit @draft.note, so_far.note)
  }

  <form
    id="round"
    class="card round"
    edits={edit @draft}
    key={village.id}
    on.mount={if brought is some(so_far) { take_over(so_far) }}
    on.input={
      begin()
      if @entered.is_cleared() { form.reset() }
    }
    on.submit={
      count = @draft.observations.size
      await Server.reports.add(village.id, form)
      form.reset()
      thank(village.id, count)
    }
  >
    <RoundHeading
      is_by_time={false}
      on.click={
        on.leave(if @has_begun { @entered } else { none })
        form.reset()
      }
    />
    <drafts.Autosave name="round"/>
    <div class="pair">
      <Field
        label="Gauge reading, in meters"
        hint="What {village.gauge.details.name} read at the time. Don't give the forecast."
        value={edit @draft.height}
        inputmode="decimal"
        autocomplete="off"
        required
      />
      <Field
        label="Day"
        type="date"
        value={edit @draft.day}
        on.input={
          begin()
          @draft.aside.dating.set(:typed)
        }
        required
      />
    </div>
    <div role="presentation" on.click={if @entered.is_cleared() { form.reset() }}>
      <Marks
        on_board={on_board}
        observations={edit @draft.observations}
        spots={edit @draft.spots}
        on.mark={begin()}
      />
    </div>
    <NoteField note={edit @draft.note}/>
    <RoundButtons
      on.click={
        form.reset()
        router.push("/villages/{village.id}/landmarks")
      }
    />
  </form>
}

fn thank(village_id: Str, count: Int) {
  toasts.show("Thank you. {count.with_noun("report", "reports")} saved.", kind: :success)
  router.push("/villages/{village_id}/landmarks")
}

// It passes its handler to the button for the other form.
view RoundHeading(is_by_time: Bool, ...button) {
  <hgroup>
    <h2>"What did you see?"</h2>
    <p>
      "It can be from today or from an earlier flood. Mark only the landmarks that you saw, dry ones included."
    </p>
  </hgroup>
  <div class="segmented" role="group" aria-label="What you know">
    if is_by_time { <button type="button" aria-pressed="true">"By time"</button> }
    <button type="button" aria-pressed="false" ...>
      if is_by_time { "By gauge reading" } else { "By time" }
    </button>
    if not is_by_time {
      <button type="button" aria-pressed="true">"By gauge reading"</button>
    }
  </div>
}

// It passes its handler to Cancel.
view RoundButtons(...button) {
  <footer>
    <button class="primary">"Save the reports"</button>
    <button type="button" ...>"Cancel"</button>
  </footer>
}

view Marks(
  on_board: List<Landmark>,
  edit observations: Draft<List<Observation>>,
  edit spots: Draft<List<Spot>>,
  on.mark,
) {
  live marked = @observations.filter_map(it => it.value())

  fn choose(landmark: Landmark, choice: Condition?) {
    (landmark_id, details) = (landmark.id, landmark.details)
    @observations.retain(it => it.landmark_id.value() != landmark_id)
    @spots.retain(it => it.landmark_id.value() != landmark_id)
    if choice is some(condition) {
      @observations.add().set(Observation { landmark_id, condition })
      @spots.add().set(Spot { landmark_id, name: details.name, directions: details.directions })
    }

    on.mark()
  }

  <ul class="list">
    for landmark in on_board {
      <ObservationRow
        landmark={landmark}
        chosen={@marked.first_where(it => it.landmark_id == landmark.id)?.condition}
        on.choose={choose(landmark, value)}
      />
    }
  </ul>
}

view NoteField(edit note: Draft<Note>) {
  <Field label="Note" hint="This is optional, and the public can't see it." value={edit @note}/>
}

// Pressing the chosen button again clears it.
view ObservationRow(landmark: Landmark, chosen: Condition?, on.choose: Condition?) {
  <li>
    <KindIcon kind={landmark.details.kind}/>
    <div>{landmark.details.name}<small>{landmark.details.directions}</small></div>
    <span class="choices">
      for condition in Condition.all key condition {
        <button
          type="button"
          aria-label="{landmark.details.name} was {condition.name}"
          aria-pressed={chosen == condition}
          on.click={on.choose(if chosen == condition { none } else { condition })}
        >
          match condition {
            :wet => <Icon name={icons.waves}/>
            :dry => <Icon name={icons.sun}/>
          }
          {condition.name}
        </button>
      }
    </span>
  </li>
}
