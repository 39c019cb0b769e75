// The forms for reporting which landmarks were wet and which were dry, at one time or gauge
// reading.
import drafts
import editing { Draft }
import icons { Icon }
import locale
import router
import time
import widgets/toasts
import ../../share/heights { Height }
import ../../share/outlook { Condition }
import ../../src/landmarks { Landmark }
import ../../src/reports { Note, Observation, Round, Spot, TimedRound }
import ../../src/villages { VillageHeading }
import ./landmark_forms { KindIcon }
import ./layout { Field, Shell }
import ./village_header { VillageHeader }

view ReportScreen(id: Text) at "/villages/{id}/report" in Shell {
  live village = await Server.villages.heading(id)
  live listed = await Server.landmarks.list(id)
  live on_board = @listed.filter(landmark => not landmark.is_retired)

  <VillageHeader village={@village}/>
  if not @village.may_survey {
    <p class="empty">"Only {@village.name}'s volunteers can report on its landmarks."</p>
  } else if @on_board.is_empty() {
    <p class="empty">"Add a landmark first, and then report what you saw there."</p>
  } else {
    <RoundForms village={@village} on_board={@on_board}/>
  }
}

// What has been entered, which goes along when the person changes forms.
data Entered {
  time: Moment? = none,
  height: Height? = none,
  day: time.Date? = none,
  observations: List<Observation> = [],
  spots: List<Spot> = [],
  note: Text = "",
}

// A round is marked on a walk round the village, so each form's draft is kept on the device.
view RoundForms(village: VillageHeading, on_board: List<Landmark>) {
  var is_by_time = drafts.exists("timed round") or not drafts.exists("round")
  var entered = Entered {}

  fn change_forms(so_far: Entered) {
    @entered = so_far
    @is_by_time = not @is_by_time
  }

  if @is_by_time {
    <TimeForm
      village={village}
      on_board={on_board}
      entered={@entered}
      on.leave={change_forms(value)}
    />
  } else {
    <HeightForm
      village={village}
      on_board={on_board}
      entered={@entered}
      on.leave={change_forms(value)}
    />
  }
}

view TimeForm(
  village: VillageHeading,
  on_board: List<Landmark>,
  entered: Entered,
  on.leave: Entered,
) {
  var minute = Clock.now().round_down(1m)
  var draft = Draft<TimedRound>.blank().preset((edit new) => new.time.set(@minute))

  // The form may lie open for hours, so its time follows the clock until the first entry.
  task keep_time {
    loop {
      await sleep(10s)
      @minute = Clock.now().round_down(1m)
    }
  }

  // With nothing entered, this leaves alone any draft that the form has opened with.
  fn take_over() {
    if entered.time is some(moment) { @draft.time.set(moment) }
    if not entered.note.is_empty() { editing.enter(edit @draft.note, entered.note) }
    if not entered.observations.is_empty() {
      @draft.observations.set(entered.observations)
      @draft.spots.set(entered.spots)
    }
  }

  <form
    class="card round"
    edits={edit @draft}
    key={village.id}
    on.mount={take_over()}
    on.submit={
      count = @draft.observations.size
      await Server.reports.add_by_time(village.id, form)
      form.reset()
      thank(village.id, count)
    }
  >
    <RoundHeading
      is_by_time={true}
      on.click={
        so_far = entered.with_marks(@draft.observations, @draft.spots, @draft.note)
        on.leave(Entered { ..so_far, time: @draft.time.value() })
        form.reset()
      }
    />
    <drafts.Autosave name="timed round"/>
    <Field
      label="When you saw it"
      hint="The board works out what {village.gauge.details.name} read."
      type="datetime-local"
      value={edit @draft.time}
      required
    />
    <Marks
      on_board={on_board}
      observations={edit @draft.observations}
      spots={edit @draft.spots}
      note={edit @draft.note}
    />
    <RoundButtons
      on.click={
        form.reset()
        router.push("/villages/{village.id}/landmarks")
      }
    />
  </form>
}

view HeightForm(
  village: VillageHeading,
  on_board: List<Landmark>,
  entered: Entered,
  on.leave: Entered,
) {
  var today = locale.local_date(Clock.now())
  var draft = Draft<Round>.blank().preset((edit new) => if @today is some(day) { new.day.set(day) })

  fn take_over() {
    if entered.height is some(height) { @draft.height.set(height) }
    if entered.day is some(day) { @draft.day.set(day) }
    if not entered.note.is_empty() { editing.enter(edit @draft.note, entered.note) }
    if not entered.observations.is_empty() {
      @draft.observations.set(entered.observations)
      @draft.spots.set(entered.spots)
    }
  }

  <form
    class="card round"
    edits={edit @draft}
    key={village.id}
    on.mount={take_over()}
    on.submit={
      count = @draft.observations.size
      await Server.reports.add(village.id, form)
      form.reset()
      thank(village.id, count)
    }
  >
    <RoundHeading
      is_by_time={false}
      on.click={
        so_far = entered.with_marks(@draft.observations, @draft.spots, @draft.note)
        on.leave(Entered { ..so_far, height: @draft.height.value(), day: @draft.day.value() })
        form.reset()
      }
    />
    <drafts.Autosave name="round"/>
    <div class="pair">
      <Field
        label="Gauge reading, in meters"
        hint="What {village.gauge.details.name} read at the time. Don't give the forecast."
        value={edit @draft.height}
        inputmode="decimal"
        autocomplete="off"
        required
      />
      <Field label="Day" type="date" value={edit @draft.day} required/>
    </div>
    <Marks
      on_board={on_board}
      observations={edit @draft.observations}
      spots={edit @draft.spots}
      note={edit @draft.note}
    />
    <RoundButtons
      on.click={
        form.reset()
        router.push("/villages/{village.id}/landmarks")
      }
    />
  </form>
}

fn Entered.with_marks(
  self,
  observations: Draft<List<Observation>>,
  spots: Draft<List<Spot>>,
  note: Draft<Note>,
) -> Entered {
  Entered {
    ..self,
    observations: observations.filter_map(it => it.value()),
    spots: spots.filter_map(it => it.value()),
    note: note.text(),
  }
}

fn thank(village_id: Str, count: Int) {
  toasts.show("Thank you. {count.with_noun("report", "reports")} saved.", kind: :success)
  router.push("/villages/{village_id}/landmarks")
}

// It passes its handler to the button for the other form.
view RoundHeading(is_by_time: Bool, ...button) {
  <hgroup>
    <h2>"What did you see?"</h2>
    <p>
      "It can be from today or from an earlier flood. Mark only the landmarks that you saw, dry ones included."
    </p>
  </hgroup>
  <div class="segmented" role="group" aria-label="What you know">
    if is_by_time { <button type="button" aria-pressed="true">"By time"</button> }
    <button type="button" aria-pressed="false" ...>
      if is_by_time { "By gauge reading" } else { "By time" }
    </button>
    if not is_by_time {
      <button type="button" aria-pressed="true">"By gauge reading"</button>
    }
  </div>
}

// It passes its handler to Cancel.
view RoundButtons(...button) {
  <footer>
    <button class="primary">"Save the reports"</button>
    <button type="button" ...>"Cancel"</button>
  </footer>
}

view Marks(
  on_board: List<Landmark>,
  edit observations: Draft<List<Observation>>,
  edit spots: Draft<List<Spot>>,
  edit note: Draft<Note>,
) {
  live marked = @observations.filter_map(it => it.value())

  fn choose(landmark: Landmark, choice: Condition?) {
    (landmark_id, details) = (landmark.id, landmark.details)
    @observations.retain(it => it.landmark_id.value() != landmark_id)
    @spots.retain(it => it.landmark_id.value() != landmark_id)
    if choice is some(condition) {
      @observations.add().set(Observation { landmark_id, condition })
      @spots.add().set(Spot { landmark_id, name: details.name, directions: details.directions })
    }
  }

  <ul class="list">
    for landmark in on_board {
      <ObservationRow
        landmark={landmark}
        chosen={@marked.first_where(it => it.landmark_id == landmark.id)?.condition}
        on.choose={choose(landmark, value)}
      />
    }
  </ul>
  <Field label="Note" hint="This is optional, and the public can't see it." value={edit @note}/>
}

// Pressing the chosen button again clears it.
view ObservationRow(landmark: Landmark, chosen: Condition?, on.choose: Condition?) {
  <li>
    <KindIcon kind={landmark.details.kind}/>
    <div>{landmark.details.name}<small>{landmark.details.directions}</small></div>
    <span class="choices">
      for condition in Condition.all key condition {
        <button
          type="button"
          aria-label="{landmark.details.name} was {condition.name}"
          aria-pressed={chosen == condition}
          on.click={on.choose(if chosen == condition { none } else { condition })}
        >
          match condition {
            :wet => <Icon name={icons.waves}/>
            :dry => <Icon name={icons.sun}/>
          }
          {condition.name}
        </button>
      }
    </span>
  </li>
}
