// The form for reporting which landmarks were wet and which were dry, at one gauge reading.
import drafts
import editing { Draft }
import icons { Icon }
import locale
import router
import widgets/toasts
import ../../share/outlook { Condition }
import ../../src/landmarks { Landmark }
import ../../src/reports { Observation, Round, Spot }
import ../../src/villages { VillageHeading }
import ./landmark_forms { KindIcon }
import ./layout { Field, Shell }
import ./village_header { VillageHeader }

view ReportScreen(id: Text) at "/villages/{id}/report" in Shell {
  live village = await Server.villages.heading(id)
  live listed = await Server.landmarks.list(id)
  live on_board = @listed.filter(landmark => not landmark.is_retired)

  <VillageHeader village={@village}/>
  if not @village.may_survey {
    <p class="empty">"Only {@village.name}'s volunteers can report on its landmarks."</p>
  } else if @on_board.is_empty() {
    <p class="empty">"Add a landmark first, and then report what you saw there."</p>
  } else {
    <RoundForm village={@village} on_board={@on_board}/>
  }
}

// A round is marked on a walk round the village, so its draft is kept on the device.
view RoundForm(village: VillageHeading, on_board: List<Landmark>) {
  var today = locale.local_date(Clock.now())
  var draft = Draft<Round>.blank().preset((edit new) => if @today is some(day) { new.day.set(day) })
  live marked = @draft.observations.filter_map(it => it.value())

  fn choose(landmark: Landmark, choice: Condition?) {
    (landmark_id, details) = (landmark.id, landmark.details)
    @draft.observations.retain(it => it.landmark_id.value() != landmark_id)
    @draft.spots.retain(it => it.landmark_id.value() != landmark_id)
    if choice is some(condition) {
      @draft.observations.add().set(Observation { landmark_id, condition })
      @draft.spots.add()
        .set(Spot { landmark_id, name: details.name, directions: details.directions })
    }
  }

  <form
    class="card round"
    edits={edit @draft}
    key={village.id}
    on.submit={
      count = @marked.size
      await Server.reports.add(village.id, form)
      toasts.show("Thank you. {count.with_noun("report", "reports")} saved.", kind: :success)
      form.reset()
      router.push("/villages/{village.id}/landmarks")
    }
  >
    <hgroup>
      <h2>"What did you see?"</h2>
      <p>
        "It can be from today or from an earlier flood. Mark only the landmarks that you saw, dry ones included."
      </p>
    </hgroup>
    <drafts.Autosave name="round"/>
    <div class="pair">
      <Field
        label="Gauge reading, in meters"
        hint="What {village.gauge.details.name} read at the time."
        value={edit @draft.height}
        inputmode="decimal"
        autocomplete="off"
        required
      />
      <Field label="Day" type="date" value={edit @draft.day} required/>
    </div>
    <ul class="list">
      for landmark in on_board {
        <ObservationRow
          landmark={landmark}
          chosen={@marked.first_where(it => it.landmark_id == landmark.id)?.condition}
          on.choose={choose(landmark, value)}
        />
      }
    </ul>
    <Field
      label="Note"
      hint="This is optional, and the public can't see it."
      value={edit @draft.note}
    />
    <footer>
      <button class="primary">"Save the reports"</button>
      <button
        type="button"
        on.click={
          form.reset()
          router.push("/villages/{village.id}/landmarks")
        }
      >
        "Cancel"
      </button>
    </footer>
  </form>
}

// Pressing the chosen button again clears it.
view ObservationRow(landmark: Landmark, chosen: Condition?, on.choose: Condition?) {
  <li>
    <KindIcon kind={landmark.details.kind}/>
    <div>{landmark.details.name}<small>{landmark.details.directions}</small></div>
    <span class="choices">
      for condition in Condition.all key condition {
        <button
          type="button"
          aria-label="{landmark.details.name} was {condition.name}"
          aria-pressed={chosen == condition}
          on.click={on.choose(if chosen == condition { none } else { condition })}
        >
          match condition {
            :wet => <Icon name={icons.waves}/>
            :dry => <Icon name={icons.sun}/>
          }
          {condition.name}
        </button>
      }
    </span>
  </li>
}
