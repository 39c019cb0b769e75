// The form for reporting which landmarks were wet and which were dry, at one gauge reading.
import icons { Icon }
import locale
import router
import widgets/toasts
import ../../share/outlook { Condition }
import ../../src/landmarks { Landmark }
import ../../src/reports { Observation }
import ../../src/villages { VillageHeading }
import ./landmark_forms { KindIcon }
import ./layout { Field, FormButtons, Shell }
import ./village_header { VillageHeader }

view ReportScreen(id: Text) at "/villages/{id}/report" in Shell {
  live village = await Server.villages.heading(id)
  live listed = await Server.landmarks.list(id)
  live on_board = @listed.filter(landmark => not landmark.is_retired)

  <VillageHeader village={@village}/>
  if not @village.may_survey {
    <p class="empty">"Only {@village.name}'s volunteers can report on its landmarks."</p>
  } else if @on_board.is_empty() {
    <p class="empty">"Add a landmark first, and then report what you saw there."</p>
  } else {
    <RoundForm village={@village} on_board={@on_board}/>
  }
}

view RoundForm(village: VillageHeading, on_board: List<Landmark>) {
  var today = locale.local_date(Clock.now())
  var seen = Map<Text, Condition>()  // by landmark id

  fn choose(landmark_id: Text, choice: Condition?) {
    if choice is some(condition) {
      @seen[landmark_id] = condition
    } else {
      _ = @seen.swap_remove(landmark_id)
    }
  }

  // allow(unchecked-edit): The form only adds reports, and suggests today's date.
  <form
    class="card round"
    on.submit={
      observations = @seen.map((landmark_id, condition) => Observation { landmark_id, condition })
      await Server.reports.add(village.id, observations, form)
      form.reset()
      toasts.show(
        "Thank you. {observations.size.with_noun("report", "reports")} saved.",
        kind: :success,
      )
      router.push("/villages/{village.id}/landmarks")
    }
  >
    <hgroup>
      <h2>"What did you see?"</h2>
      <p>
        "It can be from today or from an earlier flood. Mark only the landmarks that you saw, dry ones included."
      </p>
    </hgroup>
    <div class="pair">
      <Field
        label="Gauge reading, in meters"
        hint="What {village.gauge.details.name} read at the time."
        name="height"
        inputmode="decimal"
        autocomplete="off"
        required
      />
      <Field label="Day" name="day" type="date" value={@today} required/>
    </div>
    <ul class="list">
      for landmark in on_board {
        <ObservationRow
          landmark={landmark}
          chosen={@seen.get(landmark.id)}
          on.choose={choose(landmark.id, value)}
        />
      }
    </ul>
    <Field label="Note" hint="This is optional, and the public can't see it." name="note"/>
    <FormButtons
      label="Save the reports"
      on.cancel={router.push("/villages/{village.id}/landmarks")}
    />
  </form>
}

// Pressing the chosen button again clears it.
view ObservationRow(landmark: Landmark, chosen: Condition?, on.choose: Condition?) {
  <li>
    <KindIcon kind={landmark.details.kind}/>
    <div>{landmark.details.name}<small>{landmark.details.directions}</small></div>
    <span class="choices">
      for condition in Condition.all key condition {
        <button
          type="button"
          aria-label="{landmark.details.name} was {condition.name}"
          aria-pressed={chosen == condition}
          on.click={on.choose(if chosen == condition { none } else { condition })}
        >
          match condition {
            :wet => <Icon name={icons.waves}/>
            :dry => <Icon name={icons.sun}/>
          }
          {condition.name}
        </button>
      }
    </span>
  </li>
}
