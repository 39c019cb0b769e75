// The screen for reporting which landmarks were wet and which were dry, at one time or gauge
// reading. unsaved_round.stet has the rule about a round's time.
import drafts
import editing { Draft }
import locale
import router
import widgets/toasts
import ../../src/landmarks { Landmark }
import ../../src/reports { Round, TimedRound }
import ../../src/villages { VillageHeading }
import ./clock { this_minute, ticking_clock }
import ./layout { Field, Shell }
import ./round_form { RoundForm }
import ./unsaved_round { bring_to_reading, bring_to_time, with_typed_date }
import ./village_header { VillageHeader }

view ReportScreen(id: Text) at "/villages/{id}/report" in Shell {
  live village = await Server.villages.heading(id)
  live listed = await Server.landmarks.list(id)
  live on_board = @listed.filter(landmark => not landmark.is_retired)

  <VillageHeader village={@village}/>
  if not @village.may_survey {
    <p class="empty">"Only {@village.name}'s volunteers can report on its landmarks."</p>
  } else if @on_board.is_empty() {
    <p class="empty">"Add a landmark first, and then report what you saw there."</p>
  } else {
    <RoundForms village={@village} on_board={@on_board}/>
  }
}

// Which form is showing, and the round that has been brought to it from the other.
type Showing = time_form(Draft<Round>?) | height_form(Draft<TimedRound>?)

// Each form has a draft of its own type, since all of a draft has to fit before it's sent.
view RoundForms(village: VillageHeading, on_board: List<Landmark>) {
  var showing = first_shown()

  match @showing {
    :time_form(brought) => <TimeForm
      village={village}
      on_board={on_board}
      brought={brought}
      on.leave={@showing = :height_form(value)}
    />
    :height_form(brought) => <HeightForm
      village={village}
      on_board={on_board}
      brought={brought}
      on.leave={@showing = :time_form(value)}
    />
  }
}

fn first_shown() -> Showing {
  is_by_time = drafts.exists("timed round") or not drafts.exists("round")
  if is_by_time { :time_form(none) } else { :height_form(none) }
}

view TimeForm(
  village: VillageHeading,
  on_board: List<Landmark>,
  brought: Draft<Round>?,
  on.leave: Draft<TimedRound>?,
) {
  // The form may lie open for hours. A timer stops while its device sleeps, so the waits are short,
  // and `on.begin` reads the clock itself.
  live clock = ticking_clock(10s, on_the_minute: true)
  live minute = @clock.now.round_down(1m)
  var draft = Draft<TimedRound>.blank().preset((edit new) => new.time.set(@minute))

  <RoundForm
    way={:by_time}
    village_id={village.id}
    on_board={on_board}
    key={village.id}
    edits={edit @draft}
    observations={edit @draft.observations}
    spots={edit @draft.spots}
    note={edit @draft.note}
    aside={edit @draft.aside}
    typed_reading={() => @draft.aside.height_text.text()}
    on.mount={if brought is some(round) { bring_to_time(round, edit @draft) }}
    on.begin={@draft.time.set(this_minute())}
    on.leave={on.leave(if value { @draft } else { none })}
    on.submit={
      count = @draft.observations.size
      await Server.reports.add_by_time(village.id, form)
      form.reset()
      thank(village.id, count)
    }
  >
    <drafts.Autosave name="timed round"/>
    <Field
      label="When you saw it"
      hint="The board works out what {village.gauge.details.name} read."
      type="datetime-local"
      value={edit @draft.time}
      on.input={@draft.aside.set(with_typed_date(@draft.aside))}
      required
    />
  </RoundForm>
}

view HeightForm(
  village: VillageHeading,
  on_board: List<Landmark>,
  brought: Draft<TimedRound>?,
  on.leave: Draft<Round>?,
) {
  var today = locale.local_date(Clock.now())
  var draft = Draft<Round>.blank().preset((edit new) => if @today is some(day) { new.day.set(day) })

  <RoundForm
    way={:by_reading}
    village_id={village.id}
    on_board={on_board}
    key={village.id}
    edits={edit @draft}
    observations={edit @draft.observations}
    spots={edit @draft.spots}
    note={edit @draft.note}
    aside={edit @draft.aside}
    typed_reading={() => @draft.height.text()}
    on.mount={if brought is some(round) { bring_to_reading(round, edit @draft) }}
    on.leave={on.leave(if value { @draft } else { none })}
    on.submit={
      count = @draft.observations.size
      await Server.reports.add(village.id, form)
      form.reset()
      thank(village.id, count)
    }
  >
    <drafts.Autosave name="round"/>
    <div class="pair">
      <Field
        label="Gauge reading, in meters"
        hint="What {village.gauge.details.name} read at the time. Don't give the forecast."
        value={edit @draft.height}
        inputmode="decimal"
        autocomplete="off"
        required
      />
      <Field
        label="Day"
        type="date"
        value={edit @draft.day}
        on.input={@draft.aside.set(with_typed_date(@draft.aside))}
        required
      />
    </div>
  </RoundForm>
}

fn thank(village_id: Str, count: Int) {
  toasts.show("Thank you. {count.with_noun("report", "reports")} saved.", kind: :success)
  router.push("/villages/{village_id}/landmarks")
}
