// One landmark, and the reports on it.
import widgets/dialog
import ../../share/wording
import ../../src/landmarks { Landmark }
import ../../src/reports
import ../../src/villages
import ./landmark_forms { KindIcon, LandmarkEditor }
import ./layout { Shell }
import ./report_table { ReportTable }
import ./village_header { VillageHeader }

view LandmarkScreen(
  village_id: Text,
  id: Text,
) at "/villages/{village_id}/landmarks/{id}" in Shell {
  live village = await Server.villages.heading(village_id)
  live landmark = await Server.landmarks.one(village_id, id)
  live listed = await Server.reports.list(village_id, id)

  <VillageHeader village={@village}/>
  <title>"{@landmark.details.name}, {@village.name}"</title>
  <div class="row">
    <KindIcon kind={@landmark.details.kind}/>
    <hgroup><h2>{@landmark.details.name}</h2><p>{@landmark.details.directions}</p></hgroup>
    if @village.may_survey {
      <LandmarkButtons
        village_id={village_id}
        landmark={@landmark}
        is_warned={@village.forecast is not none}
      />
    }
  </div>
  if @landmark.is_retired {
    <p class="alert">"This landmark has been taken off the board, so warnings leave it out."</p>
  }
  <p class="evidence">{wording.summary(@landmark.evidence)}</p>
  if @landmark.evidence.is_conflicting() {
    <p class="alert warning">
      "While its reports conflict, it's never shown as dry. If one of them is a mistake, or the ground has been raised or worn away since, its author or a coordinator can withdraw it."
    </p>
  }
  <ReportTable
    village_id={village_id}
    landmark_id={id}
    listed={@listed}
    shows_names={@village.may_see_names}
  />
}

view LandmarkButtons(village_id: Text, landmark: Landmark, is_warned: Bool) {
  var is_editing = false

  <div class="row end">
    <button class="ghost" on.click={@is_editing = true}>"Edit"</button>
    if landmark.is_retired {
      <button on.click={await Server.landmarks.set_retired(village_id, landmark.id, false)}>
        "Put back on the board"
      </button>
    } else if not is_warned {
      <button
        class="ghost"
        on.click={
          question = "Take {landmark.details.name} off the board?"
          detail = "Warnings will leave it out. Its reports are kept, and you can put it back."
          if await dialog.confirm(question, detail, accept: "Take it off") {
            await Server.landmarks.set_retired(village_id, landmark.id, true)
          }
        }
      >
        "Take off the board"
      </button>
    }
  </div>
  if @is_editing {
    <LandmarkEditor village_id={village_id} landmark={landmark} on.close={@is_editing = false}/>
  }
}
