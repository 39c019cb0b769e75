// All of a village's landmarks.
import icons { Icon }
import ../../share/wording
import ../../src/landmarks { Landmark }
import ../../src/villages
import ./landmark_forms { KindIcon, NewLandmark }
import ./layout { Shell }
import ./village_header { VillageHeader }

view LandmarksScreen(id: Text) at "/villages/{id}/landmarks" in Shell {
  live village = await Server.villages.heading(id)
  live listed = await Server.landmarks.list(id)
  live on_board = @listed.filter(landmark => not landmark.is_retired)
  live retired = @listed.filter(landmark => landmark.is_retired)
  var is_adding = false

  <VillageHeader village={@village}>
    if @village.may_survey {
      <button on.click={@is_adding = true}><Icon name={icons.plus}/>"Add a landmark"</button>
    }
  </VillageHeader>
  if @on_board.is_empty() {
    <p class="empty">
      "{@village.name} has no landmarks yet. Good ones are known to everyone, and range from the first place that floods to the last."
    </p>
  } else {
    <LandmarkLinks village_id={id} listed={@on_board}/>
  }
  if not @retired.is_empty() {
    <section class="retired">
      <h2>"Taken off the board"</h2>
      <LandmarkLinks village_id={id} listed={@retired}/>
    </section>
  }
  if @is_adding {
    <NewLandmark village_id={id} on.close={@is_adding = false}/>
  }
}

view LandmarkLinks(village_id: Text, listed: List<Landmark>) {
  <ul class="list">
    for landmark in listed {
      <li>
        <KindIcon kind={landmark.details.kind}/>
        <div>
          <a href="/villages/{village_id}/landmarks/{landmark.id}">{landmark.details.name}</a>
          <small class="evidence">{wording.summary(landmark.evidence)}</small>
        </div>
      </li>
    }
  </ul>
}
