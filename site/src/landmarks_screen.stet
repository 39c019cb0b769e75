// All of a village's landmarks, and the heights at which they flood.
import icons { Icon }
import ../../src/landmarks
import ../../src/villages
import ./height_chart { HeightChart }
import ./landmark_forms { NewLandmark }
import ./layout { Shell }
import ./village_header { VillageHeader }

view LandmarksScreen(id: Text) at "/villages/{id}/landmarks" in Shell {
  live village = await Server.villages.heading(id)
  live listed = await Server.landmarks.list(id)
  live on_board = @listed.filter(landmark => not landmark.is_retired)
  live retired = @listed.filter(landmark => landmark.is_retired)
  var is_adding = false

  <VillageHeader village={@village}>
    if @village.may_survey {
      <button on.click={@is_adding = true}><Icon name={icons.plus}/>"Add a landmark"</button>
    }
  </VillageHeader>
  if @on_board.is_empty() {
    <p class="empty">
      "{@village.name} has no landmarks yet. Good ones are known to everyone, and range from the first place that floods to the last."
    </p>
  } else {
    <HeightChart village_id={id} listed={@on_board} forecast={@village.forecast}/>
  }
  if not @retired.is_empty() {
    <section class="retired">
      <h2>"Taken off the board"</h2>
      <ul class="list">
        for landmark in @retired {
          <li><a href="/villages/{id}/landmarks/{landmark.id}">{landmark.details.name}</a></li>
        }
      </ul>
    </section>
  }
  if @is_adding {
    <NewLandmark village_id={id} on.close={@is_adding = false}/>
  }
}
