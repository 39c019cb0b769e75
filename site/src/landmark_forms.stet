// The forms that add and edit a landmark, and the kinds that there are to choose from.
import editing { Draft }
import icons { Icon }
import widgets/toasts
import ../../src/landmarks { Details, Kind, Landmark }
import ./layout { Field, FormButtons, FormDialog }

table kind_look(kind: Kind) -> (Str, icons.Drawing) {
  :road    => ("Road or path", icons.route)
  :bridge  => ("Bridge or crossing", icons.milestone)
  :school  => ("School", icons.school)
  :clinic  => ("Clinic", icons.cross)
  :market  => ("Market or shop", icons.store)
  :worship => ("Place of worship", icons.landmark)
  :well    => ("Well or pump", icons.droplet)
  :homes   => ("Homes", icons.house)
  :field   => ("Field or farm", icons.wheat)
  :other   => ("Something else", icons.map_pin)
}

pub view KindIcon(kind: Kind) { <span class="kind"><Icon name={kind_look(kind).1}/></span> }

pub view NewLandmark(village_id: Text, on.close) {
  var draft = Draft<Details>.blank()

  <FormDialog heading="New landmark" on.close={on.close()}>
    <form
      edits={edit @draft}
      key={village_id}
      on.submit={
        _ = await Server.landmarks.add(village_id, form)
        toasts.show("Added. It will show as unknown until someone reports on it.", kind: :success)
        on.close()
      }
    >
      <LandmarkFields landmark={edit @draft}/>
      <FormButtons on.cancel={on.close()}/>
    </form>
  </FormDialog>
}

pub view LandmarkEditor(village_id: Text, landmark: Landmark, on.close) {
  var draft = Draft.of(landmark.details)

  <FormDialog heading="Edit the landmark" on.close={on.close()}>
    <form
      edits={edit @draft}
      key={landmark.id}
      on.submit={
        await Server.landmarks.update(village_id, landmark.id, form)
        on.close()
      }
    >
      <LandmarkFields landmark={edit @draft}/>
      <p class="muted">"Its reports stay with it, so for a different place, add a new landmark."</p>
      <FormButtons on.cancel={on.close()}/>
    </form>
  </FormDialog>
}

view LandmarkFields(edit landmark: Draft<Details>) {
  <Field label="Name" hint="Use the name that people say." value={edit @landmark.name} required/>
  <label>
    "Kind"
    <select value={edit @landmark.kind}>
      for kind in Kind.all key kind { <option value={kind}>{kind_look(kind).0}</option> }
    </select>
  </label>
  <Field
    label="Where to look"
    hint="Name one spot, such as the bottom step, so that everyone judges it alike. Anyone can read this."
    value={edit @landmark.directions}
  />
}
