// A village's volunteers, and the button for offering to be one.
import avatar { Avatar }
import calls
import text_search
import widgets/combobox
import widgets/dialog
import ../../src/team { Volunteer }
import ./layout { Shell }
import ./village_header { VillageHeader }
import ../../src/villages
import ../../src/account
import ../../src/people

view TeamScreen(id: Text) at "/villages/{id}/volunteers" in Shell {
  live village = await Server.villages.heading(id)
  live me = await Server.account.me()
  live volunteers = await Server.team.list(id)

  <VillageHeader village={@village}/>
  <p class="muted">
    "Volunteers list the village's landmarks, report what they see in a flood, and acknowledge each warning."
  </p>
  if not @village.may_see_names {
    <p class="muted">
      "Their names are shown only to each other, and to forecasters and coordinators."
    </p>
  } else if @volunteers.is_empty() {
    <p class="empty">
      "{@village.name} has no volunteers, so nobody can acknowledge its warnings."
    </p>
  }
  <ul class="list">
    for volunteer in @volunteers key volunteer.place.user_id {
      <VolunteerRow volunteer={volunteer}/>
    }
  </ul>
  if @me?.may_coordinate == true {
    <AddVolunteer village_id={id}/>
  } else if not @volunteers.any(volunteer => volunteer.is_me) {
    <p>
      <button class="primary" on.click={await Server.team.offer(id)}>"Offer to volunteer"</button>
    </p>
  }
}

view VolunteerRow(volunteer: Volunteer) {
  live verb = if volunteer.is_me { "Step down" } else { "Remove" }

  <li>
    <Avatar name={volunteer.name}/>
    <div>
      <span class="name">{volunteer.name}</span>
      if volunteer.place.standing is :offered {
        <small>"Waiting for a coordinator to approve"</small>
      }
    </div>
    if volunteer.may_remove {
      <button
        class="ghost small"
        aria-label={if volunteer.is_me { "Step down" } else { "Remove {volunteer.name}" }}
        on.click={
          // allow(unchecked-edit): They confirm by name, whether or not the offer has been approved.
          seen = calls.Seen.of(volunteer.place)
          question = if volunteer.is_me {
            "Stop volunteering here?"
          } else {
            "Remove {volunteer.name}?"
          }
          if await dialog.confirm(question, accept: "Yes", is_destructive: true) {
            await Server.team.remove(seen)
          }
        }
      >
        {@verb}
      </button>
    }
  </li>
}

view AddVolunteer(village_id: Text) {
  live everyone = Server.people.list()
  var search = ""
  live options = @everyone.map(
    people => people
      .filter(person => not person.is_disabled)
      .map(person => combobox.Option { value: person.id, label: "{person.name} ({person.email})" })
      .filter(option => text_search.contains(option.label, @search))
  )

  // allow(unchecked-edit): The field starts empty, and the form only adds someone.
  <form
    class="row add-volunteer"
    on.submit={
      await Server.team.approve(village_id, form)
      form.reset()
    }
  >
    <div>
      <combobox.SearchableSelect
        name="user_id"
        aria-label="Person to add"
        placeholder="Find someone by name or email"
        options={@options}
        on.search={@search = value}
        required
      />
    </div>
    <button class="primary">"Add as a volunteer"</button>
  </form>
}
