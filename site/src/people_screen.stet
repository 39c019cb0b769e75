// The coordinators' list of accounts. For anyone else the query is refused, and they get the error
// page.
import calls
import icons { Icon }
import extra/data_table { DataTable }
import widgets/menus
import widgets/toasts
import ../../src/people { Person }
import ../../src/roles { Role }
import ../../src/team { Offer }
import ./layout { Field, FormButtons, FormDialog, Shell }

view PeopleScreen() at "/people" in Shell {
  live everyone = await Server.people.list()
  live offers = await Server.team.offers()
  live columns = [
    data_table.column("name", "Name"),
    data_table.column("email", "Email"),
    data_table.column("role", "Role", filter: true),
    data_table.actions_column("Changes"),
  ]
  live table = data_table.table(@everyone, person => person.id, @columns, default_sort: "name")
  var is_inviting = false

  <title>"People"</title>
  <header>
    <hgroup>
      <h1>"People"</h1>
      <p>"Forecasters post river heights. Coordinators also look after places and people."</p>
    </hgroup>
    <button class="primary" on.click={@is_inviting = true}>
      <Icon name={icons.user_plus}/>
      "Invite someone"
    </button>
  </header>
  if not @offers.is_empty() {
    <article class="card stack offers">
      <h2>"Offers to volunteer"</h2>
      <ul class="list">
        for offer in @offers key "{offer.place.village_id} {offer.place.user_id}" {
          <OfferRow offer={offer}/>
        }
      </ul>
    </article>
  }
  <DataTable table={@table} label="People">
    view cell(person, field) {
      match field {
        "role" => <RoleCell person={person}/>
        "actions" => if person.may_change { <PersonMenu person={person}/> }
        else => "{@table.cell_text(person, field)}"
      }
    }
  </DataTable>
  if @is_inviting { <Invitation on.close={@is_inviting = false}/> }
}

view OfferRow(offer: Offer) {
  live decision = calls.deciding_on(offer.place)

  <li>
    <div>"{offer.name}, for {offer.village}"<small>{offer.email}</small></div>
    <button
      aria-label="Approve {offer.name} for {offer.village}"
      on.click={await Server.team.accept_offer(@decision.seen)}
    >
      "Approve"
    </button>
    <button
      class="ghost"
      aria-label="Decline {offer.name} for {offer.village}"
      on.click={await Server.team.remove(@decision.seen)}
    >
      "Decline"
    </button>
  </li>
}

view RoleCell(person: Person) {
  <span class="row">
    {person.role.name}
    if person.is_invited { <span class="badge">"Invited"</span> }
    if person.is_disabled { <span class="badge danger">"Disabled"</span> }
  </span>
}

view PersonMenu(person: Person) {
  <menus.Menu class="ghost icon small" aria-label="Change {person.email}">
    view label() { <Icon name={icons.ellipsis}/> }
    for role in Role.all.filter(it => it != person.role) key role {
      <menus.MenuItem on.click={await Server.people.set_role(person.id, role)}>
        "Make {role.name}"
      </menus.MenuItem>
    }
    <menus.MenuItem on.click={await Server.people.set_disabled(person.id, not person.is_disabled)}>
      if person.is_disabled { "Enable" } else { "Disable" }
    </menus.MenuItem>
    if person.is_invited {
      <menus.MenuItem on.click={await Server.people.withdraw(person.id)}>
        "Withdraw the invitation"
      </menus.MenuItem>
    }
  </menus.Menu>
}

view Invitation(on.close) {
  <FormDialog heading="New invitation" on.close={on.close()}>
    <form
      on.submit={
        await Server.people.invite(form)
        toasts.show("The invitation is on its way.", kind: :success)
        on.close()
      }
    >
      <Field label="Their name" name="name" required autocomplete="off"/>
      <Field label="Their email" name="email" type="email" required autocomplete="off"/>
      <label>
        "Their role"
        <select name="role">
          for role in Role.all key role { <option value={role}>{role.name}</option> }
        </select>
      </label>
      <p class="muted">"A coordinator can demote or disable any other, including you."</p>
      <FormButtons label="Invite" on.cancel={on.close()}/>
    </form>
  </FormDialog>
}
