// The forecaster's table of villages: what the forecast means in each, and whom to ring.
import extra/data_table
import ../../share/heights { Height, meters }
import ../../share/phone_numbers { dial_link }
import ../../share/wording
import ../../src/desk { Contact, DeskVillage }
import ./acknowledging { StatusBadge }
import ./call_dialog { CallDialog }
import ./call_views { LatestCallLine }
import ./layout { PersonName }
import ./outlook_views { Tally }

// `height` is the one that's being typed, or else the one that's in force.
pub view DeskTable(villages: List<DeskVillage>, height: Height?) {
  live columns = [
    data_table.column("name", "Village"),
    data_table.column(
      "landmarks",
      height.map(it => "At {meters(it)}") else "Landmarks",
      cell_class: "wrap",
      has_data: false,
    ),
    data_table.column("progress", "Warning in force"),
    data_table.column("volunteers", "Volunteers", cell_class: "wrap", has_data: false),
  ]
  live table = data_table.table(villages, village => village.id, @columns, default_sort: "progress")

  // This isn't kept in a row, since someone else's call can move that to another page.
  var ringing: (Text, Contact)? = none

  <data_table.Table table={@table} label="Villages" empty="No village goes by this gauge yet.">
    view cell(village, field) {
      match field {
        "name" => <a href="/villages/{village.id}">{village.name}</a>
        "landmarks" => if height is some(peak) and not village.evidence.is_empty() {
          <Tally outlooks={village.evidence.map(it => it.outlook_at(peak))}/>
        } else if village.status is not none {
          {wording.no_landmarks}
        } else {
          "{village.evidence.size.with_noun("landmark", "landmarks")}"
        }
        "volunteers" => <Contacts village={village} on.ring={@ringing = (village.id, value)}/>
        else => if village.progress is :told {
          <span class="badge warning">"Told by phone"</span>
        } else if village.status is some(status) {
          <StatusBadge status={status}/>
        } else {
          "None"
        }
      }
    }
  </data_table.Table>
  if @table.page_count > 1 { <data_table.Footer table={@table}/> }
  if @ringing is some((village_id, chosen)) {
    listed = villages
      .first_where(it => it.id == village_id)?.contacts
      .first_where(it => it.id == chosen.id)
    <CallDialog village_id={village_id} contact={listed else chosen} on.close={@ringing = none}/>
  }
}

view Contacts(village: DeskVillage, on.ring: Contact) {
  <div class="contacts">
    if village.contacts.is_empty() { <span class="danger">"No volunteers"</span> }
    for contact in village.contacts {
      <span>
        <PersonName name={contact.name}/>" "
        if contact.phone is some(phone) { <a href={dial_link(phone)}>{phone}</a> }
        if contact.phone is not none and village.status is not none {
          " "
          <button
            class="small"
            aria-label="Note a call to {contact.name} for {village.name}"
            on.click={on.ring(contact)}
          >
            "Note a call"
          </button>
        }
        if contact.call is some(call) { <LatestCallLine call={call}/> }
      </span>
    }
  </div>
}
