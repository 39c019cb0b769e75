// The forecaster's table of villages: what the forecast means in each, and whom to ring.
import extra/data_table
import ../../share/heights { Height, meters }
import ../../share/phone_numbers { dial_link }
import ../../src/desk { Contact, DeskVillage }
import ./acknowledging { StatusBadge }
import ./call_views { LatestCallLine }
import ./outlook_views { Tally }

// `height` is the one that's being typed, or else the one that's in force.
pub view DeskTable(villages: List<DeskVillage>, height: Height?) {
  live columns = [
    data_table.column("name", "Village"),
    data_table.column(
      "landmarks",
      height.map(it => "At {meters(it)}") else "Landmarks",
      cell_class: "wrap",
      has_data: false,
    ),
    data_table.column("progress", "Warning in force"),
    data_table.column("volunteers", "Volunteers", cell_class: "wrap", has_data: false),
  ]
  live table =
    data_table.table(villages, village => village.id, @columns, default_sort: "progress")

  <data_table.Table table={@table} label="Villages" empty="No village goes by this gauge yet.">
    view cell(village, field) {
      match field {
        "name" => <a href="/villages/{village.id}">{village.name}</a>
        "landmarks" => if height is some(peak) and not village.evidence.is_empty() {
          <Tally outlooks={village.evidence.map(it => it.outlook_at(peak))}/>
        } else if village.status is not none {
          "No landmarks are listed, so the risk is unknown."
        } else {
          "{village.evidence.size.with_noun("landmark", "landmarks")}"
        }
        "volunteers" => <Contacts contacts={village.contacts}/>
        else => if village.progress is :told {
          <span class="badge warning">"Told by phone"</span>
        } else if village.status is some(status) {
          <StatusBadge status={status}/>
        } else {
          "None"
        }
      }
    }
  </data_table.Table>
  if @table.page_count > 1 { <data_table.Footer table={@table}/> }
}

view Contacts(contacts: List<Contact>) {
  <div class="contacts">
    if contacts.is_empty() { <span class="danger">"No volunteers"</span> }
    for contact in contacts {
      <span>
        "{contact.name} "
        if contact.phone is some(phone) { <a href={dial_link(phone)}>{phone}</a> }
        if contact.call is some(call) { <LatestCallLine call={call}/> }
      </span>
    }
  </div>
}
