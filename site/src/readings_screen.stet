// A gauge's readings, which anyone can list.
import locale
import extra/data_table
import ../../share/heights { meters }
import ../../src/readings { Logged, ReadingsPage }
import ./layout { Shell }
import ./withdrawal_dialog { WithdrawalDialog }

view ReadingsScreen(id: Text, before: Text? = none) at "/gauges/{id}/readings" in Shell {
  live page = await Server.readings.page(id, before)
  live gauge = @page.gauge.details

  <title>"Readings at {@gauge.name}"</title>
  <header>
    <hgroup>
      <h1>"Readings at {@gauge.name}"</h1>
      <p>"What the gauge on {@gauge.river} read. These aren't forecasts."</p>
    </hgroup>
    if @page.may_log {
      <a class="button" href="/gauges/{id}">"Log one at the desk"</a>
    }
  </header>
  <ReadingTable page={@page}/>
  <nav class="row" aria-label="Pages">
    if before is not none { <a href="/gauges/{id}/readings">"Latest"</a> }
    if @page.next is some(next) {
      <a class="end" href="/gauges/{id}/readings?before={next}">"Earlier"</a>
    }
  </nav>
}

// The server sends one page at a time, so the table doesn't sort them.
view ReadingTable(page: ReadingsPage) {
  live is_public = not page.may_log
  live columns = [
    data_table.column("time", "When", sortable: false),
    data_table.column("height", "Gauge read", sortable: false),
    data_table.column("author", "Logged by", sortable: false, hidden: @is_public),
    data_table.column("note", "Note", sortable: false, hidden: @is_public, cell_class: "wrap"),
    data_table.actions_column("Withdraw", width: 120),
  ]
  live table = data_table.table(page.logged, it => "{it.time} {it.number}", @columns)
  var withdrawing: Logged? = none

  <data_table.Table table={@table} label="Readings" empty="No readings have been logged.">
    view cell(reading, field) {
      match field {
        "time" => "{locale.date_time(reading.time)}"
        "height" => <span>
          <span class.withdrawn={reading.is_withdrawn}>{meters(reading.height)}</span>
          if reading.is_withdrawn { " " <span class="badge">"withdrawn"</span> }
        </span>
        "actions" => if page.may_log and not reading.is_withdrawn {
          <button
            class="ghost small"
            aria-label="Withdraw {describe(reading)}"
            on.click={@withdrawing = reading}
          >
            "Withdraw"
          </button>
        }
        else => "{@table.cell_text(reading, field)}"
      }
    }
  </data_table.Table>
  if @table.page_count > 1 { <data_table.Footer table={@table}/> }
  if @withdrawing is some(reading) {
    <WithdrawalDialog
      what={describe(reading)}
      effect="It stays on record, but counts for nothing. Its minute can then be logged again."
      on.withdraw={
        await Server.readings.withdraw(page.gauge.id, reading.time, reading.number, value.reason)
      }
      on.close={@withdrawing = none}
    />
  }
}

fn describe(reading: Logged) -> Text {
  "{meters(reading.height)} on {locale.date_time(reading.time)}"
}
