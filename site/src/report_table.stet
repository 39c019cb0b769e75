// The reports on one landmark, and the form for withdrawing one.
import locale
import extra/data_table
import ../../share/heights { meters }
import ../../src/reports { Report }
import ./withdrawal_dialog { WithdrawalDialog }

pub view ReportTable(village_id: Text, landmark_id: Text, listed: List<Report>, shows_names: Bool) {
  live columns = [
    data_table.column("height", "Counts at"),
    data_table.column("condition", "It was"),
    data_table.column("time", "When"),
    data_table.column("author", "Reported by", hidden: not shows_names),
    data_table.column("note", "Note", sortable: false, hidden: not shows_names, cell_class: "wrap"),
    data_table.actions_column("Withdraw", width: 120),
  ]
  live table = data_table.table(listed, report => report.id, @columns, default_sort: "-height")
  var withdrawing: Report? = none

  <data_table.Table
    table={@table}
    label="Reports"
    empty="Nobody has reported on this landmark yet."
  >
    view cell(report, field) {
      match field {
        "height" => if report.height is some(height) {
          <span class.withdrawn={report.is_withdrawn}>{meters(height)}</span>
        } else if report.is_withdrawn {
          <span class="muted">"None"</span>
        } else {
          <span class="badge warning">"Waiting for readings"</span>
        }
        "condition" => <ConditionBadge report={report}/>
        "time" => "{report.day.map(day => locale.date(day)) else locale.date_time(report.time)}"
        "actions" => if report.may_withdraw {
          <button
            class="ghost small"
            aria-label="Withdraw {describe(report)}"
            on.click={@withdrawing = report}
          >
            "Withdraw"
          </button>
        }
        else => "{@table.cell_text(report, field)}"
      }
    }
  </data_table.Table>
  if @table.page_count > 1 { <data_table.Footer table={@table}/> }
  if @withdrawing is some(report) {
    <WithdrawalDialog
      what={describe(report)}
      effect="It stays on record, but warnings will no longer count it. This can't be undone."
      on.withdraw={await Server.reports.withdraw(village_id, landmark_id, report.id, value.reason)}
      on.close={@withdrawing = none}
    />
  }
}

fn describe(report: Report) -> Text {
  if report.day is not none and report.height is some(height) {
    "{report.condition.name} at {meters(height)}"
  } else {
    "{report.condition.name} on {locale.date_time(report.time)}"
  }
}

view ConditionBadge(report: Report) {
  if report.is_withdrawn {
    <span class="badge">"{report.condition.name}, withdrawn"</span>
  } else {
    <span
      class="badge"
      class.primary={report.condition is :wet}
      class.success={report.condition is :dry}
    >
      {report.condition.name}
    </span>
  }
}
