// How many of a gauge's reports are waiting, and the moments that they need readings for.
import locale
import extra/data_table
import ../../src/desk { Need }

pub view WaitingReports(needs: List<Need>) {
  live count = needs.sum(need => need.reports)
  live columns = [
    data_table.column("moment", "Needs readings around"),
    data_table.column("reports", "Reports waiting", numeric: true),
  ]
  live table = data_table.table(needs, need => "{need.moment}", @columns, default_sort: "-moment")

  <div class="stack waiting">
    if needs.is_empty() {
      <p class="muted">"No report is waiting for readings."</p>
    } else {
      <p>
        <strong>"{@count.with_noun("report is", "reports are")} waiting for readings."</strong>
        " Each moment below needs a reading at that very minute, or one before it and one after it that are at most 6 hours apart. The villages' travel times have been taken off."
      </p>
      <data_table.Table table={@table} label="Moments that need readings">
        view cell(need, field) {
          if field == "moment" { "{locale.date_time(need.moment)}" } else { "{need.reports}" }
        }
      </data_table.Table>
      if @table.page_count > 1 { <data_table.Footer table={@table}/> }
    }
  </div>
}
