// How each past day turned out.
import fields
import time { Date }
import extra/data_table
import ../../src/plans { Summary }
import ./wording

data PastRow { date: Date, chairs: Int, asked: Int, came: Int, outcome: Text }

PastRow is fields.Fields

fn row_for(day: Summary) -> PastRow {
  PastRow {
    date: day.date,
    chairs: day.setup.chairs,
    asked: day.asked,
    came: day.came,
    outcome: outcome(day),
  }
}

pub fn outcome(day: Summary) -> Text {
  if day.stage is :canceled { return "Canceled" }
  if day.unrecorded > 0 { return "{day.unrecorded} still to record" }
  empty = day.setup.chairs - day.came
  if empty > 0 { "{empty.with_noun("chair", "chairs")} empty" } else { "Every chair filled" }
}

pub view PastDays(days: List<Summary>, today: Date) {
  live columns = [
    data_table.column("date", "Day"),
    data_table.column("chairs", "Chairs"),
    data_table.column("asked", "Asked"),
    data_table.column("came", "Came"),
    data_table.column("outcome", "Outcome", sortable: false),
  ]
  live table =
    data_table.table(days.map(row_for), row => "{row.date}", @columns, default_sort: "-date")

  <section>
    <h2>"Past days"</h2>
    <data_table.Table table={@table} label="Past days">
      view cell(row, field) {
        match field {
          "date" => <a class="row-link" href="/days/{row.date}">
            {wording.day_title(row.date, today)}
          </a>
          else => "{@table.cell_text(row, field)}"
        }
      }
    </data_table.Table>
    if @table.page_count > 1 { <data_table.Footer table={@table}/> }
  </section>
}
