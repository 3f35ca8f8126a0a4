// Each day that a barber has been on, and their record from before the app.
import fields
import locale
import time { Date }
import extra/data_table
import ../../src/earlier { Earlier }
import ../../src/profiles { HistoryDay }
import ../../src/records { Outcome }
import ./wording

data HistoryRow { date: Date, asked: Text, reply: Text, turnout: Text, counts: Text }

HistoryRow is fields.Fields

fn row_for(day: HistoryDay) -> HistoryRow {
  request = day.request else return HistoryRow {
    date: day.date,
    asked: "Not asked",
    reply: "–",
    turnout: "Came",
    counts: "No",
  }

  HistoryRow {
    date: day.date,
    asked: "{locale.moment_date(request.asked_at, :month_and_day)} by {request.asked_by}",
    reply: wording.reply(request.outcome.reply),
    turnout: what_happened(request.outcome),
    counts: if request.is_in_record { "Yes" } else { "No" },
  }
}

fn what_happened(outcome: Outcome) -> Text {
  match (outcome.stage, outcome.reply, outcome.turnout) {
    (:canceled, _, _) => "Day canceled"
    (_, _, :unknown) if outcome.stage.is_open() => "Still to come"
    (:past, :refused, :unknown) => wording.turnout(:absent)
    else => wording.turnout(outcome.turnout)
  }
}

// Gives "Last asked Feb 20, 2027 · Came to 3 of 4", or "" if there's no record.
fn summary(earlier: Earlier) -> Text {
  var parts = List<Text>()
  if earlier.last_asked is some(date) { parts.push("Last asked {locale.date(date)}") }
  if (earlier.came, earlier.asked) is (some(came), some(asked)) {
    parts.push("Came to {came} of {asked}")
  }

  parts.join(" · ")
}

pub view BarberHistory(history: List<HistoryDay>, earlier: Earlier) {
  live before_app = summary(earlier)
  live empty = if earlier.last_asked is none {
    "They haven't been asked yet."
  } else {
    "They haven't been asked through the app yet."
  }

  live columns = [
    data_table.column("date", "Haircut day"),
    data_table.column("asked", "Asked", sortable: false),
    data_table.column("reply", "Reply"),
    data_table.column("turnout", "Turnout"),
    data_table.column("counts", "In their rate"),
  ]
  live table =
    data_table.table(history.map(row_for), row => "{row.date}", @columns, default_sort: "-date")

  <section>
    <h2>"History"</h2>
    if not @before_app.is_empty() {
      <p class="earlier"><strong>"From before the app: "</strong>{@before_app}</p>
    }
    <data_table.Table table={@table} label="History" empty={@empty}>
      view cell(row, field) {
        match field {
          "date" => <a class="row-link" href="/days/{row.date}">{locale.date(row.date)}</a>
          else => "{@table.cell_text(row, field)}"
        }
      }
    </data_table.Table>
    if @table.page_count > 1 { <data_table.Footer table={@table}/> }
  </section>
}
