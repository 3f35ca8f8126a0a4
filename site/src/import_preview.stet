// What an import would do.
import fields
import icons { Icon }
import locale
import extra/data_table
import ../../src/barbers { Details }
import ../../src/imports { Preview, Row }
import ../../src/spreadsheet { Remark }

fn outcome(row: Row) -> Str {
  before = row.before else return "New"
  if before.details == row.after { "Unchanged" } else { "Changed" }
}

// Gives "2 new, 1 changed, 0 unchanged".
pub fn tally(rows: [Row]) -> Text {
  outcomes = ["New", "Changed", "Unchanged"]
  outcomes
    .map(it => "{rows.count(row => outcome(row) == it).with_commas()} {it.lower_ascii()}")
    .join(", ")
}

// Each of a barber's details, with its label. One that they don't have is "".
fn labeled(details: Details) -> List<(Text, Text)> {
  Details { name: _, rest_days, note, contact, earlier } = details
  [
    ("Phone", contact.phone),
    ("Email", contact.email.map(it => "{it}") else ""),
    ("Rest days", "{rest_days}"),
    ("Note", note),
    ("Last asked", earlier.last_asked.map(it => locale.date(it)) else ""),
    ("Came to", earlier.asked.map(asked => "{earlier.came else 0} of {asked}") else ""),
  ]
}

data PreviewRow { line: Int, name: Text, outcome: Text }

PreviewRow is fields.Fields

pub view PreviewOf(preview: Preview, is_fresh: Bool, on.confirm) {
  live columns = [
    data_table.column("name", "Barber", cell_class: "wrap"),
    data_table.column("line", "Line", searchable: false),
    data_table.column("outcome", "Result", filter: true),
    data_table.column("details", "Details", cell_class: "wrap", has_data: false),
  ]
  live rows =
    preview.rows.map(it => PreviewRow { line: it.line, name: it.after.name, outcome: outcome(it) })
  live table = data_table.table(@rows, row => "{row.line}", @columns, default_sort: "line")

  <section id="preview" class="preview">
    <header>
      <hgroup role="status">
        <h2>"Preview"</h2><p>"{tally(preview.rows)}. Nothing has been saved yet."</p>
      </hgroup>
      if preview.problems.is_empty() {
        <button class="primary" on.click={await on.confirm()}>"Confirm the import"</button>
      }
    </header>
    if is_fresh {
      <p class="alert warning" role="alert">
        <Icon name={icons.refresh_cw}/>
        <span>
          "The list changed after your preview, so nothing was saved. Here's a fresh one."
        </span>
      </p>
    }
    <Remarks class="alert danger problems" remarks={preview.problems}>
      "Nothing can be imported until these are put right."
    </Remarks>
    <Remarks class="alert warning warnings" remarks={preview.warnings}>
      "Someone who is listed twice has two rests, and rows that are joined lose a barber. If these are as you meant, carry on."
    </Remarks>
    if not preview.rows.is_empty() {
      <data_table.DataTable table={@table} label="Preview">
        view cell(shown, field) {
          if field == "details"
              and preview.rows.first_where(it => it.line == shown.line) is some(row) {
            <RowDetails row={row}/>
          } else {
            "{@table.cell_text(shown, field)}"
          }
        }
      </data_table.DataTable>
    }
  </section>
}

view Remarks(remarks: List<Remark>, children: view(), ...div) {
  if remarks.is_empty() { return }

  <div ...>
    <Icon name={icons.triangle_alert}/>
    <div>
      <p>children()</p>
      <ul>
        for at, remark in remarks key at { <li>"Line {remark.line}: {remark.message}"</li> }
      </ul>
    </div>
  </div>
}

view RowDetails(row: Row) {
  after = labeled(row.after)
  before = labeled(row.before?.details else row.after)

  <ul class="row-details">
    for at, (label, now) in after key at {
      was = before[at].1
      if was != now {
        <li><strong>"{label}: {if was.is_empty() { "none" } else { was }} → {now}"</strong></li>
      } else if not now.is_empty() {
        <li>"{label}: {now}"</li>
      }
    }
    if row.shorter_rest is some(days) {
      <li class="kept">
        "The longer rest is kept, and not the sheet's {days.with_noun("day", "days")}."
      </li>
    }
    if row.older_date is some(date) {
      <li class="kept">"The later date is kept, and not the sheet's {locale.date(date)}."</li>
    }
  </ul>
}
