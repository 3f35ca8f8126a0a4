// A barber's invitations that a coordinator took back.
import fields
import locale
import extra/data_table
import ../../src/profiles { TakenBack }

data TakeBackRow { id: Text, date: Text, logged: Text, taken_back: Text }

TakeBackRow is fields.Fields

fn row_for(it: TakenBack) -> TakeBackRow {
  TakeBackRow {
    id: it.id,
    date: locale.date(it.date),
    logged: "{locale.date_time(it.asked_at)} by {it.asked_by}",
    taken_back: "{locale.date_time(it.taken_at)} by {it.taken_by}",
  }
}

// A row doesn't link to its day, since that may have been removed.
pub view TakeBacks(take_backs: List<TakenBack>) {
  live columns = [
    data_table.column("date", "Haircut day", sortable: false),
    data_table.column("logged", "Logged", sortable: false),
    data_table.column("taken_back", "Taken back", sortable: false),
  ]
  live table = data_table.table(take_backs.map(row_for), row => row.id, @columns)

  <section class="take-backs">
    <hgroup>
      <h2>"Invitations taken back"</h2>
      <p>"These don't count toward their rest, their turn or their rate."</p>
    </hgroup>
    <data_table.Table table={@table} label="Invitations taken back"/>
    if @table.page_count > 1 { <data_table.Footer table={@table}/> }
  </section>
}
