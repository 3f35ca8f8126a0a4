// The list of all the barbers.
import fields
import icons { Icon }
import extra/data_table { Query }
import ../../src/account
import ../../src/barbers
import ../../src/phone_book
import ../../src/volunteers { Volunteer }
import ./barber_forms { NewBarberDialog }
import ./contact_search
import ./layout { Shell }
import ./status { StatusBadge, status_name }
import ./wording

data ListRow {
  id: Text,
  name: Text,
  status: Text,
  rest_days: Int,
  last_asked: Moment?,
  rate: Int,

  // The date as its cell shows it, for the search. The table would read `last_asked` by the
  // reader's clock, so that's only for sorting.
  shown_date: Text,

  // The search itself, if it matches their number or address. The table looks for its words here
  // too, which adds this row to those that it finds by their columns.
  matching_search: Text,
}

ListRow is fields.Fields

fn row_for(barber: Volunteer, matching_search: Str) -> ListRow {
  ListRow {
    id: barber.id,
    name: barber.name,
    status: status_name(barber.availability),
    rest_days: barber.rest_days,
    last_asked: barber.last_asked,
    rate: barber.rate,
    shown_date: if barber.last_asked is none { "" } else { wording.last_asked_on(barber) },
    matching_search,
  }
}

view BarbersScreen() at "/barbers" in Shell {
  live listed = await Server.barbers.list()
  live listings = await Server.phone_book.list()
  live is_coordinator = await Server.account.is_coordinator()
  var is_adding = false
  var query = Query {}
  live typed = @query.search
  live found = contact_search.ids_found(@typed, @listings)
  live rows =
    @listed.map(barber => row_for(barber, if @found.has(barber.id) { @typed } else { "" }))
  live columns = [
    data_table.column("name", "Barber", also_shows: ["shown_date", "matching_search"]),
    data_table.column("status", "Status", filter: true),
    data_table.column("last_asked", "Last asked", searchable: false),
    data_table.column("rest_days", "Rest period", searchable: false),
    data_table.column("rate", "Attendance", searchable: false),
  ]
  live table = data_table.table(
    @rows,
    row => row.id,
    @columns,
    @query,
    default_sort: "name",
    on.query: @query = value,
  )

  <title>"Barbers"</title>
  <header>
    <h1>"Barbers"</h1>
    if @is_coordinator {
      <a class="button" href="/barbers/import"><Icon name={icons.file_up}/>"Import"</a>
      <button class="primary" on.click={@is_adding = true}>
        <Icon name={icons.plus}/>"Add a barber"
      </button>
    }
  </header>
  if @is_adding { <NewBarberDialog on.close={@is_adding = false}/> }
  <div class="table-layout">
    <Toolbar table={@table}/>
    if not @is_coordinator and contact_search.read(@typed) is not none {
      <p class="muted" role="status">
        "A number or an address only finds barbers who have been asked to a haircut day that hasn't passed. A coordinator can look up anyone else."
      </p>
    }
    <data_table.Table table={@table} label="Barbers" empty="There are no barbers yet.">
      view cell(row, field) {
        if @listed.first_where(it => it.id == row.id) is some(barber) {
          <Cell barber={barber} field={field}/>
        }
      }
    </data_table.Table>
    <data_table.Footer table={@table}/>
  </div>
}

// The data table's own toolbar can't give its search box a label.
view Toolbar(table: data_table.table<ListRow>) {
  <div class="table-toolbar">
    <data_table.Search table={table} label="Search by name, number or address"/>
    <data_table.Filter table={table} field="status"/>
    if table.shown_query.is_filtered() {
      <button
        class="table-quiet-button"
        on.click={
          table.show(table.shown_query.unfiltered())
          Window.focus("table-search-{table.id}")
        }
      >
        "Reset"
      </button>
    }
    <div class="table-toolbar-end"><data_table.ColumnChooser table={table}/></div>
  </div>
}

view Cell(barber: Volunteer, field: Str) {
  match field {
    "name" => <a class="row-link name" href="/barbers/{barber.id}">{barber.name}</a>
    "status" => <StatusBadge barber={barber}/>
    "last_asked" => "{wording.last_asked_on(barber)}"
    "rest_days" => "{wording.rest_period(barber.rest_days)}"
    else => <span>
      <span class="muted">"{wording.record(barber.record)} · "</span>{wording.percent(barber.rate)}
    </span>
  }
}
