// The list of all the barbers.
import fields
import icons { Icon }
import extra/data_table
import ../../src/account
import ../../src/barbers
import ../../src/volunteers { Volunteer }
import ./barber_forms { NewBarberDialog }
import ./layout { Shell }
import ./status { StatusBadge, status_name }
import ./wording

data BarberRow {
  id: Text,
  name: Text,
  status: Text,
  rest_days: Int,
  last_asked: Moment?,
  rate: Int,
}

BarberRow is fields.Fields

fn row_for(barber: Volunteer) -> BarberRow {
  BarberRow {
    id: barber.id,
    name: barber.name,
    status: status_name(barber.availability),
    rest_days: barber.rest_days,
    last_asked: barber.last_asked,
    rate: barber.rate,
  }
}

view BarbersScreen() at "/barbers" in Shell {
  live listed = await Server.barbers.list()
  live is_coordinator = await Server.account.is_coordinator()
  var is_adding = false
  live columns = [
    data_table.column("name", "Barber"),
    data_table.column("status", "Status", filter: true),
    data_table.column("last_asked", "Last asked"),
    data_table.column("rest_days", "Rest period", searchable: false),
    data_table.column("rate", "Attendance", searchable: false),
  ]
  live table = data_table.table(@listed.map(row_for), row => row.id, @columns, default_sort: "name")

  <title>"Barbers"</title>
  <header>
    <h1>"Barbers"</h1>
    if @is_coordinator {
      <a class="button" href="/barbers/import"><Icon name={icons.file_up}/>"Import"</a>
      <button class="primary" on.click={@is_adding = true}>
        <Icon name={icons.plus}/>"Add a barber"
      </button>
    }
  </header>
  if @is_adding { <NewBarberDialog on.close={@is_adding = false}/> }
  <data_table.DataTable table={@table} label="Barbers" empty="There are no barbers yet.">
    view cell(row, field) {
      if @listed.first_where(it => it.id == row.id) is some(barber) {
        <Cell barber={barber} field={field}/>
      }
    }
  </data_table.DataTable>
}

view Cell(barber: Volunteer, field: Str) {
  match field {
    "name" => <a class="row-link name" href="/barbers/{barber.id}">{barber.name}</a>
    "status" => <StatusBadge barber={barber}/>
    "last_asked" => "{wording.last_asked_on(barber)}"
    "rest_days" => "{wording.rest_period(barber.rest_days)}"
    else => <span>
      <span class="muted">"{wording.record(barber.record)} · "</span>{wording.percent(barber.rate)}
    </span>
  }
}
