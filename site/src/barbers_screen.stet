// The list of all the barbers.
import fields
import icons { Icon }
import extra/data_table
import ../../src/account
import ../../src/barbers { ListedBarber }
import ./barber_forms { NewBarberDialog }
import ./layout { Shell }
import ./wording

data BarberRow { id: Text, name: Text, rest_days: Int }

BarberRow is fields.Fields

fn row_for(barber: ListedBarber) -> BarberRow {
  BarberRow { id: barber.id, name: barber.name, rest_days: barber.rest_days }
}

view BarbersScreen() at "/barbers" in Shell {
  live listed = await Server.barbers.list()
  live is_coordinator = await Server.account.is_coordinator()
  var is_adding = false
  live columns = [
    data_table.column("name", "Barber"),
    data_table.column("rest_days", "Rest period"),
  ]
  live table = data_table.table(@listed.map(row_for), row => row.id, @columns, default_sort: "name")

  <title>"Barbers"</title>
  <header>
    <h1>"Barbers"</h1>
    if @is_coordinator {
      <button class="primary" on.click={@is_adding = true}>
        <Icon name={icons.plus}/>"Add a barber"
      </button>
    }
  </header>
  if @is_adding { <NewBarberDialog on.close={@is_adding = false}/> }
  <data_table.DataTable table={@table} label="Barbers" empty="There are no barbers yet.">
    view cell(row, field) {
      match field {
        "rest_days" => "{wording.rest_period(row.rest_days)}"
        else => <a class="row-link" href="/barbers/{row.id}">{row.name}</a>
      }
    }
  </data_table.DataTable>
}
