// The list of all the barbers.
import fields
import extra/data_table
import ../../src/barbers { ListedBarber }
import ./layout { Shell }
import ./wording

data BarberRow { id: Text, name: Text, rest_days: Int }

BarberRow is fields.Fields

fn row_for(barber: ListedBarber) -> BarberRow {
  BarberRow { id: barber.id, name: barber.name, rest_days: barber.rest_days }
}

view BarbersScreen() at "/" in Shell {
  live listed = await Server.barbers.list()
  live columns = [
    data_table.column("name", "Barber"),
    data_table.column("rest_days", "Rest period"),
  ]
  live table = data_table.table(@listed.map(row_for), row => row.id, @columns, default_sort: "name")

  <title>"Barbers"</title>
  <header><h1>"Barbers"</h1></header>
  <data_table.DataTable table={@table} label="Barbers" empty="There are no barbers yet.">
    view cell(row, field) {
      match field {
        "rest_days" => "{wording.rest_period(row.rest_days)}"
        else => "{row.name}"
      }
    }
  </data_table.DataTable>
}
