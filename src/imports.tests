import server/scenarios { TestClient }
import ./account { joined, signed_in }
import ./barbers { add_barber }
import ./days { february }
import ./earlier { Earlier, Flaw }
import ./main { play }

with scenarios

pub const first_sheet = """
  Name,Phone,Rest days,Last asked,Asked,Came
  Malik,555 0101,30,2027-02-20,4,3
  Rosa,555 0102,14,2027-02-10,4,1
  Theo,555 0103,7,2027-02-10,2,2
  "Diaz, Nina",,,,,
  Wanda,555 0105,14,2027-02-15,1,1
  """

pub const sheet_with_problems = """
  Name,Rest days,Last asked,Asked,Came
  Omar,14,2027-02-01,2,1
  Pia,14,2027-03-02,,
  Quinn,14,02/03/2027,,
  Ravi,14,2027-02-01,2,3
  Sol,14,,2,1
  OMAR,7,,,
  Uma,1000,,,
  """

pub fn preview_of(coordinator: TestClient, sheet: Str) -> Preview {
  coordinator.send(Server.imports.preview(sheet))
}

pub fn names(user: TestClient) -> List<Text> {
  user.send(Server.barbers.list()).map(it => Text(it.name))
}

test "a preview saves nothing, and is only for coordinators" {
  play(() => {
    coordinator = signed_in("admin")
    shown = preview_of(coordinator, first_sheet)
    expect shown.problems == [] and shown.rows.all(it => it.before is none)
    expect shown.rows.map(it => "{it.line} {it.after.name} {it.after.rest_days}")
      == ["2 Malik 30", "3 Rosa 14", "4 Theo 7", "5 Diaz, Nina 28", "6 Wanda 14"]
    expect names(coordinator) == []
    expect preview_of(joined("ann"), first_sheet) fails e and e.kind is :forbidden
  })
}

test "a preview finds a barber however their name is spelled, and says what it keeps" {
  play(() => {
    coordinator = signed_in("admin")
    details = Details { name: "Sean O'Neil", earlier: Earlier { last_asked: february(20) } }
    id = coordinator.send(Server.barbers.add(details))
    expect preview_of(coordinator, "Name,Rest days,Last asked\nSEAN  O’Neil,7,2027-02-19").rows == [
      Row {
        line: 2,
        before: Listed { id, details },
        after: details,
        shorter_rest: 7,
        older_date: february(19),
      },
    ]
  })
}

test "every row's problems are listed at once, in the order of their lines" {
  play(() => {
    sheet = "{sheet_with_problems}\n\"Vic\n,7\n,8\npia,x"
    expect preview_of(signed_in("admin"), sheet).problems.map(it => "{it.line}: {it.message}") == [
      "3: {Flaw.future_date.message}",
      "4: Last asked has to be a date, written as 2027-02-20.",
      "5: {Flaw.came_too_much.message}",
      "6: {Flaw.missing_date.message}",
      "7: OMAR is already on line 2.",
      "8: Rest days has to be a whole number from 0 to 999.",
      "9: A quote or a line break is out of place. Put quotes around the whole cell, and double any inside it.",
      "10: Enter a name of up to 100 characters.",
      "11: Enter a name of up to 100 characters.",
      "12: Rest days has to be a whole number from 0 to 999.",
      "12: pia is already on line 3.",
    ]
  })
}
