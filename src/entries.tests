import ./earlier { Flaw }
import ./helpers { february, march }

const headings = "Name,Phone,Email,Rest days,Note,Last asked,Asked,Came"

fn reading(row: Str) -> Reading { read(spreadsheet.read("{headings}\n{row}").rows[0]) }

fn problems(row: Str, saved_date: Date? = none) -> List<Text> {
  reading(row).problems(saved_date, march(1))
}

fn after(row: Str, saved: Details?) -> Details {
  expect problems(row, saved?.earlier.last_asked) == []
  (reading(row).entry else never).over(saved)
}

fn malik() -> Details {
  Details {
    name: "Malik",
    rest_days: 30,
    note: "Mornings",
    contact: Reach { phone: "555 0101", email: Email.read("malik@example.com") },
    earlier: Earlier { last_asked: february(20), asked: 4, came: 3 },
  }
}

test "a new barber gets the row's cells, and the form's defaults for blank ones" {
  expect after("Malik,555 0101,Malik@Example.com,30,Mornings,2027-02-20,4,3", none) == malik()
  expect after("Nina", none) == Details { name: "Nina", rest_days: 28 }
  expect after("Theo,,,7", none).rest_days == 7
}

test "a blank cell, a shorter rest, an older date and another spelling change nothing" {
  expect after(each("malik", "MALIK,,,7,,2027-01-05"), malik()) == malik()
}

test "other cells replace what's saved, even with smaller counts" {
  expect after("malik,555 0202,cuts@example.com,31,Evenings,2027-02-21,0,0", malik()) == Details {
    name: "Malik",
    rest_days: 31,
    note: "Evenings",
    contact: Reach { phone: "555 0202", email: Email.read("cuts@example.com") },
    earlier: Earlier { last_asked: february(21), asked: 0, came: 0 },
  }
}

test "counts may rely on a saved date, but not on a saved count" {
  expect after("Malik,,,,,,6,5", malik()).earlier
    == Earlier { last_asked: february(20), asked: 6, came: 5 }
  expect problems("Malik,,,,,,6,5") == [Flaw.missing_date.message]
  expect problems("Malik,,,,,,6", february(20)) == [Flaw.missing_came.message]
}

test "the form's limits apply, and each of a row's problems is listed once" {
  (name, phone, note) = ("é".repeat(100), "5".repeat(40), "é".repeat(500))
  expect problems("{name},{phone},a@b.org,999,{note},2027-03-01,999,999") == []
  too_much = "{name}e,{phone}5,a@b,1000,{note}e,2027-02-30,1000,-1"
  expect problems(too_much) == Heading.all.map(it => Text(advice(it)))
  expect reading(too_much).entry is none
  expect problems(",555,,1.5,,2027-03-02,2,3") == [
    advice(:barber_name),
    advice(:rest_days),
    Flaw.future_date.message,
    Flaw.came_too_much.message,
  ]
  expect problems("Quinn,,,,,02/03/2027,2,x") == [advice(:last_asked), advice(:came)]
}
