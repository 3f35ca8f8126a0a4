// The pasts that several scenes start from, and the sheets that they import.
import server/scenarios { TestClient, wait }
import ./barbers { Details, Reach }
import ./helpers {
  add_barber, add_day, ask, import_sheet, log_reply, log_turnout, march, signed_in,
}

// The barbers' ids.
pub data Newcomers { malik: Text, rosa: Text, theo: Text, nina: Text }

// Adds a day on March 13 with two chairs, and four barbers who each want 30 days between requests.
// Only Nina has no phone number.
pub fn add_newcomers() -> Newcomers {
  coordinator = signed_in("admin")
  add_day(coordinator, march(13))
  listed: [(Text, Text)] = [
    ("Malik", "555 0101"), ("Rosa", "555 0102"), ("Theo", "555 0103"), ("Nina", ""),
  ]
  ids = listed.map(((name, phone)) => {
    coordinator.send(Server.barbers.add(Details { name, rest_days: 30, contact: Reach { phone } }))
  })

  Newcomers { malik: ids[0], rosa: ids[1], theo: ids[2], nina: ids[3] }
}

// Plays March 1 to 4, with a haircut day on each, and adds one on March 13 with `chairs`. It ends
// on March 5, with these barbers, whose ids it returns by name.
//
//   Barber  Came to  Last asked  Rest
//   Malik   3 of 4   March 4     none
//   Rosa    1 of 3   March 3     none
//   Theo    0 of 1   March 1     none
//   Wanda   1 of 1   March 2     30 days
//   Nina    new      never       7 days
pub fn play_four_days(chairs: Int) -> Map<Text, Text> {
  coordinator = signed_in("admin")
  rests: [(Text, Int)] = [("Malik", 0), ("Rosa", 0), ("Theo", 0), ("Wanda", 30), ("Nina", 7)]
  var ids = Map<Text, Text>()
  for rest in rests { ids[rest.0] = add_barber(coordinator, rest.0, rest.1) }

  for day in 1..=4 {
    add_day(coordinator, march(day))
    for (name, what_happened) in invitations_on(day) {
      id = ids.get(name) else never
      ask(coordinator, march(day), id)
      match what_happened {
        :came => log_turnout(coordinator, march(day), id, :came)
        :absent => log_turnout(coordinator, march(day), id, :absent)
        :refused => log_reply(coordinator, march(day), id, :refused)
      }
    }

    wait(24h)
  }

  add_day(coordinator, march(13), chairs)
  ids
}

type Ending = came | absent | refused

fn invitations_on(day: Int) -> List<(Text, Ending)> {
  match day {
    1 => [("Malik", :came), ("Rosa", :came), ("Theo", :absent)]
    2 => [("Malik", :refused), ("Rosa", :absent), ("Wanda", :came)]
    3 => [("Malik", :came), ("Rosa", :refused)]
    else => [("Malik", :came)]
  }
}

pub const first_sheet = """
  Name,Phone,Rest days,Last asked,Asked,Came
  Malik,555 0101,30,2027-02-20,4,3
  Rosa,555 0102,14,2027-02-10,4,1
  Theo,555 0103,7,2027-02-10,2,2
  "Diaz, Nina",,,,,
  Wanda,555 0105,14,2027-02-15,1,1
  """

// Adds March 13 with two chairs, imports the first sheet, and returns the coordinator.
pub fn start_with_first_sheet() -> TestClient {
  coordinator = signed_in("admin")
  add_day(coordinator, march(13))
  import_sheet(coordinator, first_sheet)
  coordinator
}

pub const sheet_with_problems = """
  Name,Rest days,Last asked,Asked,Came
  Omar,14,2027-02-01,2,1
  Pia,14,2027-03-02,,
  Quinn,14,02/03/2027,,
  Ravi,14,2027-02-01,2,3
  Sol,14,,2,1
  OMAR,7,,,
  Uma,1000,,,
  """
