// What the tests share. history.tests has the pasts that scenes start from, and `play` is in
// main.tests. A helper that only one file needs stays in that file.
import calls { Edit, ExportCall, Seen }
import random { Rng }
import test_tabs { BrowserTab, css, open_blank_tab }
import time { Date }
import server/scenarios {
  Checkpoint, TestClient, anonymous, as_user, becomes_true, checkpoint, last_as_reply,
}
import ../share/news { Reply, Turnout }
import ./account
import ./barbers { Details }
import ./days { Setup }
import ./imports { Preview, Row }
import ./invitations
import ./model { Request, Step }
import ./people
import ./plans
import ./reset
import ./roles { Role }
import ./shelter { Settings }
import ./turnouts

// ## Dates

pub fn february(day: Int) -> Date { Date.of(2027, 2, day) else panic("February has no such day") }

// A scene starts on March 1.
pub fn march(day: Int) -> Date { Date.of(2027, 3, day) else panic("March has no such day") }

pub fn april(day: Int) -> Date { Date.of(2027, 4, day) else panic("April has no such day") }

// ## Random choices

pub fn pick<T: Copy>(edit rng: Rng, choices: [T]) -> T { choices[rng.below(choices.size)] }

// ## The team

// The settings in `play` add a coordinator, who is `signed_in("admin")`.
pub fn signed_in(name: Str) -> TestClient {
  signing_in = Server.account.sign_in("{name}@example.com", "a-password")
  as_user(name).with_login(anonymous().post_call(signing_in))
}

// Returns a new helper, who is signed in.
pub fn joined(name: Str) -> TestClient { invited(name).0 }

// Returns someone whom the coordinator has invited, and their account's id.
pub fn invited(name: Str, role: Role = :helper) -> (TestClient, Text) {
  admin = signed_in("admin")
  accept_link(invite_to_team(admin, name, role))
  (signed_in(name), account_id_of(admin, name))
}

// Returns the code in the link that they're mailed.
pub fn invite_to_team(sender: TestClient, name: Str, role: Role = :helper) -> Text {
  since = checkpoint()
  sender.send(Server.people.invite(name, "{name}@example.com", role))
  mailed_code(name, since)
}

pub fn accept_link(code: Str) {
  anonymous().send(Server.reset.set_password(code, "a-password"))
}

// Returns the code in the newest mail to them, which starts with a link that ends in it.
pub fn mailed_code(name: Str, since: Checkpoint) -> Text {
  to_them: Text = "MAIL {name.lower_ascii()}@example.com"
  expect becomes_true(20s, () => not since.outgoing_calls(to_them).is_empty())
  line = copy last_as_reply(since.outgoing_calls(to_them)).body.lines()[0]
  Text(line.cut('#').1 else panic("the mail has no link"))
}

pub fn account_id_of(staff: TestClient, name: Str) -> Text {
  everyone = staff.send(Server.people.list())
  copy (everyone.first_where(it => it.email == "{name}@example.com") else panic("not listed")).id
}

pub fn sign_in_by_form(tab: BrowserTab, name: Str, password: Str) {
  tab.type("Email", "{name}@example.com")
  tab.type("Password", password)
  tab.click("Sign in")
}

// ## Calls
//
// `Server.FILE.NAME(…)` makes the call that the page would. A client's `send` sends it and returns
// the result, or fails as it would on the page. `post_call` returns the whole reply.

pub fn set_up_shelter(coordinator: TestClient, time_zone: Text) {
  was = coordinator.send(Server.shelter.about()).settings
  settings = Settings { name: "Harbor House", time_zone }
  _ = coordinator.send(Server.shelter.update(Edit.of(was, settings)))
}

pub fn add_day(coordinator: TestClient, date: Date, chairs: Int = 2) {
  coordinator.send(Server.days.add(date, Setup { chairs }))
}

pub fn add_barber(coordinator: TestClient, name: Str, rest_days: Int = 7) -> Text {
  coordinator.send(Server.barbers.add(Details { name, rest_days }))
}

pub fn barber_id_of(user: TestClient, name: Str) -> Text {
  user.send(Server.barbers.list()).first_where(it => it.name == name)?.id else panic("no {name}")
}

pub fn barber_names(user: TestClient) -> List<Text> {
  user.send(Server.barbers.list()).map(it => Text(it.name))
}

pub fn preview_of(coordinator: TestClient, sheet: Str) -> Preview {
  coordinator.send(Server.imports.preview(sheet))
}

pub fn confirm_with(coordinator: TestClient, sheet: Str, shown: Preview) {
  coordinator.send(Server.imports.confirm(sheet, Seen.of(shown.rows)))
}

pub fn import_sheet(coordinator: TestClient, sheet: Str) {
  confirm_with(coordinator, sheet, preview_of(coordinator, sheet))
}

// two_worlds can't make up these arguments by itself.
pub fn post_empty_import(user: TestClient) {
  _ = user.post_call(Server.imports.confirm("Name\nMalik", Seen.of(List<Row>())))
}

pub fn ask(user: TestClient, date: Date, barber_id: Str) {
  user.send(Server.invitations.invite(date, barber_id))
}

pub fn log_reply(user: TestClient, date: Date, barber_id: Str, reply: Reply) {
  user.send(Server.invitations.set_reply(date, barber_id, Seen.of(Reply.unanswered), reply))
}

pub fn log_turnout(user: TestClient, date: Date, barber_id: Str, turnout: Turnout) {
  user.send(Server.turnouts.set(date, barber_id, Seen.of(Turnout.unknown), turnout))
}

// The call that takes back the invitation that this user is shown now.
pub fn take_back_call(user: TestClient, date: Date, barber_id: Str) -> ExportCall<()> {
  guest =
    user.send(Server.plans.for_day(date)).guests.first_where(it => it.volunteer.id == barber_id)
  Server.invitations.take_back(date, barber_id, Seen.of(guest?.asked_at else Moment.epoch()))
}

// Takes one of the model's steps on the server. `seen` is the invitation as the user last saw it,
// if it had a reply or a turnout.
pub fn is_accepted(user: TestClient, id: Text, step: Step, seen: Request? = none) -> Bool {
  (seen_reply, seen_turnout) =
    (seen?.reply() else Reply.unanswered, seen?.turnout() else Turnout.unknown)
  reply = match step {
    :ask(_, slot) => user.post_call(Server.invitations.invite(march(slot.day), id))
    :take_back(_, slot) => user.post_call(take_back_call(user, march(slot.day), id))
    :set_reply(slot, to) =>
      user.post_call(Server.invitations.set_reply(march(slot.day), id, Seen.of(seen_reply), to))
    :set_turnout(slot, to) =>
      user.post_call(Server.turnouts.set(march(slot.day), id, Seen.of(seen_turnout), to))
    :add_walk_in(slot) => user.post_call(Server.turnouts.add_walk_in(march(slot.day), id))
    :set_canceled(day, is_canceled) =>
      user.post_call(Server.days.set_canceled(march(day), is_canceled))
    :set_barber(_, wishes) => user.post_call(Server.barbers.set_on_list(id, wishes.is_on_list))
    else => panic("no scene has that step")
  }

  // A 500 would mean that a mutation let something through, and only the rules stopped it.
  expect reply.status() < 500
  reply.status() == 200
}

// ## Screens

// Opens the list of barbers as the first coordinator, in a browser that's in this time zone.
pub fn barbers_screen_in(time_zone: Str) -> BrowserTab {
  tab = open_blank_tab(browser: time_zone)
  tab.set_time_zone(time_zone)
  tab.visit("/barbers")
  sign_in_by_form(tab, "admin", "a-password")
  tab
}

pub fn previewing(coordinator: TestClient, sheet: Str) -> BrowserTab {
  tab = coordinator.open_tab("/barbers/import")
  tab.paste("Rows from a spreadsheet", sheet)
  tab.click("Preview")
  tab
}

// The cells of each row in the screen's table. If it has two, `within` is a selector for one.
pub fn table_cells(tab: BrowserTab, within: Str = "body") -> List<List<Text>> {
  rows = "{within} tbody tr"
  List.filled_by(tab.count(css(rows)), at => tab.texts(css("{rows}:nth-child({at + 1}) td")))
}

// Gives each row as "Nina | Can be asked | Never".
pub fn table_rows(tab: BrowserTab, within: Str = "body") -> List<Text> {
  table_cells(tab, within).map(cells => cells.join(" | "))
}

// Goes to the list of barbers, and gives its rows.
pub fn listed_barbers(tab: BrowserTab) -> List<Text> {
  tab.visit("/barbers")
  table_rows(tab)
}

// Gives each row of an import's preview as "Malik 2 New".
pub fn previewed_rows(tab: BrowserTab) -> List<Text> {
  table_cells(tab).map(cells => cells[..3].join(" "))
}

// Gives the verdict, and then the confirmed, the likely and the expected.
pub fn figures(tab: BrowserTab) -> Text { tab.texts(css(".verdict, .sum dd")).join(" | ") }

pub fn suggested(tab: BrowserTab) -> List<Text> { tab.texts(css(".suggested .name")) }
