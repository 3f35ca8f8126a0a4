// Plays random histories on both the app and the plain version in model.tests, and compares what
// they accept and what they show. It calls the exports directly, so it can land on the very second
// that a rest ends.
import calls { Seen }
import random { Rng }
import server/backend { Tx, fake_user }
import server/private_rows { Private }
import server/saved_state
import ../share/news { Reply, Turnout }
import ../share/shares { one }
import ./days
import ./earlier
import ./entries
import ./helpers { march, pick }
import ./imports
import ./invitations
import ./model {
  Model, SheetRow, Slot, Step, Wishes, coordinator, last_day, most_earlier_days, whole,
}
import ./phone_book
import ./profiles
import ./roles { Role }
import ./spreadsheet
import ./state { Barber, Contact, EarlierRecord, Invitation }
import ./turnouts

const barber_count = 6

table Place | time_zone: Str       | hours_ahead: Int {
  london    | "UTC"                | 0
  hawaii    | "Pacific/Honolulu"   | -10
  kiribati  | "Pacific/Kiritimati" | 14
}

data Trial { place: Place, db: State, model: Model }

test "after each step of a random history, the app agrees with the plain version" (
  seed: u64,
  place: Place,
) {
  var rng = random.new(seed), trial = Trial(place)
  for barber in 0..barber_count {
    trial.play(:set_barber(barber, Wishes { rest_days: barber / 2 }))
  }

  while trial.model.today() <= last_day {
    trial.play(draw_step(edit rng, trial.model))
    day = draw_day(edit rng, trial.model)
    if trial.model.chairs.has(day) { trial.compare_day(day) }
    trial.compare_barber(rng.below(barber_count))
    if rng.below(8) == 0 { trial.compare_overview() }
  }
}

// ## Drawing a history

// Most steps are about an invitation that exists, or a day near today, or nearly all would be
// refused.
fn draw_step(edit rng: Rng, model: Model) -> Step {
  (barber, day) = (rng.below(barber_count), draw_day(edit rng, model))
  anyone = Slot { barber, day }
  invited = model.requests.get(model.requests.size - 1 - rng.below(6))?.slot else anyone
  helper: Text = pick(edit rng, ["ann", "ann", "bo"])
  if not model.chairs.has(day) and rng.below(3) == 0 { return :add_day(day, 1 + rng.below(3)) }
  if model.canceled.has(day) and rng.below(3) == 0 { return :set_canceled(day, false) }
  match rng.below(26) {
    0..=3 => :pass(pick(edit rng, [1, 59, 60, 599, 600, 86_340, 43_200, 86_399, 86_400]))
    4 if model.chairs.has(day) => :set_canceled(day, rng.below(4) > 0)
    5 => :set_barber(barber, draw_wishes(edit rng, model))
    6..=7 => :take_back(pick(edit rng, [coordinator, coordinator, helper]), invited)
    8..=10 => :set_reply(invited, pick(edit rng, Reply.all))
    11..=14 => :set_turnout(invited, pick(edit rng, Turnout.all))
    15 => :mark_absent(day)
    16 => :add_walk_in(anyone)
    17 => :remove_walk_in(anyone)
    18..=19 => :import_row(barber, draw_row(edit rng, model))
    else => :ask(helper, anyone)
  }
}

fn draw_wishes(edit rng: Rng, model: Model) -> Wishes {
  var wishes = Wishes { rest_days: rng.below(3), is_on_list: rng.below(4) > 0 }
  if rng.below(3) == 0 { return wishes }
  wishes.earlier_day = model.today() + pick(edit rng, [-9, -2, -1, -1, 0, 1])
  asked = rng.below(most_earlier_days + 1)
  if rng.below(3) > 0 { wishes.earlier_counts = (rng.below(asked + 1), asked) }
  wishes
}

fn draw_row(edit rng: Rng, model: Model) -> SheetRow {
  Wishes { rest_days, earlier_day, earlier_counts, .. } = draw_wishes(edit rng, model)
  SheetRow {
    rest_days: if rng.below(3) == 0 { none } else { rest_days },
    earlier_day: if rng.below(3) == 0 { none } else { earlier_day },
    earlier_counts,
  }
}

fn draw_day(edit rng: Rng, model: Model) -> Int {
  (model.today() + pick(edit rng, [-1, 0, 0, 0, 1, 2])).clamp(1, last_day)
}

// ## Playing it

fn Trial.new(place: Place) -> Trial {
  var db = State { shelter: state.Shelter { time_zone: place.time_zone } }
  for name in [Text("ann"), "bo", coordinator] { db.names.insert(name, name) }
  Trial {
    place,
    db,
    model: Model { now: 0, barbers: List.filled(barber_count, Wishes { rest_days: 0 }) },
  }
}

fn Trial.moment(self, seconds: Int) -> Moment {
  march(1).start_of_day() - 1h * @place.hours_ahead + 1s * seconds
}

fn Trial.now(self) -> Now { @moment(@model.now) }

fn id_for_position(barber: Int) -> Text { "barber {barber}" }

fn date_of(day: Int) -> Date { march(1).plus_days(day - 1) else never }

fn Trial.play(edit self, step: Step) {
  after = @attempt(step)
  expect (step, after is not none) == (step, @model.allows(step))
  @db = after else return
  @model.apply(step)
}

// Returns the State after the step, or none if that's refused.
fn Trial.attempt(self, step: Step) -> State? {
  user_id: Str = match step {
    :add_day(_, _) | :set_canceled(_, _) | :set_barber(_, _) | :import_row(_, _) => coordinator
    :ask(user, _) | :take_back(user, _) => user
    else => "ann"
  }

  role = if user_id == coordinator { Role.coordinator } else { Role.helper }
  var db = copy @db, tx = saved_state.fake_tx(user_id, @now(), role.rank())

  // The store never repeats an id, but each fake Tx at the same moment starts from the same one.
  for _ in @model.take_backs { _ = tx.new_id() }
  carry_out(edit db, edit tx, step) catch _ { return none }
  saved_state.run_rules(@db, db, edit tx)
  expect tx.broken_rule is none or role is :coordinator or step is :take_back(_, _)
  if tx.broken_rule is none { db } else { none }
}

// A test can't make a `Staff`, so a coordinator's steps edit the State or call what their mutation
// does, and the rules judge them, including who took the step.
fn carry_out(edit db: State, edit tx: Tx, step: Step) {
  user = fake_user(tx.user_id)
  match step {
    :pass(_) => {}
    :add_day(day, chairs) => db.days.insert(march(day), Day { chairs })
    :set_canceled(day, true) => _ = db.days.update(march(day), it => it.is_canceled = true)
    :set_canceled(day, false) => days.put_back_on(edit db, march(day), tx.now)
    :set_barber(barber, Wishes { rest_days, is_on_list, earlier_day, earlier_counts }) => {
      id = id_for_position(barber)
      record = EarlierRecord {
        last_asked: earlier_day.map(date_of),
        came: earlier_counts?.0,
        asked: earlier_counts?.1,
      }

      db.barbers.put(id, Barber { name: id, rest_days, is_on_list, earlier: record })
      db.contacts.put(id, Private(id, Contact { phone: "555 010{barber}" }))
    }
    :import_row(barber, row) => import_row(edit db, edit tx, barber, row)
    :ask(_, slot) =>
      invitations.invite(user, edit db, edit tx, march(slot.day), id_for_position(slot.barber))
    :take_back(_, slot) =>
      invitations.undo(edit db, edit tx, march(slot.day), id_for_position(slot.barber))
    :set_reply(slot, reply) => {
      (date, id) = (march(slot.day), id_for_position(slot.barber))
      seen = Seen.of(db.invitations.get((id, date))?.reply else :unanswered)
      invitations.set_reply(user, edit db, edit tx, date, id, seen, reply)
    }
    :set_turnout(slot, turnout) => {
      (date, id) = (march(slot.day), id_for_position(slot.barber))
      seen = Seen.of(db.invitations.get((id, date))?.turnout else :unknown)
      turnouts.set(user, edit db, edit tx, date, id, seen, turnout)
    }
    :mark_absent(day) =>
      turnouts.mark_absent(user, edit db, edit tx, march(day), db.barbers.all().keys())
    :add_walk_in(slot) =>
      turnouts.add_walk_in(user, edit db, edit tx, march(slot.day), id_for_position(slot.barber))
    :remove_walk_in(slot) =>
      turnouts.remove_walk_in(user, edit db, march(slot.day), id_for_position(slot.barber))
  }
}

fn import_row(edit db: State, edit tx: Tx, number: Int, row: SheetRow) {
  id = id_for_position(number)
  cells = [
    row.rest_days.map(it => "{it}"),
    row.earlier_day.map(it => "{date_of(it)}"),
    row.earlier_counts.map(((came, asked)) => "{came},{asked}"),
  ]
  sheet = spreadsheet.read(
    "Name,Rest days,Last asked,Came,Asked\n{id},{cells.map(it => it else "").join(",")}"
  )
  barber = barbers.find(db, id)
  reading = entries.read(sheet.rows[0])
  problems = reading.problems(barber.earlier.last_asked, db.date_at(tx.now))
  if problems.first() is some(problem) { fail calls.invalid(problem) }
  entry = reading.entry else never
  details = barbers.Details {
    name: id,
    rest_days: barber.rest_days,
    contact: Reach { phone: "555 010{number}" },
    earlier: earlier.as_entered(barber.earlier),
  }

  imports.save(edit db, edit tx, [imports.row_for(2, entry, imports.Listed { id, details })])
}

// ## Comparing what's shown

// The app rounds each rate up to a billionth, which is lost when it's rounded down to the model's
// unit.
fn in_model_units(shares: Int) -> Int { shares * whole / one }

fn ids(barbers: [Volunteer]) -> List<Text> { barbers.map(it => it.id) }

fn Trial.compare_day(self, day: Int) {
  plan = for_day(fake_user("ann"), @db, @now(), march(day))
  @compare_summary(plan.summary, day)
  @compare_forecast(plan.forecast, day)
  expect ids(plan.queue) == @model.line(day).map(id_for_position)

  // The line has exactly those whom a helper can ask.
  accepted =
    @model.everyone().filter(barber => @attempt(:ask("bo", Slot { barber, day })) is not none)
  expect ids(plan.queue).sorted() == accepted.map(id_for_position)

  requests =
    @model.requests.filter(it => it.slot.day == day).sorted_by(it => (it.at, it.slot.barber))
  expect plan.guests.map(
    it => (it.volunteer.id, it.reply, it.turnout, in_model_units(it.counts_as))
  )
    == requests.map(
      it => (id_for_position(it.slot.barber), it.reply(), it.turnout(), @model.counts_as(it.slot))
    )
  expect plan.guests.map(it => (it.may_take_back, it.contact?.phone)) == requests.map(
    it => (@model.allows(:take_back("ann", it.slot)), @phone_for_helper(it.slot.barber))
  )
  expect plan.guests.map(it => it.can_be_taken_back)
    == requests.map(it => @model.allows(:take_back(coordinator, it.slot)))
  expect plan.guests.map(it => it.needs_telling)
    == requests.map(it => @model.needs_telling(it.slot))
  expect plan.guests.map(it => it.may_send)
    == requests.map(it => @model.may_send_invitation("ann", it.slot))

  walk_ins = @model.everyone().filter(barber => @model.walk_ins.has(Slot { barber, day }))
  others = @model.everyone()
    .filter(barber => not walk_ins.has(barber) and @model.request(Slot { barber, day }) is none)
  expect (ids(plan.walk_ins), ids(plan.others))
    == (walk_ins.map(id_for_position), others.map(id_for_position))

  ends = @model.coming_free(day)
  expect plan.coming_free.map(it => (Int(it.count), it.first))
    == ends.min().map(first => (ends.size, @moment(first)))

  sooner = @model.chairs.keys()
    .filter(it => @model.today() < it < day and not @model.suggested(it).is_empty())
    .min()
  expect plan.sooner_day == sooner.map(march)
}

fn Trial.compare_summary(self, summary: Summary, day: Int) {
  requests = @model.requests.filter(it => it.slot.day == day)
  unrecorded = requests.count(it => it.turnout() is :unknown and it.reply() is not :refused)
  expect (summary.date, summary.asked, summary.came, summary.unrecorded)
    == (march(day), requests.size, @model.came_to(day), unrecorded)
}

fn Trial.compare_forecast(self, shown: Forecast?, day: Int) {
  expect (shown is not none) == @model.is_open(day)
  forecast = shown else return
  (expected, suggested) = (@model.expected(day), @model.suggested(day))
  expect forecast.certain == @model.certain(day) * one
  expect in_model_units(forecast.expected) == expected
  expect forecast.to_ask == suggested.size
  expect in_model_units(forecast.if_asked) == expected + suggested.sum(it => @model.rate(it))
}

fn Trial.compare_overview(self) {
  shown = overview(fake_user("ann"), @db, @now())
  (today, all_days) = (@model.today(), @model.chairs.keys().sorted())
  (coming, past) =
    (all_days.filter(it => it >= today), all_days.filter(it => it < today).reversed())
  expect (shown.today, shown.coming.size, shown.past.size) == (march(today), coming.size, past.size)
  for at, day in past { @compare_summary(shown.past[at], day) }
  for at, day in coming {
    @compare_summary(shown.coming[at].summary, day)
    @compare_forecast(shown.coming[at].forecast, day)
  }
}

fn Trial.compare_barber(self, barber: Int) {
  profile = profiles.one(fake_user("ann"), @db, @now(), id_for_position(barber))
  shown = profile.volunteer
  expect shown == barbers.list(fake_user("ann"), @db, @now())[barber]
  expect shown.last_asked == @model.last_asked(barber).map(at => @moment(at))
  expect (shown.availability is :free) == @model.is_free(barber)
  expect (Int(shown.record.came), Int(shown.record.asked)) == @model.record(barber)
  expect in_model_units(shown.rate) == @model.rate(barber)
  in_app = profile.history.count(it => it.request?.is_in_record == true)
  expect in_app + (profile.earlier.asked else 0) == shown.record.asked
  expect profile.contact?.phone == @phone_for_helper(barber)
  listings = phone_book.list(fake_user("ann"), @db, @now())
  expect listings.first_where(it => it.barber_id == shown.id)?.contact.phone
    == @phone_for_helper(barber)

  take_backs = @model.take_backs.filter(((request, _)) => request.slot.barber == barber)
  expect profile.take_backs.map(it => (it.date, it.asked_by, it.asked_at, it.taken_at))
    == take_backs.map(((it, at)) => (march(it.slot.day), it.helper, @moment(it.at), @moment(at)))
  expect profile.take_backs.all(it => it.taken_by == coordinator)
}

fn Trial.phone_for_helper(self, barber: Int) -> state.Phone? {
  is_awaited = @model.requests.any(it => it.slot.barber == barber and it.slot.day >= @model.today())
  if is_awaited { "555 010{barber}" } else { none }
}
