// What the server saves. Rows are held in memory, and each change is synced to a log on disk before
// the reply is sent. rules.stet has the rules that every change has to follow.
part rules

import email { Email }
import time { Date, TimeOfDay }
import tzdata
import unicode
import zone { LocalTime, Zone }
import server/members
import server/private_rows { Private }
import server/saved_state
import server/store
import ../share/news { Reply, Turnout }
import ./roles { Role }

// A form shows the message that follows each `where`.
pub type Name = Text
  where not it.is_blank() and it.char_count() <= 100, "Enter a name of up to 100 characters."

pub type Note = Text where it.char_count() <= 500, "Keep this to 500 characters."
pub type Phone = Text where it.char_count() <= 40, "Keep the number to 40 characters."
pub type Hours = Text where it.char_count() <= 60, "Keep the hours to 60 characters."
pub type Chairs = Int where 1 <= it <= 99, "Enter a number of chairs from 1 to 99."
pub type RestDays = Int where 0 <= it <= 999, "Enter a number of days from 0 to 999."
pub type DayCount = Int where 0 <= it <= 999, "Enter a count from 0 to 999."

pub data Shelter { name: Name = "the shelter", time_zone: Text = "UTC", is_set_up: Bool = false }

// What's known of a barber from days that aren't in the app. They came to `came` of `asked` days.
// What's typed is an `earlier.Earlier` until it has been checked.
pub data EarlierRecord { last_asked: Date? = none, asked: DayCount? = none, came: DayCount? = none }
  where (asked is none) == (came is none)
    and (came else 0) <= (asked else 0)
    and ((asked else 0) == 0 or last_asked is not none)

pub data Barber {
  name: Name,
  rest_days: RestDays,  // how long they want between requests
  note: Note = "",
  is_on_list: Bool = true,
  earlier: EarlierRecord = EarlierRecord {},
}

// The page sees and sets this as a `barbers.Reach`.
pub data Contact { phone: Phone = "", email: Email? = none }

pub data BarberIndexes { name: store.Index<Text> }

pub BarberIndexes is store.Indexes<Text, Barber> {
  // A rule keeps new names apart. With `add_unique`, the server wouldn't start if two that were
  // saved earlier had the same key.
  fn add_keys(edit self, _id: Text, barber: Barber) { @name.add(name_key(barber.name)) }
}

// Names have the same key if they differ only in capitals, spacing, characters that can't be seen,
// or the style of a letter, an apostrophe or a dash.
//
// The page's contact_search.stet is looser about a number: it also ignores control characters, and
// takes a minus sign for a dash. Here a tab has to part two words, and any looser key could give
// one name to two barbers who are already saved.
pub fn name_key(name: Str) -> Text {
  var plain = ""
  for character in name.chars {
    if not unicode.is_default_ignorable(character) { plain.push_char(plain_form(character)) }
  }

  unicode.words(unicode.name_key(unicode.nfkc(plain))).join(" ")
}

fn plain_form(character: Char) -> Char {
  if character is '’' | '‘' | 'ʼ' | '`' | '´' { return '\'' }
  if unicode.category(character) is :dash_punctuation { '-' } else { character }
}

pub data Day {
  chairs: Chairs,
  hours: Hours = "",
  is_canceled: Bool = false,

  // It had passed when it was last put back on, so it kept confirmations from before.
  has_old_confirmations: Bool = false,
}

pub data Invitation {
  asked_at: Moment,
  asked_by: Text,
  reply: Reply = :unanswered,
  turnout: Turnout = :unknown,

  // Each change to the reply or the turnout sets this, so that clearing one leaves a trace.
  was_followed_up: Bool = false,

  // Its day was put back on while it awaited news of the barber, and there's been none since.
  needs_telling: Bool = false,
}

// What each change that a helper makes to the reply or the turnout starts from.
pub fn Invitation.followed_up(self) -> Invitation {
  Invitation { ..self, was_followed_up: true, needs_telling: false }
}

// A barber's id, and the date of a haircut day.
pub type Booking = (Text, Date)

pub data InvitationIndexes { day: store.Index<Date> }

pub InvitationIndexes is store.Indexes<Booking, Invitation> {
  fn add_keys(edit self, booking: Booking, _invitation: Invitation) { @day.add(booking.1) }
}

// The record of an invitation that a coordinator took back. Its day may since have been removed.
pub data TakeBack { date: Date, asked_at: Moment, asked_by: Text, taken_at: Moment, taken_by: Text }

// A barber who came to a day without being asked.
pub data WalkIn { logged_by: Text }

pub data WalkInIndexes { day: store.Index<Date> }

pub WalkInIndexes is store.Indexes<Booking, WalkIn> {
  fn add_keys(edit self, booking: Booking, _walk_in: WalkIn) { @day.add(booking.1) }
}

pub type State {
  pub shelter: Shelter = Shelter {},

  // The helpers' and coordinators' names, by user id.
  pub names: store.Table<Text, Name> = store.Table(),

  // Who last invited each user to the team, by user id. Earlier releases didn't record that.
  pub inviters: store.Table<Text, Text> = store.Table(),

  // By id, which is also the order that they were added in.
  pub barbers: store.Table<Text, Barber, store.InMemory, BarberIndexes> = store.Table(),

  // By barber id, which is also each row's owner. Only access.contact can look inside one.
  pub contacts: store.Table<Text, Private<Contact>> = store.Table(),

  pub days: store.Table<Date, Day> = store.Table(),
  pub invitations: store.Table<Booking, Invitation, store.InMemory, InvitationIndexes> =
    store.Table(),
  pub walk_ins: store.Table<Booking, WalkIn, store.InMemory, WalkInIndexes> = store.Table(),

  // By barber id, and then by an id that's also the order that they were taken back in.
  pub take_backs: store.Table<(Text, Text), TakeBack> = store.Table(),
}

pub State is store.Tables

pub fn State.zone(self) -> Zone {
  tzdata.load(@shelter.time_zone) else panic("a time zone is checked before it's saved")
}

// The date at the shelter.
pub fn State.date_at(self, moment: Moment) -> Date { @zone().to_local(moment).date }

// 11:59 PM on this date at the shelter, which is when an earlier record's request counts as made.
// If the clocks show that time twice or skip it, this is still the date's last minute.
pub fn State.last_minute_of(self, date: Date) -> Moment {
  late = LocalTime { date, time: TimeOfDay { hour: 23, minute: 59, second: 0, ms: 0 } }
  match @zone().to_moment(late) {
    :unique(moment) | :ambiguous(_, moment) | :skipped(moment, _) => moment
  }
}

pub fn State.is_on(self, barber_id: Str, date: Date) -> Bool {
  @invitations.has((barber_id, date)) or @walk_ins.has((barber_id, date))
}

pub fn State.has_history(self, barber_id: Str) -> Bool {
  @invitations.count_under(barber_id) > 0 or @walk_ins.count_under(barber_id) > 0
}

pub fn State.has_anyone_on(self, date: Date) -> Bool {
  @invitations.count_by(it => it.day, date) > 0 or @walk_ins.count_by(it => it.day, date) > 0
}

pub fn State.invitations_to(self, date: Date) -> List<Invitation> {
  @invitations.all_with_key(it => it.day, date).values()
}

pub fn State.count_who_came(self, date: Date) -> Int {
  invited = @invitations_to(date).count(invitation => invitation.turnout is :came)
  invited + @walk_ins.count_by(it => it.day, date)
}

pub const database = saved_state.Database<State>.new()

// Users sign in with an email address that they've shown is theirs. Their session is in a cookie.
pub const store_options: saved_state.Options = saved_state.Options {
  members: members.Options {
    token_transport: :cookie,
    names: :confirmed_emails,
    // This lets a coordinator who leaves be removed by another.
    top_role: Role.coordinator.rank(),
  },
}
