// What one row of a sheet says about a barber, and what that makes of their details.
import email { Email }
import time { Date }
import ./barbers { Details, Reach }
import ./earlier { Earlier }
import ./spreadsheet { Cells, Heading }
import ./state { DayCount, Name, Note, Phone, RestDays }

// A blank cell is none.
pub data Entry {
  name: Name,
  phone: Phone? = none,
  email: Email? = none,
  rest_days: RestDays? = none,
  note: Note? = none,
  earlier: Earlier = Earlier {},
}

// `misfits` are the cells that couldn't be read. A row that has any has no entry.
pub data Reading { entry: Entry?, earlier: Earlier, misfits: List<Heading> }

pub fn read(cells: Cells) -> Reading {
  claim if result.entry is some(entry) { cells.under.get(:barber_name) == entry.name }
  claim (result.entry is none) == (result.misfits.size > 0)

  var misfits = List<Heading>()
  name = cell(cells, :barber_name, edit misfits, it => Name.of(Text(it)))
  phone = cell(cells, :phone, edit misfits, it => Phone.of(Text(it)))
  address = cell(cells, :email, edit misfits, it => Email.read(it))
  rest_days = cell(cells, :rest_days, edit misfits, it => RestDays.of(try it.parse_digits(10)))
  note = cell(cells, :note, edit misfits, it => Note.of(Text(it)))
  record = Earlier {
    last_asked: cell(cells, :last_asked, edit misfits, it => Date.parse(it)),
    asked: cell(cells, :asked, edit misfits, it => DayCount.of(try it.parse_digits(10))),
    came: cell(cells, :came, edit misfits, it => DayCount.of(try it.parse_digits(10))),
  }

  if not cells.under.has(:barber_name) { misfits.insert(0, :barber_name) }

  entry =
    name.map(it => Entry { name: it, phone, email: address, rest_days, note, earlier: record })
  Reading { entry: if misfits.is_empty() { entry } else { none }, earlier: record, misfits }
}

// `saved_date` is the date in this barber's earlier record, which the row's counts may rely on.
pub fn Reading.problems(self, saved_date: Date?, today: Date) -> List<Text> {
  claim result.size >= @misfits.size

  // A cell that couldn't be read isn't also called missing.
  flaws = @earlier.flaws(today).filter(flaw => match flaw {
    :missing_date => saved_date is none and not @misfits.has(:last_asked)
    :missing_asked => not @misfits.has(:asked)
    :missing_came => not @misfits.has(:came)
    :future_date | :came_too_much => true
  })

  @misfits.map(it => Text(advice(it))) + flaws.map(it => Text(it.message))
}

fn cell<T>(
  cells: Cells,
  heading: Heading,
  edit misfits: List<Heading>,
  parse: fn(Str) -> T?,
) -> T? {
  value = parse(try cells.under.get(heading))
  if value is none { misfits.push(heading) }
  value
}

table advice(heading: Heading) -> Str {
  :barber_name => "Enter a name of up to 100 characters."
  :phone       => "Keep the phone number to 40 characters."
  :email       => "Enter an email address such as malik@example.com."
  :rest_days   => "Rest days has to be a whole number from 0 to 999."
  :note        => "Keep the note to 500 characters."
  :last_asked  => "Last asked has to be a date, written as 2027-02-20."
  :asked       => "Asked has to be a whole number from 0 to 999."
  :came        => "Came has to be a whole number from 0 to 999."
}

// The barber's details after the import. `saved` is none if they're new.
pub fn Entry.over(self, saved: Details?) -> Details {
  claim result.name == (saved?.name else @name)
  claim if saved is some(was) { keeps_rest(was, result) }

  was = saved else Details { name: @name }
  has_counts = @earlier.asked is not none
  Details {
    name: was.name,
    rest_days: larger(@rest_days, saved?.rest_days) else was.rest_days,
    note: @note else was.note,
    contact: Reach {
      phone: @phone else was.contact.phone,
      email: if @email is none { was.contact.email } else { @email },
    },
    earlier: Earlier {
      ..if has_counts { @earlier } else { was.earlier },
      last_asked: larger(@earlier.last_asked, was.earlier.last_asked),
    },
  }
}

fn larger<T: Ordered + Copy>(given: T?, saved: T?) -> T? {
  max(given else return saved, saved else return given)
}

// The rest is as long, and runs from no sooner.
pub spec fn keeps_rest(was: Details, now: Details) -> Bool {
  now.rest_days >= was.rest_days
    and if was.earlier.last_asked is some(date) {
      now.earlier.last_asked is some(new_date) and new_date >= date
    }
}

pub proof fn second_time_changes_nothing(entry: Entry, saved: Details?) {
  claim entry.over(entry.over(saved)) == entry.over(saved)
}
