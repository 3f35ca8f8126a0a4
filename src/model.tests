// A slow, plain version of the app, written from SPEC.md and NOTES.md. It shares no code with the
// real one, so that one slip can't change both. plans.tests plays random histories on the two.
import ../share/news { Reply, Turnout }

// The model counts in 720,720ths of a barber. With twelve days, and up to four from before the app,
// every rate is a whole number of those.
pub const whole = 720_720
pub const last_day = 12
pub const most_earlier_days = 4

// Everyone else is a helper.
pub const coordinator = "grace"

// A barber is a position in `barbers`, and a day is a day of March.
pub data Slot { barber: Int, day: Int }

pub type Step =
  | pass(seconds: Int)
  | add_day(day: Int, chairs: Int)
  | set_canceled(day: Int, is_canceled: Bool)
  | set_barber(barber: Int, wishes: Wishes)
  | import_row(barber: Int, row: SheetRow)
  | ask(helper: Text, slot: Slot)
  | take_back(user: Text, slot: Slot)
  | set_reply(slot: Slot, reply: Reply)
  | set_turnout(slot: Slot, turnout: Turnout)
  | mark_absent(day: Int)
  | add_walk_in(Slot)
  | remove_walk_in(Slot)

pub data Wishes {
  rest_days: Int,
  is_on_list: Bool = true,
  earlier_day: Int? = none,            // Day 0 is the last of February.
  earlier_counts: (Int, Int)? = none,  // came and asked
}

// A blank cell is none.
pub data SheetRow { rest_days: Int?, earlier_day: Int?, earlier_counts: (Int, Int)? }

// These list every reply and turnout that was logged, with the latest last.
pub data Request {
  slot: Slot,
  helper: Text,
  at: Int,
  replies: List<Reply> = [],
  turnouts: List<Turnout> = [],
  news_when_back_on: Int? = none,  // what `news` was when the day was last put back on
}

fn Request.news(self) -> Int { @replies.size + @turnouts.size }

pub fn Request.reply(self) -> Reply { @replies.last() else :unanswered }
pub fn Request.turnout(self) -> Turnout { @turnouts.last() else :unknown }

pub data Model {
  now: Int,  // in seconds since March 1 began at the shelter
  barbers: List<Wishes>,
  chairs: Map<Int, Int> = Map(),  // by day
  canceled: Set<Int> = Set(),
  requests: List<Request> = [],  // in the order that they were logged
  walk_ins: Set<Slot> = Set(),
  take_backs: List<(Request, Int)> = [],  // each with its time, and the latest first
}

// ## What may be done

pub fn Model.allows(self, step: Step) -> Bool {
  match step {
    :pass(_) | :remove_walk_in(_) => true
    :set_barber(_, wishes) => (wishes.earlier_day else 0) <= @today()
    :import_row(barber, row) => {
      has_date = row.earlier_day is not none or @barbers[barber].earlier_day is not none
      (row.earlier_day else 0) <= @today() and (has_date or (row.earlier_counts?.1 else 0) == 0)
    }
    :add_day(day, _) => day >= @today()
    :set_canceled(day, is_canceled) => not is_canceled or @came_to(day) == 0
    :ask(_, slot) => @may_ask(slot)
    :take_back(user, slot) => user == coordinator and @can_be_taken_back(slot)
    :set_reply(slot, _) => @is_open(slot.day) and @request(slot) is not none
    :set_turnout(slot, _) => @has_begun(slot.day) and @request(slot) is not none
    :mark_absent(day) => @has_begun(day)
    :add_walk_in(slot) => @has_begun(slot.day) and @request(slot) is none
  }
}

pub fn Model.apply(edit self, step: Step) {
  match step {
    :pass(seconds) => @now += seconds
    :add_day(day, chairs) => @chairs[day] = chairs
    :set_canceled(day, true) => _ = @canceled.add(day)
    :set_canceled(day, false) => @put_back_on(day)
    :set_barber(barber, wishes) => @barbers[barber] = wishes
    :import_row(barber, row) => {
      edit wishes = @barbers[barber]
      if row.rest_days is some(days) and days > wishes.rest_days { wishes.rest_days = days }
      wishes.earlier_day = [row.earlier_day, wishes.earlier_day].filter_map(it => it).max()
      if row.earlier_counts is not none { wishes.earlier_counts = row.earlier_counts }
    }
    :ask(helper, slot) => @requests.push(Request { slot, helper, at: @now })
    :take_back(_, slot) => {
      @take_backs.insert(0, (@request(slot) else never, @now))
      @requests.retain(it => it.slot != slot)
    }
    :set_reply(slot, reply) => for edit it in @requests {
      if it.slot == slot and it.reply() != reply { it.replies.push(reply) }
    }
    :set_turnout(slot, turnout) => for edit it in @requests {
      if it.slot == slot and it.turnout() != turnout { it.turnouts.push(turnout) }
    }
    :mark_absent(day) => for edit it in @requests {
      if it.slot.day == day and it.turnout() is :unknown { it.turnouts.push(:absent) }
    }
    :add_walk_in(slot) => _ = @walk_ins.add(slot)
    :remove_walk_in(slot) => _ = @walk_ins.swap_remove(slot)
  }
}

fn Model.put_back_on(edit self, day: Int) {
  if not @canceled.has(day) { return }
  _ = @canceled.swap_remove(day)
  if day < @today() { return }
  for edit it in @requests {
    if it.slot.day != day { continue }
    if it.reply() is :confirmed { it.replies.push(:unanswered) }
    it.news_when_back_on = it.news()
  }
}

pub fn Model.today(self) -> Int { 1 + @now / 86_400 }

fn Model.is_held(self, day: Int) -> Bool { @chairs.has(day) and not @canceled.has(day) }
pub fn Model.is_open(self, day: Int) -> Bool { @is_held(day) and day >= @today() }
fn Model.has_begun(self, day: Int) -> Bool { @is_held(day) and day <= @today() }

pub fn Model.request(self, slot: Slot) -> Request? { @requests.first_where(it => it.slot == slot) }

// Each time that the barber was asked, in the app or before it.
fn Model.times_asked(self, barber: Int) -> List<Int> {
  var times = @requests.filter(it => it.slot.barber == barber).map(it => it.at)
  if @barbers[barber].earlier_day is some(day) { times.push(day * 86_400 - 60) }
  times
}

pub fn Model.is_free(self, barber: Int) -> Bool {
  Wishes { rest_days, is_on_list, .. } = @barbers[barber]
  is_on_list and @times_asked(barber).all(at => @now >= at + rest_days * 86_400)
}

fn Model.may_ask(self, slot: Slot) -> Bool {
  @is_open(slot.day)
    and @is_free(slot.barber)
    and @request(slot) is none
    and not @walk_ins.has(slot)
}

fn Model.can_be_taken_back(self, slot: Slot) -> Bool {
  request = @request(slot) else return false
  @is_open(slot.day) and request.replies.is_empty() and request.turnouts.is_empty()
}

// ## What a helper is shown

pub fn Model.everyone(self) -> List<Int> { List.filled_by(@barbers.size, barber => barber) }

// Whether this helper should be told to phone or write with the invitation.
pub fn Model.may_send_invitation(self, helper: Str, slot: Slot) -> Bool {
  request = @request(slot) else return false
  request.helper == helper
    and @is_open(slot.day)
    and @barbers[slot.barber].is_on_list
    and request.replies.is_empty()
    and request.turnouts.is_empty()
    and not @needs_telling(slot)
}

// Whether the barber should be marked as needing to be told that the day is back on.
pub fn Model.needs_telling(self, slot: Slot) -> Bool {
  request = @request(slot) else return false
  request.news_when_back_on == request.news()
    and request.reply() is :unanswered
    and request.turnout() is :unknown
    and @is_open(slot.day)
    and @barbers[slot.barber].is_on_list
}

pub fn Model.last_asked(self, barber: Int) -> Int? { @times_asked(barber).max() }

// Returns how many days they came to, and how many of those that they were asked to count.
pub fn Model.record(self, barber: Int) -> (Int, Int) {
  earlier = @barbers[barber].earlier_counts else (0, 0)
  var came = earlier.0, asked = earlier.1
  for it in @requests {
    if it.slot.barber != barber or it.slot.day >= @today() or @canceled.has(it.slot.day) {
      continue
    }

    if it.reply() is not :refused and it.turnout() is :unknown { continue }
    asked += 1
    if it.turnout() is :came { came += 1 }
  }

  (came, asked)
}

pub fn Model.rate(self, barber: Int) -> Int {
  (came, asked) = @record(barber)
  if asked == 0 { whole / 2 } else { whole * came / asked }
}

pub fn Model.counts_as(self, slot: Slot) -> Int {
  if @walk_ins.has(slot) { return whole }
  request = @request(slot) else return 0
  match (request.turnout(), request.reply()) {
    (:came, _) => whole
    (:absent, _) => 0
    (_, :confirmed) => whole
    (_, :refused) => 0
    (_, :unanswered) => @rate(slot.barber)
  }
}

pub fn Model.expected(self, day: Int) -> Int {
  @everyone().sum(barber => @counts_as(Slot { barber, day }))
}

pub fn Model.came_to(self, day: Int) -> Int {
  @everyone().count(barber => {
    slot = Slot { barber, day }
    @walk_ins.has(slot) or @request(slot)?.turnout() == :came
  })
}

// How many have confirmed or arrived.
pub fn Model.certain(self, day: Int) -> Int {
  @came_to(day) + @requests.count(
    it => it.slot.day == day and it.turnout() is :unknown and it.reply() is :confirmed
  )
}

// Those who may be asked to the day, with the longest wait first, and then in the order that they
// were added.
pub fn Model.line(self, day: Int) -> List<Int> {
  @everyone()
    .filter(barber => @may_ask(Slot { barber, day }))
    .sorted_by(barber => (@last_asked(barber) else Int.min_value(), barber))
}

pub fn Model.suggested(self, day: Int) -> List<Int> {
  var chosen = List<Int>()
  for barber in @line(day) {
    estimate = @expected(day) + chosen.sum(it => @rate(it))
    if estimate < whole * (@chairs.get(day) else never) { chosen.push(barber) }
  }

  chosen
}

// When each rest ends that a short day could still make use of, which is before its date begins.
pub fn Model.coming_free(self, day: Int) -> List<Int> {
  if not @is_open(day) { return [] }
  at_most = @expected(day) + @line(day).sum(it => @rate(it))
  if at_most >= whole * (@chairs.get(day) else never) { return [] }
  var ends = List<Int>()
  for barber, wishes in @barbers {
    slot = Slot { barber, day }
    if not wishes.is_on_list or @request(slot) is not none or @walk_ins.has(slot) { continue }
    end = (@last_asked(barber) else continue) + wishes.rest_days * 86_400
    if @now < end < (day - 1) * 86_400 { ends.push(end) }
  }

  ends
}
