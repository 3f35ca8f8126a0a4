// Whom to ask next, and how many of them.
import ../share/shares { one }
import ./state { Chairs }
import ./volunteers { Volunteer }

// The barbers who can be asked, beginning with those who have gone longest without it. Ties keep
// their order.
pub fn in_turn(barbers: [Volunteer]) -> List<Volunteer> {
  claim is_permutation(result, barbers.filter(barber => barber.availability is :free))
  claim is_in_turn(result)

  barbers
    .filter(barber => barber.availability is :free)
    .sorted_by(barber => (barber.last_asked is not none, barber.last_asked else Moment.epoch()))
}

pub spec fn is_in_turn(queue: [Volunteer]) -> Bool {
  every behind in 0..queue.size {
    every ahead in 0..behind { has_waited_as_long(queue[ahead], queue[behind]) }
  }
}

spec fn has_waited_as_long(barber: Volunteer, other: Volunteer) -> Bool {
  asked = barber.last_asked else return true
  other.last_asked is some(other_asked) and asked <= other_asked
}

// How many to ask from the front of `queue`, when `expected` shares are already counted on.
pub fn how_many(chairs: Chairs, expected: Int, queue: [Volunteer]) -> Size {
  claim result <= queue.size

  // No chair is left empty while there's someone who could be asked.
  claim result == queue.size or expected + queue[..result].sum(it => it.rate) >= chairs * one

  // Nobody is bothered once those ahead of them would fill the chairs.
  claim every fewer in 0..result { expected + queue[..fewer].sum(it => it.rate) < chairs * one }

  var total = expected
  for count, barber in queue {
    if total >= chairs * one { return count }
    total += barber.rate
  }

  queue.size
}
