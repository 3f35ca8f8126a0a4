// What a helper is told about a barber who has been asked to a day, and what they're given to send.
import ../../share/stages { Stage }
import ../../src/plans { Guest, Plan }
import ./wording

type Situation =
  | invitation_to_send
  | back_on
  | came
  | refused
  | day_canceled
  | day_passed
  | absent
  | confirmed
  | off_list
  | news_cleared
  | asked_by_another

// The first case that fits wins.
fn situation_of(stage: Stage, guest: Guest) -> Situation {
  // The server sets at most one of these, and only while the day is open and the barber is on the
  // list, with no reply or turnout.
  if guest.may_send { return :invitation_to_send }
  if guest.needs_telling { return :back_on }

  match (stage, guest.turnout, guest.reply) {
    // A barber may say no and come anyway. A day that anyone came to can't be canceled.
    (_, :came, _) => :came

    // One who said no wasn't coming, so they needn't be bothered with a cancellation.
    (_, _, :refused) => :refused

    // Anyone else has to hear of it, even if they've left the list or are recorded as absent.
    (:canceled, _, _) => :day_canceled
    (:past, _, _) => :day_passed

    // The day is open, and a turnout is later news than a reply.
    (_, :absent, _) => :absent
    (_, _, :confirmed) => :confirmed

    // There's no news, so these say why there's no invitation to send.
    _ if guest.volunteer.availability is :off_list => :off_list
    _ if guest.is_asked_by_me => :news_cleared
    else => :asked_by_another
  }
}

// `sentence` is for the helper. `message` is for the barber, and follows the greeting.
pub data Advice { sentence: Text, message: Text? = none }

pub fn advice_for(plan: Plan, guest: Guest) -> Advice {
  (day, hours) = (wording.day_title(plan.summary.date, plan.today), plan.summary.setup.hours)
  when = if hours.is_blank() { day } else { "{day} ({hours})" }
  thanks = "Either way, thank you for letting us know."
  match situation_of(plan.summary.stage, guest) {
    :invitation_to_send => Advice {
      sentence: "The invitation is logged. Now phone or write to them, since the app sends nothing itself.",
      message: "Could you cut hair with us on {when}? {thanks}",
    }
    :back_on => Advice {
      sentence: "The day was canceled, and they may not know that it's back on. Please tell them.",
      message: "The haircut day on {when} is back on. Can you still come? {thanks}",
    }
    :day_canceled => Advice {
      sentence: "They may not know that the day is canceled.",
      message: "We're sorry, but the haircut day on {day} has been canceled.",
    }
    :came => Advice { sentence: "They're recorded as having come." }
    :refused => Advice { sentence: "They've said no to this day, so please don't ask again." }
    :day_passed => Advice { sentence: "That day has passed." }
    :absent => Advice { sentence: "They're recorded as not having come." }
    :confirmed => Advice { sentence: "They've confirmed." }
    :off_list => Advice { sentence: "They've been taken off the list, so please don't ask them." }
    :news_cleared => Advice {
      sentence: "A reply or a turnout was recorded and then cleared, so they may have been asked already.",
    }
    :asked_by_another => Advice {
      sentence: "{guest.asked_by} has already asked them, so please don't ask again.",
    }
  }
}
