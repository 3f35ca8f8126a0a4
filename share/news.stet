// The news of a barber who has been asked to a day. The server saves these.

pub type Reply = unanswered | confirmed | refused
pub type Turnout = unknown | came | absent

// Whether someone still has to record if they came. A barber who refused isn't expected to.
pub fn is_unrecorded(reply: Reply, turnout: Turnout) -> Bool {
  turnout is :unknown and reply is not :refused
}
