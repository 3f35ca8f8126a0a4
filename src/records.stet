// A barber's record of turning up, and what that makes an invitation count as.
import ../share/news { Reply, Turnout }
import ../share/shares { Share, one }
import ../share/stages { Stage }

// One invitation, with the stage that its day is at.
pub data Outcome { stage: Stage, reply: Reply, turnout: Turnout }

// They came to `came` of the `asked` days that count.
pub data Record { came: Size, asked: Size } where came <= asked

// Whether an invitation goes into the barber's record. The first row that matches wins.
table is_settled(stage: Stage, reply: Reply, turnout: Turnout) -> Bool {
  :past | :refused | _                => true
  :past | _        | :came or :absent => true
  _     | _        | _                => false
}

pub fn Outcome.is_in_record(self) -> Bool {
  // A barber isn't marked down for a day that didn't happen, or that nobody has recorded.
  claim if @stage is not :past { not result }
  claim if @turnout is :unknown and @reply is not :refused { not result }

  is_settled(@stage, @reply, @turnout)
}

pub fn record_of(outcomes: [Outcome]) -> Record {
  claim result.came == outcomes.count(it => it.stage is :past and it.turnout is :came)
  claim result.asked == outcomes.count(
    it => it.stage is :past and (it.reply is :refused or it.turnout is not :unknown)
  )

  settled = outcomes.filter(outcome => outcome.is_in_record())
  Record { came: settled.count(outcome => outcome.turnout is :came), asked: settled.size }
}

// This rounds up, so that rates whose true sum is a whole number always reach it.
pub fn Record.rate(self) -> Share {
  claim if @asked == 0 { result * 2 == one }
  claim if @asked > 0 { (result - 1) * @asked < @came * one <= result * @asked }

  if @asked == 0 { one / 2 } else { (@came * one + @asked - 1) / @asked }
}

pub fn counts_as(reply: Reply, turnout: Turnout, record: Record) -> Share {
  claim if turnout is :unknown and reply is :confirmed { result == one }
  claim if turnout is :unknown and reply is :refused { result == 0 }
  claim if turnout is :unknown and reply is :unanswered { result == record.rate() }
  claim if turnout is not :unknown {
    result == if turnout is :came { one } else { 0 }
  }

  match (turnout, reply) {
    (:came, _) | (:unknown, :confirmed) => one
    (:absent, _) | (:unknown, :refused) => 0
    (:unknown, :unanswered) => record.rate()
  }
}
