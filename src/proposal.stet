// The life of a proposal, as rules on plain values. proposal_store.stet loads and saves one.
import json { Json }
import sql { Row }
import ./listing { ListingStatus }
import ./ring { Handover }

pub const time_to_answer = 48h
pub const time_to_hand_over = 24h * 14

// A live proposal holds its items, and one that has ended never changes again.
pub table Status | is_live: Bool {
  pending        | true
  agreed         | true
  refused        | false
  expired        | false
}

pub Status is Json
pub Status is Row

pub type Answer = waiting | accepted | refused
pub Answer is Json
pub Answer is Row

// One member's item on its way around the ring, and that member's answer.
pub data Leg { handover: Handover, answer: Answer = :waiting }
pub Leg is Row

pub type Rejection = not_in_ring | not_pending | too_late

// `deadline` is for the answers while it's pending, and then for the handovers.
pub type Proposal {
  pub readonly status: Status,
  pub readonly deadline: Moment?,
  pub readonly legs: List<Leg>,
}
  claim is_consistent(@status, @deadline, @legs)

fn is_consistent(status: Status, deadline: Moment?, legs: [Leg]) -> Bool {
  match status {
    :pending => deadline is not none and legs.all(leg => leg.answer != :refused)
    :agreed => deadline is not none and legs.all(leg => leg.answer == :accepted)
    :refused | :expired => deadline is none
  }
}

pub fn Proposal.new(handovers: [Handover], now: Moment) -> Proposal {
  claim result.status == :pending and result.deadline == some(now + time_to_answer)
  claim result.legs.size == handovers.size
  claim every at in 0..handovers.size {
    result.legs[at].handover == handovers[at] and result.legs[at].answer == :waiting
  }

  legs = handovers.map(handover => Leg { handover })
  Proposal { status: :pending, deadline: now + time_to_answer, legs }
}

// Rebuilds a stored proposal. Returns none if these rules could never have made it.
pub fn Proposal.restore(status: Status, deadline: Moment?, take legs: List<Leg>) -> Proposal? {
  if not is_consistent(status, deadline, legs) { return none }
  Proposal { status, deadline, legs }
}

pub fn Proposal.includes(self, member: Str) -> Bool {
  @legs.any(leg => leg.handover.giver_id == member)
}

fn Proposal.is_due(self, now: Moment) -> Bool { @deadline is some(deadline) and now >= deadline }

// The member's answer is recorded, and nothing else about any leg has changed.
spec fn only_answered(before: [Leg], after: [Leg], member: Str, answer: Answer) -> Bool {
  after.size == before.size and every at in 0..before.size {
    after[at].handover == before[at].handover
      and after[at].answer
        == if before[at].handover.giver_id == member { answer } else { before[at].answer }
  }
}

fn with_answer(legs: [Leg], member: Str, answer: Answer) -> List<Leg> {
  legs.map(leg => if leg.handover.giver_id == member { Leg { ..leg, answer } } else { leg })
}

pub fn Proposal.accept(edit self, member: Str, now: Moment) {
  claim succeeds
    == ((old self).includes(member)
      and old @status == :pending
      and (old @deadline) is some(deadline)
      and now < deadline)
  claim if fails { self == old self }
  claim if succeeds { only_answered(old @legs, @legs, member, :accepted) }
  claim if succeeds {
    if every leg in @legs { leg.answer == :accepted } {
      @status == :agreed and @deadline == some(now + time_to_hand_over)
    } else {
      @status == :pending and @deadline == old @deadline
    }
  }

  if not @includes(member) { fail Rejection.not_in_ring }
  if @status != :pending { fail Rejection.not_pending }
  if @is_due(now) { fail Rejection.too_late }

  @legs = with_answer(@legs, member, :accepted)
  if @legs.all(leg => leg.answer == :accepted) {
    @status = :agreed
    @deadline = now + time_to_hand_over
  }
}

// A member may change their mind, until the last of them has accepted.
pub fn Proposal.refuse(edit self, member: Str) {
  claim succeeds == ((old self).includes(member) and old @status == :pending)
  claim if fails { self == old self }
  claim if succeeds { only_answered(old @legs, @legs, member, :refused) }
  claim if succeeds {
    @status == :refused and every leg in @legs { @listing_status(leg) == :open }
  }

  if not @includes(member) { fail Rejection.not_in_ring }
  if @status != :pending { fail Rejection.not_pending }

  @legs = with_answer(@legs, member, :refused)
  @status = :refused
  @deadline = none
}

// Does nothing before the deadline.
pub fn Proposal.pass_time(edit self, now: Moment) {
  claim @legs == old @legs
  claim if (old @deadline) is some(deadline) and now >= deadline and old @status == :pending {
    @status == :expired
  } else {
    self == old self
  }

  if not @is_due(now) or @status != :pending { return }
  @status = :expired
  @deadline = none
}

// Says what the listing of a leg's item becomes when the proposal reaches its present status.
pub fn Proposal.listing_status(self, leg: Leg) -> ListingStatus {
  claim (result == :reserved) == @status.is_live

  match @status {
    :pending | :agreed => :reserved
    :refused => :open
    // Old listings are favored, so one whose owner has gone away would hold up ring after ring.
    :expired => if leg.answer == :accepted { :open } else { :paused }
  }
}
