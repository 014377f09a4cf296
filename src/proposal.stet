// The life of a proposal, as rules on plain values. proposal_store.stet loads and saves one.
import json { Json }
import sql { Row }
import ./listing { ListingStatus }
import ./ring { Handover }

pub const time_to_answer = 48h
pub const time_to_hand_over = 24h * 14

// A live proposal holds its items, and one that has ended never changes again.
pub table Status | is_live: Bool {
  pending        | true
  agreed         | true
  disputed       | true
  completed      | false
  refused        | false
  expired        | false
  canceled       | false
}

claim every status: Status { status.is_live == (status is :pending | :agreed | :disputed) }

pub Status is Json
pub Status is Row

// Where a proposal stands.
pub data Standing is Json, Row { id: Int, status: Status, deadline: Moment? }

pub type Answer = waiting | accepted | refused
pub Answer is Json
pub Answer is Row

// One member's item on its way around the ring, and that member's answer.
pub data Leg { handover: Handover, answer: Answer = :waiting, is_handed_over: Bool = false }
pub Leg is Row

pub type Rejection =
  | not_in_ring
  | not_pending
  | too_late
  | not_under_way
  | not_disputed
  | dispute_changed
  | own_ring
  | unknown_item
  | nothing_to_cancel
  | lowered_while_pending
  | corrected_after_agreement

// `deadline` is for the answers while it's pending, and then for the handovers. `version` is for
// moderators alone, since it would tell a member how many reports the others have sent.
pub type Proposal {
  pub readonly status: Status,
  pub readonly deadline: Moment?,
  pub readonly legs: List<Leg>,
  pub readonly version: Int,
}
  claim forms_ring(@legs) and status_fits(@status, @deadline, @legs)
  // Nobody's part in the swap changes after they were offered it.
  claim every method {
    @legs.size == (old @legs).size
      and every at, before in old @legs { @legs[at].handover == before.handover }
  }
  // An ended proposal stays as it is, and there's no answering again once the swap is agreed.
  claim every method {
    if old @status is :completed | :refused | :expired | :canceled { self == old self }
  }
  claim every method {
    if old @status is :agreed | :disputed {
      @status is :agreed | :disputed | :completed | :canceled
    }
  }
  // Once the swap is agreed, a version never stands for two different states.
  claim every method {
    if old @status is :agreed | :disputed { self == old self or @version > old @version }
  }

spec fn forms_ring(legs: [Leg]) -> Bool { ring.goes_around(legs.map(leg => leg.handover)) }

// No item moves until everyone has accepted, and a swap is complete only when every item has. Nor
// is a proposal ever left waiting for something that has already happened.
spec fn status_fits(status: Status, deadline: Moment?, legs: [Leg]) -> Bool {
  all_accepted = every leg in legs { leg.answer == :accepted }
  one_refused = any leg in legs { leg.answer == :refused }
  all_moved = every leg in legs { leg.is_handed_over }
  none_moved = every leg in legs { not leg.is_handed_over }
  (deadline is not none) == (status is :pending | :agreed) and match status {
    :pending | :expired => not all_accepted and not one_refused and none_moved
    :refused => one_refused and none_moved
    :agreed | :canceled => all_accepted and not all_moved
    :disputed => all_accepted
    :completed => all_accepted and all_moved
  }
}

pub fn Proposal.new(handovers: [Handover], now: Moment) -> Proposal {
  proved require ring.goes_around(handovers)
  claim result.status == :pending and result.deadline == some(now + time_to_answer)
  claim result.legs.size == handovers.size
  claim every at in 0..handovers.size {
    result.legs[at].handover == handovers[at] and result.legs[at].answer == :waiting
  }

  legs = handovers.map(handover => Leg { handover })
  Proposal { status: :pending, deadline: now + time_to_answer, legs, version: 0 }
}

// Rebuilds a stored proposal. Returns none if it breaks the type's claim.
pub fn Proposal.restore(
  status: Status,
  deadline: Moment?,
  take legs: List<Leg>,
  version: Int,
) -> Proposal? {
  claim (result is not none) == (forms_ring(old legs) and status_fits(status, deadline, old legs))
  claim if result is some(proposal) {
    proposal.status == status
      and proposal.deadline == deadline
      and proposal.legs == old legs
      and proposal.version == version
  }

  if not is_consistent(status, deadline, legs) { return none }
  Proposal { status, deadline, legs, version }
}

fn is_consistent(status: Status, deadline: Moment?, legs: [Leg]) -> Bool {
  if not ring.is_closed(legs.map(leg => leg.handover)) { return false }
  if (deadline is not none) != (status is :pending | :agreed) { return false }

  is_refused = legs.any(leg => leg.answer == :refused)
  is_waiting = legs.any(leg => leg.answer == :waiting)
  has_begun = legs.any(leg => leg.is_handed_over)
  is_done = legs.all(leg => leg.is_handed_over)
  match status {
    :pending | :expired => is_waiting and not is_refused and not has_begun
    :refused => is_refused and not has_begun
    :agreed | :canceled => not is_waiting and not is_refused and not is_done
    :disputed => not is_waiting and not is_refused
    :completed => not is_waiting and not is_refused and is_done
  }
}

pub fn Proposal.includes(self, member: Str) -> Bool {
  // Whoever gives also receives, and nobody else does.
  claim result == any leg in @legs { leg.handover.giver_id == member }
  claim result == any leg in @legs { leg.handover.receiver_id == member }

  @legs.any(leg => leg.handover.giver_id == member)
}

fn Proposal.is_due(self, now: Moment) -> Bool { @deadline is some(deadline) and now >= deadline }

// ## Answers

// The member's answer is recorded, and no other answer or handover has changed.
spec fn only_answered(before: [Leg], after: [Leg], member: Str, answer: Answer) -> Bool {
  after.size == before.size and every at in 0..before.size {
    after[at].handover == before[at].handover
      and after[at].answer
        == if before[at].handover.giver_id == member { answer } else { before[at].answer }
  }
}

fn with_answer(legs: [Leg], member: Str, answer: Answer) -> List<Leg> {
  legs.map(leg => if leg.handover.giver_id == member { Leg { ..leg, answer } } else { leg })
}

pub fn Proposal.accept(edit self, member: Str, now: Moment) {
  claim succeeds
    == ((old self).includes(member)
      and old @status == :pending
      and (old @deadline) is some(deadline)
      and now < deadline)
  claim if fails { self == old self }
  claim if succeeds { only_answered(old @legs, @legs, member, :accepted) }
  claim if succeeds {
    if every leg in @legs { leg.answer == :accepted } {
      @status == :agreed and @deadline == some(now + time_to_hand_over)
    } else {
      @status == :pending and @deadline == old @deadline
    }
  }

  if not @includes(member) { fail Rejection.not_in_ring }
  if @status != :pending { fail Rejection.not_pending }
  if @is_due(now) { fail Rejection.too_late }

  @legs = with_answer(@legs, member, :accepted)
  if @legs.all(leg => leg.answer == :accepted) {
    @status = :agreed
    @deadline = now + time_to_hand_over
  }
}

// A member may change their mind, until the last of them has accepted.
pub fn Proposal.refuse(edit self, member: Str) {
  claim succeeds == ((old self).includes(member) and old @status == :pending)
  claim if fails { self == old self }
  claim if succeeds { only_answered(old @legs, @legs, member, :refused) }
  claim if succeeds {
    @status == :refused and every leg in @legs { @listing_status(leg) == :open }
  }

  if not @includes(member) { fail Rejection.not_in_ring }
  if @status != :pending { fail Rejection.not_pending }

  @legs = with_answer(@legs, member, :refused)
  @status = :refused
  @deadline = none
}

// ## Handovers

pub fn Status.is_under_way(self) -> Bool { self is :agreed | :disputed }

// Only an item's receiver can say that it has arrived. A dispute stays open even if every item has,
// since one may have arrived broken.
pub fn Proposal.confirm_receipt(edit self, member: Str) {
  claim succeeds == ((old self).includes(member) and old @status is :agreed | :disputed)
  claim if fails { self == old self }
  claim @legs.size == (old @legs).size
  claim if succeeds {
    every at, before in old @legs {
      @legs[at].handover == before.handover
        and @legs[at].is_handed_over
          == (before.is_handed_over or before.handover.receiver_id == member)
    }
  }

  claim if succeeds {
    if old @status == :agreed and every leg in @legs { leg.is_handed_over } {
      @status == :completed
    } else {
      @status == old @status and @deadline == old @deadline
    }
  }

  claim (@version == old @version) == (@legs == old @legs)

  if not @includes(member) { fail Rejection.not_in_ring }
  if not @status.is_under_way() { fail Rejection.not_under_way }

  legs = @legs.map(leg => {
    Leg { ..leg, is_handed_over: leg.is_handed_over or leg.handover.receiver_id == member }
  })

  if legs != @legs { @version += 1 }
  @legs = legs
  if @status == :agreed and @legs.all(leg => leg.is_handed_over) {
    @status = :completed
    @deadline = none
  }
}

pub fn Proposal.report_failure(edit self, member: Str) {
  claim succeeds == ((old self).includes(member) and old @status is :agreed | :disputed)
  claim if succeeds { @status == :disputed and @legs == old @legs } else { self == old self }
  claim if succeeds { @version > old @version }

  if not @includes(member) { fail Rejection.not_in_ring }
  if not @status.is_under_way() { fail Rejection.not_under_way }

  @status = :disputed
  @deadline = none
  @version += 1
}

pub type Outcome = proceed | cancel
pub Outcome is Json

// A moderator settles a dispute, which they read at `version`. `handed_over` lists the items that
// they found to be with their receivers, and replaces what the members had confirmed.
pub fn Proposal.decide(
  edit self,
  moderator: Str,
  version: Int,
  outcome: Outcome,
  handed_over: [Int],
  now: Moment,
) {
  claim succeeds
    == (old @status == :disputed
      and not (old self).includes(moderator)
      and version == old @version
      and (every id in handed_over {
        any leg in old @legs { leg.handover.listing_id == id }
      })
      and (outcome == :proceed
        or any leg in old @legs { not handed_over.has(leg.handover.listing_id) }))
  claim if fails { self == old self }
  claim @legs.size == (old @legs).size
  claim if succeeds {
    every at, before in old @legs {
      @legs[at].handover == before.handover
        and @legs[at].is_handed_over == handed_over.has(before.handover.listing_id)
    }
  }

  claim if succeeds {
    if outcome == :cancel {
      @status == :canceled
    } else if every leg in @legs { leg.is_handed_over } {
      @status == :completed
    } else {
      @status == :agreed and @deadline == some(now + time_to_hand_over)
    }
  }

  if @includes(moderator) { fail Rejection.own_ring }
  if @status != :disputed { fail Rejection.not_disputed }
  if version != @version { fail Rejection.dispute_changed }
  if not handed_over.all(id => @legs.any(leg => leg.handover.listing_id == id)) {
    fail Rejection.unknown_item
  }

  legs = @legs.map(leg => Leg { ..leg, is_handed_over: handed_over.has(leg.handover.listing_id) })
  is_complete = legs.all(leg => leg.is_handed_over)
  if is_complete and outcome == :cancel { fail Rejection.nothing_to_cancel }

  @legs = legs
  @version += 1
  if outcome == :cancel {
    @status = :canceled
  } else if is_complete {
    @status = :completed
  } else {
    @status = :agreed
    @deadline = now + time_to_hand_over
  }
}

// ## Corrections

// Fails unless `owner` may change their item's value from `before` to `after`. This isn't told the
// receiver's terms, or an owner could work those out from its answers.
pub fn Proposal.check_correction(self, owner: Str, before: Int, after: Int) {
  claim succeeds
    == (@includes(owner) and match @status {
      :pending => after >= before
      :agreed | :disputed => after == before
      :completed | :refused | :expired | :canceled => true
    })

  // Nobody is held to an item that has fallen in value, or to a swap that has changed since they
  // all accepted it.
  claim if succeeds and @status.is_live { after >= before }
  claim if succeeds and @status.is_live and after != before {
    any leg in @legs { leg.answer == :waiting }
  }

  if not @includes(owner) { fail Rejection.not_in_ring }
  if @status == :pending and after < before { fail Rejection.lowered_while_pending }
  if @status.is_under_way() and after != before { fail Rejection.corrected_after_agreement }
}

// ## Deadlines and what follows

// Does nothing before the deadline. Overdue handovers go to the moderators, so that no item is held
// for ever by someone's silence.
pub fn Proposal.pass_time(edit self, now: Moment) {
  claim @legs == old @legs
  claim if (old @deadline) is some(deadline) and now >= deadline {
    @status == if old @status == :pending { :expired } else { :disputed }
  } else {
    self == old self
  }

  if not @is_due(now) { return }
  @status = if @status == :pending { :expired } else { :disputed }
  @deadline = none
  @version += 1
}

// Says what the listing of a leg's item becomes when the proposal reaches its present status.
pub fn Proposal.listing_status(self, leg: Leg) -> ListingStatus {
  claim (result == :reserved) == (@status is :pending | :agreed | :disputed)

  // An item is only kept out of matching if its owner never answered, or the swap was called off.
  claim if @legs.has(leg) {
    (result == :paused)
      == ((@status == :expired and leg.answer == :waiting)
        or (@status == :canceled and not leg.is_handed_over))
  }

  // An item that has changed hands is never offered again, and one that hasn't is never lost.
  claim if @legs.has(leg) and not @status.is_live {
    if leg.is_handed_over { result == :swapped } else { result is :open | :paused }
  }

  match @status {
    :pending | :agreed | :disputed => :reserved
    :completed => :swapped
    :refused => :open
    // Old listings are favored, so one whose owner has gone away would hold up ring after ring.
    :expired => if leg.answer == :accepted { :open } else { :paused }
    // After a failed swap, it's for the owner to say that they still have the item to offer.
    :canceled => if leg.is_handed_over { :swapped } else { :paused }
  }
}
