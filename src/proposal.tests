const start = Moment.epoch()

fn proposed() -> Proposal {
  Proposal(
    [
      Handover { listing_id: 1, giver_id: "ada", receiver_id: "chidi", city: :kano },
      Handover { listing_id: 2, giver_id: "bayo", receiver_id: "ada", city: :lagos },
      Handover { listing_id: 3, giver_id: "chidi", receiver_id: "bayo", city: :jos },
    ],
    start,
  )
}

fn agreed() -> Proposal {
  var proposal = proposed()
  for member in ["ada", "bayo", "chidi"] { proposal.accept(member, start) }
  proposal
}

fn Proposal.listing_statuses(self) -> List<ListingStatus> { @legs.map(leg => @listing_status(leg)) }

test "it's agreed by the last member's answer, and not by one member's repeats" {
  var proposal = proposed()
  for member in ["ada", "ada", "ada", "bayo"] { proposal.accept(member, start) }
  expect proposal.status == :pending
  expect proposal.accept("dayo", start) fails :not_in_ring
  expect proposal.accept("chidi", start + 48h) fails :too_late

  proposal.accept("chidi", start + 48h - 1ms)
  expect proposal.status == :agreed
  expect proposal.refuse("ada") fails :not_pending
}

test "a refusal frees every item, even from a member who had accepted" {
  var proposal = proposed()
  proposal.accept("ada", start)
  proposal.refuse("ada")
  expect proposal.listing_statuses() == [:open, :open, :open]
  expect proposal.accept("ada", start) fails :not_pending
}

test "at the deadline, the items of those who didn't answer are paused" {
  var proposal = proposed()
  proposal.accept("bayo", start)
  proposal.pass_time(start + 48h - 1ms)
  expect proposal.status == :pending
  proposal.pass_time(start + 48h)
  expect proposal.status == :expired and proposal.listing_statuses() == [:paused, :open, :paused]
}

test "a stored proposal can't be agreed without everyone's answer" {
  expect Proposal.restore(:agreed, start, proposed().legs, 0) is none
  expect Proposal.restore(:agreed, start, agreed().legs, 0) is not none
}

test "a stored proposal can't be left waiting when everyone has answered" {
  expect Proposal.restore(:pending, start, agreed().legs, 0) is none
  expect Proposal.restore(:expired, none, agreed().legs, 0) is none
  expect Proposal.restore(:refused, none, proposed().legs, 0) is none
}

test "a stored proposal's legs have to be one ring" {
  legs = proposed().legs
  expect Proposal.restore(:pending, start, legs, 0) is not none
  expect Proposal.restore(:completed, none, [], 0) is none
  expect Proposal.restore(:pending, start, legs[..2], 0) is none
  expect Proposal.restore(:pending, start, legs.reversed(), 0) is none
  expect Proposal.restore(:pending, start, legs + legs, 0) is none
}

test "a swap is complete when every receiver has confirmed, and not before it's agreed" {
  var early = proposed(), proposal = agreed()
  expect early.confirm_receipt("ada") fails :not_under_way
  expect early.report_failure("ada") fails :not_under_way

  for member in ["ada", "ada", "bayo"] { proposal.confirm_receipt(member) }
  expect proposal.legs.map(leg => leg.is_handed_over) == [false, true, true]
  proposal.confirm_receipt("chidi")
  expect proposal.status == :completed
  expect proposal.listing_statuses() == [:swapped, :swapped, :swapped]
}

fn disputed() -> Proposal {
  var proposal = agreed()
  proposal.confirm_receipt("ada")
  proposal.report_failure("chidi")
  proposal
}

test "overdue handovers go to the moderators, who can allow more time" {
  var proposal = agreed()
  proposal.pass_time(start + 24h * 14 - 1ms)
  expect proposal.status == :agreed
  proposal.pass_time(start + 24h * 14)
  expect proposal.status == :disputed

  proposal.decide("mo", proposal.version, :proceed, [2], start + 24h * 15)
  expect proposal.status == :agreed and proposal.deadline == some(start + 24h * 29)
}

test "a canceled swap closes just the items that the moderator found to have moved" {
  var proposal = disputed()
  proposal.decide("mo", proposal.version, :cancel, [3], start)
  expect proposal.listing_statuses() == [:paused, :paused, :swapped]
  expect proposal.decide("mo", proposal.version, :proceed, [], start) fails :not_disputed
}

test "a dispute ends only by an outside moderator's decision that makes sense" {
  var proposal = disputed()
  for member in ["bayo", "chidi"] { proposal.confirm_receipt(member) }
  expect proposal.status == :disputed
  expect proposal.decide("ada", proposal.version, :cancel, [], start) fails :own_ring
  expect proposal.decide("mo", proposal.version, :cancel, [4], start) fails :unknown_item
  expect proposal.decide("mo", proposal.version, :cancel, [1, 2, 3], start) fails :nothing_to_cancel

  proposal.decide("mo", proposal.version, :proceed, [3, 2, 1], start)
  expect proposal.status == :completed
}

test "a wrong version is reported after the moderator and the status, and before the items" {
  var proposal = disputed()
  wrong = proposal.version + each(-1, 1)
  expect proposal.decide("ada", wrong, :cancel, [], start) fails :own_ring
  expect proposal.decide("mo", wrong, :cancel, [4], start) fails :dispute_changed
  expect proposal.decide("mo", wrong, :cancel, [1, 2, 3], start) fails :dispute_changed

  proposal = agreed()
  expect proposal.decide("mo", wrong, :cancel, [], start) fails :not_disputed
}
