const start = Moment.epoch()

fn proposed() -> Proposal {
  Proposal(
    [
      Handover { listing_id: 1, giver_id: "ada", receiver_id: "chidi", city: :kano },
      Handover { listing_id: 2, giver_id: "bayo", receiver_id: "ada", city: :lagos },
      Handover { listing_id: 3, giver_id: "chidi", receiver_id: "bayo", city: :jos },
    ],
    start,
  )
}

fn agreed() -> Proposal {
  var proposal = proposed()
  for member in ["ada", "bayo", "chidi"] { proposal.accept(member, start) }
  proposal
}

fn Proposal.listing_statuses(self) -> List<ListingStatus> { @legs.map(leg => @listing_status(leg)) }

test "it's agreed by the last member's answer, and not by one member's repeats" {
  var proposal = proposed()
  for member in ["ada", "ada", "ada", "bayo"] { proposal.accept(member, start) }
  expect proposal.status == :pending
  expect proposal.accept("dayo", start) fails :not_in_ring
  expect proposal.accept("chidi", start + 48h) fails :too_late

  proposal.accept("chidi", start + 48h - 1ms)
  expect proposal.status == :agreed
  expect proposal.refuse("ada") fails :not_pending
}

test "a refusal frees every item, even from a member who had accepted" {
  var proposal = proposed()
  proposal.accept("ada", start)
  proposal.refuse("ada")
  expect proposal.listing_statuses() == [:open, :open, :open]
  expect proposal.accept("ada", start) fails :not_pending
}

test "at the deadline, the items of those who didn't answer are paused" {
  var proposal = proposed()
  proposal.accept("bayo", start)
  proposal.pass_time(start + 48h - 1ms)
  expect proposal.status == :pending
  proposal.pass_time(start + 48h)
  expect proposal.status == :expired and proposal.listing_statuses() == [:paused, :open, :paused]
}

test "a stored proposal can't be agreed without everyone's answer" {
  expect Proposal.restore(:agreed, start, proposed().legs) is none
  expect Proposal.restore(:agreed, start, agreed().legs) is not none
}
