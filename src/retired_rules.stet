// Rules that the database no longer keeps. Each is still a step in database.stet, since it has run,
// and a later step there drops it. So don't edit them.
import server/db_rules

// `handover_suits_both_terms` replaced this, when listings gained minimums, picks and passes.
pub const handover_suits_both = db_rules.on_insert(
  "handover_suits_both",
  "leg",
  """
    exists (
      select 1 from listing item, leg back, listing terms
      where item.id = new.listing_id and item.member_id = new.giver_id
        and back.proposal_id = new.proposal_id and back.giver_id = new.receiver_id
        and terms.id = back.listing_id
        and item.category = any(terms.wants)
        and new.city = any(item.cities) and new.city = any(terms.cities))
    """,
)

// `value_is_only_corrected` replaced this, so that an owner can correct a value.
pub const value_is_fixed =
  db_rules.on_update("value_is_fixed", "listing", "new.value is not distinct from old.value")

// `value_holds_while_proposed` replaced this, which let a value fall as far as its receiver's
// minimum.
pub const value_suits_its_receiver = db_rules.on_update(
  "value_suits_its_receiver",
  "listing",
  """
    new.value is not distinct from old.value or not exists (
      select 1 from leg given, leg back, listing terms
      where given.listing_id = new.id and given.is_live
        and back.proposal_id = given.proposal_id and back.giver_id = given.receiver_id
        and terms.id = back.listing_id
        and new.value < terms.min_value and new.id <> all(terms.picks))
    """,
)
