// The tables, and the rules that the database itself keeps. Each rule from db_rules that's written
// out here holds today. Those that have been dropped are in retired_rules.stet.
import server/db
import server/db_rules
import server/idempotency_sql
import server/jobs_sql
import server/members_sql
import server/session_sql
import ./retired_rules

pub const accounts: members_sql.Accounts = members_sql.Accounts {}

pub type Migrations {}

// At startup the server runs any of these that it hasn't run before. To change a table, add a step
// at the end, and never edit one that has run.
pub Migrations is db.Schema {
  steps = [
    db.app_id("dc9ef8ba4c742964"),
    members_sql.create_table,
    session_sql.create_table,
    idempotency_sql.create_table,
    jobs_sql.create_calls_table,
    // `add_listing_terms` replaces the check on `wants` with `wants_or_picks`.
    db.step(
      "create_listing",
      """
        create table listing (
          id bigserial primary key,
          member_id text not null references st_member,
          title text not null,
          description text not null,
          category text not null,
          wants text[] not null check (cardinality(wants) > 0),
          cities text[] not null check (cardinality(cities) > 0),
          contact text not null,
          status text not null default 'open'
            check (status in ('open', 'paused', 'reserved', 'swapped', 'withdrawn')),
          created_at timestamptz not null default now());
        create index listing_by_member on listing (member_id, id);
        create index open_listing on listing (id) where status = 'open'
        """,
    ),
    // `ring` has the listings in the order of their wants, from the oldest. So a ring has one
    // spelling, and the unique key keeps it from being offered twice.
    db.step(
      "create_proposal",
      """
        create table proposal (
          id bigserial primary key,
          ring bigint[] not null constraint ring_is_offered_once unique,
          status text not null,
          is_live boolean not null
            generated always as (status in ('pending', 'agreed', 'disputed')) stored,
          deadline timestamptz,
          created_at timestamptz not null default now(),
          constraint ring_begins_with_oldest check (cardinality(ring) >= 2 and ring[1] < all (ring[2:])),
          unique (id, is_live));
        create index proposal_by_first_listing on proposal ((ring[1]));
        create index proposal_by_deadline on proposal (deadline, id) where deadline is not null
        """,
    ),
    // A leg is one item's handover. Its foreign key keeps `is_live` equal to its proposal's.
    db.step(
      "create_leg",
      """
        create table leg (
          proposal_id bigint not null,
          is_live boolean not null default true,
          position integer not null,
          listing_id bigint not null references listing,
          giver_id text not null,
          receiver_id text not null check (receiver_id <> giver_id),
          city text not null,
          answer text not null default 'waiting',
          primary key (proposal_id, listing_id),
          foreign key (proposal_id, is_live) references proposal (id, is_live) on update cascade,
          constraint member_gives_once unique (proposal_id, giver_id),
          constraint member_receives_once unique (proposal_id, receiver_id),
          constraint receiver_also_gives foreign key (proposal_id, receiver_id)
            references leg (proposal_id, giver_id) deferrable initially deferred);
        create unique index item_in_one_live_proposal on leg (listing_id) where is_live;
        create index leg_by_giver on leg (giver_id, proposal_id)
        """,
    ),
    db_rules.always(
      "reserved_while_in_live_proposal",
      "listing",
      "(status = 'reserved') = exists (select 1 from leg where listing_id = listing.id and is_live)",
    ),
    db.step(
      "create_matching_schedule",
      """
        create table matching_schedule (id integer primary key, due_at timestamptz not null);
        create index matching_by_time on matching_schedule (due_at, id);
        insert into matching_schedule values (1, now())
        """,
    ),
    db.step(
      "add_leg_is_handed_over",
      "alter table leg add is_handed_over boolean not null default false",
    ),
    db.step(
      "create_note",
      """
        create table note (
          id bigserial primary key,
          proposal_id bigint not null references proposal,
          author_id text not null references st_member,
          kind text not null check (kind in ('report', 'decision')),
          message text not null,
          created_at timestamptz not null default now());
        create index note_by_proposal on note (proposal_id, id);
        create index disputed_proposal on proposal (id) where status = 'disputed'
        """,
    ),
    // This ties the handovers to `ring`, so that they can't be offered again under another one.
    // `back` is the receiver's own leg. Each rule that reads another table adds about half a
    // millisecond to saving a ring, so related checks share one.
    db_rules.always(
      "legs_are_the_ring",
      "proposal",
      """
        ring = array(select listing_id from leg where proposal_id = proposal.id order by position)
        and not exists (
          select 1 from leg given, leg back
          where given.proposal_id = proposal.id and back.proposal_id = proposal.id
            and back.giver_id = given.receiver_id
            and given.position <> (back.position + 1) % cardinality(proposal.ring))
        and not exists (
          select 1 from leg
          where proposal_id = proposal.id and listing_id is distinct from proposal.ring[position + 1])
        """,
    ),
    retired_rules.handover_suits_both,
    db.step(
      "check_proposal_deadline",
      """
        alter table proposal add constraint deadline_while_waiting
          check ((deadline is not null) = (status in ('pending', 'agreed')))
        """,
    ),
    db.step(
      "check_leg_answer",
      "alter table leg add constraint answer_is_known check (answer in ('waiting', 'accepted', 'refused'))",
    ),
    // Proposal's claim says the same of a value in memory. An unknown status is refused too.
    db_rules.always(
      "status_fits_the_legs",
      "proposal",
      """
        (select case
            when proposal.status in ('pending', 'expired')
              then bool_or(answer = 'waiting') and not bool_or(answer = 'refused' or is_handed_over)
            when proposal.status = 'refused'
              then bool_or(answer = 'refused') and not bool_or(is_handed_over)
            when proposal.status in ('agreed', 'canceled')
              then bool_and(answer = 'accepted') and not bool_and(is_handed_over)
            when proposal.status = 'disputed' then bool_and(answer = 'accepted')
            when proposal.status = 'completed' then bool_and(answer = 'accepted' and is_handed_over)
          end
          from leg where proposal_id = proposal.id)
        """,
    ),
    db.step(
      "index_handed_over_leg",
      "create index concurrently if not exists handed_over_leg on leg (listing_id) where is_handed_over",
    ),
    db_rules.always(
      "swapped_when_handed_over",
      "listing",
      """
        (status = 'swapped')
          = exists (select 1 from leg where listing_id = listing.id and is_handed_over and not is_live)
        """,
    ),
    // The next rules say how rows may change. Among other things, they keep a ring as it was
    // when it was checked. The `fixed` columns in access.stet only bind this program's statements.
    db_rules.on_update(
      "listing_is_the_same_item",
      "listing",
      """
        (new.id, new.member_id, new.title, new.description, new.category, new.contact, new.created_at)
          = (old.id, old.member_id, old.title, old.description, old.category, old.contact, old.created_at)
        """,
    ),
    // This asks the legs, since a transaction could lift `reserved` and then put it back.
    db_rules.on_update(
      "terms_hold_while_proposed",
      "listing",
      """
        (new.wants, new.cities) = (old.wants, old.cities)
          or not exists (select 1 from leg where listing_id = new.id and is_live)
        """,
    ),
    db_rules.on_update(
      "closed_listing_stays_closed",
      "listing",
      "old.status not in ('swapped', 'withdrawn') or new.status = old.status",
    ),
    db_rules.on_update(
      "handover_is_fixed",
      "leg",
      """
        (new.proposal_id, new.position, new.listing_id, new.giver_id, new.receiver_id, new.city)
          = (old.proposal_id, old.position, old.listing_id, old.giver_id, old.receiver_id, old.city)
        """,
    ),
    // So a proposal can't be deleted either, which would let its ring be offered again.
    db_rules.on_delete("legs_are_kept", "leg", "false"),
    db_rules.on_update(
      "status_moves_forward",
      "proposal",
      """
        new.status = old.status
          or (old.status = 'pending' and new.status in ('agreed', 'refused', 'expired'))
          or (old.status = 'agreed' and new.status in ('disputed', 'completed'))
          or (old.status = 'disputed' and new.status in ('agreed', 'completed', 'canceled'))
        """,
    ),
    // `now()` is when the transaction began, which is also the time that an answer is given.
    db_rules.on_update(
      "agreed_before_the_deadline",
      "proposal",
      """
        old.status <> 'pending' or case new.status
          when 'pending' then new.deadline = old.deadline
          when 'agreed' then now() < old.deadline
          else true
        end
        """,
    ),
    db.step("add_proposal_version", "alter table proposal add version bigint not null default 0"),
    // This holds the saved search. It has one row while a search is unfinished, and otherwise none.
    db.step(
      "create_backlog",
      """
        create table backlog (
          id integer primary key default 1 check (id = 1),
          fingerprints bigint[] not null,
          ring_size integer not null,
          settled bigint[] not null,
          next bigint[] not null)
        """,
    ),
    db.step(
      "add_listing_value",
      "alter table listing add value bigint constraint value_in_range check (value between 1 and 1000000000)",
    ),
    retired_rules.value_is_fixed,
    // An older build would ignore these terms, so it must not start.
    db.step(
      "add_listing_terms",
      """
        alter table listing
          add min_value bigint not null default 0,
          add picks bigint[] not null default array[]::bigint[],
          add passes bigint[] not null default array[]::bigint[],
          add constraint terms_in_range check (
            min_value between 0 and 1000000000 and cardinality(picks) <= 50 and cardinality(passes) <= 100),
          add constraint wants_or_picks check (cardinality(wants) + cardinality(picks) > 0),
          drop constraint listing_wants_check
        """,
    ).block_rollback(),
    // This is only checked as a ring is saved, since the terms may change once it has ended.
    db_rules.on_insert(
      "handover_suits_both_terms",
      "leg",
      """
        exists (
          select 1 from listing item, leg back, listing terms
          where item.id = new.listing_id and item.member_id = new.giver_id
            and back.proposal_id = new.proposal_id and back.giver_id = new.receiver_id
            and terms.id = back.listing_id
            and item.id <> all(terms.passes)
            and (item.id = any(terms.picks)
              or (item.category = any(terms.wants) and coalesce(item.value, 0) >= terms.min_value))
            and new.city = any(item.cities) and new.city = any(terms.cities))
        """,
    ),
    db_rules.drop("handover_suits_both"),
    db_rules.on_update(
      "private_terms_hold_while_proposed",
      "listing",
      """
        (new.min_value, new.picks, new.passes) = (old.min_value, old.picks, old.passes)
          or not exists (select 1 from leg where listing_id = new.id and is_live)
        """,
    ),
    db.step(
      "add_backlog_item_values",
      "alter table backlog add item_values bigint[] not null default array[]::bigint[]",
    ),
    db_rules.on_update(
      "value_is_only_corrected",
      "listing",
      """
        new.value is not distinct from old.value
          or (new.value is not null and old.status not in ('swapped', 'withdrawn'))
        """,
    ),
    retired_rules.value_suits_its_receiver,
    db_rules.drop("value_is_fixed"),
    db_rules.on_update(
      "value_holds_while_proposed",
      "listing",
      """
        new.value is not distinct from old.value or not exists (
          select 1 from leg join proposal on proposal.id = leg.proposal_id
          where leg.listing_id = new.id and leg.is_live
            and (proposal.status <> 'pending' or new.value < old.value))
        """,
    ),
    db_rules.drop("value_suits_its_receiver"),
  ]
}
