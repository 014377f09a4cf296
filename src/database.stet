// The tables, and the rules that the database itself keeps.
import server/db
import server/idempotency_sql
import server/jobs_sql
import server/members_sql
import server/session_sql

pub const accounts: members_sql.Accounts = members_sql.Accounts {}

pub type Migrations {}

// At startup the server runs any of these that it hasn't run before. To change a table, add a step
// at the end, and never edit one that has run.
pub Migrations is db.Schema {
  steps = [
    db.app_id("dc9ef8ba4c742964"),
    members_sql.create_table,
    session_sql.create_table,
    idempotency_sql.create_table,
    jobs_sql.create_calls_table,
    db.step(
      "create_listing",
      """
        create table listing (
          id bigserial primary key,
          member_id text not null references st_member,
          title text not null,
          description text not null,
          category text not null,
          wants text[] not null check (cardinality(wants) > 0),
          cities text[] not null check (cardinality(cities) > 0),
          contact text not null,
          status text not null default 'open'
            check (status in ('open', 'paused', 'reserved', 'swapped', 'withdrawn')),
          created_at timestamptz not null default now());
        create index listing_by_member on listing (member_id, id);
        create index open_listing on listing (id) where status = 'open'
        """,
    ),
  ]
}
