// The background work that turns open listings into proposals. It goes in rounds, so that a ring is
// chosen from among all that are possible, and isn't just the first to appear.
import cores
import error
import settings
import sql { Row }
import tasks
import server/db { Tx }
import server/jobs
import server/jobs_sql
import ./access
import ./budget { Effort }
import ./listing { Listing }
import ./proposal_store
import ./ring { RingKey }
import ./round { Round }
import ./saved_search { SavedSearch, StoredSearch }

pub data Settings { max_ring_size: Size, pause: Duration }

pub fn read_settings() -> Settings {
  Settings {
    max_ring_size: settings.int("MAX_RING_SIZE", 2, 12) else 8,
    pause: Duration.from_seconds(settings.int("MATCH_EVERY_SECONDS", 1, 86_400) else 60),
  }
}

// The one row that says when the next round is due. Its lease lets one server at a time run it.
data Schedule is Row { id: Int }

pub fn run(given: Settings) {
  // The next round may have been scheduled under a longer pause.
  db.transaction(tx => {
    _ = tx.execute("""
      update {access.matching_schedule()} set due_at = now() + {given.pause}
      where due_at > now() + {given.pause}
      """)
  })

  jobs_sql.run_due(
    "matching",
    () => access.matching_schedule(),
    "due_at",
    once_per: "due_at",
    begin_round,
    _ => run_round(given.max_ring_size, Effort {}),
    (tx, _, proposed) => finish_round(edit tx, proposed, given.pause),
    jobs.Options {
      waits: [1s, 10s, 1m],
      try_timeout: 30m,
      limits: tasks.Limits { cpu: :total(10m) },
    },
  )
}

// A round is safe to repeat, so it doesn't matter if the last one was cut short.
fn begin_round(edit _tx: Tx, schedule: Schedule, _was_cut_short: Bool) -> Int? { schedule.id }

// Returns how many proposals it made. Each is saved by itself, so a round that's cut short keeps
// its best rings, and the next one finds the rest.
pub fn run_round(max_ring_size: Size, effort: Effort) -> Int {
  stored = db.one<StoredSearch>("select * from {access.saved_searches()}")
  (listings, offered) = (open_listings(), offered_rings())
  chosen = choose_in_time(listings, offered, max_ring_size, stored?.restore(), effort)

  var proposed = 0
  for key in chosen.rings {
    if db.transaction(tx => proposal_store.propose(edit tx, key)) { proposed += 1 }
  }

  // This comes last, or a crash could leave the search past rings that were never proposed.
  to_store = chosen.saved?.to_stored()
  if to_store != stored { db.transaction(tx => store_search(edit tx, to_store)) }
  proposed
}

// Steps only roughly measure time. A round that ran out of CPU would save nothing, and so would
// every try after it. So a search that takes too long starts again with a tenth of the steps.
fn choose_in_time(
  listings: [Listing],
  offered: Set<RingKey>,
  max_ring_size: Size,
  saved: SavedSearch?,
  effort: Effort,
  cpu_time: Duration = 5m,
) -> Round {
  chosen = tasks.isolated(limits: tasks.Limits { cpu: :total(cpu_time) }, () => {
    cores.compute(() => round.choose_rings(listings, offered, max_ring_size, saved, effort))
  }) catch tasks.StopReport(report) {
    if report.reason != :cpu { fail error.other("the search for rings stopped: {report}") }
    Log.line("the search took too long, and will start again with fewer steps")
    cores.compute(() => round.choose_rings(listings, offered, max_ring_size, saved, effort.tenth()))
  }

  chosen else fail error.unavailable("the search for rings was canceled")
}

fn store_search(edit tx: Tx, to_store: StoredSearch?) {
  tx.execute("delete from {access.saved_searches()}")
  unfinished = to_store else return
  tx.insert(access.saved_searches(), unfinished)
  tx.log_after_commit(
    "the search will go on next round, at rings of {unfinished.bookmark.ring_size}"
  )
}

fn open_listings() -> List<Listing> {
  var listings = List<Listing>()
  db.each_batch<Listing>(
    "select {listing.columns} from {access.all_listings()} where status = 'open'",
    batch => listings.append(batch),
  )

  listings
}

data Offered is Row { ring: RingKey }

// A ring can only turn up again if its first listing is open.
fn offered_rings() -> Set<RingKey> {
  var rings = Set<RingKey>()
  db.each_batch<Offered>(
    """
      select ring from {access.all_proposals()}
      where ring[1] in (select id from {access.all_listings()} where status = 'open')
      """,
    batch => rings.extend(batch.map(offered => copy offered.ring)),
  )

  rings
}

fn finish_round(edit tx: Tx, proposed: Int, pause: Duration) {
  tx.execute("update {access.matching_schedule()} set due_at = now() + {pause}")
  if proposed > 0 { tx.log_after_commit("rings proposed: {proposed}") }
}
