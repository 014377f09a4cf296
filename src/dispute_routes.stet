// Failed handovers: a member reports one, and a moderator decides what happens.
import error
import json { Json }
import sql { Row }
import server/db { Page, Tx }
import server/http { SignedIn, Staff }
import server/owned
import server/row
import server/verbs { Verbs }
import ./access
import ./item_view { ItemView }
import ./proposal { Outcome, Standing, Status }
import ./proposal_store { Stored }

pub fn add_routes(edit router: http.Router<Text>) {
  router.change("POST /proposals/:id/report", report)
  router.query("GET /proposals/:id/notes", list_notes)
  router.read("GET /disputes", list)
  router.query("GET /disputes/:id", show)
  router.change("POST /disputes/:id/decision", decide)
}

// For each member, in one proposal, since its last decision.
const max_reports = 20

type Message = Text
  where not it.is_blank() and it.char_count() <= 4_000, "must have 1 to 4000 characters"

type NoteKind = report | decision
NoteKind is Row

fn add_note(edit tx: Tx, proposal_id: Int, author_id: Str, kind: NoteKind, message: Str) {
  tx.execute("""
    insert into {access.all_notes()} (proposal_id, author_id, kind, message)
    values ({proposal_id}, {author_id}, {kind}, {message})
    """)
}

// ## Members

data Report is Json { message: Message }

fn report(member: SignedIn<Text>, edit tx: Tx, id: Int, sent: Report) -> Standing {
  standing = proposal_store.change_as(
    member,
    edit tx,
    id,
    (proposal, _) => proposal.report_failure(member.id),
  )

  notes = access.notes_for(member).where("proposal_id = {id}")
  earlier = row.required(tx.one<Int>("""
    select count(*) from {notes}
    where note.id > (select coalesce(max(note.id), 0) from {notes} where note.kind = 'decision')
    """))

  if earlier >= max_reports {
    fail error.conflict("You've sent all the reports that you can.", code: "too_many_reports")
  }

  add_note(edit tx, id, member.id, :report, sent.message)
  standing
}

data Note is Json, Row { id: Int, kind: NoteKind, message: Text, created_at: Moment }

fn list_notes(
  member: SignedIn<Text>,
  edit tx: Tx,
  id: Int,
  paging: owned.Wanted<100>,
) -> Page<Note> {
  _ = error.found(tx.find<Standing>(access.proposals_of(member), id))

  // The stored ids count everyone's notes, so a gap in them would give away someone else's report.
  // This numbers just those that the member sees.
  numbered: sql.Rows<Note> = """
    select row_number() over (order by note.id) as id, kind, message, created_at
    from {access.notes_for(member)} where proposal_id = {id}
    """

  tx.page<Note>(numbered, "id", paging.page())
}

// ## Moderators

fn list(moderator: Staff<Text>, paging: owned.Wanted<100>) -> Page<Standing> {
  waiting = access.disputes_for(moderator).where("status = 'disputed'")
  db.page<Standing>(waiting, "id", paging.page())
}

data DisputedItem is Json { giver_id: Text, receiver_id: Text, item: ItemView }
data SignedNote is Json, Row { author_id: Text, kind: NoteKind, message: Text, created_at: Moment }

data Dispute is Json {
  id: Int,
  status: Status,
  version: Int,
  ring: List<DisputedItem>,
  notes: List<SignedNote>,
}

fn show(moderator: Staff<Text>, edit tx: Tx, id: Int) -> Dispute {
  stored = error.found(tx.find<Stored>(access.disputes_for(moderator), id))
  ring = proposal_store.describe_legs(edit tx, id).map(each => DisputedItem {
    giver_id: each.leg.handover.giver_id,
    receiver_id: each.leg.handover.receiver_id,
    item: item_view.for_moderator(each, moderator),
  })

  notes =
    tx.all<SignedNote>("select * from {access.all_notes()} where proposal_id = {id} order by id")
  Dispute { id, status: stored.status, version: stored.version, ring, notes }
}

// `handed_over` has no default, since leaving an item out of it says that its owner still has it.
data Decision is Json { version: Int, outcome: Outcome, handed_over: List<Int>, message: Message }

fn decide(moderator: Staff<Text>, edit tx: Tx, id: Int, sent: Decision) -> Standing {
  standing =
    proposal_store.decide(moderator, edit tx, id, sent.version, sent.outcome, sent.handed_over)
  add_note(edit tx, id, moderator.id, :decision, sent.message)
  standing
}
